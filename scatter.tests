import ./tests/helpers { expect_wrong_planner, in_little_memory, refusal_of, span }

const high = u64(1) << 32

fn planner_for_32_bits() -> Planner {
  limits = Limits {
    address_alignment: 8,
    max_piece_size: 64,
    max_pieces: 2,
    highest_address: high - 1,
  }

  Planner(limits, span(0x800, 32))
}

test "a planner needs sensible limits and a bounce buffer in reach" {
  expect Planner(Limits { max_pieces: 0 }, span(0, 8)) fails :bad_limits(:no_pieces_allowed)
  expect Planner(Limits { highest_address: 15 }, span(9, 8)) fails :bounce_buffer_out_of_reach
  expect Planner(Limits {}, span(u64.max_value(), 2)) fails :bounce_buffer_out_of_reach
}

test "a bounce buffer is used from its first aligned address" {
  limits = Limits { address_alignment: 8 }
  expect Planner(limits, span(3, 20)).free_staging_size() == 15
  expect Planner(limits, span(3, 5)).free_staging_size() == 0
  expect Planner(limits, span(u64.max_value() - 2, 3)).free_staging_size() == 0
}

test "a request with too many pieces becomes several transfers, with no copying" {
  var planner = planner_for_32_bits()
  plan = planner.plan([span(0, 160)], :both_ways)
  expect plan.transfers().map(pieces => copy pieces)
    == [[span(0, 64), span(64, 64)], [span(128, 32)]]
  expect plan.transfer_count() == 2 and plan.staging.size == 0
  expect plan.copies_before.is_empty() and plan.copies_after.is_empty()
  planner.release(plan)
}

test "an empty request has no transfers" {
  var planner = planner_for_32_bits()
  plan = planner.plan([span(0x801, 0)][..each(0, 1)], :to_device)
  expect plan.transfer_count() == 0 and plan.transfers().count() == 0
  planner.release(plan)
}

test "the direction decides which copies are needed" {
  (direction, before, after) =
    each((Direction.to_device, 1, 0), (Direction.from_device, 0, 1), (Direction.both_ways, 1, 1))
  var planner = planner_for_32_bits()
  plan = planner.plan([span(5, 20)], direction)
  expect plan.copies_before == List.filled(before, ByteCopy { from: 5, to: 0x800, size: 3 })
  expect plan.copies_after == List.filled(after, ByteCopy { from: 0x800, to: 5, size: 3 })
  planner.release(plan)
}

test "a busy bounce buffer refuses only what needs it, until a plan is released" {
  var planner = planner_for_32_bits()
  first = planner.plan([span(high, 10)], :to_device)
  second = planner.plan([span(high, 9), span(0, 8)], :to_device) catch refusal {
    panic("{refusal}")
  }

  expect first.staging == span(0x800, 16) and second.staging == span(0x810, 16)
  expect second.pieces == [span(0x810, 9), span(0, 8)]
  expect second.copies_before == [ByteCopy { from: high, to: 0x810, size: 9 }]

  expect refusal_of(edit planner, [span(high, 1)]) == :bounce_buffer_busy
  expect refusal_of(edit planner, [span(high, 33)]) == :bounce_buffer_too_small
  expect refusal_of(edit planner, [span(0, 8)]) is none
  planner.release(first)
  expect refusal_of(edit planner, [span(high, 16)]) is none
  planner.release(second)
  expect planner.free_staging_size() == 32
}

test "a bad request is refused, even after a part that needs staging" {
  var planner = Planner(Limits { address_alignment: 4, size_alignment: 4 }, span(0x801, 32))
  odd = span(1, 4)
  expect refusal_of(edit planner, [odd, span(u64.max_value(), 4)]) == :buffer_wraps(1)
  expect refusal_of(edit planner, [odd, span(0x7fe, 4)]) == :buffer_in_bounce_buffer(1)
  expect refusal_of(edit planner, [odd, span(high, Size.largest())]) == :total_too_large
  expect refusal_of(edit planner, [odd, span(16, 3)]) == :total_not_aligned
  expect refusal_of(edit planner, [span(high, Size.largest())]) is none
}

// The part that's in reach would be 2^36 or 2^24 pieces, which take a terabyte or 256 MB to list.
test "a request is refused at once, however many pieces it would have had" {
  (reach, excess, expected) = each(
    (1 << 48, 4097, Refusal.bounce_buffer_too_small),
    (1 << 48, 4096, Refusal.request_too_long),
    (1 << 36, 4096, Refusal.bounce_buffer_busy),
  )
  refusal = in_little_memory(() => {
    limits = Limits { max_piece_size: 4096, highest_address: u64(reach - 1) }
    var planner = Planner(limits, span(0, 4096))
    other = planner.plan([span(u64(reach), 1)], :to_device) catch e { panic("{e}") }
    answer = refusal_of(edit planner, [span(4096, reach - 4096 + excess)])
    planner.release(other)
    answer
  })

  expect refusal == expected
}

// The first would be 2^38 pieces, which take 4 terabytes to list.
test "a wild length is refused at once, even if the device reaches all of it" {
  size = each(1 << 50, (1 << 36) + 1)
  refusal = in_little_memory(() => {
    var planner = Planner(Limits { max_piece_size: 4096 }, span(0x8000, 256))
    refusal_of(edit planner, [span(0x10000, size)])
  })

  expect refusal == :request_too_long
}

test "a request that's malformed or could never be staged isn't called too long" {
  limits = Limits { size_alignment: 2, max_piece_size: 4096, highest_address: (1 << 48) - 1 }
  var planner = Planner(limits, span(0x8000, 256))
  wild = span(0x10000, 1 << 40)
  expect refusal_of(edit planner, [wild]) == :request_too_long
  expect refusal_of(edit planner, [span(0x10000, 1 << 50)]) == :bounce_buffer_too_small
  expect refusal_of(edit planner, [wild, span(u64.max_value(), 2)]) == :buffer_wraps(1)
  expect refusal_of(edit planner, [wild, span(0x8000, 2)]) == :buffer_in_bounce_buffer(1)
  expect refusal_of(edit planner, [wild, span(high, Size.largest())]) == :total_too_large
  expect refusal_of(edit planner, [wild, span(0, 1)]) == :total_not_aligned
}

test "a request that's too long is never called busy, and keeps no staging space" {
  var planner = Planner(Limits { address_alignment: 8, max_piece_size: 4096 }, span(0x8000, 8))
  other = planner.plan([span(0x1005, 13)], :to_device)
  expect refusal_of(edit planner, [span(0x10005, 1 << 40)]) == :request_too_long
  planner.release(other)
  expect refusal_of(edit planner, [span(0x10005, 1 << 40)]) == :request_too_long
  expect planner.free_staging_size() == 8
}

test "a request is too long by its total, even if each buffer is well within the limit" {
  var planner = Planner(Limits { max_piece_size: 4096 }, span(0x8000, 256))
  expect refusal_of(edit planner, List.filled(1025, span(0x10000, 1 << 26))) == :request_too_long
}

test "a planner with no bounce buffer still plans what needs no copying" {
  var planner = Planner(Limits { address_alignment: 4 }, span(0, 0))
  expect refusal_of(edit planner, [span(0, 9)]) is none
  expect refusal_of(edit planner, [span(1, 9)]) == :bounce_buffer_too_small
}

test "releasing another planner's plan panics, even if it holds no staging space" {
  buffer = each(span(high, 1), span(0, 8))
  expect_wrong_planner(() => {
    var mine = planner_for_32_bits(), other = Planner(Limits {}, span(0x900, 32))
    other.release(mine.plan([buffer], :to_device))
  })
}

// The two plans look just alike if the driver tries the same request again.
test "a plan from before a reset can't free the new planner's staging space" {
  retried = span(each(0x101, 0x1), 7)
  expect_wrong_planner(() => {
    limits = Limits { address_alignment: 8 }
    var first = Planner(limits, span(0x8000, 64)), second = Planner(limits, span(0x8000, 64))
    stale = first.plan([span(0x1, 7)], :to_device)
    live = second.plan([retried], :to_device) catch refusal { panic("{refusal}") }
    second.release(stale)
    Plan { .. } = take live
  })
}

test "planners can be told apart without random numbers" {
  expect_wrong_planner(() => {
    var first = Planner.with_id(Limits {}, span(0, 0), 1)
    var second = Planner.with_id(Limits {}, span(0, 0), 2)
    second.release(first.plan([span(0, 8)], :to_device))
  })

  expect Random.below never called
}
