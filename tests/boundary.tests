// Examples of a device whose pieces can't cross a line, through what a user can import.

import scatter { ByteCopy, Limits, Planner, Refusal, Span }
import ./helpers {
  Contents, bounce, in_little_memory, refusal_of, released, remaining_steps, span, step_refusal_of,
}

test "a boundary has to be a power of two that suits the alignments" {
  expect Planner(Limits { boundary: each(0, 3000) }, bounce) fails :bad_limits(
    :boundary_not_power_of_two
  )
  expect Planner(Limits { boundary: 4, address_alignment: 8 }, span(0x8000, 4)) fails :bad_limits(
    :boundary_below_address_alignment
  )
  expect Planner(
    Limits { boundary: 4096, address_alignment: 4, size_alignment: 8 },
    bounce,
  ) fails :bad_limits(:size_alignment_above_address_alignment)

  tightest = Limits { boundary: 8, address_alignment: 8, size_alignment: 8 }
  expect Planner(tightest, span(0x8000, 8)).free_staging_size() == 8
}

test "a bounce buffer may touch a line, but not cross one" {
  limits = Limits { boundary: 4096 }
  crossing = each(span(0x8f80, 256), span(0x8000, 4097))
  expect Planner(limits, crossing) fails :bounce_buffer_crosses_line

  top = span(u64.max_value() - 4095, 4096)
  for given in [span(0x8f00, 256), span(0x8000, 4096), span(0x8000, 0), span(0x8fff, 0), top] {
    expect Planner(limits, given).free_staging_size() == given.size
  }
}

test "a bounce buffer is judged as it was given, and not from its first aligned address" {
  limits = Limits { boundary: 4096, address_alignment: 8 }
  expect Planner(limits, span(0x8fff, 256)) fails :bounce_buffer_crosses_line
}

test "a setup's other errors come before the boundary's" {
  limits = Limits {
    boundary: each(3000, 2, 4096),
    address_alignment: 4,
    size_alignment: each(4, 8),
  }

  crossing = span(0x8f80, 256)
  expect Planner(Limits { ..limits, max_pieces: 0 }, crossing) fails :bad_limits(:no_pieces_allowed)
  expect Planner(
    Limits { ..limits, highest_address: 0x9000 },
    crossing,
  ) fails :bounce_buffer_out_of_reach
}

fn plan_of(limits: Limits, buffers: [Span]) -> Contents {
  var planner = Planner(limits, bounce)
  plan = planner.plan(buffers, :both_ways)
  released(edit planner, plan)
}

// One transfer, with nothing copied.
fn in_place(pieces: [Span], start: Int = 0) -> Contents {
  Contents {
    start,
    size: pieces.sum(piece => piece.size),
    pieces: copy pieces,
    transfers: [copy pieces],
    copies_before: [],
    copies_after: [],
    staging: span(0x8000, 0),
  }
}

// These transfers, with one span copied to the start of the bounce buffer and back.
fn copying(
  copied: Span,
  staging_size: Size,
  take transfers: List<List<Span>>,
  start: Int = 0,
) -> Contents {
  Contents {
    ..in_place(transfers.flat_map(pieces => pieces), start),
    transfers,
    copies_before: [ByteCopy { from: copied.address, to: 0x8000, size: copied.size }],
    copies_after: [ByteCopy { from: 0x8000, to: copied.address, size: copied.size }],
    staging: span(0x8000, staging_size),
  }
}

test "a disk's pieces stop at each 64 KiB line, if it has a boundary" {
  limits = Limits { address_alignment: 2, size_alignment: 2, max_piece_size: 65536 }
  buffers = [span(0x20f000, 262144)]
  expect plan_of(Limits { ..limits, boundary: 65536 }, buffers) == in_place([
    span(0x20f000, 4096),
    span(0x210000, 65536),
    span(0x220000, 65536),
    span(0x230000, 65536),
    span(0x240000, 61440),
  ])
  expect plan_of(limits, buffers) == in_place([
    span(0x20f000, 65536),
    span(0x21f000, 65536),
    span(0x22f000, 65536),
    span(0x23f000, 65536),
  ])
}

test "a piece may start at a line, or end just before one" {
  limits = Limits { boundary: 4096 }
  whole = each(span(0x1000, 4096), span(0x1fff, 1))
  expect plan_of(limits, [whole]) == in_place([whole])
  expect plan_of(limits, [span(0x1fff, 2)]) == in_place([span(0x1fff, 1), span(0x2000, 1)])
}

test "adjacent buffers are joined only up to a line" {
  buffers = [span(0x1f00, 128), span(0x1f80, 128), span(0x2000, 64)]
  expect plan_of(Limits { boundary: 4096 }, buffers)
    == in_place([span(0x1f00, 256), span(0x2000, 64)])
}

test "the last bytes of memory are cut like any others" {
  expect plan_of(Limits { boundary: 4096 }, [span(0xffff_ffff_ffff_efff, 4097)])
    == in_place([span(0xffff_ffff_ffff_efff, 1), span(0xffff_ffff_ffff_f000, 4096)])
}

test "what's between two lines is split by itself, and the extra pieces fill the lists" {
  limits = Limits { address_alignment: 8, max_piece_size: 100, boundary: 256, max_pieces: 4 }
  expect plan_of(limits, [span(0x1005, 400)]) == copying(span(0x1005, 3), staging_size: 8, [
    [span(0x8000, 3), span(0x1008, 96), span(0x1068, 96), span(0x10c8, 56)],
    [span(0x1100, 96), span(0x1160, 53)],
  ])
}

test "a copy isn't cut at a line" {
  expect plan_of(Limits { highest_address: 0xffff, boundary: 4096 }, [span(0x10ff0, 32)])
    == copying(span(0x10ff0, 32), staging_size: 32, [[span(0x8000, 32)]])
}

fn steps_of(limits: Limits, buffers: [Span], block_size: Int) -> List<Contents> {
  var planner = Planner(limits, bounce)
  var job = planner.start_job(buffers, :both_ways, block_size)
  remaining_steps(edit planner, edit job)
}

test "a line makes a step shorter" {
  expect steps_of(Limits { boundary: 4096, max_pieces: 2 }, [span(0x10f00, 6144)], 512) == [
    in_place([span(0x10f00, 256), span(0x11000, 3840)]),
    in_place([span(0x11f00, 256), span(0x12000, 1792)], start: 4096),
  ]
}

test "a line makes a block scattered" {
  expect steps_of(Limits { boundary: 4096, max_pieces: 1 }, [span(0x10f60, 384)], 128) == [
    in_place([span(0x10f60, 128)]),
    copying(span(0x10fe0, 128), staging_size: 128, [[span(0x8000, 128)]], start: 128),
    in_place([span(0x11060, 128)], start: 256),
  ]
}

test "a block is too large if it would cross too many lines wherever it was" {
  limits = Limits { boundary: 4096, max_pieces: 2, highest_address: each(0xffff, u64.max_value()) }
  expect steps_of(limits, [span(0x10001, 8193)], 8193) fails Refusal.block_too_large
  expect steps_of(limits, [span(0x10001, 8192)], 8192) fails Refusal.bounce_buffer_too_small
}

test "a block of a wild length is refused at once" {
  (max_pieces, expected) =
    each((128, Refusal.block_too_large), (Size.largest(), Refusal.request_too_long))
  refusal = in_little_memory(() => {
    var planner = Planner(Limits { boundary: 256, max_pieces }, bounce)
    var job = planner.start_job([span(0x10000, 1 << 55)], :both_ways, 1 << 55)
    step_refusal_of(edit planner, edit job)
  })

  expect refusal == expected
}

// The first would be 2^38 pieces, which take 4 terabytes to list.
test "a length that lines would cut into too many pieces is refused at once" {
  size = each(1 << 50, (1 << 37) + 1)
  limits = Limits { boundary: 4096, max_piece_size: each(8192, 1 << 30, Size.largest()) }
  refusal = in_little_memory(() => {
    var planner = Planner(limits, bounce)
    refusal_of(edit planner, [span(0x10000, size)])
  })

  expect refusal == :request_too_long
}
