// Runs very large requests, and very many at once, through the built package.

import random
import scatter { Limits, Plan, Planner, Span }
import ./checks { confirm }

const limits = Limits {
  address_alignment: 8,
  size_alignment: 4,
  max_piece_size: 4096,
  max_pieces: 128,
  highest_address: (1 << 40) - 1,
}

const bounce = Span { address: 1 << 20, size: 1 << 30 }

fn plan_or_panic(edit planner: Planner, buffers: [Span]) -> Plan {
  planner.plan(buffers, :to_device) catch refusal { panic("refused: {refusal}") }
}

fn check_request(name: Str, buffers: [Span], most_copied: Int) {
  var planner = Planner(limits, bounce)
  start = Clock.monotonic()
  plan = plan_or_panic(edit planner, buffers)
  Console.print("{name}: {plan.pieces.size} pieces in {Clock.monotonic() - start}")

  for piece in plan.pieces {
    confirm(piece.address % 8 == 0 and piece.size % 4 == 0, "pieces are aligned")
    confirm(1 <= piece.size <= 4096 and piece.address + u64(piece.size) <= 1 << 40, "pieces fit")
  }

  confirm(plan.transfers().all(pieces => pieces.size <= 128), "lists are short enough")
  confirm(
    plan.pieces.sum(piece => piece.size) == buffers.sum(buffer => buffer.size),
    "nothing is lost",
  )
  confirm(plan.copies_before.sum(each => each.size) <= most_copied, "only edges are copied")
  planner.release(plan)
}

// Releasing in a random order leaves the most gaps, which is the allocator's worst case.
fn check_many_in_flight(count: Size) {
  var planner = Planner(limits, bounce), plans = List<Plan>(), rng = random.new(1)
  start = Clock.monotonic()
  for _ in 0..count {
    plans.push(plan_or_panic(edit planner, [Span { address: 1 << 40, size: 8 }]))
  }

  confirm(planner.free_staging_size() == bounce.size - 8 * count, "each plan has its own space")
  for i in reverse 0..plans.size { plans.swap(i, rng.below(i + 1)) }
  for plan in take plans { planner.release(plan) }
  Console.print("{count} plans in flight: {Clock.monotonic() - start}")

  // That only fits if all the gaps were joined up again.
  planner.release(plan_or_panic(edit planner, [Span { address: 1 << 40, size: bounce.size }]))
}

// Returns how many pieces a request has, or none if it's too long.
fn piece_count(device: Limits, buffers: [Span]) -> Int? {
  var planner = Planner(device, Span { address: 0x8000, size: min(256, device.boundary else 256) })
  plan = planner.plan(buffers, :both_ways) catch :request_too_long { return none }
  count = plan.pieces.size
  confirm(plan.copies_before.is_empty() and plan.copies_after.is_empty(), "nothing is copied")
  planner.release(plan)
  count
}

fn check_longest_requests() {
  longest = [Span { address: 0x10000, size: 1 << 36 }]
  confirm(piece_count(Limits { max_piece_size: 4096 }, longest) == 1 << 24, "the limit is allowed")

  tiny = Limits { max_piece_size: 1 }
  var bytes = List.filled_by((1 << 24) + 1, i => Span { address: u64(0x10000 + 2 * i), size: 1 })
  confirm(piece_count(tiny, bytes) == bytes.size, "a legal list is never too long")
  bytes[0].size = 2
  confirm(piece_count(tiny, bytes) is none, "one long buffer makes it too long")
}

fn check_longest_requests_with_lines() {
  lined = Limits { boundary: 4096 }
  longest = Span { address: 0x10001, size: 1 << 37 }
  confirm(piece_count(lined, [longest]) == (1 << 25) + 1, "2^25 times the boundary is allowed")
  confirm(piece_count(lined, [Span { ..longest, size: longest.size + 1 }]) is none, "no more is")

  // Each line is followed by a full piece, and then by a piece of one byte.
  nearly = Limits { ..lined, max_piece_size: 4095 }
  confirm(
    piece_count(nearly, [Span { address: 0x10000, size: 4095 << 24 }]) == 4095 << 13,
    "the longest piece is still a limit",
  )

  tiny = Limits { boundary: 1 }
  var bytes = List.filled((1 << 25) + 1, Span { address: 0x10000, size: 1 })
  confirm(piece_count(tiny, bytes) == bytes.size, "a legal list is never too long")
  bytes[0].size = 3
  confirm(piece_count(tiny, bytes) is none, "one long buffer makes it too long")
}

fn main() {
  count = 4_000_000
  base = u64(1) << 32
  check_request(
    "pages",
    List.filled_by(count, i => Span { address: base + u64(i * 8192), size: 4096 }),
    0,
  )
  check_request(
    "odd buffers",
    List.filled_by(count, i => Span { address: base + u64(i * 8192 + i % 4), size: 1501 }),
    7 * count,
  )
  check_request("one 64 GiB buffer", [Span { address: base, size: 1 << 36 }], 0)
  check_longest_requests()
  check_longest_requests_with_lines()
  check_many_in_flight(100_000)
}
