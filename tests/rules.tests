// Checks the rules in NOTES.md against the plain planner, through what a user can import.

import random
import scatter { ByteCopy, Direction, Limits, Plan, Planner, Refusal, Span }
import ./helpers { Contents, contents_of, failure_of, in_little_memory, refusal_of }
import ./plain
import ./worlds { random_buffers, random_world, stray_buffer }

// Plans a request while other plans hold the given spaces, and checks all of the answer.
fn checked_plan(
  edit planner: Planner,
  held: [Span],
  buffers: [Span],
  direction: Direction,
) -> Plan? {
  limits = planner.limits
  bounce = planner.bounce_buffer
  free_size = planner.free_staging_size()
  expected = plain.refusal_of(limits, bounce, held, buffers)
  plan = planner.plan(buffers, direction) catch refusal {
    expect refusal == expected and planner.free_staging_size() == free_size
    return none
  }

  expect expected is none
  requested = plain.addresses_of(buffers)
  must_copy = plain.must_copy(limits, requested)
  check_transfers(limits, plan)
  check_coverage(plan, direction, requested, must_copy)
  check_piece_count(limits, plan, must_copy)
  check_short_deliveries(plan)
  if must_copy.has(true) {
    expect plan.staging
      == plain.lowest_space(limits, bounce, held, plain.staging_needed(limits, must_copy))
  } else {
    expect plan.staging.size == 0
  }

  plan
}

// Checks a request on an idle planner. Returns the number of transfers and of copies, or none if it
// was refused.
fn check_request(edit planner: Planner, buffers: [Span]) -> (Int, Int)? {
  free_size = planner.free_staging_size()
  plan = try checked_plan(edit planner, [], buffers, :both_ways)
  counts = (plan.transfer_count(), plan.copies_before.size)
  planner.release(plan)
  expect planner.free_staging_size() == free_size
  counts
}

fn check_transfers(limits: Limits, plan: Plan) {
  var pieces = List<Span>()
  for transfer in plan.transfers() {
    expect 1 <= transfer.size <= limits.max_pieces
    expect transfer.all(piece => plain.is_legal(limits, piece))
    pieces.extend(transfer)
  }

  expect pieces == plan.pieces and plan.transfers().count() == plan.transfer_count()
}

// No series of staged bytes, or of bytes that stay in place, could be cut into fewer pieces.
fn check_piece_count(limits: Limits, plan: Plan, must_copy: [Bool]) {
  seen = plain.addresses_of(plan.pieces)
  var done = 0, fewest = 0
  for series in must_copy.chunks_by(flag => flag) {
    fewest += plain.fewest_pieces(limits, seen[done..][..series.size]) else panic("no legal cut")
    done += series.size
  }

  expect plan.pieces.size == fewest
}

// Follows each byte that the device sees back to the buffer that it belongs to.
fn check_coverage(plan: Plan, direction: Direction, requested: [u64], must_copy: [Bool]) {
  undone = plan.copies_after.map(each => ByteCopy { from: each.to, to: each.from, size: each.size })
  match direction {
    :to_device => { expect plan.copies_after.is_empty() }
    :from_device => { expect plan.copies_before.is_empty() }
    :both_ways => { expect plan.copies_before == undone }
  }

  var origins = Map<u64, u64>()
  for each in if direction is :from_device { undone } else { plan.copies_before } {
    for i in 0..each.size {
      staged = each.to + u64(i)
      expect plan.staging.has(staged) and not origins.has(staged)
      origins[staged] = each.from + u64(i)
    }
  }

  seen = plain.addresses_of(plan.pieces)
  expect seen.map(address => origins.get(address) else address) == requested
  expect seen.map(address => origins.has(address)) == must_copy
  expect origins.size == must_copy.count(flag => flag)
}

fn check_short_deliveries(plan: Plan) {
  seen = plain.addresses_of(plan.pieces)
  for count in -1..=seen.size + 1 {
    copies = plan.copies_after_first(count) catch _ {
      expect count < 0 or count > seen.size
      continue
    }

    expect copies == plain.copies_of_delivered(plan.copies_after, seen[..count])
  }
}

test "a plan is legal, covers the request, and copies only what it must" (seed: u64) {
  var rng = random.new(seed)
  for _ in 0..10 {
    world = random_world(edit rng, has_boundary: false)
    var planner = Planner(world.limits, world.bounce)
    _ = check_request(edit planner, random_buffers(edit rng, world))
  }
}

test "a plan that's cut at lines is legal, covers the request, and copies only what it must" (
  seed: u64,
) {
  var rng = random.new(seed)
  for _ in 0..10 {
    world = random_world(edit rng, has_boundary: true)
    var planner = Planner(world.limits, world.bounce)
    _ = check_request(edit planner, random_buffers(edit rng, world))
  }
}

test "with other plans in flight, each plan and each refusal is the plain planner's" (seed: u64) {
  var rng = random.new(seed)
  world = random_world(edit rng, has_boundary: each(false, true))
  var planner = Planner(world.limits, world.bounce), plans = List<Plan>()
  for _ in 0..30 {
    if plans.size > 0 and rng.below(3) == 0 { planner.release(plans.remove(rng.below(plans.size))) }

    var buffers = random_buffers(edit rng, world)
    if rng.below(4) == 0 {
      buffers.insert(rng.below(buffers.size + 1), stray_buffer(edit rng, world))
    }

    held = plans.map(plan => plan.staging)
    direction = Direction.all[rng.below(3)]
    if checked_plan(edit planner, held, buffers, direction) is some(plan) { plans.push(plan) }
  }

  for plan in take plans { planner.release(plan) }
}

test "the plan for every small pair of buffers is the plain planner's" {
  limits = Limits {
    address_alignment: each(1, 2, 4),
    size_alignment: each(1, 2, 4),
    max_piece_size: 6,
    max_pieces: 2,
    lowest_address: 1,
    highest_address: 26,
  }

  var planner = Planner(limits, Span { address: 12, size: 9 })
  for first_start in 0..5 {
    for first_size in 0..8 {
      for second_start in [5, 6, 7, 22, 23, 24, 25] {
        for second_size in 0..6 {
          if (first_size + second_size) % limits.size_alignment != 0 { continue }
          first = Span { address: u64(first_start), size: first_size }
          _ = check_request(edit planner, [
            first,
            Span { address: u64(second_start), size: second_size },
          ])
        }
      }
    }
  }
}

test "a legal list stays one transfer, with no copying" (seed: u64) {
  var rng = random.new(seed)
  world = random_world(edit rng, has_boundary: each(false, true))
  var buffers = List<Span>()
  for _ in 0..30 {
    buffers.append(
      random_buffers(edit rng, world).filter(buffer => plain.is_legal(world.limits, buffer))
    )
  }

  buffers.truncate(world.limits.max_pieces)
  var planner = Planner(world.limits, Span { address: 0, size: 0 })
  expect check_request(edit planner, buffers) == (min(buffers.size, 1), 0)
}

// Plans a request and keeps it in flight. Returns its refusal, if it's refused.
fn start(
  edit planner: Planner,
  edit plans: List<Plan>,
  buffers: [Span],
  direction: Direction,
) -> Refusal? {
  failure_of(() => plans.push(planner.plan(buffers, direction)))
}

// All that a plan says, but for where its pieces are cut.
fn without_pieces(plan: Plan) -> Contents {
  Contents { ..contents_of(plan), pieces: [], transfers: [] }
}

test "a boundary changes no copies and no staging space" (seed: u64) {
  var rng = random.new(seed)
  world = random_world(edit rng, has_boundary: true)
  var lined = Planner(world.limits, world.bounce)
  var unlined = Planner(Limits { ..world.limits, boundary: none }, world.bounce)
  var lined_plans = List<Plan>(), plans = List<Plan>()
  for _ in 0..30 {
    if plans.size > 0 and rng.below(2) == 0 {
      index = rng.below(plans.size)
      lined.release(lined_plans.remove(index))
      unlined.release(plans.remove(index))
    }

    buffers = random_buffers(edit rng, world)
    direction = Direction.all[rng.below(3)]
    expect start(edit lined, edit lined_plans, buffers, direction)
      == start(edit unlined, edit plans, buffers, direction)
    expect lined_plans.map(without_pieces) == plans.map(without_pieces)
  }

  for plan in take lined_plans { lined.release(plan) }
  for plan in take plans { unlined.release(plan) }
}

// This returns 0 to 2^bits, and leans toward powers of two and their neighbors.
fn extreme(edit rng: random.Rng, bits: Int) -> Int {
  n = (1 << rng.below(bits + 1)) + rng.below(5) - 2
  if n < 0 or n > 1 << bits { 1 << bits } else { n }
}

fn extreme_address(edit rng: random.Rng) -> u64 {
  distance = u64(extreme(edit rng, 62))
  if rng.below(2) == 0 { distance } else { u64.max_value() - distance }
}

test "planning with huge addresses, sizes and alignments overflows nothing" (seed: u64) {
  var rng = random.new(seed)
  limits = Limits {
    address_alignment: 1 << rng.below(57),
    size_alignment: 1 << (rng.below(2) * rng.below(57)),
    lowest_address: u64(rng.below(1 << 40)),
    highest_address: u64.max_value() - u64(extreme(edit rng, 60)),
  }

  var planner = Planner(limits, Span { address: 1 << 63, size: extreme(edit rng, 56) })
  for _ in 0..20 {
    buffers = List.filled_by(rng.below(4), _ => Span {
      address: extreme_address(edit rng),
      size: extreme(edit rng, 56),
    })

    plan = planner.plan(buffers, :both_ways) catch _ { continue }
    check_transfers(limits, plan)
    expect plan.pieces.sum(piece => piece.size) == buffers.sum(buffer => buffer.size)
    planner.release(plan)
  }
}

// Returns why a request is refused, if it is, while another plan holds some staging space.
fn refusal_while_busy(limits: Limits, bounce: Span, buffers: [Span]) -> Refusal? {
  var planner = Planner(limits, bounce) catch error { panic("{error}") }
  out_of_reach = Span { address: limits.highest_address + 1, size: limits.size_alignment }
  other = planner.plan([out_of_reach], :both_ways) catch refusal { panic("{refusal}") }
  answer = refusal_of(edit planner, buffers)
  planner.release(other)
  answer
}

test "a refusal takes little memory, however short the device's pieces are" (seed: u64) {
  var rng = random.new(seed)
  limits = Limits {
    address_alignment: 1 << rng.below(4),
    size_alignment: 1 << rng.below(2),
    highest_address: (u64(1) << 63) + (1 << 57),
  }

  short = Limits { ..limits, max_piece_size: 8 + rng.below(4096) }
  check_refusals(edit rng, limits, short, Span {
    address: 1 << 63,
    size: 8 + extreme(edit rng, 55),
  })
}

test "a refusal takes little memory, however close the lines are" (seed: u64) {
  var rng = random.new(seed)
  limits = Limits {
    address_alignment: 1 << rng.below(4),
    highest_address: (u64(1) << 63) + (1 << 57),
  }

  boundary = 8 << rng.below(20)
  max_piece_size = if rng.below(2) == 0 { Size.largest() } else { 8 + rng.below(4 * boundary) }
  lined = Limits { ..limits, boundary, max_piece_size }
  check_refusals(edit rng, limits, lined, Span { address: 1 << 63, size: boundary })
}

// A device that takes pieces of any length says cheaply what the answer has to be, unless the
// request is too long.
fn check_refusals(edit rng: random.Rng, limits: Limits, short: Limits, bounce: Span) {
  for _ in 0..20 {
    buffers = List.filled_by(rng.below(4), _ => Span {
      address: extreme_address(edit rng),
      size: if rng.below(3) == 0 { bounce.size } else { extreme(edit rng, 56) },
    })

    var expected = refusal_while_busy(limits, bounce, buffers)
    if expected is none | some(:bounce_buffer_busy) and plain.is_too_long(short, buffers) {
      expected = :request_too_long
    }

    if expected is none { continue }
    expect in_little_memory(() => refusal_while_busy(short, bounce, buffers)) == expected
  }
}
