// A device that delivers only the first bytes of a request.

import random
import scatter { ByteCopy, Direction, ImpossibleDelivery, Limits, Plan, Planner, Span }
import scatter/memory { Memory }
import ./helpers { bounce, failure_of, span }
import ./plain
import ./worlds { World, random_buffers, random_world, world_size }

// The device fills the plan's pieces in order, until it runs out of bytes.
fn deliver(edit memory: Memory, plan: Plan, bytes: [u8]) {
  var done = 0
  for piece in plan.pieces {
    part = bytes[done..].first_items(piece.size)
    memory.write(piece.address, part)
    done += part.size
  }
}

fn copies_for(plan: Plan, delivered: Int) -> List<ByteCopy> {
  plan.copies_after_first(delivered) catch error { panic("{error}") }
}

test "a short delivery brings no bytes of an earlier request" {
  var planner = Planner(Limits { address_alignment: 8 }, bounce), memory = Memory.new()
  memory.write(0x1005, "hello, device")
  earlier = planner.plan([span(0x1005, 13)], :to_device)
  memory.apply(earlier.copies_before)
  planner.release(earlier)

  memory.write(0x2005, ".............")
  plan = planner.plan([span(0x2005, 13)], :from_device)
  deliver(edit memory, plan, "X")
  copies = copies_for(plan, 1)
  memory.apply(copies)
  planner.release(plan)
  expect memory.read(span(0x2005, 13)).utf8() == "X............"
  expect copies == [ByteCopy { from: 0x8000, to: 0x2005, size: 1 }]
}

test "a short delivery to buffers that overlap isn't undone" {
  (bytes, expected, count) = each(("ABCDEFGH", "ABCDEFGH", 0), ("ABCDEFGHIJ", "ABCIJFGH", 1))
  var planner = Planner(Limits { address_alignment: 8 }, bounce), memory = Memory.new()
  memory.write(0x1000, "........")
  plan = planner.plan([span(0x1000, 8), span(0x1003, 4)], :both_ways)
  memory.apply(plan.copies_before)
  deliver(edit memory, plan, bytes)
  copies = copies_for(plan, bytes.size)
  memory.apply(copies)
  planner.release(plan)
  expect memory.read(span(0x1000, 8)).utf8() == expected
  expect copies == List.filled(count, ByteCopy { from: 0x8000, to: 0x1003, size: 2 })
}

fn plan_two_transfers(edit planner: Planner, direction: Direction) -> Plan {
  planner.plan([span(0x1005, 13), span(0x2001, 4), span(0x3002, 9)], direction)
}

test "delivered bytes are counted across transfers, without padding" {
  var planner = Planner(Limits { address_alignment: 8, max_pieces: 2 }, bounce)
  plan = plan_two_transfers(edit planner, :from_device)
  expect plan.transfers().map(pieces => copy pieces)
    == [[span(0x8000, 3), span(0x1008, 10)], [span(0x8008, 10), span(0x3008, 3)]]

  first = ByteCopy { from: 0x8000, to: 0x1005, size: 3 }
  expect copies_for(plan, 0).is_empty()
  expect copies_for(plan, 13) == [first]
  expect copies_for(plan, 19) == [
    first,
    ByteCopy { from: 0x8008, to: 0x2001, size: 4 },
    ByteCopy { from: 0x800c, to: 0x3002, size: 2 },
  ]
  expect copies_for(plan, 26) == plan.copies_after
  expect copies_for(plan, 13) == [first]
  planner.release(plan)
}

test "what's only sent needs no copies afterward" {
  var planner = Planner(Limits { address_alignment: 8, max_pieces: 2 }, bounce)
  plan = plan_two_transfers(edit planner, :to_device)
  expect copies_for(plan, 19).is_empty()
  planner.release(plan)
}

test "a count that's nonsense is an error in any direction, and the plan is released as usual" {
  delivered = each(27, Size.largest() + 1, Int.max_value(), -1, Int.min_value())
  var planner = Planner(Limits { address_alignment: 8, max_pieces: 2 }, bounce)
  plan = plan_two_transfers(edit planner, each(Direction.all))
  error = failure_of(() => plan.copies_after_first(delivered))
  planner.release(plan)
  expect error == ImpossibleDelivery { delivered, total: 26 }
  expect planner.free_staging_size() == 256
}

// No request in a world is this long. So the nth byte that's delivered can be n, and differ from
// all that memory held before.
const first_old_value = 160

// Delivers count bytes, and then looks at all of memory outside the bounce buffer.
fn check_delivery(world: World, buffers: [Span], plan: Plan, count: Size) {
  before = List.filled_by(world_size, i => u8(first_old_value + i % (256 - first_old_value)))
  var memory = Memory.new()
  memory.write(world.start, before)
  memory.apply(plan.copies_before)
  deliver(edit memory, plan, List.filled_by(count, i => u8(i)))
  memory.apply(copies_for(plan, count))

  delivered_to = plain.addresses_of(buffers)[..count]
  for i, value in memory.read(span(world.start, world_size)) {
    address = world.start + u64(i)
    if delivered_to.has(address) {
      expect delivered_to.get(Int(value)) == address
    } else if not world.bounce.has(address) {
      expect value == before[i]
    }
  }
}

// The plans stay in flight, so that they stage in different places.
test "wherever a device stops, memory has what was delivered and no other change" (seed: u64) {
  var rng = random.new(seed)
  world = random_world(edit rng, has_boundary: each(false, true))
  var planner = Planner(world.limits, world.bounce), plans = List<Plan>()
  for _ in 0..5 {
    buffers = random_buffers(edit rng, world)
    direction: Direction = if rng.below(2) == 0 { :from_device } else { :both_ways }
    plan = planner.plan(buffers, direction) catch _ { continue }
    for count in 0..=buffers.sum(buffer => buffer.size) {
      check_delivery(world, buffers, plan, count)
    }

    plans.push(plan)
  }

  for plan in take plans { planner.release(plan) }
}
