// A device that delivers only the first bytes of a request.

import random
import scatter { ByteCopy, Direction, Limits, Plan, Planner, Span }
import scatter/memory { Memory }
import ./plain
import ./worlds { World, random_buffers, random_world, world_size }

fn span(address: u64, size: Size) -> Span { Span { address, size } }

const bounce = span(0x8000, 256)

// The device fills the plan's pieces in order, until it runs out of bytes.
fn deliver(edit memory: Memory, plan: Plan, bytes: [u8]) {
  var done = 0
  for piece in plan.pieces {
    part = bytes[done..].first_items(piece.size)
    memory.write(piece.address, part)
    done += part.size
  }
}

// A plan can't be told how much was delivered, so this is all that a driver can do.
fn copies_for(plan: Plan, _delivered: Int) -> List<ByteCopy> { plan.copies_after }

test "a short delivery brings no bytes of an earlier request" {
  var planner = Planner(Limits { address_alignment: 8 }, bounce), memory = Memory.new()
  memory.write(0x1005, "hello, device")
  earlier = planner.plan([span(0x1005, 13)], :to_device)
  memory.apply(earlier.copies_before)
  planner.release(earlier)

  memory.write(0x2005, ".............")
  plan = planner.plan([span(0x2005, 13)], :from_device)
  deliver(edit memory, plan, "X")
  copies = copies_for(plan, 1)
  memory.apply(copies)
  planner.release(plan)
  expect memory.read(span(0x2005, 13)).utf8() == "X............"
  expect copies == [ByteCopy { from: 0x8000, to: 0x2005, size: 1 }]
}

test "a short delivery to buffers that overlap isn't undone" {
  (bytes, expected, count) = each(("ABCDEFGH", "ABCDEFGH", 0), ("ABCDEFGHIJ", "ABCIJFGH", 1))
  var planner = Planner(Limits { address_alignment: 8 }, bounce), memory = Memory.new()
  memory.write(0x1000, "........")
  plan = planner.plan([span(0x1000, 8), span(0x1003, 4)], :both_ways)
  memory.apply(plan.copies_before)
  deliver(edit memory, plan, bytes)
  copies = copies_for(plan, bytes.size)
  memory.apply(copies)
  planner.release(plan)
  expect memory.read(span(0x1000, 8)).utf8() == expected
  expect copies == List.filled(count, ByteCopy { from: 0x8000, to: 0x1003, size: 2 })
}

// No request in a world is this long. So the nth byte that's delivered can be n, and differ from
// all that memory held before.
const first_old_value = 160

// Delivers count bytes, and then looks at all of memory outside the bounce buffer.
fn check_delivery(world: World, buffers: [Span], plan: Plan, count: Size) {
  before = List.filled_by(world_size, i => u8(first_old_value + i % (256 - first_old_value)))
  var memory = Memory.new()
  memory.write(world.start, before)
  memory.apply(plan.copies_before)
  deliver(edit memory, plan, List.filled_by(count, i => u8(i)))
  memory.apply(copies_for(plan, count))

  delivered_to = plain.addresses_of(buffers)[..count]
  for i, value in memory.read(span(world.start, world_size)) {
    address = world.start + u64(i)
    if delivered_to.has(address) {
      expect delivered_to.get(Int(value)) == address
    } else if not world.bounce.has(address) {
      expect value == before[i]
    }
  }
}

// The plans stay in flight, so that they stage in different places.
test "wherever a device stops, memory has what was delivered and no other change" (seed: u64) {
  var rng = random.new(seed)
  world = random_world(edit rng)
  var planner = Planner(world.limits, world.bounce), plans = List<Plan>()
  for _ in 0..5 {
    buffers = random_buffers(edit rng, world)
    direction: Direction = if rng.below(2) == 0 { :from_device } else { :both_ways }
    plan = planner.plan(buffers, direction) catch _ { continue }
    for count in 0..=buffers.sum(buffer => buffer.size) {
      check_delivery(world, buffers, plan, count)
    }

    plans.push(plan)
  }

  for plan in take plans { planner.release(plan) }
}
