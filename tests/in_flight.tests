// Runs several requests at once in simulated memory, and finishes them in any order.

import random { Rng }
import scatter { Direction, Plan, Planner, Span }
import scatter/memory { Memory }
import ./worlds { World, random_buffers, random_world, world_size }

unique type Request { buffers: List<Span>, direction: Direction, plan: Plan }

// `expected` is what memory would hold if the device had no limits and used the buffers directly.
unique type Machine { world: World, planner: Planner, memory: Memory, expected: Memory }

fn random_bytes(edit rng: Rng, size: Int) -> List<u8> {
  List.filled_by(size, _ => u8(rng.below(256)))
}

fn Machine.new(edit rng: Rng, has_boundary: Bool) -> Machine {
  world = random_world(edit rng, has_boundary)
  var memory = Memory.new()
  memory.write(world.start, random_bytes(edit rng, world_size))
  Machine { world, planner: Planner(world.limits, world.bounce), memory, expected: memory }
}

// Drops the buffers that a request in flight is using. A driver wouldn't hand those over twice.
fn unused(buffers: [Span], requests: [Request]) -> List<Span> {
  var kept = List<Span>()
  for buffer in buffers {
    is_in_flight = requests.any(request => request.buffers.any(other => other.overlaps(buffer)))
    if not is_in_flight and not kept.any(other => other.overlaps(buffer)) { kept.push(buffer) }
  }

  kept
}

fn Machine.start(edit self, buffers: [Span], direction: Direction) -> Request? {
  free_size = @planner.free_staging_size()
  plan = @planner.plan(buffers, direction) catch _ {
    expect @planner.free_staging_size() == free_size
    return none
  }

  expect @planner.free_staging_size() == free_size - plan.staging.size
  @memory.apply(plan.copies_before)
  Request { buffers: copy buffers, direction, plan }
}

fn Machine.finish(edit self, edit rng: Rng, take request: Request) {
  Request { buffers, direction, plan } = take request
  var sent = List<u8>(), delivered = List<u8>()
  for pieces in plan.transfers() {
    sent.extend(@memory.gather(pieces))
    if direction is not :to_device {
      bytes = random_bytes(edit rng, pieces.sum(piece => piece.size))
      @memory.scatter(pieces, bytes)
      delivered.extend(bytes)
    }
  }

  @memory.apply(plan.copies_after)
  @planner.release(plan)
  if direction is not :from_device { expect sent == @expected.gather(buffers) }
  if direction is not :to_device { @expected.scatter(buffers, delivered) }

  // Outside the bounce buffer, no byte differs.
  @expected.write(@world.bounce.address, @memory.read(@world.bounce))
  all = Span { address: @world.start, size: world_size }
  expect @memory.read(all) == @expected.read(all)
}

test "requests that are in flight together don't disturb each other" (seed: u64) {
  var rng = random.new(seed)
  var machine = Machine(edit rng, has_boundary: each(false, true)), requests = List<Request>()
  free_size = machine.planner.free_staging_size()
  for _ in 0..40 {
    if requests.size > 0 and rng.below(3) == 0 {
      request = requests.remove(rng.below(requests.size))
      machine.finish(edit rng, request)
    } else {
      buffers = unused(random_buffers(edit rng, machine.world), requests)
      if machine.start(buffers, Direction.all[rng.below(3)]) is some(request) {
        requests.push(request)
      }
    }

    for i, request in requests {
      expect not requests[..i].any(other => other.plan.staging.overlaps(request.plan.staging))
    }
  }

  for request in take requests { machine.finish(edit rng, request) }
  expect machine.planner.free_staging_size() == free_size
}

test "with both_ways, a device that stops short leaks nothing from an earlier request" {
  var planner = Planner(scatter.Limits { highest_address: 0xff }, Span { address: 0, size: 8 })
  var memory = Memory.new()
  memory.write(0, "password")
  buffer = Span { address: 0x100, size: 8 }
  memory.write(buffer.address, "........")

  plan = planner.plan([buffer], :both_ways)
  memory.apply(plan.copies_before)
  memory.write(plan.pieces[0].address, "ok")
  memory.apply(plan.copies_after)
  planner.release(plan)
  expect memory.read(buffer).utf8() == "ok......"
}
