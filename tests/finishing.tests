// Checks that jobs finish when they can. It asks nothing about which steps they take.

import random { Rng }
import scatter { Limits, Planner, Span }
import ./plain
import ./worlds { World, random_world }

// Runs a job on a planner with nothing else in flight, and returns whether it finished.
fn finishes(world: World, buffers: [Span], block_size: Int, max_step_size: Int) -> Bool {
  var planner = Planner(world.limits, world.bounce)
  var job = planner.start_job(buffers, :both_ways, block_size, max_step_size)
  while (planner.next_step(edit job) catch _ { return false }) is some(step) {
    planner.release(step)
  }

  true
}

// Tries every way of dividing the bytes into steps that are legal where they lie.
fn can_divide(limits: Limits, bytes: [u64], block_size: Int, max_step_size: Int) -> Bool {
  var starts: List<Int> = [0]
  for count in 1..=bytes.size / block_size {
    end = count * block_size
    is_reached = starts.any(start => {
      end - start <= max_step_size
        and plain.fewest_pieces(limits, bytes[start..end]) is some(pieces)
        and pieces <= limits.max_pieces
    })

    if is_reached { starts.push(end) }
  }

  starts.has(bytes.size)
}

// The buffers add up to whole blocks, and most are legal but for their length.
fn aligned_buffers(edit rng: Rng, world: World, block_size: Int) -> List<Span> {
  buffers = List.filled_by(1 + rng.below(4), _ => Span {
    address: world.start + u64(160 + 16 * rng.below(4) + rng.below(12) / 11),
    size: (1 + rng.below(24)).round_up(world.limits.size_alignment),
  })

  total = buffers.sum(buffer => buffer.size)
  plain.cut_down(buffers, 0, total - total % block_size)
}

test "a bounce buffer that's smaller than a block can stop a job that an empty one finishes" {
  (size, expected) = each((0, true), (4, false), (7, true))
  limits = Limits { address_alignment: 8, max_pieces: 2 }
  world = World { start: 0, limits, bounce: Span { address: 0x8000, size } }
  buffers = [
    Span { address: 0x1000, size: 35 },
    Span { address: 0x2000, size: 33 },
    Span { address: 0x3000, size: 9 },
  ]
  expect finishes(world, buffers, 7, 42) == expected
}

test "with an empty bounce buffer, a job finishes exactly if it can be divided into legal steps" (
  seed: u64,
) {
  var rng = random.new(seed)
  for _ in 0..20 {
    var world = random_world(edit rng, has_boundary: rng.below(2) == 0)
    world.bounce.size = 0
    block_size = world.limits.size_alignment * (1 + rng.below(6))
    max_step_size = block_size + rng.below(48)
    buffers = aligned_buffers(edit rng, world, block_size)
    expect finishes(world, buffers, block_size, max_step_size)
      == can_divide(world.limits, plain.addresses_of(buffers), block_size, max_step_size)
  }
}
