// Random devices and requests in a world of 256 bytes, where limits and buffers often collide.

import random { Rng }
import scatter { Limits, Span }

pub const world_size = 256

pub data World { start: u64, limits: Limits, bounce: Span }

pub fn random_world(edit rng: Rng, has_boundary: Bool) -> World {
  world = world_without_boundary(edit rng)
  if has_boundary { with_boundary(edit rng, world) } else { world }
}

// The world is at the very bottom or the very top of the address space.
fn world_without_boundary(edit rng: Rng) -> World {
  start = if rng.below(2) == 0 { 0 } else { u64.max_value() - (world_size - 1) }
  address_alignment = 1 << rng.below(5)
  size_alignment = 1 << rng.below(4)
  limits = Limits {
    address_alignment,
    size_alignment,
    max_piece_size: max(address_alignment, size_alignment) + rng.below(20),
    max_pieces: 1 + rng.below(5),
    lowest_address: start + u64(rng.below(2) * rng.below(48)),
    highest_address: start + u64(world_size - 1 - rng.below(2) * rng.below(48)),
  }

  World {
    start,
    limits,
    bounce: Span { address: start + u64(96 + rng.below(8)), size: rng.below(64) },
  }
}

// Gives a world a boundary, and cuts its size alignment and its bounce buffer down to suit that.
fn with_boundary(edit rng: Rng, world: World) -> World {
  alignment = world.limits.address_alignment
  boundary = alignment << rng.below(6)
  room = boundary - Int(world.bounce.address % u64(boundary))
  World {
    start: world.start,
    limits: Limits {
      ..world.limits,
      boundary,
      size_alignment: min(world.limits.size_alignment, alignment),
    },
    bounce: Span { ..world.bounce, size: min(world.bounce.size, room) },
  }
}

// The buffers may be empty, adjacent or overlapping. Their total is aligned, and none of them
// overlaps the bounce buffer.
pub fn random_buffers(edit rng: Rng, world: World) -> List<Span> {
  loop {
    var buffers = List<Span>(), end = 0
    for _ in 0..rng.below(6) {
      start = if rng.below(3) == 0 { end } else { roughly_aligned(edit rng, world_size) }
      end = min(start + roughly_aligned(edit rng, 32), world_size)
      if start == world_size { continue }
      buffer = Span { address: world.start + u64(start), size: end - start }
      if not buffer.overlaps(world.bounce) { buffers.push(buffer) }
    }

    if buffers.sum(buffer => buffer.size) % world.limits.size_alignment == 0 { return buffers }
  }
}

// This one may overlap the bounce buffer, run past the last address or spoil a request's total.
pub fn stray_buffer(edit rng: Rng, world: World) -> Span {
  Span { address: world.start + u64(rng.below(world_size)), size: rng.below(40) }
}

fn roughly_aligned(edit rng: Rng, limit: Int) -> Int {
  n = rng.below(limit)
  n - n % (1 << rng.below(5))
}
