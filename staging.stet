// Hands out blocks of the bounce buffer, by their offsets in it.
//
// It tracks the holes and not the blocks. Requests mostly finish in the order they were made, which
// leaves far fewer holes than there are blocks in flight.

import ./proofs/multiples { multiples_add }

pub data Block { start: Size, end: Size } where start < end

pub type Staging { pub readonly capacity: Size, pub readonly alignment: Size, holes: List<Block> }
  claim @alignment.is_power_of_two()
  claim every hole in @holes { is_well_placed(hole, @alignment, @capacity) }

  // The holes are in order and never touch, so free space is never left in needless parts.
  claim every j in 0..@holes.size {
    every i in 0..j { @holes[i].end < @holes[j].start }
  }

pub fn Staging.new(capacity: Size, alignment: Size) -> Staging {
  require alignment.is_power_of_two()
  claim result.capacity == capacity and result.alignment == alignment
  claim every offset: Int { result.is_free(offset) == (0 <= offset < capacity) }

  holes: List<Block> = if capacity == 0 { [] } else { [Block { start: 0, end: capacity }] }
  Staging { capacity, alignment, holes }
}

pub fn Staging.free_size(self) -> Int { @holes.sum(hole => hole.end - hole.start) }

// Returns the most bytes that reserve could find room for.
pub fn Staging.largest_hole_size(self) -> Size {
  claim every size: Size { @can_hold(size) == (size <= result) }

  var largest: Size = 0
  for index, hole in @holes {
    invariant every other in @holes[..index] { other.end - other.start <= largest }

    prove @has_room_at(hole.start, hole.end - hole.start)
    largest = max(largest, hole.end - hole.start)
  }

  prove every size in 1..=Size.largest() {
    if @can_hold(size) { size <= largest }
  } by {
    room_is_in_one_hole(self, size)
  }

  largest
}

// Takes the lowest block that has room for size bytes, with padding to keep the next one aligned.
pub fn Staging.reserve(edit self, size: Size) -> Block? {
  require size > 0
  claim @capacity == old @capacity and @alignment == old @alignment
  claim (result is none) == (every hole in old @holes { hole.end - hole.start < size })
  claim if result is some(block) {
    every start in 0..block.start { not (old self).has_room_at(start, size) }
  } else {
    every start: Int { not (old self).has_room_at(start, size) }
  }

  claim if result is none { identical(self, old self) }
  claim if result is some(block) {
    is_well_placed(block, @alignment, @capacity)
      and size <= block.end - block.start < size + @alignment
  }

  // The block was free, and it's all that's taken.
  claim if result is some(block) {
    every offset: Int {
      if block.has(offset) {
        (old self).is_free(offset) and not @is_free(offset)
      } else {
        @is_free(offset) == (old self).is_free(offset)
      }
    }
  }

  proof room_is_in_one_hole(self, size)
  at = try @holes.find_where(hole => hole.end - hole.start >= size)
  hole = @holes[at]
  end = hole.start + align_up(size, @alignment)
  if end >= hole.end { return @holes.remove(at) }

  // What's left of the hole starts at an aligned offset too.
  prove end % @alignment == 0 by { multiples_add(hole.start, end - hole.start, @alignment) }
  @holes[at].start = end
  Block { start: hole.start, end }
}

// Frees a block that reserve returned. It panics if any of the block is already free.
pub fn Staging.release(edit self, block: Block) {
  require is_well_placed(block, @alignment, @capacity)
  claim @capacity == old @capacity and @alignment == old @alignment
  claim every offset: Int {
    @is_free(offset) == ((old self).is_free(offset) or block.has(offset))
  }

  at = @holes.partition_point(hole => hole.end <= block.start)
  if at < @holes.size and @holes[at].start < block.end { panic("this staging space isn't held") }

  joins_previous = at > 0 and @holes[at - 1].end == block.start
  joins_next = at < @holes.size and @holes[at].start == block.end
  if joins_previous and joins_next {
    @holes[at - 1].end = @holes[at].end
    @holes.remove(at)
  } else if joins_previous {
    @holes[at - 1].end = block.end
  } else if joins_next {
    @holes[at].start = block.start
  } else {
    @holes.insert(at, block)
  }
}

// Does what round_up does, without dividing.
pub fn align_up(size: Size, alignment: Size) -> Int {
  require alignment.is_power_of_two()
  claim result % alignment == 0 and size <= result < size + alignment

  (size + alignment - 1) & ~(alignment - 1)
}

// Only the last block of the bounce buffer may lack its padding.
fn is_well_placed(block: Block, alignment: Size, capacity: Size) -> Bool {
  mask = alignment - 1
  block.end <= capacity
    and (block.start & mask) == 0
    and ((block.end & mask) == 0 or block.end == capacity)
}

pub spec fn Block.has(self, offset: Int) -> Bool { @start <= offset < @end }

pub spec fn Staging.is_free(self, offset: Int) -> Bool {
  any hole in @holes { hole.has(offset) }
}

pub spec fn Staging.could_reserve(self, start: Int, end: Int) -> Bool {
  0 <= start < end <= @capacity and is_well_placed(Block { start, end }, @alignment, @capacity)
}

pub spec fn Staging.has_room_at(self, start: Int, size: Int) -> Bool {
  every offset in start..start + size { @is_free(offset) }
}

pub spec fn Staging.can_hold(self, size: Int) -> Bool {
  size <= 0 or any start in 0..@capacity { @has_room_at(start, size) }
}

// Holes never touch, so free bytes that follow each other are all in one.
proof fn room_is_in_one_hole(staging: Staging, size: Int) {
  require size > 0
  claim every start: Int {
    if staging.has_room_at(start, size) {
      any hole in staging.holes { hole.start <= start and start + size <= hole.end }
    }
  }

  prove every hole in staging.holes { not staging.is_free(hole.end) }
}

pub spec fn Staging.has_no_hole_in(self, start: Int, end: Int) -> Bool {
  every hole in @holes { min(hole.end, end) <= max(hole.start, start) }
}

pub proof fn no_hole_where_nothing_is_free(staging: Staging, start: Int, end: Int) {
  require every offset in start..end { not staging.is_free(offset) }
  claim staging.has_no_hole_in(start, end)

  prove every hole in staging.holes {
    min(hole.end, end) <= max(hole.start, start) or staging.is_free(max(hole.start, start))
  }
}
