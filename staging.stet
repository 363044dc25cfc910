// Hands out staging space, by its offsets in the bounce buffer.
//
// It tracks the gaps, which are the free spaces, and not the spaces that are held. Requests mostly
// finish in the order they were made, which leaves far fewer gaps than there are plans in flight.

import ./proofs/multiples { multiples_add }

// An unbroken part of the bounce buffer.
pub data Space { start: Size, end: Size } where start < end

pub type Staging { pub readonly capacity: Size, pub readonly alignment: Size, gaps: List<Space> }
  claim @alignment.is_power_of_two()
  claim every gap in @gaps { is_well_placed(gap, @alignment, @capacity) }

  // The gaps are in order and never touch, so free space is never left in needless parts.
  claim every j in 0..@gaps.size {
    every i in 0..j { @gaps[i].end < @gaps[j].start }
  }

pub fn Staging.new(capacity: Size, alignment: Size) -> Staging {
  require alignment.is_power_of_two()
  claim result.capacity == capacity and result.alignment == alignment
  claim every offset: Int { result.is_free(offset) == (0 <= offset < capacity) }

  gaps: List<Space> = if capacity == 0 { [] } else { [Space { start: 0, end: capacity }] }
  Staging { capacity, alignment, gaps }
}

pub fn Staging.free_size(self) -> Int { @gaps.sum(gap => gap.end - gap.start) }

// Returns the most bytes that reserve could find room for.
pub fn Staging.largest_gap_size(self) -> Size {
  claim every size: Size { @can_hold(size) == (size <= result) }

  var largest: Size = 0
  for index, gap in @gaps {
    invariant every other in @gaps[..index] { other.end - other.start <= largest }

    prove @has_room_at(gap.start, gap.end - gap.start)
    largest = max(largest, gap.end - gap.start)
  }

  prove every size in 1..=Size.largest() {
    if @can_hold(size) { size <= largest }
  } by {
    room_is_in_one_gap(self, size)
  }

  largest
}

// Takes the lowest space that has room for size bytes, with padding to keep the next one aligned.
pub fn Staging.reserve(edit self, size: Size) -> Space? {
  require size > 0
  claim @capacity == old @capacity and @alignment == old @alignment
  claim (result is none) == (every gap in old @gaps { gap.end - gap.start < size })
  claim if result is some(space) {
    every start in 0..space.start { not (old self).has_room_at(start, size) }
  } else {
    every start: Int { not (old self).has_room_at(start, size) }
  }

  claim if result is none { identical(self, old self) }
  claim if result is some(space) {
    is_well_placed(space, @alignment, @capacity)
      and size <= space.end - space.start < size + @alignment
  }

  // The space was free, and it's all that's taken.
  claim if result is some(space) {
    every offset: Int {
      if space.has(offset) {
        (old self).is_free(offset) and not @is_free(offset)
      } else {
        @is_free(offset) == (old self).is_free(offset)
      }
    }
  }

  proof room_is_in_one_gap(self, size)
  at = try @gaps.find_where(gap => gap.end - gap.start >= size)
  gap = @gaps[at]
  end = gap.start + align_up(size, @alignment)
  if end >= gap.end { return @gaps.remove(at) }

  // What's left of the gap starts at an aligned offset too.
  prove end % @alignment == 0 by { multiples_add(gap.start, end - gap.start, @alignment) }
  @gaps[at].start = end
  Space { start: gap.start, end }
}

// Frees a space that reserve returned. It panics if any of the space is already free.
pub fn Staging.release(edit self, space: Space) {
  require is_well_placed(space, @alignment, @capacity)
  claim @capacity == old @capacity and @alignment == old @alignment
  claim every offset: Int {
    @is_free(offset) == ((old self).is_free(offset) or space.has(offset))
  }

  at = @gaps.partition_point(gap => gap.end <= space.start)
  if at < @gaps.size and @gaps[at].start < space.end { panic("this staging space isn't held") }

  joins_previous = at > 0 and @gaps[at - 1].end == space.start
  joins_next = at < @gaps.size and @gaps[at].start == space.end
  if joins_previous and joins_next {
    @gaps[at - 1].end = @gaps[at].end
    @gaps.remove(at)
  } else if joins_previous {
    @gaps[at - 1].end = space.end
  } else if joins_next {
    @gaps[at].start = space.start
  } else {
    @gaps.insert(at, space)
  }
}

// Does what round_up does, without dividing.
pub fn align_up(size: Size, alignment: Size) -> Int {
  require alignment.is_power_of_two()
  claim result % alignment == 0 and size <= result < size + alignment

  (size + alignment - 1) & ~(alignment - 1)
}

// Only the last space of the bounce buffer may lack its padding.
fn is_well_placed(space: Space, alignment: Size, capacity: Size) -> Bool {
  mask = alignment - 1
  space.end <= capacity
    and (space.start & mask) == 0
    and ((space.end & mask) == 0 or space.end == capacity)
}

pub spec fn Space.has(self, offset: Int) -> Bool { @start <= offset < @end }

pub spec fn Staging.is_free(self, offset: Int) -> Bool {
  any gap in @gaps { gap.has(offset) }
}

pub spec fn Staging.could_reserve(self, start: Int, end: Int) -> Bool {
  0 <= start < end <= @capacity and is_well_placed(Space { start, end }, @alignment, @capacity)
}

pub spec fn Staging.has_room_at(self, start: Int, size: Int) -> Bool {
  every offset in start..start + size { @is_free(offset) }
}

pub spec fn Staging.can_hold(self, size: Int) -> Bool {
  size <= 0 or any start in 0..@capacity { @has_room_at(start, size) }
}

// Gaps never touch, so free bytes that follow each other are all in one.
proof fn room_is_in_one_gap(staging: Staging, size: Int) {
  require size > 0
  claim every start: Int {
    if staging.has_room_at(start, size) {
      any gap in staging.gaps { gap.start <= start and start + size <= gap.end }
    }
  }

  prove every gap in staging.gaps { not staging.is_free(gap.end) }
}

pub spec fn Staging.has_no_gap_in(self, start: Int, end: Int) -> Bool {
  every gap in @gaps { min(gap.end, end) <= max(gap.start, start) }
}

pub proof fn no_gap_where_nothing_is_free(staging: Staging, start: Int, end: Int) {
  require every offset in start..end { not staging.is_free(offset) }
  claim staging.has_no_gap_in(start, end)

  prove every gap in staging.gaps {
    min(gap.end, end) <= max(gap.start, start) or staging.is_free(max(gap.start, start))
  }
}
