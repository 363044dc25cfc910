// The terms that the claims about planners and plans use. They never run, and they're written apart
// from the code that they judge, so that one slip can't change both.

part of scatter

pub spec fn Planner.is_well_formed(self, buffers: [Span]) -> Bool {
  (every buffer in buffers { buffer.end() <= 1 << 64 and buffer.misses(@bounce_buffer) })
    and total_size(buffers) <= 1 << 56
    and total_size(buffers) % @limits.size_alignment == 0
}

pub spec fn Planner.is_too_long(self, buffers: [Span]) -> Bool {
  is_long_for(buffers, @limits.max_piece_size)
    or (@limits.boundary is some(boundary) and is_long_for(buffers, 2 * boundary))
}

internal spec fn is_long_for(buffers: [Span], unit: Int) -> Bool {
  total_size(buffers) > (1 << 24) * unit and any buffer in buffers { buffer.size > unit }
}

// The most pieces that each buffer adds to a plan's first 2^25.
pub spec fn Planner.pieces_per_buffer(self) -> Int {
  if @limits.boundary is none { 4 } else { 6 }
}

// When each refusal is right.
pub spec fn Planner.is_reason(self, refusal: Refusal, buffers: [Span]) -> Bool {
  size = room_needed(@limits, buffers)
  match refusal {
    :buffer_wraps(index) => buffers.get(index) is some(buffer) and buffer.end() > 1 << 64
    :buffer_in_bounce_buffer(index) =>
      buffers.get(index) is some(buffer) and not buffer.misses(@bounce_buffer)
    :total_too_large => total_size(buffers) > 1 << 56
    :total_not_aligned => total_size(buffers) % @limits.size_alignment != 0
    :block_too_large => false
    :bounce_buffer_too_small => @is_well_formed(buffers) and size > @staging_capacity()
    :request_too_long =>
      @is_well_formed(buffers) and size <= @staging_capacity() and @is_too_long(buffers)
    :bounce_buffer_busy => @is_well_formed(buffers)
      and not @is_too_long(buffers)
      and 0 < size <= @staging_capacity()
      and not @has_room_for(size)
  }
}

// The size of the bounce buffer from its first aligned address on.
pub spec fn Planner.staging_capacity(self) -> Int {
  max(@bounce_buffer.end() - rounded_up(@bounce_buffer.address, @limits.address_alignment), 0)
}

pub spec fn Planner.stages_at(self, address: Int) -> Bool {
  0 < @bounce_buffer.end() - address <= @staging_capacity()
}

// Whether all of its staging space is free, and nothing else is.
pub spec fn Planner.is_idle(self) -> Bool {
  every address: u64 { @is_free(address) == @stages_at(address) }
}

pub spec fn Planner.has_room_at(self, start: Int, size: Int) -> Bool {
  every address in start..start + size { @is_free(address) }
}

pub spec fn Planner.has_room_for(self, size: Int) -> Bool {
  size <= 0 or any start in 0..@bounce_buffer.end() { @has_room_at(start, size) }
}

// Whether this is the lowest space that has room for size bytes, and is no longer than it needs to
// be.
pub spec fn Planner.is_lowest_space(self, space: Span, size: Int) -> Bool {
  size <= space.size < size + @limits.address_alignment
    and (size == 0) == (space.size == 0)
    and (size == 0 or every start in 0..space.address { not @has_room_at(start, size) })
}

// Whether the plan's staging space was free before, and is all that has been taken since.
pub spec fn Planner.has_reserved(self, plan: Plan, before: Planner) -> Bool {
  every address: u64 {
    if plan.holds(address) {
      before.is_free(address) and not @is_free(address)
    } else {
      @is_free(address) == before.is_free(address)
    }
  }
}

pub spec fn Planner.has_setup_of(self, other: Planner) -> Bool {
  @limits == other.limits
    and @bounce_buffer == other.bounce_buffer
    and @id == other.id
    and @usable == other.usable
}

// Whether the plan has this planner's id, and a space that it could have handed out.
pub spec fn Planner.has_made(self, plan: Plan) -> Bool {
  start = plan.staging.address - @usable.address
  plan.planner_id == @id
    and (plan.staging.size == 0 or @staging.could_reserve(start, start + plan.staging.size))
}

pub spec fn Planner.is_free(self, address: Int) -> Bool {
  @staging.is_free(address - @usable.address)
}

pub spec fn Plan.holds(self, address: Int) -> Bool {
  @staging.address <= address < @staging.address + @staging.size
}

// Whether the transfers have a byte for each requested byte, in order. Each is either that very
// byte, or has a place of its own in the plan's staging space. The copies move the staged bytes in
// the direction that was asked for, and touch nothing else.
pub spec fn Plan.covers(self, requested: [Int], direction: Direction) -> Bool {
  staged = moves_needed(requested, addresses_of(@pieces))
  addresses_of(@pieces).size == requested.size
    and are_staged_in(staged, @staging.address, @staging.end())
    and moves_of(@copies_before) == (if direction is :from_device { [] } else { staged })
    and moves_of(@copies_after)
      == (if direction is :to_device { [] } else { reversed_moves(staged) })
}
