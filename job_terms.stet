// The terms that the claims about jobs and steps use. They never run, and they're written apart
// from the code that they judge, so that one slip can't change both.

part of scatter

// The address of each byte that no step has covered yet, in order.
pub spec fn Job.addresses_left(self) -> [Int] { @buffers.addresses() }

// The buffers that hold those bytes.
pub spec fn Job.buffers_left(self) -> [Span] { @buffers.rest() }

// The buffers, cut down to the next size bytes.
pub spec fn Job.next_bytes(self, size: Int) -> [Span] { cut_to(@buffers.rest(), size) }

// The buffers, cut down to the block that follows the next size bytes.
pub spec fn Job.block_after(self, size: Int) -> [Span] {
  cut_to(cut_from(@buffers.rest(), size), @block_size)
}

pub spec fn Job.allows_step_of(self, size: Int) -> Bool {
  0 < size <= min(@max_step_size, @total - @position) and size % @block_size == 0
}

// Whether the next block alone has more pieces than a list holds.
pub spec fn Job.is_scattered(self) -> Bool {
  pieces_needed(@limits, @next_bytes(@block_size)) > @limits.max_pieces
}

pub spec fn Job.has_setup_of(self, other: Job) -> Bool {
  @total == other.total
    and @direction == other.direction
    and @block_size == other.block_size
    and @max_step_size == other.max_step_size
    and @min_step_size == other.min_step_size
    and @planner_id == other.planner_id
    and @limits == other.limits
    and @bounce_buffer == other.bounce_buffer
}

// Whether this many bytes would fit both the bounce buffer and a list, if they were copied whole.
pub spec fn Planner.could_copy_whole(self, size: Int) -> Bool {
  size <= @staging_capacity() and piece_count(@limits, size) <= @limits.max_pieces
}

// Whether the next block is scattered, or padded. A padded block needs more than the whole bounce
// buffer, but wouldn't if it were copied whole.
pub spec fn Planner.copies_whole(self, job: Job) -> Bool {
  job.is_scattered()
    or (room_needed(@limits, job.next_bytes(job.block_size)) > @staging_capacity()
      and @could_copy_whole(job.block_size))
}

// Whether plan would accept a well-formed request right now, and make one transfer of it.
pub spec fn Planner.accepts_as_one_transfer(self, buffers: [Span]) -> Bool {
  pieces_needed(@limits, buffers) <= @limits.max_pieces
    and @has_room_for(room_needed(@limits, buffers))
    and not @is_too_long(buffers)
}

// Whether it would, if nothing were in flight.
pub spec fn Planner.accepts_when_idle(self, buffers: [Span]) -> Bool {
  pieces_needed(@limits, buffers) <= @limits.max_pieces
    and room_needed(@limits, buffers) <= @staging_capacity()
    and not @is_too_long(buffers)
}

// Whether even an idle planner would refuse a step that begins with this block.
pub spec fn Planner.refuses_when_idle(self, block: [Span]) -> Bool {
  @is_too_long(block) or not (@accepts_when_idle(block) or @could_copy_whole(total_size(block)))
}

// The size of the most blocks, up to this size, that would be accepted as one transfer, or 0.
pub spec fn Planner.longest_accepted(self, job: Job, most: Int) -> Int {
  decreases most
  claim 0 <= result <= max(most, 0)
  claim result == 0
    or (job.allows_step_of(result) and @accepts_as_one_transfer(job.next_bytes(result)))
  claim every more in result + 1..=most {
    if job.allows_step_of(more) { not @accepts_as_one_transfer(job.next_bytes(more)) }
  }

  if most <= 0 { return 0 }
  if job.allows_step_of(most) and @accepts_as_one_transfer(job.next_bytes(most)) { return most }
  @longest_accepted(job, most - 1)
}

// The same, if nothing were in flight.
pub spec fn Planner.longest_when_idle(self, job: Job, most: Int) -> Int {
  decreases most
  claim 0 <= result <= max(most, 0)
  claim result == 0 or (job.allows_step_of(result) and @accepts_when_idle(job.next_bytes(result)))
  claim every more in result + 1..=most {
    if job.allows_step_of(more) { not @accepts_when_idle(job.next_bytes(more)) }
  }

  if most <= 0 { return 0 }
  if job.allows_step_of(most) and @accepts_when_idle(job.next_bytes(most)) { return most }
  @longest_when_idle(job, most - 1)
}

// What's left of a step once it has given up the blocks that it should.
pub spec fn Planner.kept_size(self, job: Job, size: Int) -> Int {
  aligned =
    last_aligned_block(job.addresses_left(), job.block_size, @limits.address_alignment, size)
  is_stuck = size < job.total - job.position and @refuses_when_idle(job.block_after(size))
  if is_stuck and aligned > 0 { aligned } else { size }
}

pub spec fn Planner.step_size(self, job: Job) -> Int {
  @kept_size(job, @longest_accepted(job, job.total))
}

pub spec fn Planner.idle_step_size(self, job: Job) -> Int {
  @kept_size(job, @longest_when_idle(job, job.total))
}

// Whether the step would be below the smallest, and an idle planner would give a longer one.
pub spec fn Planner.should_wait(self, job: Job) -> Bool {
  0 < @step_size(job) < min(job.min_step_size, @idle_step_size(job))
}

// A scattered or padded block is copied whole. Any other step has the right size, and copies
// and holds no more than a request of its bytes would.
pub spec fn Planner.is_best_step(self, step: Plan, job: Job) -> Bool {
  buffers = job.next_bytes(step.size)
  seen = addresses_of(step.pieces)
  if @copies_whole(job) {
    step.size == job.block_size
      and seen == range_list(step.staging.address, step.staging.address + step.size)
      and step.pieces.size == piece_count(@limits, step.size)
      and @is_lowest_space(step.staging, step.size)
  } else {
    step.size == @step_size(job)
      and not @should_wait(job)
      and not @is_too_long(buffers)
      and step.pieces.size == pieces_needed(@limits, buffers)
      and copies_only_what_it_must(@limits, addresses_of(buffers), seen)
      and @is_lowest_space(step.staging, room_needed(@limits, buffers))
  }
}

// When each refusal of a step is right.
pub spec fn Planner.is_step_reason(self, refusal: Refusal, job: Job) -> Bool {
  block = job.next_bytes(job.block_size)
  size = if @copies_whole(job) { job.block_size } else { room_needed(@limits, block) }
  if job.is_scattered() and piece_count(@limits, job.block_size) > @limits.max_pieces {
    refusal is :block_too_large
  } else if size > @staging_capacity() {
    refusal is :bounce_buffer_too_small
  } else if @is_too_long(block) {
    refusal is :request_too_long
  } else {
    refusal is :bounce_buffer_busy and (not @has_room_for(size) or @should_wait(job))
  }
}
