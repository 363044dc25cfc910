// Facts about a job's next bytes, and about the size of its next step.

part of scatter

spec fn Planner.can_list_and_stage(self, job: Job, count: Int) -> Bool {
  pieces_for(@limits, job.addresses_left(), count) <= @limits.max_pieces
    and @has_room_for(room_for(@limits, job.addresses_left(), count))
}

proof fn fewer_bytes_can_be_staged(planner: Planner, job: Job, count: Int, more: Int) {
  require 0 <= count <= more
  claim if planner.can_list_and_stage(job, more) { planner.can_list_and_stage(job, count) }

  pieces_only_grow(planner.limits, job.addresses_left(), count, more)
  room_only_grows(planner.limits, job.addresses_left(), count, more)
}

// A job's next blocks are well formed, and need just what they do as the start of all that's left.
proof fn next_bytes_are_a_request(planner: Planner, job: Job, size: Int) {
  require planner.has_started(job) and job.allows_step_of(size)

  spec limits = planner.limits
  spec left = job.addresses_left()
  spec buffers = job.next_bytes(size)

  claim size <= left.size and addresses_of(buffers) == left[..size] and total_size(buffers) == size
  claim planner.is_well_formed(buffers)
  claim pieces_needed(limits, buffers) == pieces_for(limits, left, size)
  claim room_needed(limits, buffers) == room_for(limits, left, size)
  claim planner.is_too_long(buffers)
    == (size > max((1 << 24) * length_unit(limits), job.short_size + length_unit(limits)))

  multiples_of_multiples(size, job.block_size, limits.size_alignment)
  moves.one_address_for_each_byte(job.buffers.rest())
  cuts.cutting_keeps_the_first_bytes(job.buffers.rest(), size)
  cuts.cutting_shortens_spans(job.buffers.rest(), size, length_unit(limits))
  moves.spans_miss_what_their_bytes_do(buffers, planner.bounce_buffer)
  cutting_keeps_pieces(limits, left, size, size)
  cutting_keeps_room(limits, left, size, size)
}

proof fn accepted_blocks_are_not_refused(planner: Planner, job: Job, size: Int) {
  require planner.has_started(job) and job.allows_step_of(size)
  require planner.accepts_as_one_transfer(job.next_bytes(size))
  claim not planner.copies_whole(job) and planner.accepts_when_idle(job.next_bytes(job.block_size))
  claim room_needed(planner.limits, job.next_bytes(size)) <= planner.staging_capacity()

  next_bytes_are_a_request(planner, job, size)
  next_bytes_are_a_request(planner, job, job.block_size)
  fewer_bytes_can_be_staged(planner, job, job.block_size, size)
  room_is_in_staging(planner, room_needed(planner.limits, job.next_bytes(size)))
  room_is_in_staging(planner, room_needed(planner.limits, job.next_bytes(job.block_size)))
}

// Giving up blocks leaves a step that's still accepted.
proof fn step_size_is_accepted(planner: Planner, job: Job) {
  require planner.has_started(job)

  spec longest = planner.longest_accepted(job, job.total)
  spec size = planner.step_size(job)

  claim if size == 0 {
    job.position == job.total or not planner.accepts_as_one_transfer(job.next_bytes(job.block_size))
  } else {
    job.allows_step_of(size) and planner.accepts_as_one_transfer(job.next_bytes(size))
  }

  if size > 0 {
    next_bytes_are_a_request(planner, job, size)
    next_bytes_are_a_request(planner, job, longest)
    fewer_bytes_can_be_staged(planner, job, size, longest)
  }
}

proof fn block_after_is_a_request(planner: Planner, job: Job, size: Int) {
  require planner.has_started(job) and job.allows_step_of(size) and size < job.total - job.position

  spec block = job.block_after(size)

  claim size + job.block_size <= job.total - job.position and total_size(block) == job.block_size
  claim every buffer in block { buffer.end() <= 1 << 64 }

  prove size + job.block_size <= job.total - job.position
  cuts.cutting_off_keeps_the_other_bytes(job.buffers.rest(), size)
  cuts.cutting_keeps_the_first_bytes(cut_from(job.buffers.rest(), size), job.block_size)
}

// Measuring up to `most` bytes finds an idle planner's longest step, or shows that it has that
// many.
proof fn measure_finds_longest_when_idle(
  planner: Planner,
  job: Job,
  limit: Int,
  most: Int,
  fitting: Int,
) {
  require planner.has_started(job) and limit == job.size_limit() and 0 <= fitting <= most <= limit

  spec left = job.addresses_left()
  spec room = some(planner.usable.size)
  spec longest = planner.longest_when_idle(job, job.total)
  spec blocks = fitting - fitting % job.block_size

  require fits(planner.limits, left, fitting, room)
  require fitting == most or not fits(planner.limits, left, fitting + 1, room)

  claim blocks == 0 or job.allows_step_of(blocks)
  claim if fitting < most or most == limit { longest == blocks } else { longest >= blocks }

  if blocks > 0 {
    next_bytes_are_a_request(planner, job, blocks)
    fewer_bytes_fit(planner.limits, left, blocks, fitting, room)
  }

  if longest > 0 {
    next_bytes_are_a_request(planner, job, longest)
    if longest > fitting {
      fewer_bytes_fit(planner.limits, left, fitting + 1, longest, room)
    }
  }
}

// What the claims call an idle planner's step is the step of a planner that's set up alike and
// idle.
internal proof fn idle_planner_gives_idle_step(planner: Planner, idle: Planner, job: Job) {
  require idle.has_setup_of(planner) and idle.is_idle()
  claim idle.step_size(job) == planner.idle_step_size(job)

  spec longest = idle.longest_accepted(job, job.total)
  spec when_idle = planner.longest_when_idle(job, job.total)
  idle_planner_has_room(idle)
  room_is_in_staging(idle, room_needed(idle.limits, job.next_bytes(longest)))
  prove when_idle == 0 or idle.accepts_as_one_transfer(job.next_bytes(when_idle))
  prove longest == 0 or planner.accepts_when_idle(job.next_bytes(longest))
}

internal proof fn idle_planner_refuses_no_busy_step(planner: Planner, idle: Planner, job: Job) {
  require idle.has_setup_of(planner) and idle.is_idle()
  require planner.is_step_reason(:bounce_buffer_busy, job)
  claim every refusal: Refusal { not idle.is_step_reason(refusal, job) }

  idle_planner_has_room(idle)
  idle_planner_gives_idle_step(idle, idle, job)
}
