// The terms and lemmas that only the proofs inside jobs.stet use.

part of scatter

spec fn Planner.can_list_and_stage(self, job: Job, count: Int) -> Bool {
  pieces_for(@limits, job.addresses_left(), count) <= @limits.max_pieces
    and @has_room_for(room_for(@limits, job.addresses_left(), count))
}

proof fn fewer_bytes_can_be_staged(planner: Planner, job: Job, count: Int, more: Int) {
  require 0 <= count <= more
  claim if planner.can_list_and_stage(job, more) { planner.can_list_and_stage(job, count) }

  pieces_only_grow(planner.limits, job.addresses_left(), count, more)
  room_only_grows(planner.limits, job.addresses_left(), count, more)
}

proof fn room_is_in_staging(planner: Planner, size: Int) {
  claim planner.has_room_for(size) == planner.staging.can_hold(size)
  claim if planner.has_room_for(size) { size <= planner.usable.size }

  if size > 0 {
    room_is_at_an_offset(planner, size)
    prove every offset in 0..planner.usable.size {
      if planner.staging.has_room_at(offset, size) {
        planner.has_room_at(planner.usable.address + offset, size)
          and planner.staging.is_free(offset + size - 1)
      }
    }
  }
}

// A job's next blocks are well formed, and need just what they do as the start of all that's left.
proof fn next_bytes_are_a_request(planner: Planner, job: Job, size: Int) {
  require planner.has_started(job) and job.allows_step_of(size)

  spec limits = planner.limits
  spec left = job.addresses_left()
  spec buffers = job.next_bytes(size)

  claim size <= left.size and addresses_of(buffers) == left[..size] and total_size(buffers) == size
  claim planner.is_well_formed(buffers)
  claim pieces_needed(limits, buffers) == pieces_for(limits, left, size)
  claim room_needed(limits, buffers) == room_for(limits, left, size)
  claim planner.is_too_long(buffers)
    == (size > max((1 << 24) * limits.length_unit(), job.short_size + limits.length_unit()))

  multiples_of_multiples(size, job.block_size, limits.size_alignment)
  moves.one_address_for_each_byte(job.buffers.rest())
  moves.cutting_keeps_the_first_bytes(job.buffers.rest(), size)
  moves.cutting_shortens_spans(job.buffers.rest(), size, limits.length_unit())
  moves.spans_miss_what_their_bytes_do(buffers, planner.bounce_buffer)
  cutting_keeps_needs(limits, left, size, size)
}

proof fn accepted_blocks_are_not_refused(planner: Planner, job: Job, size: Int) {
  require planner.has_started(job) and job.allows_step_of(size)
  require planner.accepts_as_one_transfer(job.next_bytes(size))
  claim not planner.copies_whole(job)
  claim room_needed(planner.limits, job.next_bytes(size)) <= planner.staging_capacity()

  next_bytes_are_a_request(planner, job, size)
  next_bytes_are_a_request(planner, job, job.block_size)
  fewer_bytes_can_be_staged(planner, job, job.block_size, size)
  room_is_in_staging(planner, room_needed(planner.limits, job.next_bytes(size)))
  room_is_in_staging(planner, room_needed(planner.limits, job.next_bytes(job.block_size)))
}
