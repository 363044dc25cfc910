// Shows that a job which can be divided into steps that copy nothing still can be after any step.
//
// The rest of a legal step is legal from any aligned address in it. So all that matters is that
// each step ends at one.

part of scatter

// Whether these are the sizes of steps that cover the buffers. Each is whole blocks, within the
// largest step, and would be accepted as a request of one transfer.
internal spec fn Planner.divides(self, job: Job, buffers: [Span], sizes: [Int]) -> Bool {
  decreases sizes.size

  size = sizes.first() else return total_size(buffers) == 0
  0 < size <= min(job.max_step_size, total_size(buffers))
    and size % job.block_size == 0
    and @accepts_when_idle(cut_to(buffers, size))
    and @divides(job, cut_from(buffers, size), sizes[1..])
}

// The sizes, less their first count bytes.
internal spec fn sizes_after(sizes: [Int], count: Int) -> [Int] {
  decreases sizes.size

  size = sizes.first() else return sizes
  if count >= size { sizes_after(sizes[1..], count - size) } else { [size - count] + sizes[1..] }
}

spec fn Planner.is_aligned_or_done(self, buffers: [Span], position: Int) -> Bool {
  if addresses_of(buffers).get(position) is some(address) {
    address % @limits.address_alignment == 0
  }
}

proof fn accepted_bytes_start_aligned(planner: Planner, buffers: [Span], size: Int) {
  require planner.staging_capacity() == 0 and are_spans(buffers)
  require 0 < size <= total_size(buffers) and planner.accepts_when_idle(cut_to(buffers, size))
  claim planner.is_aligned_or_done(buffers, 0)

  spec requested = addresses_of(cut_to(buffers, size))
  moves.one_address_for_each_byte(buffers)
  cuts.cutting_keeps_the_first_bytes(buffers, size)
  no_room_means_no_copies(planner.limits, requested, size)
  first_byte_in_place_is_aligned(planner.limits, requested)
}

proof fn the_rest_is_accepted(planner: Planner, buffers: [Span], count: Int) {
  require planner.staging_capacity() == 0 and are_spans(buffers)
  require planner.accepts_when_idle(buffers) and planner.is_aligned_or_done(buffers, count)
  require 0 <= count < total_size(buffers) and count % planner.limits.size_alignment == 0
  claim planner.accepts_when_idle(cut_from(buffers, count))

  spec requested = addresses_of(buffers)
  cuts.cutting_off_keeps_the_other_bytes(buffers, count)
  cuts.cutting_off_shortens_spans(buffers, count, length_unit(planner.limits))
  no_room_means_no_copies(planner.limits, requested, requested.size)
  the_rest_stays_in_place(planner.limits, requested, count)
  the_rest_needs_no_more(planner.limits, requested, count, requested.size)
}

proof fn the_rest_is_divided(
  planner: Planner,
  job: Job,
  buffers: [Span],
  sizes: [Int],
  count: Int,
) {
  require planner.has_started(job) and planner.staging_capacity() == 0 and are_spans(buffers)
  require planner.divides(job, buffers, sizes) and planner.is_aligned_or_done(buffers, count)
  require 0 <= count <= total_size(buffers) and count % job.block_size == 0
  decreases sizes.size

  claim planner.divides(job, cut_from(buffers, count), sizes_after(sizes, count))

  if sizes.first() is some(size) {
    if count >= size {
      cuts.cutting_off_keeps_the_other_bytes(buffers, size)
      the_rest_is_divided(planner, job, cut_from(buffers, size), sizes[1..], count - size)
    } else {
      cuts.cutting_off_keeps_the_other_bytes(buffers, count)
      cuts.cutting_keeps_the_first_bytes(buffers, size)
      cuts.cuts_add_up(buffers, count, size - count)
      cuts.cuts_commute(buffers, count, size - count)
      multiples_subtract(size, count, job.block_size)
      the_rest_is_accepted(planner, cut_to(buffers, size), count)
    }
  }
}

internal proof fn division_depends_only_on_setup(
  planner: Planner,
  other: Planner,
  job: Job,
  later: Job,
  buffers: [Span],
  sizes: [Int],
) {
  require other.has_setup_of(planner) and later.has_setup_of(job)
  decreases sizes.size

  claim other.divides(later, buffers, sizes) == planner.divides(job, buffers, sizes)

  if sizes.first() is some(size) {
    division_depends_only_on_setup(planner, other, job, later, cut_from(buffers, size), sizes[1..])
  }
}

// The next step is at least as long as the division's first, and ends at an aligned address.
proof fn step_ends_aligned(planner: Planner, job: Job, sizes: [Int]) {
  require planner.has_started(job) and planner.staging_capacity() == 0 and job.position < job.total
  require planner.divides(job, job.buffers_left(), sizes)

  spec buffers = job.buffers_left()

  claim planner.idle_step_size(job) > 0
    and planner.is_aligned_or_done(buffers, planner.idle_step_size(job))

  spec first = sizes[0]
  spec longest = planner.longest_when_idle(job, job.total)
  moves.one_address_for_each_byte(buffers)
  prove job.allows_step_of(first) and planner.accepts_when_idle(job.next_bytes(first))
  prove longest >= first
  if longest < job.total - job.position {
    block_after_is_a_request(planner, job, longest)
    if planner.refuses_when_idle(job.block_after(longest)) {
      cuts.cutting_off_keeps_the_other_bytes(buffers, first)
      prove planner.divides(job, cut_from(buffers, first), sizes[1..]) and sizes.size > 1
      accepted_bytes_start_aligned(planner, cut_from(buffers, first), sizes[1])
      prove starts_aligned_block(
        job.addresses_left(),
        job.block_size,
        planner.limits.address_alignment,
        first,
      )
    } else {
      cuts.cutting_off_keeps_the_other_bytes(buffers, longest)
      accepted_bytes_start_aligned(planner, cut_from(buffers, longest), job.block_size)
    }
  }
}

internal proof fn step_leaves_a_division(planner: Planner, job: Job, sizes: [Int]) {
  require planner.has_started(job) and planner.staging_capacity() == 0 and job.position < job.total
  require planner.divides(job, job.buffers_left(), sizes)

  spec size = planner.step_size(job)

  claim not planner.copies_whole(job)
    and every refusal: Refusal { not planner.is_step_reason(refusal, job) }
  claim planner.divides(job, cut_from(job.buffers_left(), size), sizes_after(sizes, size))

  step_ends_aligned(planner, job, sizes)
  idle_planner_gives_idle_step(planner, planner, job)
  step_size_is_accepted(planner, job)
  accepted_blocks_are_not_refused(planner, job, size)
  the_rest_is_divided(planner, job, job.buffers_left(), sizes, size)
}
