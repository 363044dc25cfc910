// Chooses a job's next step. Nothing here changes the planner or the job.

part of scatter

type StepChoice =
  | request(Size)  // This many bytes are planned as a request.
  | whole_block    // The next block is copied whole.

fn Planner.choose_step(self, job: Job) -> StepChoice fails Refusal {
  proved require @has_started(job) and job.position < job.total
  claim if fails refusal { @is_step_reason(refusal, job) }
  claim if succeeds and result is :request(size) {
    size == @step_size(job)
      and job.allows_step_of(size)
      and @accepts_as_one_transfer(job.next_bytes(size))
      and not @copies_whole(job)
      and not @should_wait(job)
  }

  claim if succeeds and result is :whole_block {
    @copies_whole(job)
      and @could_copy_whole(job.block_size)
      and not @is_too_long(job.next_bytes(job.block_size))
  }

  proof step_size_is_accepted(self, job)
  if @fitting_size(job) is some(fitting) {
    size = @size_to_keep(job, fitting)
    proof accepted_blocks_are_not_refused(self, job, size)
    if size < job.min_step_size and @gives_more_when_idle(job, size) { fail :bounce_buffer_busy }
    return :request(size)
  }

  // Not even one block fits now. It's judged as an idle planner would judge it, so that it's never
  // copied whole just to avoid waiting.
  proof next_bytes_are_a_request(self, job, job.block_size)
  match @idle_answer(job.buffers.peek(job.block_size), job.runs.rest(), job.block_size) {
    :as_request => fail :bounce_buffer_busy
    :copied_whole => :whole_block
    :refused(refusal) => fail refusal
  }
}

// What a planner with nothing in flight does with one block.
type IdleAnswer = as_request | copied_whole | refused(Refusal)

// The block is these buffers, which add up to size bytes. The runs begin with the same bytes.
fn Planner.idle_answer(self, block: [Span], runs: [Span], size: Size) -> IdleAnswer {
  proved require size == total_size(block)
    and are_runs(runs)
    and 0 < size <= total_size(runs) <= Size.largest()
  proved require pieces_needed(@limits, block) == pieces_for(@limits, addresses_of(runs), size)
  proved require room_needed(@limits, block) == room_for(@limits, addresses_of(runs), size)

  spec is_scattered = pieces_needed(@limits, block) > @limits.max_pieces

  claim (result is :as_request) == @accepts_when_idle(block)
  claim (result is :refused(_)) == @refuses_when_idle(block)
  claim if result is :refused(refusal) {
    if is_scattered and piece_count(@limits, size) > @limits.max_pieces {
      refusal is :block_too_large
    } else if (is_scattered or room_needed(@limits, block) > @staging_capacity())
        and not @could_copy_whole(size) {
      refusal is :bounce_buffer_too_small
    } else {
      refusal is :request_too_long
    }
  }

  if count_pieces(@limits, size) > @limits.max_pieces and not all_fit(@limits, runs, size, none) {
    return :refused(:block_too_large)
  }

  fits_as_request = all_fit(@limits, runs, size, @usable.size)
  if not fits_as_request and not @fits_whole(size) { return :refused(:bounce_buffer_too_small) }
  if too_long.is_too_long(@limits, block, size) { return :refused(:request_too_long) }
  if fits_as_request { :as_request } else { :copied_whole }
}

fn Planner.fits_whole(self, size: Size) -> Bool {
  claim result == @could_copy_whole(size)

  size <= @usable.size and count_pieces(@limits, size) <= @limits.max_pieces
}

// Returns the size of the most whole blocks that plan would accept as one transfer, if any.
fn Planner.fitting_size(self, job: Job) -> Size? {
  proved require @has_started(job)
  claim (result else 0) == @longest_accepted(job, job.total) and result is not some(0)

  most = job.size_limit()

  // A step that stages nothing shouldn't take time for each gap in the staging space.
  var fit = measure(@limits, job.runs.rest(), most, 0)
  if fit.wants_room {
    fit = measure(@limits, job.runs.rest(), most, @staging.largest_gap_size())
  }

  prove @can_list_and_stage(job, fit.size) by {
    room_is_in_staging(self, room_for(@limits, job.addresses_left(), fit.size))
  }

  prove fit.size == most or not @can_list_and_stage(job, fit.size + 1) by {
    room_is_in_staging(self, room_for(@limits, job.addresses_left(), fit.size + 1))
  }

  prove every size in 1..=job.total {
    if job.allows_step_of(size) {
      @accepts_as_one_transfer(job.next_bytes(size)) == (size <= fit.size)
    }
  } by {
    next_bytes_are_a_request(self, job, size)
    if size <= fit.size {
      fewer_bytes_can_be_staged(self, job, size, fit.size)
    } else {
      fewer_bytes_can_be_staged(self, job, fit.size + 1, size)
    }
  }

  size = fit.size - fit.size % job.block_size
  spec longest = @longest_accepted(job, job.total)
  prove size == 0 or job.allows_step_of(size)
  prove size <= longest <= fit.size
  proof multiples_subtract(size, longest, job.block_size)
  if size > 0 { size } else { none }
}

// Returns the most bytes that a step could have, if the list and the staging space were no limit.
inline fn Job.size_limit(self) -> Size {
  not_too_long = too_long.allowed_size(@limits, @short_size)
  Int(min(i128(min(@total - @position, @max_step_size)), not_too_long))
}

// Whether an idle planner's step would be longer than this size.
fn Planner.gives_more_when_idle(self, job: Job, size: Size) -> Bool {
  proved require @has_started(job) and job.allows_step_of(size)
  claim result == (@idle_step_size(job) > size)

  // That step may have far more buffers, and a driver may ask after every release. So this looks no
  // further than it has to, by doubling.
  limit = job.size_limit()
  var most = size
  loop {
    invariant size <= most and most % job.block_size == 0
    decreases Size.largest() - most

    most = min(2 * most, limit)
    fitting = measure(@limits, job.runs.rest(), most, @usable.size).size
    proof measure_finds_longest_when_idle(self, job, limit, most, fitting)
    if fitting < most or most == limit {
      return @size_to_keep(job, fitting - fitting % job.block_size) > size
    }

    // The step gives up no blocks before an aligned one, and none at all unless there is one.
    aligned = job.last_aligned_size(most)
    prove fitting % job.block_size == 0
    if aligned == 0 or aligned > size { return true }
  }
}

// Returns how much of a step to keep. If the block after it could never be planned, it ends where
// the job can go on from an aligned address.
fn Planner.size_to_keep(self, job: Job, size: Size) -> Size {
  proved require @has_started(job) and job.position < job.total
  proved require size == 0 or job.allows_step_of(size)
  claim result == @kept_size(job, size)

  proof if 0 < size < job.total - job.position { block_after_is_a_request(self, job, size) }
  if size == job.total - job.position { return size }

  // This only saves time, since most planners needn't look at the next block.
  if @takes_any_block_of(job.block_size) { return size }
  aligned = job.last_aligned_size(size)
  if 0 < aligned < size and @refuses_block_after(job, size) { aligned } else { size }
}

// A shortcut for idle_answer. If this is true, that refuses no block of this size, wherever its
// bytes lie.
fn Planner.takes_any_block_of(self, size: Size) -> Bool {
  @fits_whole(size) and i128(size) <= too_long.always_allowed_size(@limits)
}

// Whether even an idle planner would refuse the block that follows a step of this size.
fn Planner.refuses_block_after(self, job: Job, size: Size) -> Bool {
  proved require @has_started(job) and job.allows_step_of(size) and size < job.total - job.position
  claim result == @refuses_when_idle(job.block_after(size))

  proof block_after_is_a_request(self, job, size)
  block = job.buffers.peek_after(size, job.block_size)
  runs = SpanQueue.of_runs(block)
  proof moves.one_address_for_each_byte(block)
  @idle_answer(block, runs.rest(), job.block_size) is :refused(_)
}

// Returns the size of the most blocks, up to this size, that leave the job's next byte at an
// aligned address, or 0.
fn Job.last_aligned_size(self, most: Size) -> Size {
  proved require most < @total - @position
  claim result
    == last_aligned_block(@addresses_left(), @block_size, @limits.address_alignment, most)

  find_aligned_block(@runs.rest(), @block_size, @limits.address_alignment, most)
}
