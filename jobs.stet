// Plans a request one transfer at a time, in whole blocks.

part of scatter

// Which of a job's sizes is wrong.
pub type JobSizeError =
  | bad_block_size
  | total_not_whole_blocks
  | max_step_below_block
  | bad_start
  | negative_min_step

JobSizeError is Shown {
  fn text(self) -> Text {
    match self {
      :bad_block_size => "block_size must be a positive multiple of size_alignment"
      :total_not_whole_blocks => "the buffers don't add up to a multiple of block_size"
      :max_step_below_block => "max_step_size can't be less than block_size"
      :bad_start => "start must be a multiple of block_size, from 0 up to the buffers' total"
      :negative_min_step => "min_step_size can't be negative"
    }
  }
}

// A job can't be copied, since both copies would plan the same bytes. It holds no staging space, so
// it may be dropped at any time.
pub unique type Job {
  // The next step starts here, counting from the request's first byte.
  pub readonly position: Size,
  pub readonly total: Size,
  direction: Direction,
  block_size: Int,
  max_step_size: Int,
  min_step_size: Int,
  planner_id: Int,
  limits: Limits,  // These two are its planner's.
  bounce_buffer: Span,

  // These two hold the bytes from the position on. The runs are joined once, so that no step has to
  // look through later buffers to see where its last run ends.
  buffers: SpanQueue,
  runs: SpanQueue,
  short_size: Size,  // How many of those bytes come before a buffer that too_long.stet calls long.
}
  claim @limits.error() is none and 0 < @block_size <= @max_step_size
  claim @block_size % @limits.size_alignment == 0
  claim @position <= @total and @position % @block_size == 0 and @total % @block_size == 0
  claim total_size(@buffers.rest()) == @total - @position
  claim total_size(@runs.rest()) == @total - @position
  claim @runs.addresses() == @addresses_left() and are_runs(@runs.rest())
  claim every address in @addresses_left() {
    not @bounce_buffer.address <= address < @bounce_buffer.end()
  }
  claim @short_size == bytes_before_longer(@buffers.rest(), length_unit(@limits))

// Starts a job for next_step to plan. All of its sizes are in bytes, and it begins after the
// request's first `start` of them. A step that's below min_step_size is refused as busy, if an idle
// planner would give a longer one.
pub fn Planner.start_job(
  self,
  buffers: [Span],
  direction: Direction,
  block_size: Int,
  max_step_size: Int = Int.max_value(),
  start: Int = 0,
  min_step_size: Int = 0,
) -> Job fails Refusal | JobSizeError {
  claim never panics
  claim terminates

  // A malformed request gets the refusal that plan would give it, whatever the sizes are.
  claim (fails Refusal) == not @is_well_formed(buffers)
  claim if fails Refusal(refusal) { @is_reason(refusal, buffers) }
  claim succeeds
    == (@is_well_formed(buffers)
      and 0 < block_size <= max_step_size
      and block_size % @limits.size_alignment == 0
      and total_size(buffers) % block_size == 0
      and 0 <= start <= total_size(buffers)
      and start % block_size == 0
      and min_step_size >= 0)

  claim if succeeds {
    @has_started(result)
      and result.position == start
      and result.total == total_size(buffers)
      and result.direction == direction
      and result.block_size == block_size
      and result.max_step_size == max_step_size
      and result.min_step_size == min_step_size
  }

  claim if succeeds {
    start <= addresses_of(buffers).size
      and result.addresses_left() == addresses_of(buffers)[start..]
  }

  total = @check(buffers)
  if block_size <= 0 or block_size % @limits.size_alignment != 0 {
    fail JobSizeError.bad_block_size
  }

  if total % block_size != 0 { fail JobSizeError.total_not_whole_blocks }
  if max_step_size < block_size { fail JobSizeError.max_step_below_block }
  if not 0 <= start <= total or start % block_size != 0 { fail JobSizeError.bad_start }
  if min_step_size < 0 { fail JobSizeError.negative_min_step }

  var queue = SpanQueue.of_buffers(buffers)
  proof moves.one_address_for_each_byte(buffers)
  proof moves.bytes_miss_what_their_spans_do(buffers, @bounce_buffer)
  queue.skip(start)
  runs = SpanQueue.of_runs(queue.rest())
  Job {
    position: start,
    total,
    direction,
    block_size,
    max_step_size,
    min_step_size,
    planner_id: @id,
    limits: @limits,
    bounce_buffer: @bounce_buffer,
    runs,
    short_size: too_long.size_before_long_buffer(@limits, queue.rest()),
    buffers: queue,
  }
}

// Plans as many of the job's next blocks as fit in one transfer right now, or returns none if the
// job is finished. A step may give up blocks so that the job can go on. Release it like any other
// plan. It panics if the job is another planner's.
pub fn Planner.next_step(edit self, edit job: Job) -> Plan? fails Refusal {
  claim terminates
  claim @has_started(old job) and @has_setup_of(old self) and job.has_setup_of(old job)

  // A refused step keeps no staging space and skips no bytes, and its reason is true.
  claim if fails refusal {
    identical(self, old self) and identical(job, old job) and @is_step_reason(refusal, job)
  }

  // A bounce buffer that would take the block whole is never called too small.
  claim if fails :bounce_buffer_too_small { not @could_copy_whole(job.block_size) }

  // Unless it could be too long, such a block only ever has to wait.
  claim if fails refusal
      and @could_copy_whole(job.block_size)
      and job.block_size <= (1 << 24) * @limits.max_piece_size {
    refusal is :bounce_buffer_busy
  }

  claim (succeeds and result is none) == (old job.position == job.total)
  claim if succeeds and result is none { identical(self, old self) and identical(job, old job) }
  claim if succeeds and result is some(step) { @has_made(step) and @has_reserved(step, old self) }

  // A step is one legal transfer of whole blocks, within the largest step.
  claim if succeeds and result is some(step) {
    step.transfers().remaining().size == 1
      and step.pieces.size <= @limits.max_pieces
      and (every piece in step.pieces { @limits.allows(piece) })
      and (old job).allows_step_of(step.size)
  }

  // No length, however wild, makes a step that fills the host's memory.
  claim if succeeds and result is some(step) {
    step.pieces.size <= (1 << 25) + @pieces_per_buffer() * (old job).next_bytes(step.size).size
  }

  // It covers the job's next bytes, and the job goes on from there.
  claim if succeeds and result is some(step) {
    left = (old job).addresses_left()
    step.start == old job.position
      and job.position == step.start + step.size
      and step.size <= left.size
      and step.covers(left[..step.size], job.direction)
      and job.addresses_left() == left[step.size..]
      and job.buffers_left() == cut_from((old job).buffers_left(), step.size)
  }

  claim if succeeds and result is some(step) { (old self).is_best_step(step, old job) }

  if not @has_started(job) { panic("this job came from another planner") }
  if job.position == job.total { return none }

  var step = match @choose_step(job) {
    :request(size) => {
      proof next_bytes_are_a_request(self, job, size)
      @plan(job.buffers.peek(size), job.direction)
    }
    :whole_block => @plan_whole_block(job)
  }

  prove (old self).is_best_step(step, job) and every piece in step.pieces { @limits.allows(piece) }
  step.start = job.position
  job.advance(step.size)
  step
}

// Whether the job is this planner's.
pub fn Planner.has_started(self, job: Job) -> Bool {
  job.planner_id == @id and job.limits == @limits and job.bounce_buffer == @bounce_buffer
}

// Plans the job's next block with all of its bytes packed together in the bounce buffer.
fn Planner.plan_whole_block(edit self, job: Job) -> Plan fails Refusal {
  proved require @has_started(job) and job.position < job.total
  proved require @copies_whole(job) and @could_copy_whole(job.block_size)
  proved require not @is_too_long(job.next_bytes(job.block_size))

  claim @has_setup_of(old self)
  claim if fails refusal { identical(self, old self) and @is_step_reason(refusal, job) }
  claim if succeeds { @has_made(result) and @has_reserved(result, old self) }
  claim if succeeds {
    (old self).is_best_step(result, job) and result.size == job.block_size
  }

  claim if succeeds {
    result.covers(addresses_of(job.next_bytes(job.block_size)), job.direction)
  }

  claim if succeeds {
    1 <= result.pieces.size <= result.max_pieces == @limits.max_pieces
      and every piece in result.pieces { @limits.allows(piece) }
  }

  claim if succeeds {
    result.pieces.size <= (1 << 25) + @pieces_per_buffer() * job.next_bytes(job.block_size).size
  }

  size = job.block_size
  runs = job.runs.peek(size)
  proof next_bytes_are_a_request(self, job, size)
  proof cuts.cutting_keeps_the_first_bytes(job.runs.rest(), size)
  proof moves.spans_miss_what_their_bytes_do(runs, @bounce_buffer)
  proof staged_part_takes_pieces(@limits, @usable, @usable.address, size)
  layout = lay_out_whole(@usable, runs)
  proof pieces_are_few(@limits, job.next_bytes(size), layout.parts, too_long.max_units)
  @place(layout, runs, size, job.direction)
}

fn Job.advance(edit self, size: Size) {
  proved require @allows_step_of(size)
  claim @has_setup_of(old self) and @position == old @position + size
  claim size <= (old self).addresses_left().size
    and @addresses_left() == (old self).addresses_left()[size..]
  claim @buffers_left() == cut_from((old self).buffers_left(), size)

  proof moves.one_address_for_each_byte(@buffers.rest())
  @position += size
  @buffers.skip(size)
  @runs.skip(size)

  // Searching after every step would look at the same short buffers again and again.
  @short_size = if size < @short_size {
    @short_size - size
  } else {
    too_long.size_before_long_buffer(@limits, @buffers.rest())
  }
}
