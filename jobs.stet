// Plans a request one transfer at a time, in whole blocks.

part of scatter

// Which of a job's sizes is wrong.
pub type JobSizeError = bad_block_size | total_not_whole_blocks | max_step_below_block | bad_start

JobSizeError is Shown {
  fn text(self) -> Text {
    match self {
      :bad_block_size => "block_size must be a positive multiple of size_alignment"
      :total_not_whole_blocks => "the buffers don't add up to a multiple of block_size"
      :max_step_below_block => "max_step_size can't be less than block_size"
      :bad_start => "start must be a multiple of block_size, from 0 up to the buffers' total"
    }
  }
}

// A job can't be copied, since both copies would plan the same bytes. It holds no staging space, so
// it may be dropped at any time.
pub unique type Job {
  // The next step starts here, counting from the request's first byte.
  pub readonly position: Size,
  pub readonly total: Size,
  direction: Direction,
  block_size: Int,
  max_step_size: Int,
  planner_id: Int,

  // These two hold the bytes from the position on. The runs are joined once, so that no step has to
  // look through later buffers to see where its last run ends.
  buffers: SpanQueue,
  runs: SpanQueue,
  short_size: Size,  // How many of those bytes come before a buffer that's longer than a piece.
}

// Starts a job for next_step to plan. All of its sizes are in bytes, and it begins after the
// request's first `start` of them.
pub fn Planner.start_job(
  self,
  buffers: [Span],
  direction: Direction,
  block_size: Int,
  max_step_size: Int = Int.max_value(),
  start: Int = 0,
) -> Job fails Refusal | JobSizeError {
  total = @check(buffers)
  if block_size <= 0 or block_size % @limits.size_alignment != 0 {
    fail JobSizeError.bad_block_size
  }

  if total % block_size != 0 { fail JobSizeError.total_not_whole_blocks }
  if max_step_size < block_size { fail JobSizeError.max_step_below_block }
  if not 0 <= start <= total or start % block_size != 0 { fail JobSizeError.bad_start }

  var queue = SpanQueue.of_buffers(buffers)
  queue.skip(start)
  Job {
    position: start,
    total,
    direction,
    block_size,
    max_step_size,
    planner_id: @id,
    runs: SpanQueue.of_runs(queue.rest()),
    short_size: size_before_longer(queue.rest(), @limits.max_piece_size),
    buffers: queue,
  }
}

// Plans as many of the job's next blocks as fit in one transfer right now, or returns none if the
// job is finished. Release the step like any other plan. It panics if the job is another planner's.
pub fn Planner.next_step(edit self, edit job: Job) -> Plan? fails Refusal {
  if job.planner_id != @id { panic("this job came from another planner") }
  if job.position == job.total { return none }

  size = @fitting_size(job)
  var step = if size > 0 { @plan(job.buffers.peek(size), job.direction) } else { @plan_block(job) }
  step.start = job.position
  job.advance(step.size, @limits.max_piece_size)
  step
}

// Plans or refuses the job's next block by itself.
fn Planner.plan_block(edit self, job: Job) -> Plan fails Refusal {
  size = job.block_size
  buffers = job.buffers.peek(size)
  is_scattered = measure(@limits, job.runs.rest(), size, none).size < size
  if not is_scattered { return @plan(buffers, job.direction) }

  if count_pieces(@limits, size) > @limits.max_pieces { fail :block_too_large }
  if size > @usable.size { fail :bounce_buffer_too_small }
  @place(lay_out_whole(@usable, job.runs.peek(size)), buffers, size, job.direction)
}

// Returns the size of the most whole blocks that plan would accept as one transfer, which may be 0.
fn Planner.fitting_size(self, job: Job) -> Size {
  piece = i128(@limits.max_piece_size)
  not_too_long = max(piece * max_total_in_pieces, i128(job.short_size) + piece)
  most = Int(min(i128(min(job.total - job.position, job.max_step_size)), not_too_long))

  // A step that stages nothing shouldn't take time for each hole in the staging space.
  var fit = measure(@limits, job.runs.rest(), most, 0)
  if fit.wants_room {
    fit = measure(@limits, job.runs.rest(), most, @staging.largest_hole_size())
  }

  fit.size - fit.size % job.block_size
}

fn Job.advance(edit self, size: Size, max_piece_size: Size) {
  @position += size
  @buffers.skip(size)
  @runs.skip(size)

  // Searching after every step would look at the same short buffers again and again.
  @short_size = if size < @short_size {
    @short_size - size
  } else {
    size_before_longer(@buffers.rest(), max_piece_size)
  }
}

// Returns how many bytes come before the first buffer that's longer than the limit, or all of them.
fn size_before_longer(buffers: [Span], limit: Size) -> Size {
  var size: Size = 0
  for buffer in buffers {
    if buffer.size > limit { break }
    size += buffer.size
  }

  size
}
