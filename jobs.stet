// Plans a request one transfer at a time, in whole blocks.

part of scatter

// Which of a job's sizes is wrong.
pub type JobSizeError = bad_block_size | total_not_whole_blocks | max_step_below_block | bad_start

JobSizeError is Shown {
  fn text(self) -> Text {
    match self {
      :bad_block_size => "block_size must be a positive multiple of size_alignment"
      :total_not_whole_blocks => "the buffers don't add up to a multiple of block_size"
      :max_step_below_block => "max_step_size can't be less than block_size"
      :bad_start => "start must be a multiple of block_size, from 0 up to the buffers' total"
    }
  }
}

// A job can't be copied, since both copies would plan the same bytes. It holds no staging space, so
// it may be dropped at any time.
pub unique type Job {
  // The next step starts here, counting from the request's first byte.
  pub readonly position: Size,
  pub readonly total: Size,
  direction: Direction,
  block_size: Int,
  max_step_size: Int,
  planner_id: Int,
  buffers: SpanQueue,  // These hold the bytes from the position on.
}

// Starts a job for next_step to plan. All of its sizes are in bytes, and it begins after the
// request's first `start` of them.
pub fn Planner.start_job(
  self,
  buffers: [Span],
  direction: Direction,
  block_size: Int,
  max_step_size: Int = Int.max_value(),
  start: Int = 0,
) -> Job fails Refusal | JobSizeError {
  total = @check(buffers)
  if block_size <= 0 or block_size % @limits.size_alignment != 0 {
    fail JobSizeError.bad_block_size
  }

  if total % block_size != 0 { fail JobSizeError.total_not_whole_blocks }
  if max_step_size < block_size { fail JobSizeError.max_step_below_block }
  if not 0 <= start <= total or start % block_size != 0 { fail JobSizeError.bad_start }

  var queue = SpanQueue.of_buffers(buffers)
  queue.skip(start)
  Job {
    position: start,
    total,
    direction,
    block_size,
    max_step_size,
    planner_id: @id,
    buffers: queue,
  }
}
