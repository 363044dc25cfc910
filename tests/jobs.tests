// Examples of jobs, through what a user can import.

import scatter { JobSizeError, Limits, Planner, Refusal, Span }

fn span(address: u64, size: Size) -> Span { Span { address, size } }

const bounce = span(0x8000, 256)

test "a job's sizes have to be whole blocks" {
  planner = Planner(Limits { size_alignment: 4 }, bounce)
  buffers = [span(0x1000, 1024)]
  expect planner.start_job(buffers, :both_ways, each(0, 2, -512)) fails JobSizeError.bad_block_size
  expect planner.start_job(buffers, :both_ways, 384) fails JobSizeError.total_not_whole_blocks
  expect planner.start_job(
    buffers,
    :both_ways,
    512,
    max_step_size: each(511, -1),
  ) fails JobSizeError.max_step_below_block
  expect planner.start_job(
    buffers,
    :both_ways,
    512,
    start: each(100, 1536, -512),
  ) fails JobSizeError.bad_start
  expect planner.start_job(buffers, :both_ways, 512, max_step_size: 513, start: 512).position == 512
}

test "a malformed request starts no job, wherever the fault lies and whatever the sizes" {
  planner = Planner(Limits { size_alignment: 4 }, bounce)
  (second, expected) = each(
    (span(0x8000, 512), Refusal.buffer_in_bounce_buffer(1)),
    (span(u64.max_value(), 512), Refusal.buffer_wraps(1)),
    (span(0x10000, Size.largest()), Refusal.total_too_large),
    (span(0x10000, 2), Refusal.total_not_aligned),
  )
  var answer: Refusal? = none
  _ = planner.start_job(
    [span(0x1000, 1024), second],
    :both_ways,
    each(0, 512),
    start: each(0, 1536),
  ) catch Refusal(refusal) {
    answer = refusal
  }

  expect answer == expected
}
