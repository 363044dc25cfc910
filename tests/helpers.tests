// What the tests of several files share.

import runtime
import scatter { Direction, Job, Planner, Refusal, Span }
import sim
import tasks

pub fn span(address: u64, size: Size) -> Span { Span { address, size } }

// Returns what a call fails with, or none if it succeeds. Unlike `expect … fails`, this can be
// compared with a variable.
pub fn failure_of<R, E: Copy>(run: fn() -> R fails E) -> E? {
  _ = run() catch failure { return failure }
  none
}

// Returns why a request is refused. It expects the same answer in each direction, and that to have
// cost no staging space.
pub fn refusal_of(edit planner: Planner, buffers: [Span]) -> Refusal? {
  free_size = planner.free_staging_size()
  refusals = Direction.all.map(direction => {
    failure_of(() => planner.release(planner.plan(buffers, direction)))
  })

  expect refusals.all(refusal => refusal == refusals[0])
  expect planner.free_staging_size() == free_size
  refusals[0]
}

// Returns why the next step is refused, and expects that to have changed nothing. A step that's
// given is released.
pub fn step_refusal_of(edit planner: Planner, edit job: Job) -> Refusal? {
  before = (planner.free_staging_size(), job.position)
  step = planner.next_step(edit job) catch refusal {
    expect (planner.free_staging_size(), job.position) == before
    return refusal
  }

  if take step is some(plan) { planner.release(plan) }
  none
}

// Fails the test if the call takes more than 1 MiB of memory.
pub fn in_little_memory<R: Copy + Owned, E: Copy>(run: concurrent fn() -> R fails E) -> R {
  tasks.isolated(limits: tasks.Limits { memory: 1 << 20 }, () => run())
}

// Expects a panic about a plan or a job that was given to the wrong planner.
pub fn expect_wrong_planner<E: Copy>(run: fn() fails E) {
  sim.allow_panics(1)
  expect tasks.isolated(() => run()) fails tasks.StopReport { reason: :panic, .. }
  expect runtime.last_stop() is some(stop) and stop.message.contains("came from another planner")
}
