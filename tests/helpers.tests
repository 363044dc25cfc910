// What the tests of several files share.

import runtime
import scatter { ByteCopy, Direction, Job, Plan, Planner, Refusal, Span }
import sim
import tasks

pub fn span(address: u64, size: Size) -> Span { Span { address, size } }

pub const bounce = span(0x8000, 256)

// What a plan says. Unlike a plan, it can be copied, compared and kept after the release.
pub data Contents {
  start: Int,
  size: Int,
  pieces: List<Span>,
  transfers: List<List<Span>>,
  copies_before: List<ByteCopy>,
  copies_after: List<ByteCopy>,
  staging: Span,
}

pub fn contents_of(plan: Plan) -> Contents {
  expect plan.size == plan.pieces.sum(piece => piece.size)
  expect plan.transfer_count() == plan.transfers().count()
  Contents {
    start: plan.start,
    size: plan.size,
    pieces: plan.pieces,
    transfers: plan.transfers().map(pieces => copy pieces),
    copies_before: plan.copies_before,
    copies_after: plan.copies_after,
    staging: plan.staging,
  }
}

// Releases a plan, and returns what it said.
pub fn released(edit planner: Planner, take plan: Plan) -> Contents {
  contents = contents_of(plan)
  planner.release(plan)
  contents
}

// Runs a job to its end, and releases each step before it asks for the next.
pub fn remaining_steps(edit planner: Planner, edit job: Job) -> List<Contents> {
  var steps = List<Contents>()
  while planner.next_step(edit job) is some(step) {
    expect step.transfer_count() == 1
    steps.push(released(edit planner, step))
  }

  steps
}

// Returns what a call fails with, or none if it succeeds. Unlike `expect … fails`, this can be
// compared with a variable.
pub fn failure_of<R, E: Copy>(run: fn() -> R fails E) -> E? {
  _ = run() catch failure { return failure }
  none
}

// Returns why a request is refused. It expects the same answer in each direction, and that to have
// cost no staging space.
pub fn refusal_of(edit planner: Planner, buffers: [Span]) -> Refusal? {
  free_size = planner.free_staging_size()
  refusals = Direction.all.map(direction => {
    failure_of(() => planner.release(planner.plan(buffers, direction)))
  })

  expect refusals.all(refusal => refusal == refusals[0])
  expect planner.free_staging_size() == free_size
  refusals[0]
}

// Returns why the next step is refused, and expects that to have changed nothing. A step that's
// given is released.
pub fn step_refusal_of(edit planner: Planner, edit job: Job) -> Refusal? {
  before = (planner.free_staging_size(), job.position)
  step = planner.next_step(edit job) catch refusal {
    expect (planner.free_staging_size(), job.position) == before
    return refusal
  }

  if take step is some(plan) { planner.release(plan) }
  none
}

// Fails the test if the call takes more than 1 MiB of memory.
pub fn in_little_memory<R: Copy + Owned, E: Copy>(run: concurrent fn() -> R fails E) -> R {
  tasks.isolated(limits: tasks.Limits { memory: 1 << 20 }, () => run())
}

// Expects a panic about a plan or a job that was given to the wrong planner.
pub fn expect_wrong_planner<E: Copy>(run: fn() fails E) {
  sim.allow_panics(1)
  expect tasks.isolated(() => run()) fails tasks.StopReport { reason: :panic, .. }
  expect runtime.last_stop() is some(stop) and stop.message.contains("came from another planner")
}
