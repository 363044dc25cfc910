// This file is only here for its proofs, and the package's users can't import it.

import ./bytewise {
  addresses_of, copies_only_what_it_must, is_series, moves_needed, moves_of, must_copy,
  reversed_moves, room_for, room_needed,
}
import ./proofs/moves
import ./scatter {
  ByteCopy, Direction, Job, Limits, Plan, Planner, Refusal, Span, division_depends_only_on_setup,
  held_space_is_in_no_gap, idle_planner_gives_idle_step, idle_planner_has_room,
  idle_planner_refuses_no_busy_step, sizes_after, step_leaves_a_division,
}
import ./spans { total_size }

// A planner, with all of its plans that are in flight. The claims hold after any series of calls,
// in whatever order the plans finish.
pub unique type Driver { planner: Planner, plans: List<Plan> }
  claim every plan in @plans { @planner.has_made(plan) }

  // Two plans never share staging space.
  claim every j in 0..@plans.size {
    every i in 0..j { @plans[i].staging.misses(@plans[j].staging) }
  }

  // None is ever lost.
  claim every address: u64 {
    @planner.is_free(address)
      == (@planner.stages_at(address) and every plan in @plans { not plan.holds(address) })
  }

pub fn Driver.new(take planner: Planner) -> Driver {
  proved require planner.is_idle()

  Driver { planner, plans: [] }
}

pub fn Driver.start(edit self, buffers: [Span], direction: Direction) fails Refusal {
  claim @plans.size == old @plans.size + if succeeds { 1 } else { 0 }

  // Nobody is told to wait for a release that will never come.
  claim if fails :bounce_buffer_busy { not @plans.is_empty() }

  proof idle_planner_has_room(@planner)
  plan = @planner.plan(buffers, direction)
  prove every other in @plans { other.staging.misses(plan.staging) } by {
    spec shared = max(other.staging.address, plan.staging.address)
    prove not (other.holds(shared) and plan.holds(shared))
  }

  @plans.push(plan)
}

pub fn Driver.start_step(edit self, edit job: Job) fails Refusal {
  require @planner.has_started(job)

  // A planner always has an answer for its own job.
  claim never panics
  claim if fails :bounce_buffer_busy { not @plans.is_empty() }

  proof idle_planner_has_room(@planner)
  proof if @planner.is_idle() { idle_planner_gives_idle_step(@planner, @planner, job) }
  step = @planner.next_step(edit job) else return
  prove every other in @plans { other.staging.misses(step.staging) } by {
    spec shared = max(other.staging.address, step.staging.address)
    prove not (other.holds(shared) and step.holds(shared))
  }

  @plans.push(step)
}

pub fn Driver.finish(edit self, index: Size) {
  require index < @plans.size

  // A planner always takes its own plan back.
  claim never panics

  proof held_space_is_in_no_gap(@planner, @plans[index])
  @planner.release(@plans.remove(index))
}

// Waiting helps. A step that's called busy is given once every plan has been released, which leaves
// a planner that's set up alike and idle.
pub fn retry_when_idle(edit planner: Planner, edit idle: Planner, edit job: Job) -> Plan?
    fails Refusal {
  proved require planner.has_started(job) and idle.has_setup_of(planner) and idle.is_idle()
  claim never panics

  planner.next_step(edit job) catch :bounce_buffer_busy {
    proof idle_planner_refuses_no_busy_step(planner, idle, job)
    some(unrefused_step(edit idle, edit job))
  }
}

fn unrefused_step(edit planner: Planner, edit job: Job) -> Plan {
  proved require planner.has_started(job) and job.position < job.total
  proved require every refusal: Refusal { not planner.is_step_reason(refusal, job) }
  claim never panics

  step = planner.next_step(edit job) catch _ { panic("the step was refused again") }
  step else panic("the step was skipped")
}

pub spec data Division { sizes: List<Int> }

// With an empty bounce buffer, a job finishes if there's any way to divide it into legal steps.
pub fn finish_job(edit planner: Planner, edit job: Job, division: ProofOnly<Division>)
    fails Refusal {
  proved require planner.has_started(job) and planner.staging_capacity() == 0
  proved require planner.divides(job, job.buffers_left(), division.sizes)
  claim never panics
  claim terminates
  claim succeeds and job.position == job.total

  spec var sizes = division.sizes
  while job.position < job.total {
    invariant planner.has_started(job) and planner.staging_capacity() == 0
    invariant planner.divides(job, job.buffers_left(), sizes)
    decreases job.total - job.position

    spec earlier_planner = planner
    spec earlier_job = job
    proof step_leaves_a_division(planner, job, sizes)
    step = planner.next_step(edit job) else panic("the job isn't finished")
    spec sizes = sizes_after(sizes, step.size)
    proof held_space_is_in_no_gap(planner, step)
    planner.release(step)
    proof division_depends_only_on_setup(
      earlier_planner,
      planner,
      earlier_job,
      job,
      job.buffers_left(),
      sizes,
    )
  }
}

// Plans a request, and asks for the copies to make if only its first bytes were delivered.
pub fn plan_short_delivery(
  edit planner: Planner,
  buffers: [Span],
  direction: Direction,
  delivered: Int,
) -> (Plan, List<ByteCopy>?) fails Refusal {
  claim if succeeds {
    (result.1 is not none) == (0 <= delivered <= total_size(buffers))
  }

  // Each delivered byte that isn't in place goes to the address that it was requested for, and
  // nothing else is copied.
  claim if succeeds and result.1 is some(copies) {
    requested = addresses_of(buffers)[..delivered]
    seen = addresses_of(result.0.pieces)[..delivered]
    moves_of(copies)
      == (if direction is :to_device { [] } else { reversed_moves(moves_needed(requested, seen)) })
  }

  plan = planner.plan(buffers, direction)
  proof moves.one_address_for_each_byte(plan.pieces)
  copies = plan.copies_after_first(delivered) catch _ { return (plan, none) }
  proof moves.bytes_miss_what_their_spans_do(buffers, plan.staging)
  proof moves.first_bytes_need_first_moves(
    addresses_of(buffers),
    addresses_of(plan.pieces),
    plan.staging,
    delivered,
  )
  (plan, copies)
}

// Every piece of a plan or a step is one that the limits allow. This shows, in the device's terms,
// that such a piece never crosses a line.
pub proof fn only_a_first_byte_is_at_a_line(limits: Limits, piece: Span, address: Int) {
  require limits.allows(piece) and piece.address < address < piece.end()
  claim if limits.boundary is some(boundary) { address % boundary != 0 }
}

spec fn without_boundary(limits: Limits) -> Limits { Limits { ..limits, boundary: none } }

// A plan stages the bytes, and holds the space, that it would with no boundary.
pub fn plan_with_boundary(edit planner: Planner, buffers: [Span], direction: Direction) -> Plan
    fails Refusal {
  spec unlined = without_boundary((old planner).limits)

  claim if succeeds {
    copies_only_what_it_must(unlined, addresses_of(buffers), addresses_of(result.pieces))
      and (old planner).is_lowest_space(result.staging, room_needed(unlined, buffers))
  }

  proof lines_force_no_copies(planner.limits, addresses_of(buffers), addresses_of(buffers).size)
  planner.plan(buffers, direction)
}

proof fn lines_force_no_copies(limits: Limits, requested: [Int], count: Int) {
  decreases count

  spec unlined = without_boundary(limits)

  claim every i in 0..count {
    must_copy(unlined, requested, i) == must_copy(limits, requested, i)
  }

  claim room_for(unlined, requested, count) == room_for(limits, requested, count)

  if count > 0 { lines_force_no_copies(limits, requested, count - 1) }
}

// A plan copies just the bytes that must_copy names, and this shows that it names none needlessly.
// In any list of legal pieces, whoever made it, a piece that's in place holds none of them.
pub proof fn no_legal_list_copies_less(
  limits: Limits,
  requested: [Int],
  pieces: [Span],
  index: Int,
) {
  require 0 <= index < pieces.size and every piece in pieces { limits.allows(piece) }

  spec start = total_size(pieces[..index])
  spec end = start + pieces[index].size

  require is_series(requested, start, pieces[index].address, pieces[index].size)

  claim every position in start..end { not must_copy(limits, requested, position) }

  legal_sizes_add_up(limits, pieces[..index])
}

proof fn legal_sizes_add_up(limits: Limits, pieces: [Span]) {
  require limits.size_alignment > 0 and every piece in pieces { limits.allows(piece) }
  claim total_size(pieces) % limits.size_alignment == 0
}
