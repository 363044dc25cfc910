// Examples of jobs, through what a user can import.

import random
import scatter {
  ByteCopy, ImpossibleDelivery, Job, JobSizeError, Limits, Plan, Planner, Refusal, Span,
}
import ./helpers {
  Contents, bounce, expect_wrong_planner, failure_of, in_little_memory, refusal_of, released,
  remaining_steps, span, step_refusal_of,
}

test "a job's sizes have to be whole blocks" {
  planner = Planner(Limits { size_alignment: 4 }, bounce)
  buffers = [span(0x1000, 1024)]
  expect planner.start_job(buffers, :both_ways, each(0, 2, -512)) fails JobSizeError.bad_block_size
  expect planner.start_job(buffers, :both_ways, 384) fails JobSizeError.total_not_whole_blocks
  expect planner.start_job(
    buffers,
    :both_ways,
    512,
    max_step_size: each(511, -1),
  ) fails JobSizeError.max_step_below_block
  expect planner.start_job(
    buffers,
    :both_ways,
    512,
    start: each(100, 1536, -512),
  ) fails JobSizeError.bad_start
  expect planner.start_job(buffers, :both_ways, 512, max_step_size: 513, start: 512).position == 512
}

test "a smallest step can't be negative, and that's named after the other sizes" {
  planner = Planner(Limits {}, bounce)
  (block_size, max_step_size, start, expected) = each(
    (0, 512, 0, JobSizeError.bad_block_size),
    (384, 512, 0, JobSizeError.total_not_whole_blocks),
    (512, 511, 0, JobSizeError.max_step_below_block),
    (512, 512, 100, JobSizeError.bad_start),
    (512, 512, 0, JobSizeError.negative_min_step),
  )
  buffers = [span(0x1000, 1024)]
  error = failure_of(() => {
    planner.start_job(buffers, :both_ways, block_size, max_step_size, start, min_step_size: -1)
  })

  expect error is some(JobSizeError(named)) and named == expected
}

test "a malformed request starts no job, wherever the fault lies and whatever the sizes" {
  planner = Planner(Limits { size_alignment: 4 }, bounce)
  (second, expected) = each(
    (span(0x8000, 512), Refusal.buffer_in_bounce_buffer(1)),
    (span(u64.max_value(), 512), Refusal.buffer_wraps(1)),
    (span(0x10000, Size.largest()), Refusal.total_too_large),
    (span(0x10000, 2), Refusal.total_not_aligned),
  )
  buffers = [span(0x1000, 1024), second]
  error = failure_of(() => {
    planner.start_job(buffers, :both_ways, each(0, 512), start: each(0, 1536))
  })

  expect error is some(Refusal(named)) and named == expected
}

fn next(edit planner: Planner, edit job: Job) -> Plan {
  step = planner.next_step(edit job) catch refusal { panic("{refusal}") }
  step else panic("the job is finished")
}

test "a disk's steps are whole sectors, wherever its list fills" {
  var planner = Planner(Limits { address_alignment: 4, max_pieces: 128 }, bounce)
  pages = List.filled_by(255, i => span(u64(0x102000 + 0x2000 * i), 4096))
  buffers = [span(0x100064, 3996)] + pages + [span(0x400000, 100)]

  var job = planner.start_job(buffers, :both_ways, 512)
  steps = remaining_steps(edit planner, edit job)
  expect steps.map(step => (step.start, step.size))
    == [(0, 523776), (523776, 520192), (1043968, 4608)]
  expect steps[2].pieces == [span(0x2fce64, 412), span(0x2fe000, 4096), span(0x400000, 100)]
  expect steps.all(step => step.copies_before.is_empty() and step.copies_after.is_empty())

  job = planner.start_job(buffers, :both_ways, 512, max_step_size: 300000)
  expect remaining_steps(edit planner, edit job).map(step => step.size)
    == [299520, 299520, 299520, 150016]

  plan = planner.plan(buffers, :both_ways)
  expect plan.transfers().map(pieces => pieces.sum(piece => piece.size)) == [524188, 524288, 100]
  expect plan.start == 0 and plan.size == 1 << 20
  planner.release(plan)
}

test "a job may outgrow the bounce buffer" {
  var planner = Planner(Limits { highest_address: (1 << 32) - 1 }, span(0x8000, 65536))
  buffers = [span(1 << 32, 1 << 20)]
  var job = planner.start_job(buffers, :both_ways, 512)
  expect remaining_steps(edit planner, edit job).map(step => step.pieces)
    == List.filled(16, List.filled(1, span(0x8000, 65536)))
  expect refusal_of(edit planner, buffers) == :bounce_buffer_too_small
}

test "a step shrinks to fit the free staging space, and a busy one can be asked for again" {
  var planner = Planner(Limits { highest_address: 0xffff }, bounce)
  var job = planner.start_job([span(0x20000, 400)], :both_ways, 40)
  other = planner.plan([span(0x10000, 100)], :both_ways)
  first = next(edit planner, edit job)
  expect first.pieces == [span(0x8064, 120)]
  expect step_refusal_of(edit planner, edit job) == :bounce_buffer_busy
  expect planner.free_staging_size() == 36
  planner.release(other)
  planner.release(first)

  expect remaining_steps(edit planner, edit job).map(step => (step.start, step.pieces))
    == [(120, [span(0x8000, 240)]), (360, [span(0x8000, 40)])]
  expect remaining_steps(edit planner, edit job).is_empty()
}

test "a step is sized for the largest gap, and takes the lowest that has room" {
  var planner = Planner(Limits { highest_address: 0xffff }, bounce)
  var job = planner.start_job([span(0x20000, 130)], :both_ways, 10), plans = List<Plan>()
  for size in [45, 1, 95, 1, 114] {
    plans.push(planner.plan([span(0x10000, size)], :both_ways) catch e { panic("{e}") })
  }

  planner.release(plans.remove(2))
  planner.release(plans.remove(0))
  expect (remaining_steps(edit planner, edit job) catch e { panic("{e}") }).map(step => step.pieces)
    == [[span(0x802e, 90)], [span(0x8000, 40)]]
  for plan in take plans { planner.release(plan) }
}

test "steps may be in flight together, and a short delivery counts from a step's first byte" {
  var planner = Planner(Limits { address_alignment: 8 }, bounce)
  var job = planner.start_job([span(0x1005, 48)], :from_device, 12, max_step_size: 30)
  first = next(edit planner, edit job)
  second = next(edit planner, edit job)
  expect first.pieces == [span(0x8000, 3), span(0x1008, 21)]
  expect second.pieces == [span(0x8008, 3), span(0x1020, 21)]
  expect second.copies_before.is_empty()
  expect (second.copies_after_first(2) catch error { panic("{error}") })
    == [ByteCopy { from: 0x8008, to: 0x101d, size: 2 }]
  planner.release(first)
  planner.release(second)
  expect remaining_steps(edit planner, edit job).is_empty()
}

test "a job can be resumed partway" {
  var planner = Planner(Limits { address_alignment: 8 }, bounce)
  var job = planner.start_job([span(0x1005, 48)], :from_device, 12, max_step_size: 30, start: 36)
  expect remaining_steps(edit planner, edit job).map(step => (step.start, step.pieces))
    == [(36, [span(0x8000, 7), span(0x1030, 5)])]
}

test "a job with no bytes left is finished at once" {
  var planner = Planner(Limits { size_alignment: 4 }, bounce)
  var job = planner.start_job([span(0x1000, 1024)], :both_ways, 512, start: 1024)
  expect remaining_steps(edit planner, edit job).is_empty()
  job = planner.start_job([span(0x1000, 0)], :both_ways, each(4, 1 << 62))
  expect remaining_steps(edit planner, edit job).is_empty()
}

test "a wild length gives a first or a last step at once" {
  (start, size) = each((0, 524288), ((1 << 50) - 512, 512))
  answer = in_little_memory(() => {
    var planner = Planner(Limits { max_piece_size: 4096, max_pieces: 128 }, bounce)
    var job = planner.start_job([span(0x10000, 1 << 50)], :both_ways, 512, start: start)
    step = next(edit planner, edit job)
    extent = (step.start, step.size)
    planner.release(step)
    extent
  })

  expect answer == (start, size)
}

test "one block is refused as too small, then too long, and then busy" {
  limits = Limits { max_piece_size: 1, highest_address: (1 << 32) - 1 }
  (size, excess, expected) = each(
    (1 << 25, 257, Refusal.bounce_buffer_too_small),
    (1 << 25, 256, Refusal.request_too_long),
    (1 << 24, 256, Refusal.bounce_buffer_busy),
  )
  var planner = Planner(limits, bounce)
  var job = planner.start_job([span(u64((1 << 32) + excess - size), 4 * size)], :both_ways, size)
  other = planner.plan([span(1 << 32, 1)], :both_ways)
  expect step_refusal_of(edit planner, edit job) == expected
  planner.release(other)
}

test "asking another planner for a step panics, even if the job is finished" {
  start = each(0, 8)
  expect_wrong_planner(() => {
    var other = Planner(Limits {}, bounce)
    var job = Planner(Limits {}, bounce).start_job([span(0, 8)], :to_device, 8, start: start)
    _ = remaining_steps(edit other, edit job)
  })
}

fn packet() -> List<Span> {
  [span(0x10002, 66)] + List.filled_by(9, i => span(u64(0x11000 + 0x1000 * i), 140))
}

fn packet_step(limits: Limits) -> Contents {
  var planner = Planner(limits, span(0x8000, 2048))
  var job = planner.start_job(packet(), :to_device, 1326)
  [step] = remaining_steps(edit planner, edit job) else panic("a packet is one step")
  step
}

test "a packet of too many fragments is copied whole, and cut into the fewest pieces" {
  step = packet_step(Limits { max_pieces: 8 })
  expect step.pieces == [span(0x8000, 1326)] and step.copies_after.is_empty()
  expect step.copies_before.map(each => span(each.from, each.size)) == packet()
  expect packet_step(Limits { max_pieces: 8, max_piece_size: 1024 }).pieces
    == [span(0x8000, 1024), span(0x8400, 302)]
}

test "a packet that fits in a list isn't copied, and nor is an ordinary request" {
  step = packet_step(Limits { max_pieces: 10 })
  expect step.pieces == packet() and step.copies_before.is_empty()

  var planner = Planner(Limits { max_pieces: 8 }, span(0x8000, 2048))
  plan = planner.plan(packet(), :to_device)
  expect plan.transfer_count() == 2 and plan.copies_before.is_empty()
  planner.release(plan)
}

test "a packet is refused as too large before it's called too small" {
  (max_piece_size, bounce_size, expected) = each(
    (128, 2048, Refusal.block_too_large),
    (128, 256, Refusal.block_too_large),
    (Size.largest(), 256, Refusal.bounce_buffer_too_small),
  )
  var planner = Planner(Limits { max_pieces: 8, max_piece_size }, span(0x8000, bounce_size))
  var job = planner.start_job(packet(), :to_device, 1326)
  expect step_refusal_of(edit planner, edit job) == expected
}

test "only the scattered block of a job is copied" {
  var planner = Planner(Limits { max_pieces: 2 }, bounce)
  buffers = [span(0x1000, 10), span(0x2000, 2), span(0x3000, 2), span(0x4000, 10)]
  var job = planner.start_job(buffers, :both_ways, 8)
  steps = remaining_steps(edit planner, edit job)
  expect steps.map(step => step.pieces) == [[span(0x1000, 8)], [span(0x8000, 8)], [span(0x4002, 8)]]
  expect steps.map(step => step.copies_before.size + step.copies_after.size) == [0, 8, 0]
  expect steps[1].copies_before == [
    ByteCopy { from: 0x1008, to: 0x8000, size: 2 },
    ByteCopy { from: 0x2000, to: 0x8002, size: 2 },
    ByteCopy { from: 0x3000, to: 0x8004, size: 2 },
    ByteCopy { from: 0x4000, to: 0x8006, size: 2 },
  ]
  expect steps[1].copies_after == steps[1].copies_before.map(each => each.reversed())
}

test "a scattered block waits for room for all of it, and its adjacent buffers share a copy" {
  var planner = Planner(Limits { max_pieces: 1, highest_address: 0xffff }, bounce)
  buffers = [span(0x1000, 3), span(0x7777, 0), span(0x1003, 3), span(0x2000, 2)]
  var job = planner.start_job(buffers, :to_device, 8)
  other = planner.plan([span(0x10000, 249)], :to_device)
  expect step_refusal_of(edit planner, edit job) == :bounce_buffer_busy
  planner.release(other)
  expect remaining_steps(edit planner, edit job)[0].copies_before == [
    ByteCopy { from: 0x1000, to: 0x8000, size: 6 },
    ByteCopy { from: 0x2000, to: 0x8006, size: 2 },
  ]
}

// In place, each of the two buffers ends in a piece of one byte. Packed together, they don't.
test "a scattered block can be too long, and then isn't listed" {
  answer = in_little_memory(() => {
    size = (1 << 40) + 1
    var planner = Planner(Limits { max_piece_size: 2, max_pieces: size }, span(1 << 50, 1 << 50))
    var job = planner.start_job([span(0, size), span(1 << 48, size)], :to_device, 2 * size)
    step_refusal_of(edit planner, edit job)
  })

  expect answer == :request_too_long
}

// Its first and last buffers each need an aligned place, so as a request it needs 4100 bytes.
const padded_packet = [span(0x10001, 14), span(0x20000, 1496), span(0x30001, 4)]
const page_aligned = Limits { address_alignment: 4096, max_pieces: 3 }

test "a packet that only its padding makes too big is copied whole, but not as a request" {
  bounce_size = each(4096, 1514, 1513)
  var planner = Planner(page_aligned, span(0x8000, bounce_size))
  expect refusal_of(edit planner, padded_packet) == :bounce_buffer_too_small

  var job = planner.start_job(padded_packet, :both_ways, 1514)
  if bounce_size == 1513 {
    expect step_refusal_of(edit planner, edit job) == :bounce_buffer_too_small
    return
  }

  [step] = remaining_steps(edit planner, edit job) else panic("a packet is one step")
  expect step.pieces == [span(0x8000, 1514)]
  expect step.copies_before == [
    ByteCopy { from: 0x10001, to: 0x8000, size: 14 },
    ByteCopy { from: 0x20000, to: 0x800e, size: 1496 },
    ByteCopy { from: 0x30001, to: 0x85e6, size: 4 },
  ]
  expect step.copies_after == step.copies_before.map(each => each.reversed())
}

test "a padded packet waits for room, and is never copied whole just to avoid waiting" {
  (bounce_size, expected) =
    each((4096, "[0x8000+1514]"), (8192, "[0x8000+14, 0x20000+1496, 0x9000+4]"))
  var planner = Planner(page_aligned, span(0x8000, bounce_size))
  var job = planner.start_job(padded_packet, :both_ways, 1514)
  other = planner.plan([span(0x40001, 8)], :both_ways)
  expect step_refusal_of(edit planner, edit job) == :bounce_buffer_busy
  expect planner.free_staging_size() == bounce_size - 4096
  planner.release(other)
  expect remaining_steps(edit planner, edit job).map(step => "{step.pieces}") == [expected]
}

test "a short delivery of a padded packet copies back just what was delivered" {
  var planner = Planner(page_aligned, span(0x8000, 4096))
  var job = planner.start_job(padded_packet, :from_device, 1514)
  step = next(edit planner, edit job)
  expect step.pieces == [span(0x8000, 1514)]
  expect (step.copies_after_first(60) catch error { panic("{error}") }) == [
    ByteCopy { from: 0x8000, to: 0x10001, size: 14 },
    ByteCopy { from: 0x800e, to: 0x20000, size: 46 },
  ]
  expect failure_of(() => step.copies_after_first(1515))
    == ImpossibleDelivery { delivered: 1515, total: 1514 }
  planner.release(step)
}

test "a padded block has to fit the bounce buffer from its first aligned address" {
  limits = Limits { address_alignment: 64 }
  buffers = [span(0x10001, 14), span(0x20000, 40), span(0x30001, 4)]
  var planner = Planner(limits, span(0x7ffa, 64))
  var job = planner.start_job(buffers, :both_ways, 58)
  expect remaining_steps(edit planner, edit job).map(step => "{step.pieces}") == ["[0x8000+58]"]

  planner = Planner(limits, span(0x7ff9, 64))
  job = planner.start_job(buffers, :both_ways, 58)
  expect step_refusal_of(edit planner, edit job) == :bounce_buffer_too_small
}

const no_bounce = span(0x8000, 0)

test "a step gives up blocks if the next couldn't start where it would end" {
  var planner = Planner(Limits { address_alignment: 4096 }, no_bounce)
  var job = planner.start_job([span(0x100000, 1048576)], :both_ways, 512, max_step_size: 130560)
  steps = remaining_steps(edit planner, edit job)
  expect steps.flat_map(step => step.pieces)
    == List.filled_by(8, i => span(u64(0x100000 + 126976 * i), 126976)) + [span(0x1f8000, 32768)]
  expect steps.size == 9
    and steps.all(step => step.copies_before.is_empty() and step.copies_after.is_empty())
}

test "a step gives up no blocks just to save copying" {
  var planner = Planner(Limits { address_alignment: 4096 }, span(0x8000, 4096))
  var job = planner.start_job([span(0x100000, 1048576)], :both_ways, 512, max_step_size: 130560)
  expect remaining_steps(edit planner, edit job).first_items(2).map(step => "{step.pieces}")
    == ["[0x100000+130560]", "[0x8000+512, 0x120000+130048]"]
}

test "a step that fills its list gives up blocks if the next couldn't start" {
  var planner = Planner(Limits { address_alignment: 32, max_pieces: 2 }, no_bounce)
  buffers = [span(0x10000, 4096), span(0x20000, 4096), span(0x30000, 4096), span(0x40000, 1824)]
  var job = planner.start_job(buffers, :both_ways, 2352)
  expect remaining_steps(edit planner, edit job).map(step => "{step.pieces}") == [
    "[0x10000+4096, 0x20000+608]",
    "[0x20260+3488, 0x30000+1216]",
    "[0x304c0+2880, 0x40000+1824]",
  ]
}

test "a step gives up blocks even if that gets the job no further" {
  var planner = Planner(Limits { address_alignment: 8 }, no_bounce)
  var job = planner.start_job([span(0x1000, 20), span(0x2001, 4)], :both_ways, 4)
  for expected in [span(0x1000, 16), span(0x1010, 4)] {
    step = next(edit planner, edit job)
    expect released(edit planner, step).pieces == [expected]
  }

  expect step_refusal_of(edit planner, edit job) == :bounce_buffer_too_small
}

test "a step that lines cut short gives up blocks only if the next couldn't be staged" {
  (bounce_size, first, second) = each(
    (0, "[0x1010+48, 0x1040+48]", "[0x1070+16, 0x1080+20]"),
    (64, "[0x1010+48, 0x1040+60]", "[0x8000+4, 0x1080+20]"),
  )
  limits = Limits { address_alignment: 8, boundary: 64, max_pieces: 2 }
  var planner = Planner(limits, span(0x8000, bounce_size))
  var job = planner.start_job([span(0x1010, 132)], :both_ways, 12)
  expect remaining_steps(edit planner, edit job).map(step => "{step.pieces}") == [first, second]
}

test "a step keeps its blocks if none starts at an aligned address, however many it has" {
  var planner = Planner(Limits { address_alignment: 4 }, no_bounce)
  buffers = [span(0x1000, 1), span(0x10000, (1 << 50) - 1)]
  var job = planner.start_job(buffers, :both_ways, 512, max_step_size: 1 << 49)
  step = next(edit planner, edit job)
  expect step.pieces == [span(0x1000, 1), span(0x10000, (1 << 49) - 1)]
  planner.release(step)
  expect step_refusal_of(edit planner, edit job) == :bounce_buffer_too_small
}

fn low_planner() -> Planner {
  Planner(Limits { highest_address: 0xffff }, span(0x8000, 4096))
}

test "a step that's below the smallest waits for a longer one" {
  var planner = low_planner()
  min_step_size = each(1025, 2048, Int.max_value())
  var job = planner.start_job([span(0x20000, 5120)], :both_ways, 512, min_step_size: min_step_size)
  other = planner.plan([span(0x10000, 3072)], :both_ways)
  expect step_refusal_of(edit planner, edit job) == :bounce_buffer_busy
  expect job.position == 0 and planner.free_staging_size() == 1024
  planner.release(other)
  expect remaining_steps(edit planner, edit job).map(step => "{step.pieces}")
    == ["[0x8000+4096]", "[0x8000+1024]"]
}

test "a step doesn't wait if it's long enough, or if waiting wouldn't make it longer" {
  (size, max_step_size, min_step_size, expected) = each(
    (5120, Int.max_value(), 0, 1024),
    (5120, Int.max_value(), 1024, 1024),
    (1024, Int.max_value(), 2048, 1024),
    (5120, 512, 2048, 512),
  )
  var planner = low_planner()
  var job =
    planner.start_job([span(0x20000, size)], :both_ways, 512, max_step_size, 0, min_step_size)
  other = planner.plan([span(0x10000, 3072)], :both_ways)
  step = next(edit planner, edit job)
  expect step.pieces == [span(0x8c00, expected)]
  planner.release(step)
  planner.release(other)
}

test "an idle planner gives a step that's below the smallest" {
  var planner = low_planner()
  var job = planner.start_job([span(0x20000, 5120)], :both_ways, 512, min_step_size: 8192)
  expect remaining_steps(edit planner, edit job)[0].pieces == [span(0x8000, 4096)]
}

test "a scattered block doesn't wait for a smallest step" {
  var planner = Planner(Limits { highest_address: 0xffff, max_pieces: 1 }, bounce)
  buffers = [span(0x1000, 4), span(0x2000, 4), span(0x3000, 64)]
  var job = planner.start_job(buffers, :both_ways, 8, min_step_size: 64)
  other = planner.plan([span(0x10000, 240)], :both_ways)
  steps = remaining_steps(edit planner, edit job) catch refusal { panic("{refusal}") }
  expect steps.map(step => "{step.pieces}") == ["[0x80f0+8]", "[0x3000+64]"]
  planner.release(other)
}

test "a step doesn't wait if an idle planner's would be shorter" {
  var planner = Planner(Limits { address_alignment: 4 }, span(0x8000, 8))
  buffers = [span(0x1002, 21), span(0x2002, 22), span(0x3002, 4), span(0x4002, 23)]
  var idle_job = planner.start_job(buffers, :both_ways, 10, min_step_size: 30)
  idle_step = next(edit planner, edit idle_job)
  expect released(edit planner, idle_step).pieces == [span(0x8000, 2), span(0x1004, 8)]

  var job = planner.start_job(buffers, :both_ways, 10, min_step_size: 30)
  other = planner.plan([span(0x9001, 1)], :both_ways)
  step = next(edit planner, edit job)
  expect released(edit planner, step).pieces == [span(0x8004, 2), span(0x1004, 18)]
  planner.release(other)
}

test "a job that waits for a longer step holds no space back from another job" {
  var planner = low_planner()
  var waiting = planner.start_job([span(0x20000, 5120)], :both_ways, 512, min_step_size: 2048)
  var eager = planner.start_job([span(0x30000, 5120)], :both_ways, 512)
  other = planner.plan([span(0x10000, 3072)], :both_ways)
  expect step_refusal_of(edit planner, edit waiting) == :bounce_buffer_busy
  first = next(edit planner, edit eager)
  expect first.pieces == [span(0x8c00, 1024)]
  planner.release(other)

  second = next(edit planner, edit waiting)
  expect second.pieces == [span(0x8000, 3072)]
  planner.release(first)
  planner.release(second)
}

test "with a smallest step, a busy disk's steps don't dwindle" {
  var planner = Planner(Limits { highest_address: 0xffff_ffff }, span(1 << 20, 1 << 20))
  var rng = random.new(1), in_flight = Deque<Plan>(), early_sizes = List<Int>()
  for _ in 0..1000 {
    buffers = [span(1 << 32, 512 * (1 + rng.below(2048)))]
    var job = planner.start_job(buffers, :to_device, 512, min_step_size: 65536) catch _ {
      panic("no job")
    }

    while job.position < job.total {
      if in_flight.size < 256 and (planner.next_step(edit job) catch _ { none }) is some(step) {
        if job.position < job.total { early_sizes.push(step.size) }
        in_flight.push_back(step)
      } else {
        planner.release(in_flight.pop_front() else panic("an idle planner refused a step"))
      }
    }
  }

  for step in take in_flight { planner.release(step) }

  // Only a job's last step may be shorter.
  expect early_sizes.min() is some(least) and least >= 65536
}
