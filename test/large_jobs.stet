// Runs jobs of very many buffers, blocks and steps through the built package. If a job's time grew
// with its buffers times its steps, these would take hours.

import scatter { Limits, Plan, Planner, Span }
import ./checks { confirm }

const bounce = Span { address: 0x8000, size: 4096 }
const million = 1_000_000

// Returns the size of each step.
fn run_job(name: Str, edit planner: Planner, buffers: [Span], block_size: Int) -> List<Int> {
  start = Clock.monotonic()
  var sizes = List<Int>(), done = 0
  var job = planner.start_job(buffers, :both_ways, block_size) catch _ { panic("{name}: no job") }
  while (planner.next_step(edit job) catch refusal { panic("{name}: {refusal}") }) is some(step) {
    confirm(step.start == done and step.transfer_count() == 1, "each step is the next transfer")
    done += step.size
    sizes.push(step.size)
    planner.release(step)
  }

  time = Clock.monotonic() - start
  Console.print("{name}: {sizes.size} steps in {time}")
  confirm(done == buffers.sum(buffer => buffer.size), "nothing is lost")
  confirm(time < 10s, "a job takes under 10 seconds")
  sizes
}

fn steps_of(name: Str, limits: Limits, buffers: [Span], block_size: Int) -> List<Int> {
  var planner = Planner(limits, bounce) catch error { panic("{error}") }
  run_job(name, edit planner, buffers, block_size)
}

fn pages(stride: Int) -> List<Span> {
  List.filled_by(million, i => Span { address: u64(0x10000 + i * stride), size: 4096 })
}

fn check_a_step_for_each_page() {
  expected = List.filled(million, 4096)
  one_piece = Limits { max_piece_size: 4096, max_pieces: 1 }
  confirm(steps_of("adjacent pages", one_piece, pages(4096), 512) == expected, "steps are pages")
  confirm(steps_of("scattered pages", one_piece, pages(8192), 512) == expected, "steps are pages")

  // Here it's the bounce buffer that ends each step.
  low = Limits { highest_address: 0xffff }
  confirm(steps_of("adjacent, copied", low, pages(4096), 1) == expected, "steps are pages")
  confirm(steps_of("scattered, copied", low, pages(8192), 1) == expected, "steps are pages")

  empty = List.filled(million, Span { address: 0, size: 0 })
  padded = [Span { address: 0x10000, size: 4096 * million }] + empty
  confirm(steps_of("empty buffers", one_piece, padded, 512) == expected, "steps are pages")
}

fn check_scattered_blocks() {
  bytes = List.filled_by(4 * million, i => Span { address: u64(0x10000 + 2 * i), size: 1 })
  sizes = steps_of("scattered blocks", Limits { max_pieces: 3 }, bytes, 4)
  confirm(sizes == List.filled(million, 4), "each block is a step")
}

fn check_many_gaps() {
  limits = Limits { max_piece_size: 4096, max_pieces: 1, highest_address: (1 << 40) - 1 }
  var planner = Planner(limits, Span { address: 1 << 39, size: 1 << 20 }), plans = List<Plan>()
  for _ in 0..100_000 {
    plans.push(planner.plan([Span { address: 1 << 40, size: 1 }], :to_device) catch _ {
      panic("there's room")
    })
  }

  var kept = List<Plan>()
  for i, plan in take plans {
    if i % 2 == 0 { planner.release(plan) } else { kept.push(plan) }
  }

  confirm(run_job("50,000 gaps", edit planner, pages(8192), 512).size == million, "steps are pages")
  for plan in take kept { planner.release(plan) }
}

// A step stops where a request would become too long.
fn check_longest_steps() {
  most = 1 << 24
  tiny = Limits { max_piece_size: 1 }
  long = Span { address: 1 << 32, size: most + 8 }
  confirm(steps_of("a long buffer", tiny, [long], 1) == [most, 8], "a step isn't too long")
  confirm(steps_of("in threes", tiny, [long], 3) == [most - 1, 9], "it's still whole blocks")

  // The second step has short buffers, and the first byte of a long one.
  var buffers = [Span { ..long, size: most }]
    + List.filled_by(most + 5, i => Span { address: u64(0x10000 + i), size: 1 })
  buffers.push(Span { address: 1 << 40, size: 3 })
  confirm(steps_of("short buffers", tiny, buffers, 1) == [most, most + 6, 2], "it may be longer")
}

fn check_lines() {
  one_piece = Limits { boundary: 4096, max_pieces: 1 }
  expected = List.filled(million, 4096)
  long = Span { address: 0x10000, size: 4096 * million }
  confirm(steps_of("a million lines", one_piece, [long], 512) == expected, "steps end at lines")

  // Each block lies across a line.
  shifted = Span { ..long, address: 0x10001 }
  confirm(steps_of("blocks on lines", one_piece, [shifted], 4096) == expected, "blocks are steps")

  most = 1 << 37
  sizes =
    steps_of("2^25 lines", Limits { boundary: 4096 }, [Span { ..long, size: most + 512 }], 512)
  confirm(sizes == [most, 512], "a step isn't too long")
}

// An idle planner would take all of the job at once, and each step has to wait for the last.
fn check_waiting() {
  var planner = Planner(Limits { highest_address: 0xffff_ffff }, Span { address: 0, size: 1 << 30 })
  buffers = List.filled_by(million, i => Span { address: u64((1 << 32) + 1024 * i), size: 512 })
  var job = planner.start_job(buffers, :both_ways, 512, min_step_size: 2048), waits = 0
  other = planner.plan([Span { address: 1 << 40, size: (1 << 30) - 2560 }], :to_device)
  start = Clock.monotonic()
  while (planner.next_step(edit job) catch refusal { panic("{refusal}") }) is some(step) {
    early = planner.next_step(edit job) catch refusal {
      confirm(refusal is :bounce_buffer_busy, "a step is only busy")
      waits += 1
      none
    }

    if take early is some(plan) { planner.release(plan) }
    planner.release(step)
  }

  planner.release(other)
  time = Clock.monotonic() - start
  Console.print("a smallest step: {waits} waits in {time}")
  confirm(waits == million / 5 - 1, "each step but the first waits")
  confirm(time < 10s, "a job takes under 10 seconds")
}

fn check_blocks_given_up() {
  var planner = Planner(
    Limits { address_alignment: 4096, max_piece_size: 6144, max_pieces: 1 },
    Span { ..bounce, size: 0 },
  )
  long = Span { address: 0x10000, size: 4096 * million }
  sizes = run_job("blocks given up", edit planner, [long], 512)
  confirm(sizes == List.filled(million, 4096), "steps are pages")
}

fn main() {
  check_a_step_for_each_page()
  check_scattered_blocks()
  check_many_gaps()
  check_longest_steps()
  check_lines()
  check_waiting()
  check_blocks_given_up()

  all = [Span { address: 0x10000, size: Size.largest() }]
  confirm(steps_of("2^56 blocks", Limits {}, all, 1) == [Size.largest()], "they're one step")
}
