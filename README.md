# scatter
Turns scattered buffers into transfer lists that a fussy device will accept. It joins adjacent buffers, splits long ones, and copies only the bytes that the device can't use in place, through a small bounce buffer. It plans addresses and touches no memory, so you make the copies and run the transfers. `scatter/memory` is a simulated address space to do that in.

Add it to a project with `stet add PATH_TO_THIS_FOLDER dma/scatter`, and write `may use Random` below its entry in package.stet. It draws one number for each planner, to recognize that planner's plans. On a host with no random numbers, leave that line out and call `Planner.with_id`, with an id that no planner has had before.

```stet
import dma/scatter { Limits, Plan, Planner, Span }
import dma/scatter/memory { Memory }

fn main() {
  limits = Limits { address_alignment: 8, max_piece_size: 4096, max_pieces: 16 }
  var planner = Planner(limits, Span { address: 0x8000, size: 256 })
  var memory = Memory.new()
  memory.write(0x1005, "hello, device")

  plan = planner.plan([Span { address: 0x1005, size: 13 }], :to_device)
  memory.apply(plan.copies_before)  // Only "hel" is copied.
  for pieces in plan.transfers() {
    // This prints "[0x8000+3, 0x1008+10] hello, device".
    Console.print("{pieces} {memory.gather(pieces).utf8_lossy()}")
  }

  memory.apply(plan.copies_after)
  planner.release(plan)
}
```

demo/main.stet is a longer program, which `stet run demo/main.stet` runs.

## Using it
| Limit | Meaning | Default |
|-|-|-|
| `address_alignment` | Each piece starts at a multiple of this power of two. | 1 |
| `size_alignment` | Each piece's size is a multiple of this power of two. | 1 |
| `max_piece_size` | The longest piece. It can't be less than either alignment. | no limit |
| `max_pieces` | The most pieces in a transfer. A longer request becomes several transfers, unless you plan it as a job. | no limit |
| `lowest_address`, `highest_address` | The memory that the device reaches, with both ends included. | all of it |
| `boundary` | No piece crosses a multiple of this power of two. It needs `size_alignment` ≤ `address_alignment` ≤ `boundary`. | none |

- Make one `Planner` for each device, with a bounce buffer that the device reaches and nothing else uses.
- Make all of a plan's `copies_before`, run its `transfers()` in order, make all of its `copies_after`, and `release` it. A program that drops a plan or releases it twice doesn't compile. Any number of plans may be in flight, and they may finish in any order.
- Release each plan to the planner that made it, since any other panics. After a device reset, release the plans that were in flight, and then keep the planner or replace it.
- **If a task panics while it holds a plan, that plan's staging space is lost until you replace the planner.** A request or a step that waits for that space is called busy for good.
- The direction is `:to_device`, `:from_device` or `:both_ways`. **If a device may deliver less than you asked for, make `copies_after_first(n)` in place of `copies_after`,** as shown below. Otherwise the missing bytes can be filled with what an earlier request left in the bounce buffer, and old bytes can be put back over delivered ones.
- A plan lists all of its pieces, so a request may add up to 2^24 times `max_piece_size`, which is 64 GiB in pieces of 4 KiB. It may be longer if none of its buffers is longer than `max_piece_size`. Split any other into several requests. With a `boundary`, read `max_piece_size` here and in the next table as the smaller of it and twice the boundary. So with a boundary of 4 KiB alone, a request may add up to 128 GiB.

| `plan` fails with | When |
|-|-|
| `:bounce_buffer_busy` | Other plans hold the space. Try again after a release. |
| `:bounce_buffer_too_small` | The request needs more than the whole bounce buffer. Split it, or plan it as a job. |
| `:request_too_long` | It adds up to more than 2^24 times `max_piece_size`, and has a buffer that's longer than `max_piece_size`. Split it, or plan it as a job. |
| `:total_not_aligned` | The sizes don't add up to a multiple of `size_alignment`. |
| `:total_too_large` | They add up to more than 2^56 bytes. |
| `:buffer_wraps(index)` | That buffer runs past the last 64-bit address. |
| `:buffer_in_bounce_buffer(index)` | That buffer overlaps the bounce buffer. |

### A boundary
Some disk and USB controllers can't take a piece that crosses a 64 KiB line in memory. Describe one with `Limits { boundary: 65536 }`. The boundary's multiples are *lines*. A piece may start at a line, or end just before one, but never has bytes on both sides of one.

- Bytes that are used in place are cut at every line, even where adjacent buffers would be joined. What's between two lines is then split into the fewest pieces.
- The extra pieces count toward `max_pieces`. So a request may have more transfers, a job's step may be shorter, and a block may become scattered.
- Copies aren't cut at lines. An ordinary plan has the same copies and staging space as it would with no boundary.

After its other checks, making a planner fails with the first of these that's true.

| `SetupError` | When |
|-|-|
| `:bad_limits(:boundary_not_power_of_two)` | The boundary isn't a power of two. |
| `:bad_limits(:boundary_below_address_alignment)` | It's less than `address_alignment`. |
| `:bad_limits(:size_alignment_above_address_alignment)` | There's a boundary, and `size_alignment` is more than `address_alignment`. |
| `:bounce_buffer_crosses_line` | The bounce buffer, as you gave it, crosses a line. An empty one never does. |

### When a device stops short
`plan.copies_after_first(n)` returns `copies_after`, less every byte past the request's first n.

```stet
fn finish_receiving(edit planner: Planner, edit memory: Memory, take plan: Plan, delivered: Int) {
  memory.apply(plan.copies_after_first(delivered)) catch error { Log.line("{error}") }
  planner.release(plan)
}
```

- n counts the request's bytes in order, across all of its transfers. Padding doesn't count, and n needn't be aligned.
- **Once a transfer stops short, no later bytes count.** So n is the size of the full transfers before it, plus what that one delivered. A later transfer that still runs will write to any of its pieces that are in place.
- An n that's above the request's total, or negative, fails with `ImpossibleDelivery`, in any direction.
- Asking changes nothing. You may ask again, and you release the plan as usual.

### One command at a time
A disk takes each transfer as one command, of whole sectors. So start a *job*, and ask for its *steps*. Each is an ordinary plan with exactly one transfer, which is its `pieces`. Its `start` and `size` say which bytes of the request it has.

```stet
fn write_to_disk(edit planner: Planner, edit memory: Memory, buffers: [Span]) {
  var job = planner.start_job(buffers, :to_device, block_size: 512, max_step_size: 65536)
  while planner.next_step(edit job) is some(step) {
    memory.apply(step.copies_before)
    Console.print("write {step.size / 512} sectors at {step.start / 512}: {step.pieces}")
    memory.apply(step.copies_after)
    planner.release(step)
  }
}
```

A packet mustn't be cut in two, so send it as one block.

```stet
fn send_packet(edit planner: Planner, edit memory: Memory, fragments: [Span]) {
  size = fragments.sum(fragment => fragment.size)
  var job = planner.start_job(fragments, :to_device, block_size: size)
  step = planner.next_step(edit job) else panic("a job of one block has one step")
  memory.apply(step.copies_before)
  Console.print("send {step.pieces}")
  planner.release(step)
}
```

| Size, in bytes | Rule | Default |
|-|-|-|
| `block_size` | It's a positive multiple of `size_alignment`, and the request's total is whole blocks. | |
| `max_step_size` | It's at least one block. | no limit |
| `start` | It's whole blocks, from 0 up to the total. To resume after a device error, start a new job from the first block that wasn't transferred. | 0 |
| `min_step_size` | It isn't negative. It needn't be whole blocks, and may exceed `max_step_size`. | 0 |

- `start_job` refuses a malformed request as `plan` does. Otherwise, sizes that break those rules fail with a `JobSizeError`.
- A step has the most whole blocks that `plan` would accept right now as one transfer, and has that plan's pieces, copies and staging space. So it shrinks to fit the free staging space, and it's never shortened to save copying in the next step.
- But if even an idle planner would refuse the block that follows, the step gives up the fewest blocks, perhaps none, that leave the job's next byte at an aligned address. If no step of one block or more does that, it gives up none.
- A step that would be shorter than `min_step_size` is refused as `:bounce_buffer_busy`, if an idle planner would give a longer one.
- A block that alone has more pieces than a list holds is *scattered*. It becomes a step by itself, and is copied whole into the bounce buffer.
- So is a *padded* block. That's one that alone needs more than the whole bounce buffer, because each series of its copied bytes starts at an aligned address, but would fit both that and a list when copied whole. A block is never copied whole just to avoid waiting.
- Several steps may be in flight, among other plans. A step's `copies_after_first` counts from its own first byte.
- `next_step` returns none once no bytes are left. Ask only the planner that started the job, since any other panics. A job holds no staging space, so you may drop it at any time.

If not even one block fits, `next_step` fails with the first of these that's true of that block. The job stays where it was, at `job.position`.

| `next_step` fails with | When |
|-|-|
| `:block_too_large` | It has more pieces than a list holds, and still would if it were copied whole. |
| `:bounce_buffer_too_small` | It needs more than the whole bounce buffer, and copying it whole wouldn't help. |
| `:request_too_long` | It would be too long as a request. A job as a whole never is. |
| `:bounce_buffer_busy` | Other plans or steps hold the space. Ask again after a release. |

### When a job is sure to finish
So long as you release your plans, and ask again when it's busy, a job finishes in either of these cases.
- **One block, copied whole, fits both the bounce buffer and a list.** Then it doesn't matter where the buffers lie. Count the bounce buffer from its first aligned address. The block also has to be at most 2^24 times `max_piece_size`.
- **The bounce buffer is empty, and there's some way to divide the job into legal steps.** Those are whole blocks, within the largest step, that `plan` would accept as one transfer.

**Any other job may stop partway, even if its list is legal,** since starting a job doesn't look ahead, and a step only looks at the block that follows it. A bounce buffer that's smaller than a block can even stop a job that an empty one would finish. So if you have one, make it hold a block.

### When you need a smallest step
Give a job a `min_step_size` if much of its data is staged, and you keep several steps in flight by asking for another after each release. Otherwise each step takes the gap that was just released, so gaps are split and never join, and the steps dwindle. With a bounce buffer of 1 MiB and 256 steps in flight, they settle at about 4 KiB.

With `min_step_size: 65536`, a job waits for a step of 64 KiB. A shorter step is still given if an idle planner's would be no longer, as at the end of a job. Requests don't queue for staging space, so a job can stay busy for as long as others keep taking the gaps. With nothing else in flight, or nothing to copy, a smallest step changes nothing.

## What's proved
A byte is *staged* if it's copied through the bounce buffer, and otherwise it's used *in place*. A plan's *staging space* is the part of the bounce buffer that it holds.

These are about what `Planner.plan` returns, for any limits, request and direction, and whatever else is in flight.
- Every transfer meets all the limits, including `max_pieces` and `boundary`, so no piece crosses a line. There are as few transfers as will hold the plan's pieces.
- The transfers cover each requested byte once, in order. Each byte is either used in place, or has a place of its own in the plan's staging space.
- The copies move exactly the staged bytes, between the buffers and those places, in the direction that you asked for.
- A legal list that's clear of the bounce buffer, and has at most 2^56 bytes, is always accepted. It needs no copying, and has no more pieces than buffers.
- In any list, a byte is copied only if no legal plan could leave it in place. With a `size_alignment`, that can be all of an aligned buffer that comes after bytes whose total isn't aligned.
- A boundary doesn't change which bytes a plan stages, or how much room they need.
- A request gets the first of these answers that applies.
  1. If it's malformed, it's refused for a fault that it really has.
  2. If its staged bytes, with their padding, wouldn't fit an idle planner, the bounce buffer is too small.
  3. If it meets both conditions in the table's row for `:request_too_long`, it's too long.
  4. If no unbroken free space has room for its staged bytes, the bounce buffer is busy.
  5. Otherwise it's accepted, and gets the lowest free space that has room.
- A plan has at most 2^25 pieces, plus four for each buffer, or six with a boundary.
- A refused request leaves the planner exactly as it was, so it keeps no staging space.
- Planning always ends, and never panics, unless the host runs out of memory.

These are about `copies_after_first(n)`, for any such plan and any n.
- Its copies move just the staged bytes among the request's first n, in order, and each to the address that it was requested for. `:to_device` has none.
- They're the first few of `copies_after`, and the last of them may be cut short. None is empty.
- It fails exactly when n is negative or above the request's total. It always ends, and never panics, unless the host runs out of memory.

These are about jobs, for any limits, request, direction and sizes, and whatever else is in flight.
- A job starts exactly when its request is well formed and its sizes are as the table says. A malformed request is refused for a fault that it really has, whatever the sizes.
- The steps cover each byte from the job's start once, in order, and have the right `start` and `size`. Each is one legal transfer of whole blocks, within the largest step, with no piece that crosses a line, and its copies move exactly its staged bytes. The job is finished exactly when no bytes are left.
- Unless its block is scattered or padded, a step has the most blocks that would be accepted as one transfer, less exactly those that it has to give up if an idle planner would refuse the block after them. It has as many pieces as a request of just its bytes would, stages the same bytes, and holds the lowest free space that has room.
- A scattered or padded block is a step by itself, and all of it lies in one unbroken part of the bounce buffer, the lowest that has room.
- A step has at most 2^25 pieces, plus four for each of its buffers, or six with a boundary.
- A step that would be shorter than `min_step_size` is refused as busy exactly when an idle planner would give a longer one.
- A step is refused only for that reason or the one that `next_step`'s table gives, and that leaves the planner and the job as they were. A step that's called busy would be given if the planner were idle.
- A block that would fit the bounce buffer and a list when copied whole is never refused for too small a bounce buffer. If it's also at most 2^24 times `max_piece_size`, it's only ever refused as busy.
- With an empty bounce buffer, a job finishes if it can be divided into steps that `plan` would accept as one transfer each.
- Starting a job, and asking its own planner for a step, always end and never panic, unless the host runs out of memory.

These are about a planner, through any series of calls on it. A job's steps count as plans.
- It can be made exactly when its limits are as the first table says and allow at least one piece and one address, and its bounce buffer is all within reach and crosses no line.
- Plans in flight never share staging space. What's free is exactly the bounce buffer, from its first aligned address, less what they hold.
- A planner with nothing in flight is never busy, and releasing its own plan never panics.

The proofs stop at the plan's addresses. Making the copies, running the transfers in order and keeping everything else out of the bounce buffer, including other planners, are up to you. If the device writes to buffers that overlap, a shared byte ends up with one of the values that were delivered for it, and not always the last.

bytewise.stet, plan_terms.stet and job_terms.stet define the terms that the claims use, and proved.stet has the claims about several calls.

## What's checked
- That a plan came from the planner that releases it, or a job from the planner that's asked for its step, is checked on every call, by the planner's id, and a mistake panics. Two planners draw the same id about once in 2^63 times. With `Planner.with_id`, it's up to you that they differ.
- The compiler refuses to drop a plan, release it twice, or copy a planner or a job. test/importer.sh tries each from another project.

## What's only tested
Plans are compared byte by byte with those of a slow, plain planner, on random devices with several plans in flight, and on all small pairs of buffers in a set of positions. Each step of random jobs is compared with the plans for every count of blocks. Data is also moved through simulated memory. Those tests cover the rules above again, and these have only tests:
- Each unbroken series of bytes, in place or in the bounce buffer, is cut into the fewest pieces, and adjacent buffers share a copy. The proofs count pieces as the planner splits them, and don't show that no other split has fewer.
- With a boundary, an ordinary plan's list of copies and its staging space are identical to those without one. The proofs show only that the same bytes are staged, in the lowest free space that has room.
- With an empty bounce buffer, a job finishes if it can be divided into any legal lists at all, and not just those that `plan` would make. That follows if the pieces are the fewest.
- Whether a step is too long is judged on your buffers as you gave them, even where they're adjacent.
- A short delivery of a step gets the right copies. It's proved to get the first few of the step's `copies_after`, one byte for each delivered byte that's in its staging space.
- What memory holds once the copies for a short delivery have been made, even if buffers overlap.
- Refusing a request takes little memory, however many pieces it would have had.
- Which fault is named, if a request has several, and which error a bad setup or a job's bad sizes get.
- How long a job takes.
- `free_staging_size`, and all of `scatter/memory`.

## Speed
Planning takes time in proportion to the buffers and pieces, and not to their bytes. On one x86-64 core, bench/main.stet plans and releases one page in about 15 ns, 32 scattered pages in 200 ns, and 32 misaligned fragments in 500 ns. test/large.stet plans 4 million pages in about 30 ms. A plan of 2^25 pieces takes 512 MB and about 0.1 s. `copies_after_first` takes time in proportion to the plan's pieces and copies.

A device with no boundary only pays for testing that it has none. That adds about 3% to the instructions for a one-page request, and 6% where every buffer has to be split.

A job keeps two lists of its buffers, and takes time in proportion to its buffers, pieces and steps. test/large_jobs.stet plans a million steps of a page each in about 0.2 s. Deciding whether to give up blocks adds 5 to 10 ns to a step, or about 100 ns if it does give some up.

A plan or a step that copies also takes time for each free gap in the bounce buffer, and so does its release. Even plans that finish in order can leave several gaps if their sizes differ, and dozens if a thousand are in flight. With 2,000 gaps a plan takes up to about 4 µs, and with 30,000 about 30 µs.
