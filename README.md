# scatter
This package is for driver writers. A device takes its data as a list of *pieces*, each an address and a size, and it may limit their alignment, their size, their number and the memory that they lie in. You give the package your buffers and those limits, and it returns lists that the device will accept. Each list is a *transfer*.

It joins adjacent buffers and splits long ones. Wherever it can, the device uses your bytes *in place*. The others are *staged*, which means that they're copied through a *bounce buffer*, a small area that the device can reach.

The package only plans addresses, so you make the copies and run the transfers. The examples do that in `scatter/memory`, a simulated address space.

To add it to a project, run `stet add PATH_TO_THIS_FOLDER dma/scatter`, and write `may use Random` below its entry in package.stet.

## Planning a request
A *request* is a list of buffers, and a *plan* says how to transfer it. This device needs each piece to start at a multiple of 8, so the first three bytes are staged.

```stet
import dma/scatter { Limits, Planner, Span }
import dma/scatter/memory { Memory }

fn main() {
  limits = Limits { address_alignment: 8, max_piece_size: 4096, max_pieces: 16 }
  var planner = Planner(limits, Span { address: 0x8000, size: 256 })
  var memory = Memory.new()
  memory.write(0x1005, "hello, device")

  plan = planner.plan([Span { address: 0x1005, size: 13 }], :to_device)
  memory.apply(plan.copies_before)
  for pieces in plan.transfers() {
    Console.print("{pieces} {memory.gather(pieces).utf8_lossy()}")
  }

  memory.apply(plan.copies_after)
  planner.release(plan)
}
```
```text
[0x8000+3, 0x1008+10] hello, device
```

1. Make one `Planner` for each device, with a bounce buffer that the device reaches and nothing else uses.
2. Call `plan` with your buffers and a direction, which is `:to_device`, `:from_device` or `:both_ways`.
3. Make all of the plan's `copies_before`, run its `transfers()` in order, and make all of its `copies_after`.
4. Release the plan. That frees its *staging space*, which is the part of the bounce buffer that it holds.

Any number of plans may be in flight, and they may finish in any order. A program that drops a plan, or releases it twice, doesn't compile. For a longer example, run `stet run demo/main.stet`.

**If the device may deliver less than you asked for, make `copies_after_first(n)` in place of `copies_after`,** as [When a device stops short](#when-a-device-stops-short) shows. Otherwise the missing bytes can be filled with what an earlier request left in the bounce buffer, and old bytes can be put back over delivered ones.

## Planning a job
A plan may have several transfers, which can end at any byte. A disk can't use those, since it takes each transfer as one command, of whole sectors. So start a *job*, which divides a request into *blocks* of one size, and ask for its *steps*. A step is a plan of whole blocks with exactly one transfer, which is its `pieces`. Its `start` and `size` say which bytes of the request it has.

```stet
import dma/scatter { Limits, Planner, Span }
import dma/scatter/memory { Memory }

fn main() {
  limits = Limits { address_alignment: 8, max_pieces: 16 }
  var planner = Planner(limits, Span { address: 0x8000, size: 4096 })
  var memory = Memory.new()

  buffers = [Span { address: 0x10000, size: 66048 }]
  var job = planner.start_job(buffers, :to_device, block_size: 512, max_step_size: 65536)
  while planner.next_step(edit job) is some(step) {
    memory.apply(step.copies_before)
    Console.print("write {step.size / 512} sectors at {step.start / 512}: {step.pieces}")
    memory.apply(step.copies_after)
    planner.release(step)
  }
}
```
```text
write 128 sectors at 0: [0x10000+65536]
write 1 sectors at 128: [0x20000+512]
```

`next_step` returns none once no bytes are left. Several steps may be in flight, among other plans. The job itself holds no staging space, so you may drop it at any time.

**Make the bounce buffer hold at least one block.** Otherwise a job may stop partway, as [When a job is sure to finish](#when-a-job-is-sure-to-finish) explains.

A packet mustn't be cut in two, so send it as a job of one block. This one has more fragments than a list holds, so it's copied whole.

```stet
import dma/scatter { Limits, Planner, Span }
import dma/scatter/memory { Memory }

fn main() {
  var planner = Planner(Limits { max_pieces: 16 }, Span { address: 0x8000, size: 2048 })
  var memory = Memory.new()

  fragments = List.filled_by(20, i => Span { address: u64(0x1000 + 64 * i), size: 8 })
  size = fragments.sum(fragment => fragment.size)
  var job = planner.start_job(fragments, :to_device, block_size: size)
  step = planner.next_step(edit job) else panic("a job of one block has one step")
  memory.apply(step.copies_before)
  Console.print("send {step.pieces}")
  planner.release(step)
}
```
```text
send [0x8000+160]
```

## Devices and planners
| Limit | Meaning | Default |
|-|-|-|
| `address_alignment` | Each piece starts at a multiple of this power of two. | 1 |
| `size_alignment` | Each piece's size is a multiple of this power of two. | 1 |
| `max_piece_size` | No piece is longer than this. It can't be less than either alignment. | no limit |
| `max_pieces` | No transfer has more pieces than this. A request with more becomes several transfers, and nothing is copied just to shorten it. | no limit |
| `lowest_address`, `highest_address` | The device reaches this memory, with both ends included. | all of it |
| `boundary` | No piece crosses a multiple of this power of two. It needs `size_alignment` ≤ `address_alignment` ≤ `boundary`. | none |

- The bounce buffer is used from its first aligned address, and each series of staged bytes starts at an aligned address too. It may be empty.
- Release a plan to the planner that made it, and ask for a job's steps from the planner that started it. Any other planner panics. After a device reset, release the plans that were in flight, and then keep the planner or replace it.
- **If a task panics while it holds a plan, that plan's staging space is lost until you replace the planner.** A request or a step that waits for that space is called busy for good.
- A planner draws one random number as its id. On a host with no random numbers, leave out `may use Random` and call `Planner.with_id`, with an id that no planner has had before.

### A boundary
Some disk and USB controllers can't take a piece that crosses a 64 KiB line in memory. Describe one with `Limits { boundary: 65536 }`. The boundary's multiples are *lines*, and a piece never has bytes on both sides of one.

Bytes that are used in place are cut at every line, and what's between two lines is split into the fewest pieces. The extra pieces count toward `max_pieces`, so a request may have more transfers, a step may be shorter, and a block may have to be copied whole. Copies aren't cut at lines, so a request has the same copies and staging space as it would with no boundary.

Making a planner checks the other limits, and that the device reaches the bounce buffer. It then fails with the first of these that's true.

| `SetupError` | When |
|-|-|
| `:bad_limits(:boundary_not_power_of_two)` | The boundary isn't a power of two. |
| `:bad_limits(:boundary_below_address_alignment)` | It's less than `address_alignment`. |
| `:bad_limits(:size_alignment_above_address_alignment)` | There's a boundary, and `size_alignment` is more than `address_alignment`. |
| `:bounce_buffer_crosses_line` | The bounce buffer, as you gave it, crosses a line. An empty one never does. |

## More about requests
### When a request is refused
The first four rows are the ways in which a request can be *malformed*. Any other request gets the first of the last three that applies.

| `plan` fails with | When |
|-|-|
| `:buffer_wraps(index)` | That buffer runs past the last 64-bit address. |
| `:buffer_in_bounce_buffer(index)` | That buffer overlaps the bounce buffer. |
| `:total_too_large` | The sizes add up to more than 2^56 bytes. |
| `:total_not_aligned` | They don't add up to a multiple of `size_alignment`. |
| `:bounce_buffer_too_small` | Its staged bytes, with their padding, need more than the whole bounce buffer. Split it, or plan it as a job. |
| `:request_too_long` | It's too long, as defined below. Split it, or plan it as a job. |
| `:bounce_buffer_busy` | No *gap*, which is an unbroken free part of the bounce buffer, has room for it. Try again after a release. |

A plan lists all of its pieces, so a request's length is limited. It's measured in *units*, and a unit is `max_piece_size` or twice the `boundary`, whichever is less. **A request is *too long* if it adds up to more than 2^24 units, and has a buffer that's longer than one unit.** That allows 64 GiB in pieces of 4 KiB, or 128 GiB with only a boundary of 4 KiB.

Requests and steps don't queue for staging space, so one can stay busy for as long as others keep taking the gaps.

### When a device stops short
`plan.copies_after_first(n)` returns `copies_after`, less every byte past the request's first n. Here the device delivers one byte of 13.

```stet
import dma/scatter { Limits, Planner, Span }
import dma/scatter/memory { Memory }

fn main() {
  var planner = Planner(Limits { address_alignment: 8 }, Span { address: 0x8000, size: 256 })
  var memory = Memory.new()
  buffer = Span { address: 0x1005, size: 13 }
  memory.write(buffer.address, ".............")

  plan = planner.plan([buffer], :from_device)
  memory.write(plan.pieces[0].address, "X")  // This stands for the device.
  memory.apply(plan.copies_after_first(1)) catch error { Log.line("{error}") }
  planner.release(plan)
  Console.print(memory.read(buffer).utf8_lossy())
}
```
```text
X............
```

- Count the request's bytes in order, across all of its transfers, or a step's from its own first byte. Padding doesn't count, and n needn't be aligned.
- **Once a transfer stops short, no later bytes count.** So n is the size of the full transfers before it, plus what that one delivered. A later transfer that still runs will write to any of its pieces that are in place.
- An n that's negative, or above the request's total, fails with `ImpossibleDelivery` in any direction.
- Asking changes nothing, so you may ask again, and you release the plan as usual.

### When buffers overlap
If the device writes to buffers that overlap, a shared byte ends up with one of the values that were delivered for it, and not always the last.

## More about jobs
`start_job` refuses a malformed request as `plan` does. Otherwise it fails with a `JobSizeError` if one of these sizes breaks its rule.

| Size, in bytes | Rule | Default |
|-|-|-|
| `block_size` | It's a positive multiple of `size_alignment`, and the request's total is whole blocks. | |
| `max_step_size` | It's at least one block. | no limit |
| `start` | It's whole blocks, from 0 up to the total. To resume after a device error, start a new job from the first block that wasn't transferred. | 0 |
| `min_step_size` | It isn't negative. It needn't be whole blocks, and may exceed `max_step_size`. | 0 |

### How a step is chosen
A planner is *idle* if it has nothing in flight.

1. A step has the most whole blocks, within `max_step_size`, that `plan` would accept right now as one transfer. It has that plan's pieces, copies and staging space, so it shrinks to fit the gaps. It's never shortened to save copying in the next step, so a job can copy parts of a list that was legal as a whole.
2. If even an idle planner would refuse the block that follows, the step *gives up* the fewest blocks, perhaps none, that leave the job's next byte at an aligned address. If no step of one block or more does that, it gives up none.
3. If the step is then shorter than `min_step_size`, and an idle planner would give a longer one, it's refused as `:bounce_buffer_busy`.

Two kinds of block become a step by themselves, and are copied whole into the bounce buffer. No block is copied whole just to avoid waiting.
- A *scattered* block alone has more pieces than a list holds.
- A *padded* block alone needs more than the whole bounce buffer, because each series of its staged bytes starts at an aligned address. Copied whole, it would fit both that and a list.

### When a step is refused
If not even one block fits, `next_step` fails with the first of these that's true of that block. The job stays where it was, at `job.position`.

| `next_step` fails with | When |
|-|-|
| `:block_too_large` | It has more pieces than a list holds, and still would if it were copied whole. |
| `:bounce_buffer_too_small` | It needs more than the whole bounce buffer, and copying it whole wouldn't help. |
| `:request_too_long` | It would be too long as a request. A job as a whole never is. |
| `:bounce_buffer_busy` | Other plans or steps hold the space. Ask again after a release. |

### When a job is sure to finish
So long as you release your plans, and ask again when it's busy, a job finishes in either of these cases.
- **One block, copied whole, fits both the bounce buffer and a list,** and has at most 2^24 units. Then it doesn't matter where the buffers lie. Count the bounce buffer from its first aligned address.
- **The bounce buffer is empty, and there's some way to divide the job into legal steps.** Those are whole blocks, within the largest step, that `plan` would accept as one transfer.

**Any other job may stop partway, even if its list is legal,** since starting a job doesn't look ahead, and a step only looks at the block that follows it. A bounce buffer that's smaller than a block can even stop a job that an empty one would finish.

### When you need a smallest step
Give a job a `min_step_size` if much of its data is staged, and you keep several steps in flight by asking for another after each release. Otherwise each step takes the gap that was just released, so gaps are split and never join, and the steps dwindle. With a bounce buffer of 1 MiB and 256 steps in flight, they settle at about 4 KiB.

With `min_step_size: 65536`, a job waits for a step of 64 KiB. It still gets a shorter one if an idle planner's would be no longer, as at the end of a job. With nothing else in flight, or nothing to copy, a smallest step changes nothing.

## What's proved
These hold for any limits, request, direction and sizes, and whatever else is in flight. The proofs stop at the plan's addresses. Making the copies, running the transfers in order and keeping everything else out of the bounce buffer, including other planners, are up to you.

**Requests**
- Every transfer meets all the limits, including `max_pieces` and `boundary`. There are as few transfers as will hold the plan's pieces.
- The transfers cover each requested byte once, in order. Each byte is either used in place, or has a place of its own in the plan's staging space.
- The copies move exactly the staged bytes, between the buffers and those places, in the direction that you asked for.
- A legal list that's clear of the bounce buffer, and has at most 2^56 bytes, is always accepted. It needs no copying, and has no more pieces than buffers.
- In any list, a byte is copied only if no legal plan could leave it in place. With a `size_alignment`, that can be all of an aligned buffer that comes after bytes whose total isn't aligned.
- A boundary doesn't change which bytes a plan stages, or how much room they need.
- A request is refused exactly when `plan`'s table says, and a malformed one for a fault that it really has. A refusal leaves the planner as it was. An accepted request gets the lowest gap that has room.
- A plan has at most 2^25 pieces, plus four for each buffer, or six with a boundary.

**Short deliveries of a request**
- `copies_after_first(n)` moves just the staged bytes among the request's first n, in order, and each to the address that it was requested for. `:to_device` has no copies.
- Its copies are the first few of `copies_after`, and the last of them may be cut short. None is empty.
- It fails exactly when n is negative or above the request's total.

**Jobs**
- A job starts exactly when its request isn't malformed and its sizes follow their rules. A malformed request is refused for a fault that it really has, whatever the sizes.
- The steps cover each byte from the job's start once, in order, and have the right `start` and `size`. Each is one legal transfer of whole blocks, within the largest step, and its copies move exactly its staged bytes. The job is finished exactly when no bytes are left.
- Unless its block is scattered or padded, a step has exactly the size that [How a step is chosen](#how-a-step-is-chosen) gives, and waits for a smallest step exactly when that says. It has as many pieces as a request of just its bytes would, stages the same bytes, and gets the lowest gap that has room.
- A scattered or padded block is a step by itself, and all of it lies together in the lowest gap that has room.
- A step has at most 2^25 pieces, plus four for each of its buffers, or six with a boundary.
- A step is refused only to wait for a smallest step, or for the reason that `next_step`'s table gives. That leaves the planner and the job as they were. A step that's called busy would be given if the planner were idle.
- A block that would fit the bounce buffer and a list when copied whole is never refused for too small a bounce buffer. If it also has at most 2^24 units, it's only ever refused as busy.
- With an empty bounce buffer, a job finishes if it can be divided into steps that `plan` would accept as one transfer each.

**A planner, through any series of calls**
- It can be made exactly when its limits follow their rules and allow at least one piece and one address, and its bounce buffer is all within reach and crosses no line.
- Plans and steps in flight never share staging space. What's free is exactly the bounce buffer, from its first aligned address, less what they hold.
- An idle planner is never busy, and releasing a planner's own plan never panics.
- `plan`, `copies_after_first`, `start_job`, and `next_step` on the job's own planner always end, and never panic unless the host runs out of memory.

The claims are at the top of each function, and proved.stet has those about several calls. bytewise.stet, plan_terms.stet and job_terms.stet define the terms that they use.

## What's checked
- `release` and `next_step` check on every call, by the planner's id, that the plan or the job is that planner's own, and a mistake panics. Two planners draw the same id about once in 2^63 times. With `Planner.with_id`, it's up to you that they differ.
- The compiler refuses to drop a plan, release it twice, or copy a planner or a job. test/importer.sh tries each from another project, where it also runs this page's examples.

## What's only tested
The tests compare plans byte by byte with those of a slow, plain planner, on random devices with several plans in flight, and on all small pairs of buffers in a set of positions. They compare each step of random jobs with the plans for every count of blocks, and they move data through simulated memory. That covers the rules above again. These have only tests:
- Each unbroken series of bytes, in place or in the bounce buffer, is cut into the fewest pieces, and adjacent buffers share a copy. The proofs count pieces as the planner splits them, and don't show that no other split has fewer.
- With a boundary, a request's list of copies and its staging space are identical to those without one. The proofs show only that the same bytes are staged, in the lowest gap that has room.
- With an empty bounce buffer, a job finishes if it can be divided into any legal lists at all, and not just those that `plan` would make. That follows if the pieces are the fewest.
- Whether a step is too long is judged on your buffers as you gave them, even where they're adjacent.
- A short delivery of a step gets the right copies. It's proved to get the first few of the step's `copies_after`, one byte for each delivered byte that's in its staging space.
- Memory holds the right bytes once the copies for a short delivery have been made, even if buffers overlap.
- Refusing a request takes little memory, however many pieces it would have had.
- The right error is named for a bad setup, for a job's bad sizes, and for a request with several faults.
- A job's time doesn't grow with its bytes, or with its buffers times its steps.
- `free_staging_size` and all of `scatter/memory` give the right answers.

## Speed
A plan takes time in proportion to its buffers and pieces, and not to their bytes. `copies_after_first` takes time in proportion to the plan's pieces and copies. A job keeps two lists of its buffers, and takes time in proportion to its buffers, pieces and steps, however many bytes, blocks or lines it has.

These times are for one x86-64 core, and come from bench/main.stet, test/large.stet and test/large_jobs.stet.

| Planning and releasing | Takes about |
|-|-|
| One page | 25 ns |
| 32 scattered pages | 300 ns |
| 32 misaligned fragments | 750 ns |
| 4 million pages | 50 ms |
| 2^25 pieces | 0.2 s, and 512 MB |
| A step of one page | 100 ns |
| A step that gives up blocks, or is a small block that's copied whole | 220 ns |

A plan or a step that copies also takes time for each gap in the bounce buffer, and so does its release. Even plans that finish in order can leave several gaps if their sizes differ, and dozens if a thousand are in flight. With 2,000 gaps a plan takes up to about 4 µs, and with 30,000 about 30 µs.
