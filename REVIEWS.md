# Reviews

## 2027-01-07, after the boundary was added
**No bug found.**

### What I tried
All of it went through a built program that imports the package.
- I compared 2.5 million answers with a separate model, on 93,000 random devices, and none differed. Plans, steps, short deliveries and releases were mixed on each planner. Half of the devices had a boundary. Buffers were adjacent, overlapping or empty, had up to 2^52 bytes, and lay around 0, 2^32, 2^63 and the last address.
- The largest requests: 2^25 lines and one byte more, boundaries of 1 and 2^56, and a scattered block on each side of being too long. Each got the right answer in under a second.
- 36 jobs of two million buffers, with different blocks, list lengths and largest steps. None took more than 0.3 s.
- 13 ways to drop, copy or alter a plan, or to alter a planner's limits. None compiled.
- `scatter/memory` at the last address, across pages, and with a copy that overlaps itself.

### For the owner to decide
README.md or NOTES.md allows each of these, but they could hurt a driver. The worst is first.
1. **A job can stop for good partway through a legal list.** With an address alignment of 4096 and an empty bounce buffer, `plan` accepts 0x100000+1048576 as one piece. As a job in blocks of 512, with a largest step of 255 blocks, the first step is [0x100000+130560]. The next is always refused as `:bounce_buffer_too_small`, so a disk is left partly written. Steps of 248 blocks would need no copying. With a bounce buffer of 4096 bytes the job finishes, and copies 14,336 bytes. Should a step stop at an aligned address when it can?
2. **Where buffers overlap, an earlier byte can overwrite a later one.** With an address alignment of 8, plan 0x1003+4 and 0x1000+8 from the device, which delivers "abcdEFGHIJKL". After `copies_after`, 0x1000+8 reads "EFGabcdL". A device that wrote in order, with no copying, would leave "EFGHIJKL". Should such a request be refused?
3. **Reusing an id shares staging space, with no panic.** Make two planners by `Planner.with_id`, with the same id and the bounce buffer 0x8000+256, as a driver with a fixed id would after a reset. Each stages 16 bytes. Release the old planner's plan to the new one, and plan 16 more bytes there. Two of its plans in flight now hold 0x8000+16.
4. **A large request can stay busy forever.** With a bounce buffer of 256 bytes, and a plan of 64 always in flight, a request that stages 200 was busy 10,000 times out of 10,000.
5. **A boundary can make a request too long,** which is NOTES.md's open question. With a boundary of 4096, 0x10000+(2^37 + 1) is refused. With none, it's one piece.

### Smaller things
- README.md says that plans which finish in order leave one or two gaps. They can leave more if their sizes differ. With 1,024 plans of 60 to 1,514 bytes in flight, I counted 37. A plan and its release still took about 70 ns.
- Releasing every other plan and then the rest took 0.2 s for 65,536 plans, and 3.5 s for 262,144. That agrees with NOTES.md, and the owner has accepted it.

## 2027-01-07, a second review of the same code
**No bug found.**

### What I tried
The first review compared addresses with a model. This one moved real bytes, changed one argument at a time, and used a planner for a long time and from several tasks, all from a project that imports the package.
- On 300,000 random devices, jobs read a known disk into scattered memory and wrote it back. Of 6 million steps, which finished in any order, a million stopped short, and the job was resumed from that block. The 228,000 round trips that finished had every byte right, and changed no other memory. The rest were refused as `:block_too_large` or `:bounce_buffer_too_small`.
- README.md only tests that pieces are the fewest. A search of every legal split found none with fewer, for those steps or for 160,000 plans.
- 300,000 requests kept their pieces, copies or refusal when I cut their buffers up, added empty ones, moved everything to the top of memory, or changed `max_pieces`. Planning a plan's own pieces gave them back unchanged.
- Steps on each side of being too long, with one buffer, with 2^24 adjacent ones, and resumed inside a long one. A step of 2^25 pieces peaked at 514 MB.
- 64 tasks that shared one planner left all of its staging space free. 21 ways to lose a plan or to copy or rewind a job, through lists, maps, queues, ports and failures, didn't compile.
- A job's time stays linear under `stet run` too, and an importer passes `stet release`. `scatter/memory` read 1 GiB, copied 256 MiB and wrote 200,000 far-apart pages, each in under 0.3 s.

### For the owner to decide
These follow from the documented rules, but could hurt a driver. They add to the five above, and the worst is first.
1. **A packet can be refused although the bounce buffer is bigger than all of it.** Take an address alignment of 4096, 3 pieces to a list, and the bounce buffer 0x8000+4096. The 1,514 bytes 0x10001+14, 0x20000+1496 and 0x30001+4 are refused as `:bounce_buffer_too_small`, by `plan` and as a job of one block, since the first and last buffers each need an aligned place. With only 2 pieces to a list, the same job succeeds, as [0x8000+1514]. So a stricter device sends a packet that this one never can, and a bounce buffer that holds the largest packet isn't enough. Should such a block be copied whole too?
2. **A busy disk's steps get shorter, and stay short.** Take a highest address of 0xffffffff and a bounce buffer of 1 MiB. Run jobs of 512 bytes to 1 MiB at 0x100000000, one after another, in blocks of 512. Ask for steps until it's busy or the disk's queue is full, then release the oldest and ask again. Each gap is refilled as soon as it's released, so gaps are split but never join. The mean step settles at 511 KiB with one in flight, 32 KiB with 32, and 4 KiB with 256. With no limit, it falls from 162 KiB in the first 10 jobs to 516 bytes after 9,000, so the same data takes a thousand times the commands that it does with one in flight. A driver can't ask for a smallest step, other than by a larger block. Should it be able to, or should README.md warn of this?
3. **A panic loses a plan's staging space for good.** With a bounce buffer of 256 bytes, a task stages 16 and then panics inside `tasks.isolated`, and the program goes on. A request that stages 256 is then called busy, with no plan left to release. That's how Stet treats any value that must be finished, but README.md only says that dropping a plan doesn't compile. The only way out is a new planner.
