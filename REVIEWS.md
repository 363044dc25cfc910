# Reviews

## 2027-01-07, after the boundary was added
**No bug found.**

### What I tried
All of it went through a built program that imports the package.
- I compared 2.5 million answers with a separate model, on 93,000 random devices, and none differed. Plans, steps, short deliveries and releases were mixed on each planner. Half of the devices had a boundary. Buffers were adjacent, overlapping or empty, had up to 2^52 bytes, and lay around 0, 2^32, 2^63 and the last address.
- The largest requests: 2^25 lines and one byte more, boundaries of 1 and 2^56, and a scattered block on each side of being too long. Each got the right answer in under a second.
- 36 jobs of two million buffers, with different blocks, list lengths and largest steps. None took more than 0.3 s.
- 13 ways to drop, copy or alter a plan, or to alter a planner's limits. None compiled.
- `scatter/memory` at the last address, across pages, and with a copy that overlaps itself.

### For the owner to decide
README.md or NOTES.md allows each of these, but they could hurt a driver. The worst is first.
1. **A job can stop for good partway through a legal list.** With an address alignment of 4096 and an empty bounce buffer, `plan` accepts 0x100000+1048576 as one piece. As a job in blocks of 512, with a largest step of 255 blocks, the first step is [0x100000+130560]. The next is always refused as `:bounce_buffer_too_small`, so a disk is left partly written. Steps of 248 blocks would need no copying. With a bounce buffer of 4096 bytes the job finishes, and copies 14,336 bytes. Should a step stop at an aligned address when it can?
2. **Where buffers overlap, an earlier byte can overwrite a later one.** With an address alignment of 8, plan 0x1003+4 and 0x1000+8 from the device, which delivers "abcdEFGHIJKL". After `copies_after`, 0x1000+8 reads "EFGabcdL". A device that wrote in order, with no copying, would leave "EFGHIJKL". Should such a request be refused?
3. **Reusing an id shares staging space, with no panic.** Make two planners by `Planner.with_id`, with the same id and the bounce buffer 0x8000+256, as a driver with a fixed id would after a reset. Each stages 16 bytes. Release the old planner's plan to the new one, and plan 16 more bytes there. Two of its plans in flight now hold 0x8000+16.
4. **A large request can stay busy forever.** With a bounce buffer of 256 bytes, and a plan of 64 always in flight, a request that stages 200 was busy 10,000 times out of 10,000.
5. **A boundary can make a request too long,** which is NOTES.md's open question. With a boundary of 4096, 0x10000+(2^37 + 1) is refused. With none, it's one piece.

### Smaller things
- README.md says that plans which finish in order leave one or two gaps. They can leave more if their sizes differ. With 1,024 plans of 60 to 1,514 bytes in flight, I counted 37. A plan and its release still took about 70 ns.
- Releasing every other plan and then the rest took 0.2 s for 65,536 plans, and 3.5 s for 262,144. That agrees with NOTES.md, and the owner has accepted it.
