# Notes

## Open questions
- Should a job be sure to finish with a bounce buffer that's smaller than a block, if it would with an empty one? It isn't, since a step only gives up blocks if the very next one would be refused. Take an address alignment of 8, 2 pieces to a list, and the job 0x1000+35, 0x2000+33 and 0x3000+9, in blocks of 7 with a largest step of 42. It finishes with an empty bounce buffer, but stops after 63 bytes with one of 4. I kept the ticket's rule, and README.md warns of it.

## Rules that must always hold
1. The device is never handed a transfer that breaks one of its limits.
2. Each byte that I asked for is transferred once, in order, and no other memory of mine is touched.
3. A list that's already legal isn't copied, and no other list has more bytes copied than the limits force. In a job, that's judged on each step's own bytes. There are two exceptions, and both are a job's block that's copied whole: one that alone has more pieces than a list holds, and one that alone needs more than the whole bounce buffer but would fit that and a list when copied whole. Neither is ever done just to avoid waiting.
4. A refused request keeps no staging space, and that includes one that's too long.
5. Two plans that are in flight never share staging space, and releasing a plan gives all of its space back.
6. After the copies for a short delivery, each address that was delivered to holds a value that was delivered for it, and the rest of my memory is as it was.
7. No length that I give makes the planner list more than about 2^25 pieces, plus a few for each buffer.
8. A legal list is never too long, and nor is a job as a whole.
9. A job's steps cover each byte from its start once, in order. Each is one legal transfer of whole blocks, within the largest step.
10. A refused step keeps no staging space, and skips no bytes.
11. A step is never called busy unless waiting for a release can help.
12. No piece of any plan or step crosses a line, which is a multiple of the boundary.
13. An ordinary plan has the same copies and staging space as it would with no boundary.
14. A device with no boundary has no line anywhere, and isn't slowed by the rules for lines.
15. A block that would fit the bounce buffer and a list when copied whole is never refused for too small a bounce buffer.
16. With an empty bounce buffer, a job finishes if there's any way to divide it into legal steps. By rule 7, a step that would be too long as a request doesn't count as legal.
17. A job that its longest steps would finish takes just those steps, unless I give it a smallest step.

## Other rules
- Empty buffers are ignored, wherever they point. A request with no bytes has no transfers.
- Buffers are joined only if they're neighbors in the list as well as in memory. The last address isn't next to address 0.
- With a `size_alignment`, even an aligned buffer is copied if the bytes before it in the request don't add up to a multiple of that.
- Buffers may overlap each other. If the device writes to them, a shared byte gets one of the values that were delivered for it, and not always the last.
- A plan holds one unbroken block of the bounce buffer, the lowest that fits. So a request can be refused as busy although the free parts add up to enough.
- The bounce buffer is used from its first aligned address, and each staged series of bytes and each plan's block is padded to the address alignment. An empty bounce buffer is allowed.
- A request gets the first refusal that applies: malformed, too small a bounce buffer, too long, and then busy. So it's only called busy if waiting can help.
- Requests don't queue for staging space, so a large one can stay busy for as long as small ones keep coming.
- Any number of plans may hold staging space, but the free gaps are kept in a plain list, since a bounce buffer is small. Releasing every other plan and then the rest takes 0.25 s for 65,536 plans, and two minutes for a million.
- A longest piece below either alignment is refused, although some lists would be legal for such a device.
- In an ordinary request, more pieces than a list holds become several transfers, in order, and nothing is copied just to shorten a list. A driver that needs exactly one transfer starts a job.
- Addresses and lengths have separate alignments.
- The transfers of one plan never reuse staging space, so a driver can queue them all at once.
- The package may ask for `Random`, so long as `Planner.with_id` works with no grant.
- A step is never shortened to save copying in the next step, so a job can copy parts of a list that was legal as a whole.
- A step gives up blocks whichever refusal an idle planner would give the block that follows it, and whether or not that gets the job any further. Only the address alignment decides where it then ends, even if that address is out of reach.
- A smallest step is compared with the step once it has given up blocks, and so is the step that an idle planner would give. It doesn't make a step give up fewer.
- Any other refusal of a step is judged on the next block alone, and is the first that applies: too large, too small a bounce buffer, too long, and then busy. A block that's copied whole needs staging space for all of its bytes, from the bounce buffer's first aligned address, and is too long if its buffers would be as a request.
- Starting a job checks the request and then the sizes, but doesn't look ahead. So a block that can never be planned is only refused once the steps reach it.
- If several of a job's sizes are wrong, the error names the first of these: the block, the total, the largest step, the start and the smallest step.
- Asking another planner for a job's step panics, even if the job is finished. After a device reset, a new planner needs a new job.
- A job's time grows with its buffers, pieces and steps, and not with its bytes, its blocks, the lines past a step's end, or its buffers times its steps.
- If a setup has several faults, those that aren't about the boundary come first, even a bounce buffer that's out of reach. Then the error names the first of these: a boundary that isn't a power of two, one below the address alignment, a size alignment above the address alignment, and a bounce buffer that crosses a line.
- A boundary of 0 isn't a power of two, and doesn't mean that there's none.
- To judge whether a block is scattered or too large, each series of staged bytes is counted as if it began at a line. That only matters if it's longer than the boundary, and so fits no bounce buffer. So with one piece to a list, a block that's longer than the boundary is called too large, and not too big for the bounce buffer.
