# Notes

## Rules that must always hold
1. The device is never handed a transfer that breaks one of its limits. So no piece of any plan or step crosses a line, which is a multiple of the boundary.
2. Each byte that I asked for is transferred once, in order, and no other memory of mine is touched. A job does that from its start, in steps that are each one transfer of whole blocks, within the largest step.
3. A list that's already legal isn't copied, and no other list has more bytes copied than the limits force. A boundary changes neither an ordinary plan's copies nor its staging space. In a job, copying is judged on each step's own bytes. There are two exceptions, and both are a job's block that's copied whole: one that alone has more pieces than a list holds, and one that alone needs more than the whole bounce buffer but would fit that and a list when copied whole. Neither is ever done just to avoid waiting.
4. A request or a step that's refused, for any reason, keeps no staging space and skips no bytes.
5. Two plans that are in flight never share staging space, and releasing a plan gives all of its space back.
6. After the copies for a short delivery, each address that was delivered to holds a value that was delivered for it, and the rest of my memory is as it was.
7. No length that I give makes the planner list more than about 2^25 pieces, plus a few for each buffer. But a legal list is never too long, and nor is a job as a whole.
8. A request or a step is never called busy unless waiting for a release can help.
9. A block that would fit the bounce buffer and a list when copied whole is never refused for too small a bounce buffer.
10. With an empty bounce buffer, a job finishes if there's any way to divide it into legal steps. By rule 7, a step that would be too long as a request doesn't count as legal.

## Other rules
- Empty buffers are ignored, wherever they point. A request with no bytes has no transfers.
- Buffers are joined only if they're neighbors in the list as well as in memory. The last address isn't next to address 0.
- A plan's staging space is padded to the address alignment, as far as the bounce buffer goes.
- The transfers of one plan never reuse staging space, so a driver can queue them all at once.
- The gaps are kept in a plain list, since a bounce buffer is small. Releasing every other plan and then the rest takes 0.25 s for 65,536 plans, and two minutes for a million.
- A boundary of 0 isn't a power of two, and doesn't mean that there's none.
- If several of a job's sizes are wrong, the error names the first of these: the block, the total, the largest step, the start and the smallest step.
- Asking another planner for a job's step panics even if the job is finished. So after a device reset, a new planner needs a new job.
- A step gives up blocks whichever refusal an idle planner would give the block that follows it, and whether or not that gets the job any further. Only the address alignment decides where it then ends, even if that address is out of reach.
- A smallest step is compared with the step once it has given up blocks, and so is the step that an idle planner would give. It doesn't make a step give up fewer.
- A block that's copied whole needs staging space for all of its bytes, and is too long if its buffers would be as a request.
- To judge whether a block is scattered or too large, each series of staged bytes is counted as if it began at a line. That only matters if it's longer than the boundary, and so fits no bounce buffer. So with one piece to a list, a block that's longer than the boundary is called too large, and not too big for the bounce buffer.
