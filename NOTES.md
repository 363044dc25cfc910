# Notes

## Open questions about the spec
- **How many plans may hold staging space at once?** Any number, but the free gaps are kept in a plain list, since the spec's bounce buffer is small. Releasing every other plan and then the rest takes 0.25 s for 65,536 plans, and two minutes for a million. A tree would mend that, with more code and proof.
- **May a device's longest piece be shorter than its address alignment?** Such limits are refused, such as pieces of up to 2048 bytes on 4096-byte boundaries, although some lists are legal for them. Accepting them would mean staging most of any long buffer, with padding after each piece.
- **What should happen to a request with more pieces than a list holds?** It becomes several transfers, in order. Nothing is copied just to shorten a list. A driver that needs exactly one transfer has to look at the count.
- **Does "alignment" cover lengths too?** A device can limit either. Addresses and lengths each have an alignment of their own, a power of two that is 1 by default.
- **May the transfers of one plan reuse the same staging space?** They don't, so that a driver can queue them all at once. A request that needs more than the whole bounce buffer is therefore refused.
- **May the package ask for random numbers?** `Planner.new` draws one as an id, so an importer has to grant `Random`. Without an id, a planner can't tell its own plan from that of a twin on the same bounce buffer, and rule 5 breaks. `Planner.with_id` needs no grant, and trusts its caller for the id.

## Rules that must always hold
1. The device is never handed a transfer that breaks one of its limits.
2. Each byte that I asked for is transferred once, in order, and no other memory of mine is touched.
3. A list that's already legal isn't copied, and no other list has more bytes copied than the limits force.
4. A refused request keeps no staging space, and that includes one that's too long.
5. Two plans that are in flight never share staging space, and releasing a plan gives all of its space back.
6. After the copies for a short delivery, each address that was delivered to holds a value that was delivered for it, and the rest of my memory is as it was.
7. No length that I give makes the planner list more than about 2^25 pieces, plus a few for each buffer.
8. A legal list is never too long.

## Other rules
- Empty buffers are ignored, wherever they point. A request with no bytes has no transfers.
- Buffers are joined only if they're neighbors in the list as well as in memory. The last address isn't next to address 0.
- With a `size_alignment`, even an aligned buffer is copied if the bytes before it in the request don't add up to a multiple of that.
- Buffers may overlap each other. If the device writes to them, a shared byte gets one of the values that were delivered for it, and not always the last.
- A plan holds one unbroken block of the bounce buffer, the lowest that fits. So a request can be refused as busy although the free parts add up to enough.
- The bounce buffer is used from its first aligned address, and each staged series of bytes and each plan's block is padded to the address alignment. An empty bounce buffer is allowed.
- A request gets the first refusal that applies: malformed, too small a bounce buffer, too long, and then busy. So it's only called busy if waiting can help.
- Requests don't queue for staging space, so a large one can stay busy for as long as small ones keep coming.
