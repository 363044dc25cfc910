# Notes

## Open questions about the spec
- **What should happen to a request with more pieces than a list holds?** It becomes several transfers, in order. Nothing is copied just to shorten a list. A driver that needs exactly one transfer has to look at the count.
- **Does "alignment" cover lengths too?** A device can limit either. Addresses and lengths each have an alignment of their own, a power of two that is 1 by default.
- **May the transfers of one plan reuse the same staging space?** They don't, so that a driver can queue them all at once. A request that needs more than the whole bounce buffer is therefore refused.

## Rules that must always hold
1. The device is never handed a transfer that breaks one of its limits.
2. Each byte that I asked for is transferred once, in order, and no other memory of mine is touched.
3. A list that's already legal isn't copied, and no other list has more bytes copied than the limits force.
4. A refused request keeps no staging space.
5. Two plans that are in flight never share staging space, and releasing a plan gives all of its space back.
