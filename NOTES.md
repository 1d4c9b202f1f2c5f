# Notes

## Open questions
- **Should a mark reach copies that were made before it?** Here it doesn't. Bytes that are copied or compacted while they're ordinary leave an ordinary original behind, and marking one of the two doesn't wipe the other. So after an append, a compaction and then a mark, `dump_memory` shows the password, even once its chain is released. To reach it, the pool would have to wipe or track ordinary bytes, which SPEC.md says cost nothing. So mark before you copy, or add the bytes as secret.
- **Should a receive lend less than `max_size` when its chunk is nearly full?** Here it lends exactly that, so that a datagram is never cut short, and panics if that's 0 or more than a chunk. So reads that each ask for a whole chunk each take one, however little arrives. Lending what's left would pack them, but `fill` could no longer count on its room.
- **Should a pool have to be closed?** Here it can be dropped with live chains, whose secrets are then freed unwiped unless the program says `must wipe memory`. A `must finish` pool could wipe them in its `close`, but every caller would have to close it on every path.
- **What is a view?** Here it's a run of bytes in one chunk that a chain holds. A chain is a sequence of views, and the audit has a line for each.

## Rules that must always hold
1. A secret byte that no view covers is zero in the pool, by the time the call that let go of it returns.
2. Wiping never changes a byte that someone can still read.
3. A secret byte stays secret through every slice, split, join, copy and compaction.
4. A dump never reveals a marked byte.
5. The audit lists every surviving view, and nothing else.
6. Ordinary bytes are never wiped.
7. The views that the chunks count are exactly those of the live chains.

## Other rules
- A mark can't be removed. It ends when its byte is wiped.
- Sizes, positions and labels aren't secret: dumps and audits show them. Their text escapes a label's control characters, as in `\u{a}`.
- A released chain's ordinary bytes stay in the pool until they're overwritten. `dump_memory` shows them, and a later `fill` may be lent them.
- All the bytes that `receive_secret` lends count as secret, so those that the chain doesn't keep are wiped, even if `fill` never wrote them.
- `compact` always copies, even a chain that's already in one view, so the chain stops sharing bytes with its slices.
- A pool has no limit on its size, and keeps its chunks until it's dropped.
- A chain keeps the room for the most views that it has had until it's released, and so does a chunk until it has none. That's about 40 bytes a view, so a kept message that once had thousands of slices costs far more than its bytes. A chunk never gives back the room for its marks.
- A pool has one owner. Tasks can share it through a port (tests/tasks.tests), but then `fill` and `visit` can't wait, and a panic during a change to the pool, as from a bad range, ends the whole program.
