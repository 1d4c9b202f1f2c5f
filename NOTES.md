# Notes

## Rules that must always hold
A byte is ordinary, unvetted or secret. The last two are *protected*.

1. A protected byte that no view covers is zero in the pool, by the time the call that let go of it returns.
2. Wiping never changes a byte that someone can still read.
3. A byte keeps its kind through every slice, split, join, copy and compaction.
4. A dump never reveals a protected byte, even through a checksum.
5. The audit lists every surviving view, and nothing else.
6. Ordinary bytes are never wiped, and that includes vetted ones.
7. The views that the chunks count are exactly those of the live chains.
8. Nothing but vetting that very byte makes an unvetted byte ordinary.
9. Vetting never makes a secret byte ordinary, changes no byte's value, and touches no byte outside its range.
10. A chain's checksum doesn't depend on how it's divided into views, or on the size of the chunks.
11. Taking a dump changes nothing in the pool.
12. A compaction never changes which unvetted bytes a later mark or vetting reaches, in any chain.
13. With chunks of up to 128 KiB, one mark, vetting, compaction, trim or release takes time about in proportion to the bytes and views in the chunks that it touches, however the chains are interleaved.

## Other rules
- A view is a run of bytes in one chunk that a chain holds. A chain is a sequence of views, and the audit has a line for each.
- A mark makes a byte secret, whether it was ordinary, unvetted or vetted. It can't be removed, and ends when its byte is wiped.
- Marking and vetting hold in every chain that shares the bytes. Neither reaches a copy that was made earlier, nor goes from a copy to its original.
- `receive` and `receive_secret` lend exactly `max_size`. `receive_unvetted` lends what's left of the chunk being filled, up to `max_size`, and moves to another only if less than `min_size` is left.
- A pool needn't be closed. If it's dropped with live chains, their protected bytes are freed unwiped, unless the program is native and says `must wipe memory`.
- Dumps show an unvetted byte as `??` and `?`. An audit counts a view's unvetted bytes apart from its secret ones, prints that count only if it isn't 0, and lists such a view in `secret_views`.
- The first line of a chain's dump ends with the CRC-32 of its bytes, if all of them are ordinary. A chain with a secret or unvetted byte has no checksum, and its first line ends at its size. The pool's dump and the audit have no checksum.
- Sizes, positions and labels aren't secret: dumps and audits show them. Their text escapes a label's control characters, as in `\u{a}`.
- A released chain's ordinary bytes stay in the pool until they're overwritten. `dump_memory` shows them, and a later `fill` may be lent them.
- All the bytes that `receive_secret` or `receive_unvetted` lends are protected, so those that the chain doesn't keep are wiped and counted, even if `fill` never wrote them.
- `compact` copies every byte but the shared unvetted ones, even in a chain that's already in one view, so the chain stops sharing its other bytes with its slices. The copies go in as few chunks as will hold them, and a compaction that copies nothing takes no chunk. Views that stay aren't merged, even if they're side by side.
- A pool has no limit on its size, and keeps its chunks until it's dropped.
- A chain keeps the room for the most views that it has had until it's released, and so does a chunk until it has none. That's about 40 bytes a view, so a kept message that once had thousands of slices costs far more than its bytes. A chunk never gives back the room for its marks.
- For the time that a mark takes, a chunk counts as having the most views that it has had since it last had none.
- A pool has one owner. Tasks can share it through a port (tests/tasks.tests), but then `fill` and `visit` can't wait, and a panic during a change to the pool, as from a bad range, ends the whole program.
