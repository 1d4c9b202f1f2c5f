# Notes

## Rules that must always hold
A byte is ordinary, unvetted or secret. The last two are *protected*.

1. A protected byte that no view covers is zero in the pool, by the time the call that let go of it returns.
2. Wiping never changes a byte that someone can still read, or an ordinary byte, and that includes a vetted one.
3. A byte keeps its kind through every slice, split, join, copy and compaction. Only marking or vetting that very byte changes its kind, and neither changes its value. A mark makes any byte secret until it's wiped, and vetting makes only an unvetted byte ordinary.
4. A compaction never changes which unvetted bytes a later mark or vetting reaches, in any chain.
5. A dump never reveals a protected byte, even through a checksum, and changes nothing in the pool.
6. A chain's checksum doesn't depend on how it's divided into views, or on the size of the chunks.
7. The views that the chunks count, and that the audit lists, are exactly those of the live chains.
8. With chunks of up to 128 KiB, one mark, vetting, compaction, trim or release takes time about in proportion to the bytes and views in the chunks that it touches, however the chains are interleaved.

## Other rules
- Sizes, positions and labels aren't secret: dumps and audits show them. Their text escapes a label's control characters, as in `\u{a}`.
- An audit counts a view's unvetted bytes apart from its secret ones, and prints that count only if it isn't 0.
- A released chain's ordinary bytes stay in the pool until they're overwritten. `dump_memory` shows them, and a later `fill` may be lent them.
- All the bytes that `receive_secret` or `receive_unvetted` lends are protected, so those that the chain doesn't keep are wiped and counted, even if `fill` never wrote them.
- `compact` copies even a chain that's already in one view. The copies go in as few chunks as will hold them, and a compaction that copies nothing takes no chunk. Views that stay aren't merged, even if they're side by side.
- A pool has no limit on its size, needn't be closed, and keeps its chunks until it's dropped.
- A chain keeps the room for the most views that it has had until it's released, and so does a chunk until it has none. That's about 40 bytes a view, so a kept message that once had thousands of slices costs far more than its bytes, and a mark there takes as long as if it still had them. A chunk never gives back the room for recording which of its bytes are protected.
- A pool has one owner. Tasks can share it through a port, but then `fill` and `visit` can't wait, and a panic during a change to the pool, as from a bad range, ends the whole program.
