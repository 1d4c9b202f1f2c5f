# Reviews

## 2027-01-08, of cf98a30

I found no call that breaks the spec's rules for marked bytes, and no wrong dump, checksum or audit. I found a false promise about sockets, and a call that takes a minute.

### What I tried
- 323,000 random calls on an optimized build, with chunks of 1 to 300 bytes, against a separate model in Python. After each call I compared every chain's dump, its checksum with zlib's, the audit and the pool's memory. All agreed.
- Empty ranges, failed receives, ordinary `*` and `?`, labels with control characters, and a dump of 100 MB. Chains of millions of views, with chunks of 1 byte to 16 MiB.
- Dropping or overwriting a chain, joining it to itself, using the pool inside `fill`, and interpolating or encoding a pool. None of those compiles.
- Searching a program's memory for a password after a read from a socket, and after a task was stopped by its CPU or memory limit.
- Adding the package to a new program and releasing that, and planting slips in a copy to see what the proofs miss.

### Bugs
**1. A password that's received from a socket stays in memory.**
- Input: accept a TCP connection, and call `receive_secret` with a `fill` that reads a 64-byte password from it. `Net.read` only takes a list, and doesn't compile with the bytes that `fill` is lent. So `fill` reads into a local list, and copies that in. Release the chain, and search the process as test/memory.py does.
- Right answer: no copy is left. README.md said that `fill` writes "straight into the pool, as from a socket", and that `receive_secret` and `receive_unvetted` avoid a copy outside it. The comments on `receive` and `receive_secret` still say so. Sockets are the main use, and test/memory.py only tries standard input.
- What it did: one whole copy was left, though the audit showed no views. With `must wipe memory` there was none. README.md is corrected in the next commit, which may be all that the owner wants.

**2. One `mark_secret` of 2 MB takes a minute, at the chunk size that README.md advises.**
- Input: `Pool.new(65536)`, and two chains that take turns to call `receive_unvetted(edit chain, 4096, _ => 1)`, 2,000,000 times each. Two peers that send a byte at a time cause that. Then mark all of one chain.
- Right answer: about a second, since receiving both chains takes 0.4 s. README.md warns that marking looks at every view, but its remedy is to "keep chunks to about 64 KiB".
- What it did: the mark took 62 s, and compacting the other chain and marking that took 14 s. With the default chunks those are 3.9 s and 0.6 s, and with reads of 64 bytes, under 0.02 s. A chain that's joined from two-byte slices of 10 MB also took 63 s to mark, with chunks of 64 KiB.

### For the owner to decide
I saw each of these. README.md or NOTES.md already names all but the last.

- **A compaction can separate a mark from its password.** Append "ann:hunter2" unvetted, slice 4..11, compact the message, mark the slice and vet the message. Its dump shows `ann:hunter2`, and so does `dump_memory` after both are released. The caller marked before vetting, and nothing warns them.
- **Ordinary copies are never wiped.** Append "ann:hunter2", compact, mark 4..11 and release: `dump_memory` shows the password. It does too after a plain `receive` whose `fill` writes it and fails.
- **A `fill` is lent earlier messages.** One that returned 10 without writing gave its chain the 10 ordinary bytes of a released one.
- **A stopped task leaves its password,** unless the program says `must wipe memory`, even inside `with_chain`. A CPU or memory limit does that, as a panic does. With a shared pool, the lost chain keeps its secret, and one task's bad range ends the whole program.
- **Memory can far exceed the data.** 100,000 one-byte calls of `receive_secret` that each asked for a whole chunk took 462 MiB. 2 MB of kept messages, each once sliced 10,000 times, took 127 MiB.
- **A chain with a protected byte has no checksum,** though the ticket asks for one in every chain's dump. That's the open question in NOTES.md. I'd keep it, since the spec says that dumps never reveal marked bytes.
- **`trace(pool)` prints secrets in the clear.** A release refuses `trace`, but the compiler suggests it to anyone who tries to print a pool.

## 2027-01-08, of cb5292d

This looked where the review above didn't. I too found no call that breaks the spec's rules for marked bytes in the pool. I found a release that takes most of a minute, and a promise that's false in JavaScript.

### What I tried
- Searching a native program's memory for a password that came from a pipe, a terminal or a file, with other tasks running, under a CPU limit, and after timed-out reads and signals. No copy was left.
- README.md's new advice for sockets, over plain TCP, TLS 1.2 and TLS 1.3, with requests of up to 20 KB. No copy was left in the program's process.
- Building for JavaScript. The demo prints the same, and the pool's own copying and wiping leave no copy.
- Stopping 400 tasks by their CPU or memory limits while they shared a pool as in tests/tasks.tests. No chain was left.
- Losing a chain through a list, a map, an optional, a box, a failure or `with_chain`'s result. None of those compiles. Swapping or replacing the chain that `with_chain` lends works, and a program that swaps it passes `stet release`.
- 600,000 calls each of `find` and `expose`, on chains that were rotated, trimmed and joined to their own slices, against a plain list. All agreed.
- Timing releases, vetting, splits, joins and audits on interleaved streams, and a million replies that share one header.

### Bugs
**1. Releasing 5 MB takes 53 s, at the chunk size that README.md advises.**
- Input: `Pool.new(65536)`, and two chains that take turns to call `receive_unvetted(edit chain, 4096, _ => 1)`, 5,000,000 times each. Release one, and then the other. This is the traffic of bug 2 above, but nothing is marked, so a faster `mark_secret` wouldn't cure it.
- Right answer: about a second, since receiving both takes 1.2 s and the first release takes 0.6 s. README.md warns that wiping can move a chunk's counts, but its remedy is chunks of "about 64 KiB". It also says to release a malformed request, so two peers can cause this without sending a valid one.
- What it did: the second release took 53 s. With 2 MB each it took 26 s, and so did the second `vet` when I vetted both first. With the default chunks, 5 MB took 2 s, and with reads of 8 bytes, 0.7 s.

**2. In a JavaScript build, a password that's read by `Stdin.read_into` stays in memory.**
- Input: call `receive_secret` with a `fill` that passes its bytes to `Stdin.read_into`, compact the chain and release it. Build that with `stet release --js`, run it in Node, pipe in a 64-byte password, and search the process as test/memory.py does.
- Right answer: no copy is left, as in a native build. README.md says that reading "straight into the bytes that it's lent, as `Stdin.read_into` does" avoids a copy outside the pool, and doesn't limit that to native builds.
- What it did: three whole copies were left, though the audit showed no views. `must wipe memory`, README.md's remedy for the other copies, is no help there. A JavaScript release refuses it, and `stet build --js` accepts it and doesn't wipe, so a chain that's lost to a panic keeps its password too. A line in README.md may be all that the owner wants.

### For the owner to decide
I saw each of these, and README.md and NOTES.md don't warn of them.

- **A short datagram can take a whole chunk.** README.md says to give a datagram's `min_size` and `max_size` the same number, and only warns about the cost for the other two receives. The comment on `receive` says that `receive_unvetted` "has no such cost". With chunks of 64 KiB and UDP's largest size of 65,507, keeping 20,000 datagrams of 40 bytes took 1,268 MiB. With the default chunks and a size of 1,500 it took 13 MiB.
- **A long label is repeated for every view in an audit.** A chain of 100,000 one-byte views, labelled with a URL of 8 KB, made an audit's text 815 MB long, and took 2.3 GiB. With a short label it took 69 MiB.
- **Two pools can have the same id in a user's tests.** In a test that has parameters, Stet generates `Random`'s answers, and gave both pools 0. One then said that it `owns` the other's chain, and `expose` on that chain read its own secret instead of panicking. A built program's ids are really random.
