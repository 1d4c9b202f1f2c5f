# Reviews

## 2027-01-08, of cf98a30

I found no call that breaks the spec's rules for marked bytes, and no wrong dump, checksum or audit. I found a false promise about sockets, and a call that takes a minute.

### What I tried
- 323,000 random calls on an optimized build, with chunks of 1 to 300 bytes, against a separate model in Python. After each call I compared every chain's dump, its checksum with zlib's, the audit and the pool's memory. All agreed.
- Empty ranges, failed receives, ordinary `*` and `?`, labels with control characters, and a dump of 100 MB. Chains of millions of views, with chunks of 1 byte to 16 MiB.
- Dropping or overwriting a chain, joining it to itself, using the pool inside `fill`, and interpolating or encoding a pool. None of those compiles.
- Searching a program's memory for a password after a read from a socket, and after a task was stopped by its CPU or memory limit.
- Adding the package to a new program and releasing that, and planting slips in a copy to see what the proofs miss.

### Bugs
**1. A password that's received from a socket stays in memory.**
- Input: accept a TCP connection, and call `receive_secret` with a `fill` that reads a 64-byte password from it. `Net.read` only takes a list, and doesn't compile with the bytes that `fill` is lent. So `fill` reads into a local list, and copies that in. Release the chain, and search the process as test/memory.py does.
- Right answer: no copy is left. README.md said that `fill` writes "straight into the pool, as from a socket", and that `receive_secret` and `receive_unvetted` avoid a copy outside it. The comments on `receive` and `receive_secret` still say so. Sockets are the main use, and test/memory.py only tries standard input.
- What it did: one whole copy was left, though the audit showed no views. With `must wipe memory` there was none. README.md is corrected in the next commit, which may be all that the owner wants.

**2. One `mark_secret` of 2 MB takes a minute, at the chunk size that README.md advises.**
- Input: `Pool.new(65536)`, and two chains that take turns to call `receive_unvetted(edit chain, 4096, _ => 1)`, 2,000,000 times each. Two peers that send a byte at a time cause that. Then mark all of one chain.
- Right answer: about a second, since receiving both chains takes 0.4 s. README.md warns that marking looks at every view, but its remedy is to "keep chunks to about 64 KiB".
- What it did: the mark took 62 s, and compacting the other chain and marking that took 14 s. With the default chunks those are 3.9 s and 0.6 s, and with reads of 64 bytes, under 0.02 s. A chain that's joined from two-byte slices of 10 MB also took 63 s to mark, with chunks of 64 KiB.

### For the owner to decide
I saw each of these. README.md or NOTES.md already names all but the last.

- **A compaction can separate a mark from its password.** Append "ann:hunter2" unvetted, slice 4..11, compact the message, mark the slice and vet the message. Its dump shows `ann:hunter2`, and so does `dump_memory` after both are released. The caller marked before vetting, and nothing warns them.
- **Ordinary copies are never wiped.** Append "ann:hunter2", compact, mark 4..11 and release: `dump_memory` shows the password. It does too after a plain `receive` whose `fill` writes it and fails.
- **A `fill` is lent earlier messages.** One that returned 10 without writing gave its chain the 10 ordinary bytes of a released one.
- **A stopped task leaves its password,** unless the program says `must wipe memory`, even inside `with_chain`. A CPU or memory limit does that, as a panic does. With a shared pool, the lost chain keeps its secret, and one task's bad range ends the whole program.
- **Memory can far exceed the data.** 100,000 one-byte calls of `receive_secret` that each asked for a whole chunk took 462 MiB. 2 MB of kept messages, each once sliced 10,000 times, took 127 MiB.
- **A chain with a protected byte has no checksum,** though the ticket asks for one in every chain's dump. That's the open question in NOTES.md. I'd keep it, since the spec says that dumps never reveal marked bytes.
- **`trace(pool)` prints secrets in the clear.** A release refuses `trace`, but the compiler suggests it to anyone who tries to print a pool.
