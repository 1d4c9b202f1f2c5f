# wipechain

wipechain is a Stet package that keeps passwords from lingering in a program's reusable message buffers. You keep each message in a *chain*, whose memory comes from a *pool*, and you say which of its bytes are secret. The pool remembers that through every slice, split, join and copy, and sets a secret byte to zero as soon as no chain holds it. Its dumps mask secrets, and its audit shows which chains are keeping one alive.

**Only a native build keeps a secret from lingering in the process.** Built as a script for JavaScript, a program keeps copies outside the pool that nothing can wipe. See [Builds that aren't native](#builds-that-arent-native).

Every byte is of one of three *kinds*:

- An **ordinary** byte shows in dumps, and is never wiped.
- A **secret** byte is masked in dumps, and is wiped when the last chain lets go of it.
- An **unvetted** byte came from outside, and nobody has yet said whether it's secret. Until then it's masked and wiped too.

Secret and unvetted bytes are together called *protected*.

## Handling a request

Add the package to your program with `stet add PATH local/wipechain`. Then put `may use Random` below its entry in package.stet, since each pool draws an id.

You don't know where a request's password is until you've parsed it. So you receive the request unvetted, find and mark its password, vet the rest, and release it. This program does that for one line of standard input:

```stet
import local/wipechain { Chain, Pool }

data BadRequest {}

// Reads straight into the pool's memory, so that there's no other copy to wipe.
fn read_input(edit room: [u8]) -> Int {
  :ok(size) = Stdin.read_into(edit room) else fail BadRequest {}
  size
}

// Receives unvetted bytes until a line has ended, and returns where it ends.
fn receive_line(edit pool: Pool, edit request: Chain) -> Size {
  while request.size < 1000 {
    pool.receive_unvetted(edit request, 32, room => read_input(edit room))
    if pool.find(request, '\n') is some(end) { return end }
  }

  fail BadRequest {}
}

fn handle_login(edit pool: Pool, edit request: Chain) {
  // 1. Receive the request.
  end = receive_line(edit pool, edit request)
  Console.print(pool.dump(request))

  // 2. Find and mark its password, which runs from the colon to the end of the line.
  colon = pool.find(request, ':') else fail BadRequest {}
  if colon >= end { fail BadRequest {} }
  pool.mark_secret(request, colon + 1, end)

  // 3. Vet the line, so that the rest of it becomes ordinary.
  pool.vet(request, 0, end + 1)
  Console.print(pool.dump(request))
}

fn main() {
  var pool = Pool.new(chunk_size: 32)

  // 4. `with_chain` releases the request, whether or not it could be handled.
  pool.with_chain("login", (edit lent, edit request) => handle_login(edit lent, edit request))
  Console.print("{pool.dump_memory()}{pool.audit()}")
}
```

Save it as src/main.stet, and run it:

```sh
echo 'ann:hunter2' | stet run src/main.stet
```

It prints the request as it arrived, then the request once it's vetted, and then the pool's memory after the release:

```text
chain 0 (login), 12 bytes
00000000  ?? ?? ?? ?? ?? ?? ?? ?? ?? ?? ?? ??              |????????????|

chain 0 (login), 12 bytes
00000000  61 6e 6e 3a ** ** ** ** ** ** ** 0a              |ann:*******.|

chunk 0
00000000  61 6e 6e 3a 00 00 00 00 00 00 00 0a 00 00 00 00  |ann:............|
00000010  00 00 00 00 00 00 00 00 00 00 00 00 00 00 00 00  |................|
0 chains, 0 views, 1 chunk, 27 bytes wiped
```

The wiped bytes are the password's 7, and the 20 that the read was lent and didn't use. The pool here is tiny so that its dump is short, and `Pool.new()` suits most programs.

When you write your own, keep to these rules:

- **Mark before you vet,** or the password is ordinary in between.
- **Vet only what you've parsed,** and not the start of the next request behind it. Release a malformed request without vetting it, so that all of it is wiped.
- **Mark and vet the same chain, or chains that share its bytes,** such as its slices. Neither call goes between a copy and its original.
- **If you read from a socket, put `must wipe memory` at the top of your main file.** [What it can't wipe](#what-it-cant-wipe) says why.

While you parse, you can read, search, split and compact an unvetted request. `expose` lends you the password itself, when it's time to check it. demo/main.stet goes on to slice, join and audit a request: build it with `stet build demo/main.stet -o tmp/demo`, and run tmp/demo.

## What's proved, and what's only tested

Stet's prover has shown that these hold after a call on the pool returns or fails, whatever calls came before it:

- A protected byte is zero in the pool once no chain holds it, and wiping never changes a byte that a chain can still read.
- A byte keeps its kind wherever it's sliced, split, joined or copied. A mark or a vetting changes just the range that you give it.
- A dump's rows and its checksum are made without the value of any protected byte.
- The audit lists every part of the pool that a chain still holds, and nothing else.

It's only tested that a valid call doesn't panic, that `find` and `expose` read the right bytes, that a receive keeps what was written, that `with_chain` releases its chain, and that the text of dumps and audits is right. So are speed, and the absence of copies elsewhere in a native program's memory. The proofs cover `with_chain` only through the calls that it makes, and don't cover a receive whose `fill` does input or output, as the example's does. They do cover its mark, its vetting and its release. The full lists and their limits are [further down](#whats-proved-in-full).

## The calls

The pool's memory is divided into *chunks*. A chain is a sequence of *views*, and a view is a run of bytes in one chunk. A range runs from `from` up to, but not including, `to`, and `chain.size` is how many bytes a chain has. Apart from the constant `default_chunk_size`, everything in this table is called on the pool.

| Call | What it does |
|-|-|
| `Pool.new(chunk_size = 4096)` | Makes a pool, which adds chunks as it needs them and reuses them |
| `chunk_size()`, `default_chunk_size` | Give this pool's chunk size, and the 4,096 bytes of a pool that's made with no size |
| `owns(chain)` | Says whether a chain came from this pool. Any other call panics if it's given one that didn't |
| `new_chain(label)`, `release(chain)` | Start and end a chain. Code that forgets to release one doesn't compile |
| `with_chain(label, work)` | Lends a new chain, and releases it even if `work` fails |
| `append`, `append_secret`, `append_unvetted(edit chain, bytes)` | Copy bytes in |
| `receive`, `receive_secret(edit chain, max_size, fill)` | Let `fill` write up to a chunk straight into the pool |
| `receive_unvetted(edit chain, max_size, min_size = 1, fill)` | Does the same with whatever room is left in a chunk, between those sizes |
| `mark_secret(chain, from, to)` | Makes bytes secret, in every chain that shares them |
| `vet(chain, from, to)` | Makes unvetted bytes ordinary, in every chain that shares them. Secret ones stay secret |
| `slice(chain, from, to, label)` | Returns a chain that shares a range |
| `split_front(edit chain, size, label)`, `join(edit chain, tail)` | Move bytes between chains, without copying |
| `drop_front`, `truncate(edit chain, size)` | Let go of either end |
| `duplicate(chain, from, to, label)` | Copies bytes, each with its kind, into as few views as possible |
| `compact(chain)` | Gathers a chain's bytes into new views, but leaves shared unvetted bytes where they are |
| `expose(chain, from, to, visit)`, `find(chain, byte, from)` | Read a chain, secrets included |
| `dump(chain)`, `dump_memory()` | Return a hex dump, with `**` for each secret byte and `??` for each unvetted one. A chain's dump has a checksum if nothing in it is masked |
| `audit()` | Lists each surviving view, with its chain's label and how many secret and unvetted bytes it holds. Its `secret_views()` are those that hold either |

### Receiving

`receive` and `receive_secret` lend exactly `max_size` bytes. `receive_unvetted` lends all the room that's left in the chunk being filled, up to `max_size`, and moves to another chunk only if less than `min_size` is left. So a stream's short reads share chunks, and `fill` has to cope with as little as `min_size`. For a datagram, give the same number for both.

**Make a chunk at least twice the size that a receive insists on.** That's `max_size` for `receive` and `receive_secret`, and `min_size` for `receive_unvetted`. Each needs that much room in one chunk, so if it insists on nearly a whole one, even a short read takes a new chunk. Keeping 20,000 datagrams of 40 bytes, with UDP's largest size of 65,507 as both numbers, takes 20,000 chunks of 64 KiB, or 1.2 GiB. With `Pool.new(131_072)` it takes 13 chunks, and those are still within the 128 KiB that's advised under Speed.

### Compacting

A compaction leaves where it is each unvetted byte that another view also covers, in any chain, its own included. So you can slice a password, compact the slice or the message, and still mark both through the slice. It copies the rest, shared ordinary and secret bytes too, and the chain may be left in more views than its size needs. Marking a slice first lets it be compacted fully.

### A dump's checksum

The first line of a chain's dump ends with a checksum, so you can see which stage changed a message, or match it with the sender's log:

    chain 0 (check), 9 bytes, crc32 cbf43926

It's the CRC-32 of ZIP, gzip and PNG, taken over the chain's bytes in order, and written as eight lower-case hex digits. An empty chain's is 00000000. It doesn't cover the label, the chain's number or the rest of its chunks. `dump_memory` and the audit have none.

**A chain that holds a secret or unvetted byte has no checksum,** and its first line ends at its size. A CRC-32 would give away a four-byte PIN outright, and let anyone with the dump test guesses at a password. To compare such a message, vet it, and dump a slice of each part that has no secret.

## What it can't wipe

The remedies here that use `must wipe memory` are for native builds.

- **An ordinary copy that was made before the mark.** If you duplicate or compact ordinary or vetted bytes and then mark them, the old ones stay in the pool, where `dump_memory` shows them. So do the bytes that a plain `receive` wrote and didn't keep. Receiving a message unvetted, and marking before you vet, avoids both.
- **Bytes outside the pool,** such as your own argument to `append_secret`, or a copy that you make in `expose`. In a native build, `receive_secret` and `receive_unvetted` avoid the first if `fill` reads straight into the bytes that it's lent, as `Stdin.read_into` does.
- **The list that a socket is read into.** Stet's sockets only read into a list, so `fill` has to copy from one, and the password stays in that list's memory. If you read secrets from a socket, use a list that's local to `fill`, and put `must wipe memory` at the top of your program's main file.
- **A chain whose pool is dropped first.** It can no longer be released, so keep a pool until its chains are gone. `must wipe memory`, below, clears it too.
- **A chain that's lost to a panic,** or to a task's CPU or memory limit. Put `must wipe memory` at the top of your program's main file, so that a pool is zeroed when it's freed, as it is when a panic ends the `tasks.isolated` call that owns it. A build with `--dev` doesn't do this, and a panic that ends the whole program leaves its memory to the system.
- **A lost chain whose pool lives on.** If tasks share a pool and one panics, its chains can never be released, and `must wipe memory` doesn't help. So keep the chains beside the pool, and give each task a value whose `cleanup` releases its chain, as test/tasks.tests does.

## Builds that aren't native

These promises hold only in a native build:

- **A secret that's read straight into the lent bytes leaves no copy outside the pool.** In a script (`--js` or `--lib js`), the read goes through the engine's own buffers. Node still had five copies of a password from `Stdin.read_into` after its chain was released.
- **`must wipe memory` clears what's freed,** such as a socket's list, a dropped pool or a chain that's lost to a panic. A script's release refuses that line, and `stet build --js` accepts it and wipes nothing.
- **The times under Speed.**

In WebAssembly, the host does the reading and may keep its own copies. Nothing here tests that, so don't rely on those promises there either.

What's about the pool itself still holds in every build. A protected byte is zero in the pool's chunks once no view covers it, wiping changes no byte that can still be read, kinds follow their bytes, dumps mask protected bytes, and the audit is complete. Those are proved of the source, and test/script_build.sh checks that the demo prints the same as a script. So such a build keeps secrets out of dumps and reused buffers, but not from someone who can read the process's memory.

## Other limits

- **An audit's text repeats a chain's label for every view.** A label of 8 KB on 100,000 views made 807 MB of text, so keep labels short.
- **In a test that has parameters, two pools can draw the same id,** since Stet generates `Random`'s answers there. They then accept each other's chains, and don't panic. A built program's ids are really random.
- **`trace(pool)` shows secrets in a test's log.** Use `dump` or `dump_memory` to look at a pool. A release refuses `trace`.

## What's proved, in full

These hold for every call on a pool that returns or fails, whatever calls came before it, within the limits below. The claims are in wipechain.stet.

- **Protected bytes are wiped.** A protected byte that no chain holds is zero by the end of the call that let go of it. It stays zero until its place is used again, or lent to a `fill`.
- **No view is lost.** The pool keeps track of exactly the live chains' views, and a released chain has none.
- **Wiping does no harm.** No call changes a byte of a chain that it wasn't given, and only `mark_secret` and `vet` change such a byte's kind. Letting go of an ordinary byte doesn't change it.
- **A mark lands on its range.** `mark_secret` marks just those bytes, in every chain that shares them.
- **Vetting stays in its range.** `vet` makes just that range's unvetted bytes ordinary, in every chain that shares them, and changes no byte's value. No other call makes a chain's unvetted byte ordinary, and no call at all does that to a secret one.
- **Kinds follow the bytes.** After an append, a slice, a split, a join, a trim, a duplicate or a compaction, each chain has exactly the bytes that it should, each of the right kind. A slice shares its bytes, and a duplicate doesn't.
- **A compaction doesn't part an unvetted byte from its mark.** Afterward, each unvetted byte of the chain is shared with just the positions that shared it before, in every chain. So a later mark or vetting reaches the same bytes.
- **A read stays where it lands.** A receive changes at most `max_size` bytes of the pool, all in a row, and the chain gains the first of those. If it fails, the chain is as it was.
- **A read has the right kind.** What `receive` keeps is ordinary, what `receive_secret` keeps is secret, and what `receive_unvetted` keeps is unvetted. After the last two, every other byte of the pool is unchanged or zero, even if `fill` fails.
- **Dumps mask protected bytes.** The rows of both dumps, and a chain's checksum, are made without the value of any protected byte. Keeping them out of the rest of a dump's text is only tested.
- **A checksum depends only on the bytes.** It's std's CRC-32 of the chain's bytes in order, whatever its views and the size of the chunks. A chain has one unless it holds a protected byte. Printing it is only tested.
- **The audit is complete.** It lists each live view once, with the right chain number, chunk, position in that chunk and size. It lists nothing else, and counts the live chains correctly.

The proofs stop here:

- They're about the bytes in the pool's chunks, and don't rule out a copy of a secret somewhere else. test/memory.py searches for one. They don't cover the machine code, its registers or its stack.
- They say nothing of a call that panics or never ends, or of what the pool holds afterward.
- `with_chain` is only proved to lose no view. The rest is proved of the calls that it and `work` make.
- They don't cover a `fill` or a `work` of yours that does input or output, such as reading a socket. For those calls, your program's `stet release` proves that no view is lost, but not the other rules. That takes up to half a minute the first time.

## What's only tested or checked, in full

test/model.tests runs generated steps against a plain model, and checks every chain and every byte of the pool after each. It, wipechain.tests and test/growth.tests are all that cover these:

- A valid call returns, and doesn't panic.
- `expose` and `find` read the right bytes, and `with_chain` releases its chain.
- A receive keeps what `fill` wrote, and as many bytes as it said.
- A receive lends as much room as it should, and `receive_unvetted` moves to another chunk only when it has to.
- A duplicate has as few views as possible, and so does a compaction that copies every byte. A compaction stops sharing ordinary and secret bytes, and chunks are reused.
- The text of dumps and audits is right, checksums included, and so are an audit's labels, its offsets in a chain and its counts of secret, unvetted and wiped bytes, and which views `secret_views` lists.

A dump can't change the pool, since the compiler only lets it read.

test/growth.tests checks that a released chain leaves no room for its views behind, and that short reads share chunks.

Scripts test the rest on built programs:

- test/memory.py searches a running native program's whole memory for a password, which arrives as secret and then as unvetted. It shows that the wipe survives optimization, and that `must wipe memory` clears a chain that's lost to a panic, inside `fill` or between calls.
- A range outside its chain, a chain from another pool, a receive that insists on 0 bytes or more than a chunk, a `min_size` above its `max_size`, and an impossible count from `fill` are checked at run time, and panic. test/misuse.sh tries each on every call that it applies to. Pools are told apart by their random ids.
- test/stalls.sh times marks, vettings, compactions, trims, releases and slices, on chains that are interleaved in many ways. Nothing about time is proved.
- test/datagrams.sh counts the chunks that short datagrams take.
- test/install.sh adds the package to a new program, checks that each of its loops is known to end there, and checks that the example above prints just what it shows.
- test/misuse.sh also shows that a program doesn't compile if it drops a chain, uses one after its release, takes one apart or sets its size.

## Speed

Keep chunks to 128 KiB or less. One mark, vetting, compaction, trim, release or slice then takes time about in proportion to the bytes and views in the chunks that it touches, however the chains are interleaved. After two peers have taken turns to send 5,000,000 bytes each, one at a time, releasing either chain takes about half a second. A position is found in logarithmic time, and a split or a join only touches the side with fewer views.

These are still slow:

- **Many small calls on a crowded chunk.** Each call can pay for the whole chunk, since a mark looks at every view there, and sharing, vetting or wiping a protected byte can move the counts of all the later ones. With those two peers and chunks of 128 KiB, marking one byte takes 0.13 ms, and dropping one takes 0.05 ms. So mark or drop a whole range in one call.
- **Larger chunks that hold many small messages,** for the same reason. 100,000 of those, each with a secret, take 0.05 s to build and release in order with the default chunks, 0.2 s with chunks of 128 KiB, and 4 s with chunks of 16 MiB.
- **Copying or auditing a chain that holds the same bytes many times.** A duplicate or a compaction writes each of them every time, and an audit counts each view's protected bytes anew.

`receive_unvetted` wipes all the room that it lent and didn't keep, so a short read takes time in proportion to that room. A short datagram that's lent 65,507 bytes takes 2 µs. A read of one byte that asks for all of a chunk takes 40 ns with the default chunks, and 0.75 ms with chunks of 16 MiB.

These times are from bench/main.stet, on one core of a small cloud machine.

| | Ordinary | Secret |
|-|-:|-:|
| Build a 256-byte message in three parts, slice it and release both | 180 ns | 270 ns, with 32 secret bytes |
| Append 1 GiB | 0.17 s | 0.19 s |
| Compact 1 GiB | 0.15 s | 0.17 s |
| Let go of 1 GiB | 0.006 s | 0.13 s |

Unvetted bytes cost about what secret ones do, and vetting 1 GiB takes 0.01 s.
