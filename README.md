# wipechain

Pooled buffer chains for Stet that know which of their bytes are secret. A chain can be sliced, split, joined and compacted, and the marks follow the bytes. A secret byte is set to zero as soon as no chain holds it, even if the rest of its chunk is still in use. Dumps mask secrets, an audit lists the views that survive, and ordinary bytes are never wiped.

```stet
import local/wipechain { Pool }

fn main() {
  var pool = Pool.new()
  var message = pool.new_chain("login")
  pool.append(edit message, "ann:")
  pool.append_secret(edit message, "hunter2")
  Console.print(pool.dump(message))  // Its row ends with |ann:*******|

  start = pool.slice(message, 0, 7, "start")
  pool.release(message)  // This wipes "ter2". The slice still holds "hun".
  Console.print("{pool.audit()}")
  pool.release(start)  // This wipes "hun".
}
```

Add it to a program with `stet add PATH local/wipechain`. Then put `may use Random` below its entry in package.stet, since each pool draws an id. demo/main.stet follows a login request from arrival to wipe: build it with `stet build demo/main.stet -o tmp/demo`, and run tmp/demo.

## The calls

A chain is a sequence of *views*, and a view is a run of bytes in one of the pool's chunks. All of these are methods of the pool. A range runs from `from` up to, but not including, `to`.

| Call | What it does |
|-|-|
| `Pool.new(chunk_size = 4096)` | Makes a pool, which adds chunks as it needs them and reuses them |
| `new_chain(label)`, `release(chain)` | Start and end a chain. Code that forgets to release one doesn't compile |
| `with_chain(label, work)` | Lends a new chain, and releases it even if `work` fails |
| `append`, `append_secret(edit chain, bytes)` | Copy bytes in |
| `receive`, `receive_secret(edit chain, max_size, fill)` | Let `fill` write up to a chunk straight into the pool, as from a socket |
| `mark_secret(chain, from, to)` | Marks bytes, in every chain that shares them |
| `slice(chain, from, to, label)` | Returns a chain that shares a range |
| `split_front(edit chain, size, label)`, `join(edit chain, tail)` | Move bytes between chains, without copying |
| `drop_front`, `truncate(edit chain, size)` | Let go of either end |
| `duplicate(chain, from, to, label)`, `compact(chain)` | Copy bytes and their marks into as few views as possible |
| `expose(chain, from, to, visit)`, `find(chain, byte, from)` | Read a chain, secrets included |
| `dump(chain)`, `dump_memory()` | Return a hex dump, with `**` for each secret byte |
| `audit()` | Lists each surviving view, with its chain's label and how many secret bytes it holds |

Keep a receive's `max_size` to half a chunk or less. It's lent that many bytes of one chunk, so if it asks for a whole one, even a read of one byte takes a new chunk.

## What it can't wipe

- **A copy that was made before the mark.** Mark a secret before you duplicate or compact it, or its old bytes stay in the pool, where `dump_memory` shows them. So do the bytes that a plain `receive` wrote and didn't keep. If you can't tell where it is, or a read may stop partway through it, receive the whole message as secret.
- **Bytes outside the pool,** such as your own argument to `append_secret`, or a copy that you make in `expose`. `receive_secret` avoids the first.
- **A chain whose pool is dropped first.** It can no longer be released, so keep a pool until its chains are gone. `must wipe memory`, below, clears it too.
- **A chain that's lost to a panic.** Put `must wipe memory` at the top of your program's main file, so that a pool is zeroed when it's freed, as it is when a panic ends the `tasks.isolated` call that owns it. A build with `--dev` doesn't do this, and a panic that ends the whole program leaves its memory to the system.
- **A lost chain whose pool lives on.** If tasks share a pool and one panics, its chains can never be released, and `must wipe memory` doesn't help. So keep the chains beside the pool, and give each task a value whose `cleanup` releases its chain, as tests/tasks.tests does.

## What's proved

These hold for every call on a pool that returns or fails, whatever calls came before it. The claims are in wipechain.stet.

- **Nothing lingers.** A secret byte that no chain holds is zero by the end of the call that let go of it. It stays zero until its place is used again, or lent to a `fill`.
- **No view is lost.** The views that the chunks count are exactly those of the live chains, and a released chain has none.
- **Wiping does no harm.** No call changes a byte of a chain that it wasn't given, and only `mark_secret` changes such a chain's marks. Letting go of an ordinary byte doesn't change it.
- **A mark lands on its range.** `mark_secret` marks just those bytes, in every chain that shares them.
- **Marks follow the bytes.** After an append, a slice, a split, a join, a trim, a duplicate or a compaction, each chain has exactly the bytes and the marks that it should. A slice shares its bytes, and a duplicate doesn't.
- **A read stays where it lands.** A receive changes no byte outside one run of `max_size`, and what the chain gains is the start of that run.
- **A secret read leaves nothing outside its chain.** The bytes that `receive_secret` keeps are marked. Every other byte of the pool is unchanged or zero, even if `fill` fails. `receive` marks nothing, and if either fails, the chain is as it was.
- **Dumps aren't given secrets.** The rows of both dumps are made from a list that has a blank in place of each secret byte.
- **The audit is complete.** It lists each live view once, with the right chain number, chunk, position in that chunk and size. It lists nothing else, and counts the live chains correctly.

The proofs stop here:

- They're about the source and the pool's own memory, and not the machine code, its registers or its stack.
- They say nothing of a call that panics or never ends, or of what the pool holds afterward.
- `with_chain` is only proved to lose no view. The rest is proved of the calls that it and `work` make.
- They cover a `fill` or a `work` with no other effects, and those in this project's programs, one of which reads standard input. Your program's `stet release` proves again that no view is lost, with your own closures. That takes about half a minute the first time.

## What's only tested or checked

tests/model.tests runs generated steps against a plain model, and checks every chain and every byte of the pool after each. It and wipechain.tests are all that cover these:

- A valid call returns, and doesn't panic.
- `expose` and `find` read the right bytes, and `with_chain` releases its chain.
- A receive keeps what `fill` wrote, and as many bytes as it said.
- A duplicate or a compaction has as few views as possible, a compaction stops sharing its bytes, and chunks are reused.
- The text of dumps and audits is right, and so are an audit's labels, its offsets in a chain and its counts of secret and wiped bytes.

tests/growth.tests checks that a released chain leaves no room for its views behind, and that short reads share chunks.

Scripts test the rest on built programs:

- test/memory.py searches a running program's whole memory for a password. It shows that the wipe survives optimization, and that `must wipe memory` clears a chain that's lost to a panic, inside `fill` or between calls.
- A range outside its chain, a chain from another pool, a `max_size` of 0 or more than a chunk, and an impossible count from `fill` are checked at run time, and panic. test/misuse.sh tries each on every call that it applies to. Pools are told apart by their random ids.
- test/install.sh adds the package to a new program, checks that each of its loops is known to end there, and runs the example above.
- test/misuse.sh also shows that a program doesn't compile if it drops a chain, uses one after its release, takes one apart or sets its size.

## Speed

A position is found in logarithmic time, and a split or a join only touches the side with fewer views. Only secret bytes have counts. Marking ordinary bytes looks at every view of their chunk, and sharing or wiping a secret can move the counts of all the later ones there. So keep chunks to about 64 KiB if they hold many small messages. 100,000 of those, each with a secret, take 0.03 s to build and release in order with the default chunks, and 4 s with chunks of 16 MiB.

These times are from bench/main.stet, on one core of a small cloud machine.

| | Ordinary | Secret |
|-|-:|-:|
| Build a 256-byte message in three parts, slice it and release both | 180 ns | 270 ns, with 32 secret bytes |
| Append 1 GiB | 0.17 s | 0.19 s |
| Compact 1 GiB | 0.15 s | 0.17 s |
| Let go of 1 GiB | 0.006 s | 0.13 s |
