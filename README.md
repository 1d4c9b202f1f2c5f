# wipechain

Pooled buffer chains for Stet that know which of their bytes are secret. A chain can be sliced, split, joined and compacted, and the marks follow the bytes. A secret byte is set to zero as soon as no chain holds it, even if the rest of its chunk is still in use. Dumps mask secrets, an audit lists the views that survive, and ordinary bytes are never wiped.

```stet
import local/wipechain { Pool }

fn main() {
  var pool = Pool.new()
  var message = pool.new_chain("login")
  pool.append(edit message, "ann:")
  pool.append_secret(edit message, "hunter2")
  Console.print(pool.dump(message))  // Its row ends with |ann:*******|

  start = pool.slice(message, 0, 7, "start")
  pool.release(message)  // This wipes "ter2". The slice still holds "hun".
  Console.print("{pool.audit()}")
  pool.release(start)  // This wipes "hun".
}
```

Add it to a program with `stet add PATH local/wipechain`. Then put `may use Random` below its entry in package.stet, since each pool draws an id. demo/main.stet follows a login request from arrival to wipe: build it with `stet build demo/main.stet -o tmp/demo`, and run tmp/demo.

## The calls

A chain is a sequence of *views*, and a view is a run of bytes in one of the pool's chunks. All of these are methods of the pool. A range runs from `from` up to, but not including, `to`.

| Call | What it does |
|-|-|
| `Pool.new(chunk_size = 4096)` | Makes a pool, which adds chunks as it needs them and reuses them |
| `new_chain(label)`, `release(chain)` | Start and end a chain. Code that forgets to release one doesn't compile |
| `with_chain(label, work)` | Lends a new chain, and releases it even if `work` fails |
| `append`, `append_secret(edit chain, bytes)` | Copy bytes in |
| `receive`, `receive_secret(edit chain, max_size, fill)` | Let `fill` write up to a chunk straight into the pool, as from a socket |
| `mark_secret(chain, from, to)` | Marks bytes, in every chain that shares them |
| `slice(chain, from, to, label)` | Returns a chain that shares a range |
| `split_front(edit chain, size, label)`, `join(edit chain, tail)` | Move bytes between chains, without copying |
| `drop_front`, `truncate(edit chain, size)` | Let go of either end |
| `duplicate(chain, from, to, label)`, `compact(chain)` | Copy bytes and their marks into as few views as possible |
| `expose(chain, from, to, visit)`, `find(chain, byte, from)` | Read a chain, secrets included |
| `dump(chain)`, `dump_memory()` | Return a hex dump, with `**` for each secret byte |
| `audit()` | Lists each surviving view, with its chain's label and how many secret bytes it holds |

## What it can't wipe

- **A copy that was made before the mark.** Mark a secret before you duplicate or compact it. If you can't tell where it is, or a read may stop partway through it, receive the whole message as secret.
- **Bytes outside the pool,** such as your own argument to `append_secret`, or a copy that you make in `expose`. `receive_secret` avoids the first.
- **A chain that's lost to a panic.** Put `must wipe memory` at the top of your program's main file, so that a pool is zeroed when it's freed, as it is when a panic ends the `tasks.isolated` call that owns it. A build with `--dev` doesn't do this, and a panic that ends the whole program leaves its memory to the system.

## What's proved

Every write to the pool's memory is a call on one of its chunks (src/chunk.stet). These hold for each such call that doesn't panic.

- A secret byte is zero as soon as its last view is gone, and stays zero until its place is handed out again.
- A byte that a view still covers never changes, and never loses its mark.
- A copy has exactly the bytes and the marks of its source.
- Letting go of a view changes no ordinary byte.
- The list of bytes that a dump is made from has a blank in place of each secret one.
- Each byte that's lent to `receive_secret` ends up marked or zero, even if `fill` fails. This is proved for a `fill` that has no other effects.

## What's only tested or checked

- That each call on a chain picks the right views, and releases every one that it's done with, is only tested. So are the text of dumps and the audit. tests/model.tests runs generated steps against a plain model, and checks every chain and every byte of the pool after each.
- That the wipe survives optimization is tested by test/memory.py, which searches a running program's whole memory for a password.
- A range outside its chain, a chain from another pool and an impossible count from `fill` are checked at run time, and panic.

## Speed

A position is found in logarithmic time, and a split or a join only touches the side with fewer views. Only secret bytes have counts. Marking ordinary bytes looks at every view of their chunk. These times are from bench/main.stet, on one core of a small cloud machine.

| | Ordinary | Secret |
|-|-:|-:|
| Build a 256-byte message in three parts, slice it and release both | 180 ns | 270 ns, with 32 secret bytes |
| Append 1 GiB | 0.17 s | 0.19 s |
| Compact 1 GiB | 0.15 s | 0.17 s |
| Let go of 1 GiB | 0.006 s | 0.13 s |
