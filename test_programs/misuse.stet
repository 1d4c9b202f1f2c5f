// Makes one call on a pool with chunks of 16 bytes, for test/misuse.sh. Its arguments are the call,
// whose chain of 7 bytes to pass, and two numbers. Those are a range, or for a receive, `max_size`
// and what `fill` returns, or `min_size` and `max_size`. A call that takes one number gets the
// second.

import wipechain { Chain, Pool }

// Returns a chain that has both kinds of protected byte.
fn password(edit pool: Pool) -> Chain {
  var chain = pool.new_chain("password")
  pool.append_secret(edit chain, "hun")
  pool.append_unvetted(edit chain, "ter2")
  chain
}

fn call(edit pool: Pool, name: Str, edit chain: Chain, first: Int, second: Int) {
  match name {
    "release" => pool.release(replace(edit chain, pool.new_chain("spare")))
    "with_chain" => pool.with_chain("lent", (edit _, edit lent) => swap(edit lent, edit chain))
    "append" => pool.append(edit chain, "x")
    "append_secret" => pool.append_secret(edit chain, "hunter2")
    "append_unvetted" => pool.append_unvetted(edit chain, "hunter2")
    "receive" => pool.receive(edit chain, first, _ => second)
    "receive_secret" => pool.receive_secret(edit chain, first, _ => second)
    "receive_unvetted" => pool.receive_unvetted(edit chain, first, _ => second)
    "receive-between" => pool.receive_unvetted(edit chain, second, min_size: first, _ => 0)
    "mark_secret" => pool.mark_secret(chain, first, second)
    "vet" => pool.vet(chain, first, second)
    "slice" => pool.release(pool.slice(chain, first, second, "slice"))
    "duplicate" => pool.release(pool.duplicate(chain, first, second, "duplicate"))
    "compact" => pool.compact(chain)
    "split_front" => pool.release(pool.split_front(edit chain, second, "front"))
    "join" => pool.join(edit chain, password(edit pool))
    "join-as-tail" => {
      tail = replace(edit chain, password(edit pool))
      pool.join(edit chain, tail)
    }
    "drop_front" => pool.drop_front(edit chain, second)
    "truncate" => pool.truncate(edit chain, second)
    "expose" => pool.expose(chain, first, second, _ => {})
    "find" => { _ = pool.find(chain, 'x', second) }
    "dump" => { _ = pool.dump(chain) }
    else => panic("there's no such call")
  }
}

fn main() {
  [name, owner, first, second] = Env.args() else panic("it takes four arguments")
  (some(a), some(b)) = (first.to_int(), second.to_int()) else panic("the last two are numbers")

  // The two chains have the same number and size, so only their pools tell them apart.
  var pool = Pool.new(chunk_size: 16), other = Pool.new(chunk_size: 16)
  var ours = password(edit pool), theirs = password(edit other)
  if owner == "ours" {
    call(edit pool, name.text(), edit ours, a, b)
  } else {
    call(edit pool, name.text(), edit theirs, a, b)
  }

  Log.line("the call returned")
  pool.release(ours)
  other.release(theirs)
}
