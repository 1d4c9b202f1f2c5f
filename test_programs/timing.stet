// Times one call on a whole chain, and prints the line that test/stalls.sh looks for.

import wipechain { Chain, Pool }

pub type Call = mark | vet | compact | drop_front | truncate | release | slice

// The name says which chain this is.
pub fn time(edit pool: Pool, edit chain: Chain, call: Call, name: Str, limit: Duration) {
  (size, start) = (chain.size, Clock.monotonic())
  make(edit pool, edit chain, call)
  took = Clock.monotonic() - start
  verdict = if took > limit { "stalled" } else { "ok" }
  Console.print("{verdict}: {call.name} {size} bytes of {name}, {took.ms()} ms")
}

// Every call leaves the caller one chain to release. A released chain is replaced by an empty one,
// and a slice is joined to its source, so that its views are still there for the next call.
fn make(edit pool: Pool, edit chain: Chain, call: Call) {
  match call {
    :mark => pool.mark_secret(chain, 0, chain.size)
    :vet => pool.vet(chain, 0, chain.size)
    :compact => pool.compact(chain)
    :drop_front => pool.drop_front(edit chain, chain.size)
    :truncate => pool.truncate(edit chain, 0)
    :release => pool.release(replace(edit chain, pool.new_chain("empty")))
    :slice => {
      sliced = pool.slice(chain, 0, chain.size, "slice")
      pool.join(edit chain, sliced)
    }
  }
}
