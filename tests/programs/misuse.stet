// Makes the mistake that its argument names. Each should panic, which test/misuse.sh checks.

import wipechain { Pool }

fn main() {
  var pool = Pool.new(chunk_size: 16), other = Pool.new(), chain = pool.new_chain("ours")
  var foreign = other.new_chain("theirs")
  pool.append_secret(edit chain, "hunter2")
  match Env.args().first()?.text() else "" {
    "foreign-read" => pool.expose(foreign, 0, 0, _ => {})
    "foreign-append" => pool.append(edit foreign, "x")
    "foreign-release" => pool.release(other.new_chain("theirs"))
    "foreign-join" => pool.join(edit chain, other.new_chain("theirs"))
    "past-the-end" => pool.release(pool.slice(chain, 0, 8, "slice"))
    "backward" => pool.mark_secret(chain, chain.size, 2)
    "over-a-chunk" => pool.receive(edit chain, 17, _ => 0)
    "count-too-high" => pool.receive_secret(edit chain, 4, _ => 5)
    "count-negative" => pool.receive_secret(edit chain, 4, _ => -1)
    else => {}
  }

  pool.release(chain)
  other.release(foreign)
}
