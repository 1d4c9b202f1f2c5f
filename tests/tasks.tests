// A pool has one owner. Tasks share it through a port, and each keeps its own chains.

import clock { Timer }
import sim
import tasks
import wipechain { Audit, Chain, Pool }

port Buffers {
  open(password: Str) -> Chain
  add(edit chain: Chain, password: Str)
  close(take chain: Chain) -> Text
}

shared type SharedPool { pool: Pool }

SharedPool is Buffers {
  fn open(edit self, password: Str) -> Chain {
    var chain = @pool.new_chain("session")
    @pool.append_secret(edit chain, password)
    chain
  }

  fn add(edit self, edit chain: Chain, password: Str) { @pool.append_secret(edit chain, password) }

  fn close(edit self, take chain: Chain) -> Text {
    var bytes = List<u8>()
    @pool.compact(chain)
    @pool.expose(chain, 0, chain.size, part => bytes.extend(part))
    @pool.release(chain)
    bytes.utf8_lossy()
  }
}

fn run_session(number: Int) -> Text {
  var chain = Buffers.open("first{number}")
  _ = Timer.sleep(1ms)
  Buffers.add(edit chain, "second{number}")
  _ = Timer.sleep(1ms)
  Buffers.close(chain)
}

test "tasks that share a pool each read their own secrets, and leave none behind"
    with Buffers = SharedPool { pool: Pool.new(16) } {
  texts = simulate(only: [], () => tasks.map_index(3, run_session))
  expect texts == ["first0second0", "first1second1", "first2second2"]
  rows = Buffers.pool.dump_memory().lines().filter(line => not line.starts_with("chunk"))
  expect rows.all(row => row.contains(" 00".repeat(16)))
}

test "a task that panics leaves no secret in a pool that outlives it"
    with Buffers = SharedPool { pool: Pool.new(16) } {
  sim.allow_panics(1)
  expect tasks.isolated(() => {
    chain = Buffers.open("hunter2")
    if Timer.sleep(1ms) is :woke { panic("a bug in a session") }
    Buffers.close(chain)
  }) fails _

  expect Buffers.pool.audit() == Audit { views: [], chains: 0, chunks: 1, wiped_bytes: 7 }
}
