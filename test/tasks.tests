// A pool has one owner, so tasks share it through a port. A chain that a task held would be lost if
// that task panicked. So the chains stay with the pool, and a task holds a Session, whose cleanup
// runs even after a panic.

import clock { Timer }
import sim
import tasks
import wipechain { Audit, Chain, Pool }

port Buffers {
  open(password: Str) -> Session
  add(session: Session, password: Str)
  text(session: Session) -> Text
  close(id: Int)
}

unique type Session { id: Int } cleanup Buffers.close(id)

shared type SharedPool { pool: Pool, chains: Map<Int, Chain> = Map(), last_id: Int = 0 }

SharedPool is Buffers {
  fn open(edit self, password: Str) -> Session {
    var chain = @pool.new_chain("session")
    @pool.append_secret(edit chain, password)
    @last_id += 1
    if take @chains.put(@last_id, chain) is not none { panic("an id is only used once") }
    Session { id: @last_id }
  }

  fn add(edit self, session: Session, password: Str) {
    edit chain = @chains.get(session.id) else panic("a session has a chain until it's closed")
    @pool.append_secret(edit chain, password)
  }

  fn text(edit self, session: Session) -> Text {
    edit chain = @chains.get(session.id) else panic("a session has a chain until it's closed")
    var bytes = List<u8>()
    @pool.compact(chain)
    @pool.expose(chain, 0, chain.size, part => bytes.extend(part))
    bytes.utf8_lossy()
  }

  // A cleanup that's interrupted runs again, so the chain may be gone.
  fn close(edit self, id: Int) {
    if @chains.swap_remove(id) is some(chain) { @pool.release(chain) }
  }
}

fn SharedPool.into_pool(take self) -> Pool {
  SharedPool { pool, chains, .. } = take self
  chains.drop_empty()
  pool
}

fn run_session(number: Int) -> Text {
  session = Buffers.open("first{number}")
  _ = Timer.sleep(1ms)
  Buffers.add(session, "second{number}")
  _ = Timer.sleep(1ms)
  Buffers.text(session)
}

test "tasks that share a pool each read their own secrets, and leave none behind" {
  var buffers = SharedPool { pool: Pool.new(16) }
  texts = with Buffers = edit buffers { simulate(only: [], () => tasks.map_index(3, run_session)) }
  pool = buffers.into_pool()
  expect texts == ["first0second0", "first1second1", "first2second2"]
  rows = pool.dump_memory().lines().filter(line => not line.starts_with("chunk"))
  expect rows.all(row => row.contains(" 00".repeat(16)))
}

fn run_faulty_session() {
  session = Buffers.open("hunter")
  Buffers.add(session, "2")
  panic("a bug in a session")
}

test "a task that panics leaves no secret in a pool that outlives it" {
  sim.allow_panics(1)
  var buffers = SharedPool { pool: Pool.new(16) }
  with Buffers = edit buffers { expect tasks.isolated(run_faulty_session) fails _ }
  expect buffers.into_pool().audit() == Audit { views: [], chains: 0, chunks: 1, wiped_bytes: 7 }
}
