// A pool's memory should follow what its chains hold, and not the traffic that has gone through it.

import tasks
import wipechain { Chain, Pool }

fn expect_to_fit_in_a_mebibyte(work: concurrent fn()) {
  expect tasks.isolated(limits: tasks.Limits { memory: 1 << 20 }, work) succeeds
}

test "an empty chain stays small, though it follows a long one" {
  expect_to_fit_in_a_mebibyte(() => {
    var pool = Pool.new(8), sessions = List<Chain>()
    for _ in 0..100 {
      var upload = pool.new_chain("upload")
      pool.append(edit upload, List.filled(4000, u8('x')))
      pool.release(upload)
      sessions.push(pool.new_chain("session"))
    }

    for session in take sessions { pool.release(session) }
  })
}
