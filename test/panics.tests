// Calls on unvetted bytes that have to panic, each beside the nearest call that doesn't.

import sim
import tasks
import wipechain { Pool }

fn panics(work: concurrent fn()) -> Bool {
  tasks.isolated(work) catch _ { return true }
  false
}

fn vet(from: Size, to: Size, is_own_pool: Bool) {
  var pool = Pool.new(64), other = Pool.new(64), chain = pool.new_chain("request")
  pool.append_unvetted(edit chain, "abcdef")
  if is_own_pool { pool.vet(chain, from, to) } else { other.vet(chain, from, to) }
  pool.release(chain)
}

fn receive(least: Size, most: Size, reported: Int) {
  var pool = Pool.new(64), chain = pool.new_chain("request")
  pool.receive_unvetted(edit chain, most, min_size: least, _ => reported)
  pool.release(chain)
}

test "vetting a bad range, or another pool's chain, panics" {
  sim.allow_panics(3)
  expect panics(() => vet(0, 7, is_own_pool: true)) and panics(() => vet(4, 3, is_own_pool: true))
  expect panics(() => vet(0, 6, is_own_pool: false))
  expect not panics(() => vet(0, 6, is_own_pool: true))
}

test "an unvetted receive panics at a bad least, or an impossible count" {
  sim.allow_panics(4)
  expect panics(() => receive(0, 8, 0)) and not panics(() => receive(1, 8, 0))
  expect panics(() => receive(9, 8, 0)) and not panics(() => receive(8, 8, 0))
  expect panics(() => receive(65, 100, 0)) and not panics(() => receive(64, 100, 0))
  expect panics(() => receive(1, 100, 65)) and not panics(() => receive(1, 100, 64))
}
