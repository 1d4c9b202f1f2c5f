// A pool's memory should follow what its chains hold, and not the traffic that has gone through it.

import tasks
import wipechain { Chain, Pool }

fn expect_to_fit_in_a_mebibyte(work: concurrent fn()) {
  expect tasks.isolated(limits: tasks.Limits { memory: 1 << 20 }, work) succeeds
}

test "an empty chain stays small, though it follows a long one" {
  expect_to_fit_in_a_mebibyte(() => {
    var pool = Pool.new(8), sessions = List<Chain>()
    for _ in 0..100 {
      var upload = pool.new_chain("upload")
      pool.append(edit upload, List.filled(4000, u8('x')))
      pool.release(upload)
      sessions.push(pool.new_chain("session"))
    }

    for session in take sessions { pool.release(session) }
  })
}

// What can happen to a chain with many views before it's released.
type Change = slice | duplicate | compact | split_front | join | drop_front | truncate

// The number picks a position in the chain, from its start to its end.
fn apply(edit pool: Pool, edit chain: Chain, change: Change, number: u8) {
  at = chain.size * Int(number) / 255
  match change {
    :slice => pool.release(pool.slice(chain, 0, at, "slice"))
    :duplicate => pool.release(pool.duplicate(chain, 0, at, "duplicate"))
    :compact => pool.compact(chain)
    :split_front => pool.release(pool.split_front(edit chain, at, "front"))
    :join => {
      front = pool.split_front(edit chain, at, "front")
      pool.join(edit chain, front)
    }
    :drop_front => pool.drop_front(edit chain, at)
    :truncate => pool.truncate(edit chain, at)
  }
}

// Returns a chain of 512 views, which are either of one chunk or each of its own.
fn many_views(edit pool: Pool, in_one_chunk: Bool) -> Chain {
  var chain = pool.new_chain("message")
  if in_one_chunk {
    pool.append(edit chain, "x")
    for _ in 0..9 {
      again = pool.slice(chain, 0, chain.size, "again")
      pool.join(edit chain, again)
    }
  } else {
    pool.append(edit chain, List.filled(512 * pool.chunk_size(), u8('x')))
  }

  chain
}

test "a new chain doesn't inherit the room for a released one's views" (
  changes: [(Change, u8); 2],
  in_one_chunk: Bool,
) {
  expect_to_fit_in_a_mebibyte(() => {
    var pool = Pool.new(8), sessions = List<Chain>()
    for _ in 0..80 {
      var message = many_views(edit pool, in_one_chunk)
      for (change, number) in changes { apply(edit pool, edit message, change, number) }
      pool.release(message)

      var session = pool.new_chain("session")
      pool.append(edit session, "user=ann")
      sessions.push(session)
    }

    for session in take sessions { pool.release(session) }
  })
}

type ReadSize = Int where 0 <= it <= 8

test "reads that are lent half a chunk fill at least half of each" (reads: List<(ReadSize, Bool)>) {
  var pool = Pool.new(16), chain = pool.new_chain("input")
  for (size, is_secret) in reads {
    if is_secret {
      pool.receive_secret(edit chain, 8, _ => size)
    } else {
      pool.receive(edit chain, 8, _ => size)
    }
  }

  expect pool.audit().chunks <= chain.size / 8 + 1
  pool.release(chain)
}

test "datagrams that insist on half a chunk fill at least half of each" (reads: List<ReadSize>) {
  var pool = Pool.new(16), chain = pool.new_chain("input")
  for size in reads { pool.receive_unvetted(edit chain, 8, min_size: 8, _ => size) }
  expect pool.audit().chunks <= chain.size / 8 + 1
  pool.release(chain)
}

test "unvetted reads of one byte fill each chunk, though each asks for a whole one" {
  var pool = Pool.new(4096), chain = pool.new_chain("input")
  for _ in 0..100_000 { pool.receive_unvetted(edit chain, 4096, _ => 1) }
  audit = pool.audit()
  expect chain.size == 100_000 and audit.chunks == 25 and audit.views.size == 25
  pool.release(chain)
}

type Least = Int where 1 <= it <= 8

test "an unvetted read is lent what's left of its chunk, unless that's less than its least" (
  reads: List<(Least, ReadSize, ReadSize)>,
) {
  var pool = Pool.new(8), chain = pool.new_chain("input"), chunks = 1, left = 8
  for (least, extra, arrived) in reads {
    if left < least {
      chunks += 1
      left = 8
    }

    var lent = 0
    kept = pool.receive_unvetted(edit chain, least + extra, min_size: least, room => {
      lent = room.size
      min(arrived, lent)
    })

    expect lent == min(left, least + extra) and pool.audit().chunks == chunks
    left -= kept
  }

  pool.release(chain)
}
