// Times calls on chains of millions of views, most of them from two peers who take turns to send a
// byte.

import wipechain { Chain, Pool }
import ./timing { Call, time }

// Each call should take about a second at most. This leaves room for a slow or busy machine, and
// a call that stalls takes 8 to 50 s on a fast one.
const limit = 3s

fn take_turns(edit pool: Pool, turns: Int) -> (Chain, Chain) {
  var first = pool.new_chain("first"), second = pool.new_chain("second")
  for _ in 0..turns {
    pool.receive_unvetted(edit first, 4096, room => send(edit room, 'a'))
    pool.receive_unvetted(edit second, 4096, room => send(edit room, 'b'))
  }

  (first, second)
}

fn send(edit room: [u8], byte: u8) -> Int {
  room[0] = byte
  1
}

fn check(what: Str, found: Int, expected: Int) {
  if found != expected {
    Log.line("{what}: {found}, and not {expected}")
    panic("a call had the wrong result")
  }
}

// Returns how many of a chain's bytes a dump shows as this character.
fn shown_as(pool: Pool, chain: Chain, character: Str) -> Int {
  pool.dump(chain).lines()[1..].sum(row => row[60..].count(character))
}

fn check_all_secret(pool: Pool, chain: Chain, name: Str, size: Int) {
  check("secret bytes in {name}", shown_as(pool, chain, "*"), size)
}

fn mark_both() {
  var pool = Pool.new(65_536)
  var (first, second) = take_turns(edit pool, 2_000_000)
  time(edit pool, edit first, :mark, "the first peer", limit)
  time(edit pool, edit second, :compact, "the second peer", limit)
  time(edit pool, edit second, :mark, "the second peer", limit)
  check_all_secret(pool, first, "the first peer", 2_000_000)
  check_all_secret(pool, second, "the second peer", 2_000_000)
  pool.release(first)
  pool.release(second)
}

fn call_and_check(edit pool: Pool, edit chain: Chain, call: Call, letter: Str) {
  wiped_before = pool.audit().wiped_bytes
  time(edit pool, edit chain, call, "the peer who sends {letter}", limit)
  wiped = pool.audit().wiped_bytes - wiped_before
  (shown, unvetted) = (shown_as(pool, chain, letter), shown_as(pool, chain, "?"))
  after = "after {call.name} of {letter}"
  check("bytes wiped {after}", wiped, if call == :vet { 0 } else { 2_000_000 })
  check("bytes shown {after}", shown, if call == :vet { 2_000_000 } else { 0 })
  check("unvetted bytes {after}", unvetted, if call == :compact { 2_000_000 } else { 0 })
}

fn call_on_both(call: Call) {
  var pool = Pool.new(65_536)
  var (first, second) = take_turns(edit pool, 2_000_000)
  call_and_check(edit pool, edit first, call, "a")
  call_and_check(edit pool, edit second, call, "b")
  pool.release(first)
  pool.release(second)
}

fn release_both(chunk_size: Size) {
  var pool = Pool.new(chunk_size), rest = List<u8>()
  var (first, second) = take_turns(edit pool, 5_000_000)
  time(edit pool, edit first, :release, "the first peer, in chunks of {chunk_size}", limit)
  pool.expose(second, 0, second.size, part => rest.extend(part))
  check("bytes that the second peer still has", rest.size, 5_000_000)
  check("bytes of the second peer's that have changed", rest.count(byte => byte != 'b'), 0)
  time(edit pool, edit second, :release, "the second peer, in chunks of {chunk_size}", limit)
  check("zeros in the pool", pool.dump_memory().count(" 00"), pool.audit().chunks * chunk_size)
  pool.release(first)
  pool.release(second)
}

fn mark_slices() {
  var pool = Pool.new(65_536), whole = pool.new_chain("whole"), slices = pool.new_chain("slices")
  pool.append(edit whole, List.filled(10_000_000, u8('x')))
  for at in 0..whole.size by 2 {
    pool.join(edit slices, pool.slice(whole, at, at + 2, "slice"))
  }

  time(edit pool, edit slices, :mark, "the slices", limit)
  check_all_secret(pool, whole, "the slices' source", 10_000_000)
  check_all_secret(pool, slices, "the slices", 10_000_000)
  pool.release(slices)
  pool.release(whole)
}

fn main() {
  mark_both()
  for call in [Call.vet, :drop_front, :truncate, :compact] { call_on_both(call) }
  release_both(65_536)
  release_both(131_072)
  mark_slices()
}
