// Times calls on chains of millions of views, most of them from two peers who take turns to send a
// byte.

import wipechain { Chain, Pool }
import ./timing

// Each call should take about a second at most. This leaves room for a slow or busy machine, and
// a call that stalls takes 8 to 50 s on a fast one.
const limit = 3s

fn take_turns(edit pool: Pool, turns: Int) -> (Chain, Chain) {
  var first = pool.new_chain("first"), second = pool.new_chain("second")
  for _ in 0..turns {
    pool.receive_unvetted(edit first, 4096, room => send(edit room, 'a'))
    pool.receive_unvetted(edit second, 4096, room => send(edit room, 'b'))
  }

  (first, second)
}

fn send(edit room: [u8], byte: u8) -> Int {
  room[0] = byte
  1
}

fn time(name: Str, call: fn()) {
  start = Clock.monotonic()
  call()
  timing.report(name, start, limit)
}

fn time_release(name: Str, edit pool: Pool, take chain: Chain) {
  start = Clock.monotonic()
  pool.release(chain)
  timing.report("{name}, in chunks of {pool.chunk_size()}", start, limit)
}

fn check(is_true: Bool) {
  if not is_true { panic("a call had the wrong result") }
}

// Returns how many of a chain's bytes a dump shows as this character.
fn shown_as(pool: Pool, chain: Chain, character: Str) -> Int {
  pool.dump(chain).lines()[1..].sum(row => row[60..].count(character))
}

fn mark_both() {
  var pool = Pool.new(65_536)
  (first, second) = take_turns(edit pool, 2_000_000)
  time("mark the first", () => pool.mark_secret(first, 0, first.size))
  time("compact the second", () => pool.compact(second))
  time("mark the second", () => pool.mark_secret(second, 0, second.size))
  check(shown_as(pool, first, "*") == 2_000_000 and shown_as(pool, second, "*") == 2_000_000)
  pool.release(first)
  pool.release(second)
}

type Call = vet | drop_front | truncate | compact

fn call_and_check(edit pool: Pool, edit chain: Chain, call: Call, letter: Str) {
  wiped = pool.audit().wiped_bytes
  time("{call.name} \"{letter}\"", () => match call {
    :vet => pool.vet(chain, 0, chain.size)
    :drop_front => pool.drop_front(edit chain, chain.size)
    :truncate => pool.truncate(edit chain, 0)
    :compact => pool.compact(chain)
  })

  check(pool.audit().wiped_bytes - wiped == if call == :vet { 0 } else { 2_000_000 })
  check(shown_as(pool, chain, letter) == if call == :vet { 2_000_000 } else { 0 })
  check(shown_as(pool, chain, "?") == if call == :compact { 2_000_000 } else { 0 })
}

fn call_on_both(call: Call) {
  var pool = Pool.new(65_536)
  var (first, second) = take_turns(edit pool, 2_000_000)
  call_and_check(edit pool, edit first, call, "a")
  call_and_check(edit pool, edit second, call, "b")
  pool.release(first)
  pool.release(second)
}

fn release_both(chunk_size: Size) {
  var pool = Pool.new(chunk_size), rest = List<u8>()
  (first, second) = take_turns(edit pool, 5_000_000)
  time_release("release the first", edit pool, first)
  pool.expose(second, 0, second.size, part => rest.extend(part))
  check(rest == List.filled(5_000_000, u8('b')))
  time_release("release the second", edit pool, second)
  check(pool.dump_memory().count(" 00") == pool.audit().chunks * chunk_size)
}

fn mark_slices() {
  var pool = Pool.new(65_536), whole = pool.new_chain("whole"), slices = pool.new_chain("slices")
  pool.append(edit whole, List.filled(10_000_000, u8('x')))
  for at in 0..whole.size by 2 {
    pool.join(edit slices, pool.slice(whole, at, at + 2, "slice"))
  }

  time("mark the slices", () => pool.mark_secret(slices, 0, slices.size))
  check(shown_as(pool, whole, "*") == 10_000_000 and shown_as(pool, slices, "*") == 10_000_000)
  pool.release(slices)
  pool.release(whole)
}

fn main() {
  mark_both()
  for call in Call.all { call_on_both(call) }
  release_both(65_536)
  release_both(131_072)
  mark_slices()
}
