// Times each call that walks a chain, on every mix of the ways that two chains can be interleaved.
// Each mix has a few hundred thousand bytes and views, in chunks of 128 KiB. So a call whose time
// is in proportion to those takes a few hundredths of a second, and one that walks a chunk for each
// view takes several seconds.

import random
import wipechain { Chain, Pool }
import ./timing { Call, time }

const chunk_size = 131_072
const size = 2 * chunk_size
const limit = 1s

type Kind = ordinary | unvetted | secret

// The first chain has a view of every other byte. This is what the second has.
type Partner = the_other_bytes | every_byte | every_byte_many_times

// The order of the first chain's views, and of the second's if it has the other bytes.
type Order = forward | backward | shuffled

data Mix { kind: Kind, partner: Partner, order: Order }

fn joined(edit pool: Pool, take parts: List<Chain>, order: Order) -> Chain {
  var rng = random.new(1), chain = pool.new_chain("joined")
  match order {
    :forward => {}
    :backward => parts.reverse()
    :shuffled => for at in 0..parts.size { parts.swap(at, rng.below(at + 1)) }
  }

  for part in take parts { pool.join(edit chain, part) }
  chain
}

fn interleaved(edit pool: Pool, mix: Mix) -> List<Chain> {
  var whole = pool.new_chain("whole"), firsts = List<Chain>(), seconds = List<Chain>()
  bytes = List.filled(size, u8('x'))
  match mix.kind {
    :ordinary => pool.append(edit whole, bytes)
    :unvetted => pool.append_unvetted(edit whole, bytes)
    :secret => pool.append_secret(edit whole, bytes)
  }

  if mix.partner == :every_byte_many_times {
    for _ in 0..20_000 { seconds.push(pool.slice(whole, 0, size, "again")) }
  }

  for at in 0..size by 2 {
    if mix.partner == :the_other_bytes {
      firsts.push(pool.split_front(edit whole, 1, "first"))
      seconds.push(pool.split_front(edit whole, 1, "second"))
    } else {
      firsts.push(pool.slice(whole, at, at + 1, "first"))
    }
  }

  seconds.push(whole)
  [joined(edit pool, firsts, mix.order), joined(edit pool, seconds, mix.order)]
}

fn time_on_both(mix: Mix, call: Call, is_second_first: Bool) {
  var pool = Pool.new(chunk_size), chains = interleaved(edit pool, mix)
  if is_second_first { chains.reverse() }
  for edit chain in chains { time(edit pool, edit chain, call, "{mix}", limit) }
  for chain in take chains { pool.release(chain) }
}

// This would write 5 GB, and so has to take longer.
fn copies_every_view(mix: Mix, call: Call) -> Bool {
  call == :compact and mix.partner == :every_byte_many_times and mix.kind != :unvetted
}

fn main() {
  for kind in Kind.all {
    for partner in Partner.all {
      for order in Order.all {
        mix = Mix { kind, partner, order }
        for call in Call.all.filter(call => not copies_every_view(mix, call)) {
          for is_second_first in [false, true] { time_on_both(mix, call, is_second_first) }
        }
      }
    }
  }
}
