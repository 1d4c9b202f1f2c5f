// Prints how many chunks of each size it takes to keep 20,000 short datagrams.

import wipechain { Pool }

const largest_datagram = 65_507

fn main() {
  for chunk_size in [65_536, 131_072] {
    var pool = Pool.new(chunk_size), chain = pool.new_chain("datagrams")
    for _ in 0..20_000 {
      pool.receive_unvetted(edit chain, largest_datagram, min_size: largest_datagram, _ => 40)
    }

    Console.print("{pool.audit().chunks} of {chunk_size}")
    pool.release(chain)
  }
}
