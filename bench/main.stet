// Times the pool on small messages, on a chain of 1 GiB, and on the shapes that are hardest for it.

import wipechain { Chain, Pool }

const mebibyte = 1 << 20

// Prints how long `work` took for each of its units.
fn time(name: Str, units: Int, unit: Str, work: fn()) {
  start = Clock.monotonic()
  work()
  nanoseconds = (Clock.monotonic() - start).float_seconds() * 1e9 / F64(units)
  Console.print("{name.pad_end(52)}{nanoseconds.to_fixed(1).pad_start(10)} ns per {unit}")
}

// Builds a message of 256 bytes, keeps a slice of its middle a little longer, and releases both.
fn pass_message(edit pool: Pool, bytes: [u8], has_secret: Bool) {
  var message = pool.new_chain("message")
  pool.append(edit message, bytes[..112])
  if has_secret {
    pool.append_secret(edit message, bytes[112..144])
  } else {
    pool.append(edit message, bytes[112..144])
  }

  pool.append(edit message, bytes[144..])
  field = pool.slice(message, 120, 160, "field")
  pool.release(message)
  pool.release(field)
}

fn time_messages() {
  var pool = Pool.new()
  bytes = List.filled(256, u8('x'))
  count = 5_000_000
  for has_secret in [false, true] {
    name = if has_secret { "with a secret" } else { "all ordinary" }
    time("build, slice and release, {name}", count, "message", () => {
      for _ in 0..count { pass_message(edit pool, bytes, has_secret) }
    })
  }

  time("append, mark and release", count, "message", () => {
    for _ in 0..count {
      var message = pool.new_chain("message")
      pool.append(edit message, bytes)
      pool.mark_secret(message, 112, 144)
      pool.release(message)
    }
  })
}

fn time_vetting() {
  var pool = Pool.new(), chain = pool.new_chain("stream")
  bytes = List.filled(mebibyte, u8('x'))
  count = 5_000_000
  time("unvetted: append, mark, vet and release", count, "message", () => {
    for _ in 0..count {
      var message = pool.new_chain("message")
      pool.append_unvetted(edit message, bytes[..256])
      pool.mark_secret(message, 112, 144)
      pool.vet(message, 0, 256)
      pool.release(message)
    }
  })

  time("unvetted: receive one byte, asking for a chunk", count, "read", () => {
    for _ in 0..count { pool.receive_unvetted(edit chain, pool.chunk_size(), _ => 1) }
  })

  pool.truncate(edit chain, 0)
  for _ in 0..1024 { pool.append_unvetted(edit chain, bytes) }
  time("1 GiB, unvetted: compact", 1 << 20, "KiB", () => pool.compact(chain))
  time("1 GiB, unvetted: vet", 1 << 20, "KiB", () => pool.vet(chain, 0, chain.size))
  pool.release(chain)
}

fn filled_chain(edit pool: Pool, mebibytes: Int, is_secret: Bool) -> Chain {
  bytes = List.filled(mebibyte, u8('x'))
  var chain = pool.new_chain("large")
  for _ in 0..mebibytes {
    if is_secret { pool.append_secret(edit chain, bytes) } else { pool.append(edit chain, bytes) }
  }

  chain
}

fn time_large_chains() {
  var pool = Pool.new()
  pool.release(filled_chain(edit pool, 1024, is_secret: false))  // This warms the pool up.
  for is_secret in [false, true] {
    name = if is_secret { "1 GiB, secret" } else { "1 GiB, ordinary" }
    var chain = pool.new_chain("large")
    time("{name}: append", 1 << 20, "KiB", () => {
      pool.join(edit chain, filled_chain(edit pool, 1024, is_secret))
    })

    time("{name}: compact", 1 << 20, "KiB", () => pool.compact(chain))
    time("{name}: let go", 1 << 20, "KiB", () => pool.truncate(edit chain, 0))
    pool.release(chain)
  }

  var chain = filled_chain(edit pool, 1024, is_secret: false)
  time("1 GiB: mark 16 bytes of each KiB", 1 << 20, "mark", () => {
    for at in 0..chain.size by 1024 { pool.mark_secret(chain, at, at + 16) }
  })

  time("1 GiB: audit", 1 << 18, "view", () => { _ = pool.audit() })
  time("1 GiB: split into messages and release them", 1 << 20, "message", () => {
    for _ in 0..1 << 20 { pool.release(pool.split_front(edit chain, 1024, "message")) }
  })

  pool.release(chain)
}

fn time_hard_shapes() {
  var pool = Pool.new(), chain = filled_chain(edit pool, 8, is_secret: false)
  time("all ordinary: dump, with a checksum", chain.size, "byte", () => { _ = pool.dump(chain) })
  time("every other byte secret: mark", 4 * mebibyte, "mark", () => {
    for at in 0..chain.size by 2 { pool.mark_secret(chain, at, at + 1) }
  })

  time("every other byte secret: dump", chain.size, "byte", () => { _ = pool.dump(chain) })
  time("every other byte secret: drop two at a time", 4 * mebibyte, "drop", () => {
    for _ in 0..4 * mebibyte { pool.drop_front(edit chain, 2) }
  })

  pool.append(edit chain, List.filled(4096, u8('x')))
  var views = pool.new_chain("views")
  time("a million views of one chunk: slice and join", 1_000_000, "view", () => {
    for n in 0..1_000_000 {
      pool.join(edit views, pool.slice(chain, n % 4000, n % 4000 + 64, "view"))
    }
  })

  time("a million views of one chunk: mark it", 1, "mark", () => pool.mark_secret(chain, 0, 4096))
  time(
    "a million views of one chunk: mark them all",
    1_000_000,
    "view",
    () => pool.mark_secret(views, 0, views.size),
  )
  time(
    "a million views of one chunk: let go",
    1_000_000,
    "view",
    () => pool.truncate(edit views, 0),
  )
  pool.release(views)
  pool.release(chain)
}

// Two peers take turns to send a byte, in the largest chunks that README.md advises.
fn time_two_peers() {
  var pool = Pool.new(131_072), first = pool.new_chain("first"), second = pool.new_chain("second")
  for _ in 0..5_000_000 {
    pool.receive_unvetted(edit first, 4096, _ => 1)
    pool.receive_unvetted(edit second, 4096, _ => 1)
  }

  time("two peers: mark a byte at a time", 10_000, "mark", () => {
    for at in 0..10_000 { pool.mark_secret(first, at, at + 1) }
  })

  time(
    "two peers: mark all of one",
    first.size,
    "view",
    () => pool.mark_secret(first, 0, first.size),
  )
  time("two peers: drop a byte at a time", 10_000, "drop", () => {
    for _ in 0..10_000 { pool.drop_front(edit first, 1) }
  })

  time("two peers: let go of one", first.size, "view", () => pool.truncate(edit first, 0))
  time("two peers: compact the other", second.size, "view", () => pool.compact(second))
  pool.release(first)
  pool.release(second)
}

fn main() {
  time_messages()
  time_vetting()
  time_large_chains()
  time_hard_shapes()
  time_two_peers()
}
