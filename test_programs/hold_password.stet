// Takes a password from standard input through every operation, first as secret bytes and then as
// unvetted ones. It stops at each stage until it's sent a byte, so that test/memory.py can search
// its memory.

import wipechain { Pool }
import ./stages { password_size, pause, read_password }

const chunk_size = 512

fn use_password(edit pool: Pool, is_secret: Bool) {
  var message = pool.new_chain("message")
  pool.append(edit message, "password=")
  if is_secret {
    pool.receive_secret(edit message, password_size, room => read_password(edit room))
  } else {
    pool.receive_unvetted(edit message, password_size, room => read_password(edit room))
  }

  // This makes the pool's own lists grow and move while the password is in it.
  for _ in 0..500 {
    duplicate = pool.duplicate(message, 0, 9 + password_size, "duplicate")
    pool.join(edit message, duplicate)
  }

  pool.compact(message)
  _ = pool.dump(message) + pool.dump_memory()
  last = pool.slice(message, message.size - password_size, message.size, "last")
  pool.release(message)
  pause("one view")
  pool.release(last)
}

// The pool is freed straight after the wipe, which could let a compiler drop the wipe as unused.
fn use_own_pool(is_secret: Bool) {
  var pool = Pool.new(chunk_size)
  use_password(edit pool, is_secret)
}

fn main() {
  for is_secret in [true, false] {
    var pool = Pool.new(chunk_size)
    use_password(edit pool, is_secret)
    pause("released")
    use_own_pool(is_secret)
    pause("freed")
  }
}
