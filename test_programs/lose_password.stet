// Loses a chain that holds a password to a panic, and carries on. test/memory.py builds it with and
// without the next line, to show that this is what wipes the password.

must wipe memory

import tasks
import wipechain { Pool }
import /test_programs/stages { password_size, pause, read_password }

fn lose_password(chunk_size: Size, panics_in_fill: Bool) {
  var pool = Pool.new(chunk_size), message = pool.new_chain("message")
  pool.append(edit message, "password=")
  pool.receive_secret(edit message, password_size, room => {
    size = read_password(edit room)
    pause("held")
    if panics_in_fill { panic("a bug during a call on the pool") }
    size
  })

  if not panics_in_fill { panic("a bug between calls on the pool") }
  pool.release(message)
}

fn main() {
  // An allocator may free small and large blocks in different ways.
  for chunk_size in [128, 4096, 1 << 20] {
    for panics_in_fill in [false, true] {
      tasks.isolated(() => lose_password(chunk_size, panics_in_fill)) catch _ { pause("lost") }
    }
  }
}
