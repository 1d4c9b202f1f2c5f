// A login request arrives, its password goes off to be checked, and the rest is kept for a log.

import wipechain { Chain, Pool }

const request = "LOGIN ann:hunter2;lang=en"

// This is half a chunk. A read that's lent a whole one takes a new chunk, however little arrives.
const max_request_size = 32

data Malformed {}

// Stands in for a read from a socket.
fn read_request(edit room: [u8]) -> Int {
  room[..request.size].copy_from(request)
  request.size
}

// In this protocol, the password runs from the first colon to the next semicolon.
fn find_password(pool: Pool, message: Chain) -> (Size, Size)? {
  colon = try pool.find(message, ':')
  (colon + 1, try pool.find(message, ';', from: colon))
}

fn handle_login(edit pool: Pool, edit message: Chain) {
  pool.receive(edit message, max_request_size, room => read_request(edit room))
  (start, end) = find_password(pool, message) else {
    // The password could be anywhere in a request that can't be read.
    pool.mark_secret(message, 0, message.size)
    fail Malformed {}
  }

  // Mark a secret as soon as you know where it is, and before anything copies it.
  pool.mark_secret(message, start, end)
  show("The request, with its password marked", pool.dump(message))

  password = pool.slice(message, start, end, "password check")
  var log_line = pool.split_front(edit message, start, "log line")
  pool.drop_front(edit message, password.size)
  show("The password is cut out of the request, but one view still has it", "{pool.audit()}\n")

  pool.release(password)
  show("That view lets go, and the rest of the chunk is still in use", pool.dump_memory())

  rest = pool.split_front(edit message, message.size, "rest")
  pool.join(edit log_line, rest)
  pool.compact(log_line)
  show("What's left, joined and compacted", pool.dump(log_line))
  pool.release(log_line)
}

fn show(title: Str, details: Str) { Console.print("{title}:\n{details}") }

fn main() {
  var pool = Pool.new(chunk_size: 2 * max_request_size)
  pool.with_chain("request", (edit lent, edit message) => handle_login(edit lent, edit message))
  Console.print("At the end: {pool.audit()}")
}
