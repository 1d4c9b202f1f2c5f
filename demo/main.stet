// A login request arrives in two reads, and is vetted once its password has been found. The
// password goes off to be checked, and the rest is kept for a log.

import wipechain { Chain, Pool }

// The first read stops partway through the password.
const packets: List<Text> = ["LOGIN ann:hun", "ter2;lang=en"]

const max_read_size = 16

data Malformed {}

// Stands in for a read that writes straight into the pool, as `Stdin.read_into` does.
fn read_packet(edit room: [u8], packet: Str) -> Int {
  room[..packet.size].copy_from(packet)
  packet.size
}

// In this protocol, the password runs from the first colon to the next semicolon.
fn find_password(pool: Pool, message: Chain) -> (Size, Size)? {
  colon = try pool.find(message, ':')
  (colon + 1, try pool.find(message, ';', from: colon))
}

fn handle_login(edit pool: Pool, edit message: Chain) {
  for packet in packets {
    pool.receive_unvetted(edit message, max_read_size, room => read_packet(edit room, packet))
  }

  show("The request, as it arrived", pool.dump(message))

  // A request that can't be read is never vetted, so all of it is wiped.
  (start, end) = find_password(pool, message) else fail Malformed {}

  // Mark first, or the password would be ordinary until you did.
  pool.mark_secret(message, start, end)
  pool.vet(message, 0, message.size)
  show("Its password is marked, and the rest is vetted", pool.dump(message))

  password = pool.slice(message, start, end, "password check")
  var log_line = pool.split_front(edit message, start, "log line")
  pool.drop_front(edit message, password.size)
  show("The password is cut out of the request, but one view still has it", "{pool.audit()}\n")

  pool.release(password)
  show("That view lets go, and the rest of the chunk is still in use", pool.dump_memory())

  rest = pool.split_front(edit message, message.size, "rest")
  pool.join(edit log_line, rest)
  pool.compact(log_line)
  show("What's left, joined and compacted", pool.dump(log_line))
  pool.release(log_line)
}

fn show(title: Str, details: Str) { Console.print("{title}:\n{details}") }

fn main() {
  var pool = Pool.new(chunk_size: 64)
  pool.with_chain("request", (edit lent, edit message) => handle_login(edit lent, edit message))
  Console.print("At the end: {pool.audit()}")
}
