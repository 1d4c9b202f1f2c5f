// Worked examples of each call, by topic. All the helpers come first.

import sim
import tasks

// Helpers that make chains

fn Pool.ordinary(edit self, label: Str, bytes: [u8]) -> Chain {
  var chain = @new_chain(label)
  @append(edit chain, bytes)
  chain
}

fn Pool.unvetted(edit self, label: Str, bytes: [u8]) -> Chain {
  var chain = @new_chain(label)
  @append_unvetted(edit chain, bytes)
  chain
}

// Returns a chain that holds "pw=hunter2;", with the password marked.
fn Pool.login(edit self) -> Chain {
  var chain = @new_chain("login")
  @append(edit chain, "pw=")
  @append_secret(edit chain, "hunter2")
  @append(edit chain, ";")
  chain
}

// Returns "r2;pw=hunter2", from a chain that has been trimmed at both ends and added to in front.
fn Pool.patchwork(edit self) -> Chain {
  var login = @login(), chain = @slice(login, 6, 11, "patchwork")
  @join(edit chain, login)
  @drop_front(edit chain, 2)
  @truncate(edit chain, 13)
  chain
}

// Helpers that look at a pool

fn Pool.text(self, chain: Chain) -> Text {
  var bytes = List<u8>()
  @expose(chain, 0, chain.size, part => bytes.extend(part))
  bytes.utf8_lossy()
}

// Returns all that the pool holds, with a dot for each zero and a bar between chunks.
fn Pool.memory(self) -> Text {
  whole = Span { start: 0, end: @arena.chunk_size }
  @arena.chunks.map(chunk => chunk.bytes_in(whole).replace([0], ".").utf8_lossy()).join("|")
}

// Returns the text column of a chain's dump.
fn Pool.shown(self, chain: Chain) -> Text {
  @dump(chain).lines()[1..].map(row => row[60..row.size - 1]).join("")
}

fn Pool.first_line(self, chain: Chain) -> Text { @dump(chain).lines()[0] }

// Returns the checksum in a chain's dump, if it has one.
fn Pool.checksum(self, chain: Chain) -> Text? {
  line = @first_line(chain)
  try line.cut_text(", crc32 ").1
}

fn Pool.views_of(self, chain: Chain) -> List<LiveView> {
  @audit().views.filter(view => view.chain == chain.number)
}

fn Pool.wiped(self) -> Int { @audit().wiped_bytes }

// Returns the first line of the audit.
fn Pool.totals(self) -> Text { "{@audit()}".lines()[0] }

// Helpers that stand in for a read

data Dropped {}

// Writes all of a text, and says that it wrote `kept` bytes.
fn write_then_keep(edit room: [u8], text: Str, kept: Int) -> Int {
  room[..text.size].copy_from(text)
  kept
}

fn write_then_fail(edit room: [u8], text: Str) -> Int {
  room[..text.size].copy_from(text)
  fail Dropped {}
}

// Helpers that report on a pool of their own

// Returns the dumps of a compacted chain that has an ordinary prefix and then protected bytes, and
// of its pool before and after it's released.
fn dumps_of(prefix: Str, protected: [u8], is_secret: Bool) -> Text {
  var pool = Pool.new(4), chain = pool.ordinary("request", prefix)
  if is_secret {
    pool.append_secret(edit chain, protected)
  } else {
    pool.append_unvetted(edit chain, protected)
  }

  pool.compact(chain)
  dumps = pool.dump(chain) + pool.dump_memory()
  pool.release(chain)
  dumps + pool.dump_memory()
}

fn checksum_of_ordinary(bytes: [u8]) -> Text? {
  var pool = Pool.new(64)
  chain = pool.ordinary("check", bytes)
  sum = pool.checksum(chain)
  pool.release(chain)
  sum
}

// Returns a dump and an audit of a pool whose one chain has this label and one view.
fn reports_with_label(label: Str) -> Text {
  var pool = Pool.new(), chain = pool.new_chain(label)
  pool.append_secret(edit chain, "x")
  reports = "{pool.dump(chain)}{pool.audit()}"
  pool.release(chain)
  reports
}

// Making pools and chains, and releasing them

test "a pool has chunks of 4,096 bytes unless it's given a size, which can't be 0" {
  sim.allow_panics(1)
  expect Pool.new().chunk_size() == 4096 and default_chunk_size == 4096
  size = each(0, 1)
  made = tasks.isolated(() => Int(Pool.new(size).chunk_size())) catch _ { -1 }
  expect made == if size == 0 { -1 } else { 1 }
}

test "a pool knows its own chains" {
  var ours = Pool.new(), theirs = Pool.new()
  chain = ours.new_chain("ours")
  expect ours.owns(chain) and not theirs.owns(chain)
  ours.release(chain)
}

test "a chain reads back what was appended, whatever the chunk size" {
  var pool = Pool.new(each(1, 2, 5, 11, 4096))
  login = pool.login()
  expect login.size == 11 and pool.text(login) == "pw=hunter2;"
  pool.release(login)
}

test "a release wipes the secret, and leaves the ordinary bytes" {
  var pool = Pool.new(4)
  login = pool.login()
  expect pool.memory() == "pw=h|unte|r2;."
  pool.release(login)
  expect pool.memory() == "pw=.|....|..;."
}

test "a release leaves another chain's secret in the same chunk" {
  var pool = Pool.new(24)
  first = pool.login()
  second = pool.login()
  pool.release(first)
  expect pool.memory() == "pw=.......;pw=hunter2;.."
  pool.release(second)
}

test "a steady turnover of chains needs no more memory" {
  var pool = Pool.new(4)
  for _ in 0..100 { pool.release(pool.login()) }
  expect pool.arena.chunks.size == 3 and pool.entries.size == 1
}

test "with_chain wipes its chain whether or not the work fails" {
  var pool = Pool.new(8)
  should_fail = each(false, true)
  size = pool.with_chain("work", (edit lent, edit chain) => {
    lent.append_secret(edit chain, "hunter2")
    if should_fail { fail Dropped {} }
    Int(chain.size)
  }) catch Dropped {} {
    -1
  }

  expect size == (if should_fail { -1 } else { 7 }) and pool.memory() == "........"
}

test "with_chain's work can return a chain, which keeps just its own bytes" {
  var pool = Pool.new(8)
  start = pool.with_chain("work", (edit lent, edit chain) => {
    lent.append_secret(edit chain, "hunter2")
    lent.slice(chain, 0, 3, "start")
  })

  expect pool.text(start) == "hun" and pool.memory() == "hun....." and pool.audit().chains == 1
  pool.release(start)
}

// Receiving

test "short reads fill a chunk with no gaps" {
  var pool = Pool.new(12), chain = pool.new_chain("input")
  expect pool.receive(edit chain, 8, room => write_then_keep(edit room, "pw=", 3)) == 3
  expect pool.receive_secret(edit chain, 8, room => write_then_keep(edit room, "abc", 3)) == 3
  expect pool.text(chain) == "pw=abc" and pool.memory() == "pw=abc......"
  pool.release(chain)
  expect pool.memory() == "pw=........."
}

test "what a secret read leaves past its count is wiped" {
  var pool = Pool.new(8), chain = pool.new_chain("input")
  kept = each(0..=7)
  written = pool.receive_secret(edit chain, 8, room => write_then_keep(edit room, "hunter2", kept))
  expect written == kept and pool.memory() == "hunter2"[..kept].pad_end(8, '.')
  pool.release(chain)
}

test "a secret read that fails halfway is wiped, and leaves the chain as it was" {
  var pool = Pool.new(16), login = pool.login()
  expect pool.receive_secret(
    edit login,
    5,
    room => write_then_fail(edit room, "1234"),
  ) fails Dropped {}
  expect pool.text(login) == "pw=hunter2;" and pool.memory() == "pw=hunter2;....."
  pool.release(login)
}

test "a failed read leaves its bytes if they're ordinary, and wipes them if they're secret" {
  var pool = Pool.new(8), chain = pool.new_chain("input")
  expect pool.receive(edit chain, 4, room => write_then_fail(edit room, "abcd")) fails Dropped {}
  expect chain.size == 0 and pool.wiped() == 0 and pool.dump_memory().contains("|abcd....|")
  expect pool.receive_secret(edit chain, 2, room => {
    write_then_fail(edit room, "xy")
  }) fails Dropped {}

  expect pool.wiped() == 2 and pool.dump_memory().contains("|..cd....|")
  pool.release(chain)
}

test "an unvetted read is lent the rest of its chunk, and what it doesn't keep is wiped" {
  var pool = Pool.new(16), chain = pool.new_chain("input"), lent = List<Int>()
  pool.receive_unvetted(edit chain, 100, room => {
    lent.push(room.size)
    write_then_keep(edit room, "0123456789abcdef", 10)
  })

  expect pool.memory() == "0123456789......" and pool.wiped() == 6
  expect pool.receive_unvetted(edit chain, 100, room => {
    lent.push(room.size)
    write_then_fail(edit room, "uvwxyz")
  }) fails Dropped {}

  expect chain.size == 10 and pool.memory() == "0123456789......" and pool.wiped() == 12
  pool.receive_unvetted(edit chain, 8, min_size: 8, room => {
    lent.push(room.size)
    write_then_keep(edit room, "datagram", 8)
  })

  expect lent == [16, 6, 8] and pool.memory() == "0123456789......|datagram........"
  expect pool.shown(chain) == "?".repeat(18)
  pool.release(chain)
}

// Exposing and finding

test "a range is exposed a view at a time" {
  var pool = Pool.new(4), parts = List<Text>()
  login = pool.login()
  pool.expose(login, 3, 10, part => parts.push(part.utf8_lossy()))
  expect parts == ["h", "unte", "r2"]
  pool.release(login)
}

test "expose shows nothing more once visit has failed" {
  var pool = Pool.new(4), visits = 0
  login = pool.login()
  pool.expose(login, 0, login.size, _ => {
    visits += 1
    fail Dropped {}
  }) catch Dropped {} {}

  expect visits == 1
  pool.release(login)
}

test "a byte is found in any view" {
  var pool = Pool.new(each(1, 4, 16))
  login = pool.login()
  expect pool.find(login, '=') == 2 and pool.find(login, ';', from: 10) == 10
  expect pool.find(login, '=', from: 3) is none and pool.find(login, ';', from: 11) is none
  pool.release(login)
}

test "each range of a patched chain is exposed, and searched, as plain text would be" {
  var pool = Pool.new(each(1, 3, 16))
  chain = pool.patchwork()
  text = "r2;pw=hunter2"
  for from in 0..=text.size {
    for to in from..=text.size {
      var bytes = List<u8>()
      pool.expose(chain, from, to, part => bytes.extend(part))
      expect bytes == text[from..to].bytes
    }

    for byte in "r2;pw=huntex".bytes {
      expect pool.find(chain, byte, from) == text[from..].bytes.find(byte).map(at => from + at)
    }
  }

  pool.release(chain)
}

// Slicing, splitting, joining, trimming and duplicating

test "a slice keeps just its own part of a secret alive" {
  var pool = Pool.new(4)
  login = pool.login()
  middle = pool.slice(login, 5, 9, "middle")
  pool.release(login)
  expect pool.text(middle) == "nter" and pool.memory() == "pw=.|.nte|r.;."
  pool.release(middle)
  expect pool.memory() == "pw=.|....|..;."
}

test "appending to a chain and to its slice doesn't mix them up" {
  var pool = Pool.new(), login = pool.login(), twin = pool.slice(login, 0, login.size, "twin")
  pool.append(edit twin, "twin")
  pool.append(edit login, "login")
  expect pool.text(twin) == "pw=hunter2;twin" and pool.text(login) == "pw=hunter2;login"
  pool.release(twin)
  pool.release(login)
}

test "a chain can be split anywhere, and joined again" {
  var pool = Pool.new(each(1, 4, 16)), rest = pool.login()
  at = each(0..=11)
  var front = pool.split_front(edit rest, at, "front")
  expect pool.text(front) == "pw=hunter2;"[..at] and pool.text(rest) == "pw=hunter2;"[at..]
  pool.join(edit front, rest)
  expect pool.text(front) == "pw=hunter2;"
  pool.release(front)
  expect pool.memory().replace("|", "").starts_with("pw=.......;")
}

test "each side of a split is wiped when it's released" {
  var pool = Pool.new(12), rest = pool.login()
  pool.release(pool.split_front(edit rest, 6, "front"))
  expect pool.memory() == "pw=...ter2;."
  pool.release(rest)
  expect pool.memory() == "pw=.......;."
}

test "a chain that holds a secret twice keeps it until both are gone" {
  var pool = Pool.new(12), login = pool.login()
  again = pool.slice(login, 3, 10, "again")
  pool.join(edit login, again)
  pool.drop_front(edit login, 11)
  expect pool.text(login) == "hunter2"
  pool.release(login)
  expect pool.memory() == "pw=.......;."
}

test "trimming either end wipes what it cuts off" {
  var pool = Pool.new(4), login = pool.login()
  pool.drop_front(edit login, 5)
  expect pool.memory() == "pw=.|.nte|r2;."
  pool.truncate(edit login, 2)
  expect pool.text(login) == "nt" and pool.memory() == "pw=.|.nt.|..;."
  pool.release(login)
}

test "a duplicate's secret is wiped too, and apart from the original" {
  var pool = Pool.new(20)
  login = pool.login()
  duplicate = pool.duplicate(login, 1, 6, "duplicate")
  expect pool.memory() == "pw=hunter2;w=hun...."
  pool.release(login)
  expect pool.memory() == "pw=.......;w=hun...."
  pool.release(duplicate)
  expect pool.memory() == "pw=.......;w=......."
}

test "an empty range makes a chain with no views, and calls on that change nothing" {
  var pool = Pool.new(8), chain = pool.new_chain("password")
  pool.append_secret(edit chain, "hunter2")
  sliced = pool.slice(chain, 3, 3, "slice")
  duplicate = pool.duplicate(chain, 7, 7, "duplicate")
  front = pool.split_front(edit chain, 0, "front")
  pool.compact(sliced)
  pool.mark_secret(sliced, 0, 0)
  pool.vet(sliced, 0, 0)
  expect pool.totals() == "4 chains, 1 view, 1 chunk, 0 bytes wiped"

  before = pool.audit()
  pool.join(edit chain, sliced)
  pool.join(edit chain, duplicate)
  pool.join(edit chain, front)
  expect pool.audit() == Audit { ..before, chains: 1 }
  pool.release(chain)
}

// Marking and vetting

test "a mark that's made through a slice holds in the chain that it came from" {
  var pool = Pool.new(8), message = pool.new_chain("message")
  pool.append(edit message, "pin=1234;")
  pin = pool.slice(message, 4, 8, "pin")
  pool.mark_secret(pin, 0, 4)
  pool.release(pin)
  expect pool.text(message) == "pin=1234;"
  pool.release(message)
  expect pool.memory() == "pin=....|;......."
}

test "a mark makes unvetted bytes secret, and each is wiped once" {
  var pool = Pool.new(8)
  chain = pool.unvetted("request", "abcdef")
  middle = pool.slice(chain, 1, 4, "middle")
  pool.mark_secret(chain, 2, 5)
  expect pool.shown(chain) == "??***?" and pool.shown(middle) == "?**"
  pool.release(chain)
  expect pool.memory() == ".bcd...." and pool.wiped() == 3
  pool.release(middle)
  expect pool.memory() == "........" and pool.wiped() == 6
}

test "vetting one request leaves the start of the next protected" {
  var pool = Pool.new(64), rest = pool.unvetted("request", "PING;LOGIN bob:swo")
  ping = pool.split_front(edit rest, 5, "ping")
  pool.vet(ping, 0, 5)
  expect pool.shown(ping) == "PING;" and pool.shown(rest) == "?".repeat(13)
  pool.release(ping)
  pool.release(rest)
  expect pool.wiped() == 13 and pool.memory() == "PING;".pad_end(64, '.')
}

test "vetting reaches a slice, and not an earlier copy" {
  var pool = Pool.new(64)
  chain = pool.unvetted("request", "abcdef")
  sliced = pool.slice(chain, 2, 6, "slice")
  duplicate = pool.duplicate(chain, 0, 6, "duplicate")
  pool.mark_secret(chain, 3, 4)
  pool.vet(chain, 0, 5)
  expect pool.shown(chain) == "abc*e?" and pool.shown(sliced) == "c*e?"
  expect pool.shown(duplicate) == "??????"

  audit = pool.audit()
  expect audit.secret_views() == audit.views
  expect "{audit}" == """
    3 chains, 3 views, 1 chunk, 0 bytes wiped
      chain 0 (request) 0..6 is chunk 0 0..6, 1 secret, 1 unvetted
      chain 1 (slice) 0..4 is chunk 0 2..6, 1 secret, 1 unvetted
      chain 2 (duplicate) 0..6 is chunk 0 6..12, 0 secret, 6 unvetted
    """

  pool.release(chain)
  expect pool.wiped() == 0
  pool.release(sliced)
  expect pool.wiped() == 2
  pool.release(duplicate)
  expect pool.wiped() == 8
}

test "a vetted byte can still be marked, and then lasts as long as its slice" {
  var pool = Pool.new(64)
  chain = pool.unvetted("request", "abcd")
  sliced = pool.slice(chain, 1, 3, "slice")
  pool.vet(chain, 0, 4)
  expect pool.shown(sliced) == "bc"
  pool.mark_secret(chain, 0, 4)
  pool.release(chain)
  expect pool.wiped() == 2 and pool.shown(sliced) == "**" and pool.text(sliced) == "bc"
  pool.release(sliced)
  expect pool.wiped() == 4
}

// Compacting

test "compacting gathers a chain into one view, and wipes where its secret was" {
  var pool = Pool.new(12), rest = pool.login(), parts = List<Text>()
  front = pool.split_front(edit rest, 6, "front")
  pool.join(edit rest, front)
  pool.compact(rest)
  pool.expose(rest, 0, rest.size, part => parts.push(part.utf8_lossy()))
  expect parts == ["ter2;pw=hun"] and pool.memory() == "pw=.......;.|ter2;pw=hun."
  pool.release(rest)
  expect pool.memory() == "pw=.......;.|....;pw=...."
}

test "compacting a long chain reuses its chunks as it goes" {
  var pool = Pool.new(4), chain = pool.new_chain("long")
  pool.append_secret(edit chain, "0123456789".repeat(40))
  pool.compact(chain)
  expect pool.text(chain) == "0123456789".repeat(40) and pool.arena.chunks.size == 101
  pool.release(chain)
}

test "a compaction keeps all three kinds, and vetting changes only the unvetted" {
  var pool = Pool.new(4), chain = pool.new_chain("mixed")
  pool.append(edit chain, "ab")
  pool.append_secret(edit chain, "cd")
  pool.append_unvetted(edit chain, "ef")
  pool.compact(chain)
  expect pool.shown(chain) == "ab**??" and pool.wiped() == 4
  pool.vet(chain, 3, 3)
  expect pool.shown(chain) == "ab**??" and pool.wiped() == 4
  for _ in 0..2 {
    pool.vet(chain, 0, 6)
    expect pool.shown(chain) == "ab**ef" and not "{pool.audit()}".contains("unvetted")
  }

  pool.mark_secret(chain, 4, 5)
  expect pool.shown(chain) == "ab***f" and pool.text(chain) == "abcdef"
  pool.release(chain)
  expect pool.wiped() == 7
}

test "a request can be compacted before its password is found" {
  var pool = Pool.new(64), request = pool.unvetted("request", "LOGIN ann:hun")
  pool.append_unvetted(edit request, "ter2;lang=en")
  expect pool.dump(request).count(" ??") == 25
  pool.compact(request)
  expect pool.wiped() == 25
  pool.mark_secret(request, 10, 17)
  pool.vet(request, 0, 25)
  expect pool.shown(request) == "LOGIN ann:*******;lang=en"
  pool.release(request)
  expect pool.wiped() == 32
  expect pool.memory() == (".".repeat(25) + "LOGIN ann:.......;lang=en").pad_end(64, '.')
}

test "a compaction copies ordinary bytes that are shared" {
  var pool = Pool.new(32)
  message = pool.ordinary("message", "ann:hunter2")
  password = pool.slice(message, 4, 11, "password")
  pool.compact(message)
  pool.mark_secret(password, 0, 7)
  expect pool.views_of(message).size == 1 and pool.shown(message) == "ann:hunter2"
  pool.release(message)
  pool.release(password)
}

test "a compaction copies unvetted bytes that are no longer shared" {
  var pool = Pool.new(32)
  message = pool.unvetted("request", "ann:hunter2")
  pool.release(pool.slice(message, 4, 11, "password"))
  pool.compact(message)
  expect pool.views_of(message).size == 1 and pool.wiped() == 11
  pool.release(message)
}

test "a mark on a slice reaches a message that has been compacted" {
  var pool = Pool.new(32)
  message = pool.unvetted("request", "ann:hunter2")
  password = pool.slice(message, 4, 11, "password")
  pool.compact(message)
  expect pool.views_of(message).size == 2
  expect pool.text(message) == "ann:hunter2" and pool.wiped() == 4
  pool.mark_secret(password, 0, 7)
  pool.vet(message, 0, 11)
  expect pool.shown(message) == "ann:*******"
  pool.release(message)
  pool.release(password)
  expect pool.wiped() == 11 and pool.memory().trim_chars(".") == "ann:"
}

test "vetting a compacted chain still reaches its slice" {
  var pool = Pool.new(12)
  chain = pool.unvetted("request", "abcd")
  sliced = pool.slice(chain, 1, 3, "slice")
  pool.compact(chain)
  pool.vet(chain, 0, 4)
  expect pool.shown(chain) == "abcd" and pool.shown(sliced) == "bc"
  pool.release(sliced)
  pool.release(chain)
  expect pool.memory() == ".bc.ad......"
}

test "a compacted slice still marks its message, and can then be compacted fully" {
  var pool = Pool.new(8)
  message = pool.unvetted("request", "ann:hunter2")
  password = pool.slice(message, 4, 11, "password")
  pool.compact(password)
  expect pool.views_of(password).size == 2 and pool.wiped() == 0 and pool.audit().chunks == 2
  pool.mark_secret(password, 0, 7)
  pool.vet(message, 0, 11)
  expect pool.shown(message) == "ann:*******"
  pool.compact(password)
  expect pool.views_of(password).map(view => view.secret_bytes) == [7]
  pool.release(message)
  pool.release(password)
}

test "a chain that holds unvetted bytes twice still shares them after a compaction" {
  var pool = Pool.new(32), chain = pool.unvetted("request", "abcd")
  again = pool.slice(chain, 0, 2, "again")
  pool.join(edit chain, again)
  pool.compact(chain)
  expect pool.text(chain) == "abcdab" and pool.wiped() == 2
  pool.mark_secret(chain, 4, 6)
  pool.vet(chain, 0, 6)
  expect pool.shown(chain) == "**cd**"
  pool.release(chain)
}

test "a compaction of shared bytes of each kind leaves just the unvetted ones in place" {
  var pool = Pool.new(32), message = pool.ordinary("message", "ab")
  pool.append_secret(edit message, "cd")
  pool.append_unvetted(edit message, "ef")
  sliced = pool.slice(message, 0, 6, "slice")
  pool.compact(message)
  expect pool.views_of(message).map(view => "{view}") == [
    "chain 0 (message) 0..4 is chunk 0 6..10, 2 secret",
    "chain 0 (message) 4..6 is chunk 0 4..6, 0 secret, 2 unvetted",
  ]

  expect pool.wiped() == 0
  pool.mark_secret(sliced, 0, 6)
  expect pool.shown(message) == "ab****"
  pool.release(sliced)
  expect pool.wiped() == 4
  pool.release(message)
}

test "a compaction doesn't merge the views that stay, and takes no chunk for them" {
  var pool = Pool.new(4), rest = pool.unvetted("request", "abcd")
  sliced = pool.slice(rest, 0, 4, "slice")
  var chain = pool.split_front(edit rest, 2, "front")
  pool.join(edit chain, rest)
  pool.compact(chain)
  expect pool.views_of(chain).size == 2 and pool.audit().chunks == 1 and pool.wiped() == 0
  pool.release(sliced)
  pool.compact(chain)
  expect pool.views_of(chain).size == 1 and pool.audit().chunks == 2 and pool.wiped() == 4
  pool.release(chain)
}

test "shared bytes of a crowded chunk stay through a compaction, until they're marked" {
  var pool = Pool.new(1000), first = pool.new_chain("first"), second = pool.new_chain("second")
  for _ in 0..500 {
    pool.append_unvetted(edit first, "a")
    pool.append_unvetted(edit second, "b")
  }

  pool.release(second)
  sliced = pool.slice(first, 0, 500, "slice")
  expect pool.totals() == "2 chains, 1,000 views, 1 chunk, 500 bytes wiped"
  pool.compact(first)
  expect pool.totals() == "2 chains, 1,000 views, 1 chunk, 500 bytes wiped"
  pool.mark_secret(sliced, 0, 500)
  pool.compact(first)
  expect pool.totals() == "2 chains, 501 views, 2 chunks, 500 bytes wiped"
  pool.release(sliced)
  expect pool.wiped() == 1000
  pool.release(first)
  expect pool.wiped() == 1500
}

// Dumps

test "a chain's dump masks its secret, whatever the chunk size" {
  var pool = Pool.new(each(1, 5, 64)), login = pool.login()
  pool.append(edit login, "user=ann\n")
  expect pool.dump(login) == """
    chain 0 (login), 20 bytes
    00000000  70 77 3d ** ** ** ** ** ** ** 3b 75 73 65 72 3d  |pw=*******;user=|
    00000010  61 6e 6e 0a                                      |ann.|

    """

  pool.release(login)
}

test "a dump of the memory masks a live secret, and shows zeros for a wiped one" {
  var pool = Pool.new(8), login = pool.login()
  pool.drop_front(edit login, 6)
  expect pool.dump_memory() == """
    chunk 0
    00000000  70 77 3d 00 00 00 ** **                          |pw=...**|
    chunk 1
    00000000  ** ** 3b 00 00 00 00 00                          |**;.....|

    """

  pool.release(login)
}

test "an unvetted byte can be read and found, and both dumps mask it" {
  var pool = Pool.new(8), chain = pool.unvetted("request", "ab")
  pool.append(edit chain, "c")
  pool.append_secret(edit chain, "d")
  expect pool.text(chain) == "abcd" and pool.find(chain, 'b') == 1
  expect pool.dump(chain) + pool.dump_memory() == """
    chain 0 (request), 4 bytes
    00000000  ?? ?? 63 **                                      |??c*|
    chunk 0
    00000000  ?? ?? 63 ** 00 00 00 00                          |??c*....|

    """

  pool.release(chain)
  expect pool.memory() == "..c....." and pool.wiped() == 3
}

test "a dump's hex tells a mask from an ordinary byte that looks like one" {
  var pool = Pool.new(), chain = pool.ordinary("signs", "*?")
  expect pool.dump(chain) == """
    chain 0 (signs), 2 bytes, crc32 98d4f3ea
    00000000  2a 3f                                            |*?|

    """

  pool.mark_secret(chain, 0, 1)
  pool.append_unvetted(edit chain, "x")
  expect pool.dump(chain) == """
    chain 0 (signs), 3 bytes
    00000000  ** 3f ??                                         |*??|

    """

  pool.release(chain)
}

test "dumps are the same for any two secrets of one size" (password: List<u8>) {
  other = List.filled(password.size, u8('x'))
  expect dumps_of("pw=", password, is_secret: true) == dumps_of("pw=", other, is_secret: true)
}

test "dumps are the same for any two unvetted requests of one size" (request: List<u8>) {
  other = List.filled(request.size, u8('x'))
  expect dumps_of("", request, is_secret: false) == dumps_of("", other, is_secret: false)
}

// Checksums

test "a chain's dump has a checksum at the end of its first line" {
  var pool = Pool.new(64), chain = pool.new_chain("check")
  expect pool.dump(chain) == "chain 0 (check), 0 bytes, crc32 00000000\n"
  pool.append(edit chain, "a")
  expect pool.first_line(chain) == "chain 0 (check), 1 byte, crc32 e8b7be43"
  pool.release(chain)
}

test "a checksum tells two chains apart, and leaves the rows as they were" {
  var pool = Pool.new(64)
  chain = pool.ordinary("check", "123456789")
  other = pool.ordinary("other", "123456788")
  expect pool.dump(chain) == """
    chain 0 (check), 9 bytes, crc32 cbf43926
    00000000  31 32 33 34 35 36 37 38 39                       |123456789|

    """

  expect pool.checksum(other) == "bcf309b0"
  pool.release(other)
  pool.release(chain)
}

test "a checksum doesn't depend on a chain's views, and only its own dump has it" {
  var pool = Pool.new(4), chain = pool.ordinary("check", "12345")
  pool.append(edit chain, "6789")
  expect pool.audit().views.size == 3 and pool.checksum(chain) == "cbf43926"
  duplicate = pool.duplicate(chain, 0, 9, "duplicate")
  pool.compact(chain)
  expect pool.checksum(duplicate) == "cbf43926" and pool.checksum(chain) == "cbf43926"
  expect not "{pool.dump_memory()}{pool.audit()}".contains("crc32")
  pool.release(duplicate)
  pool.release(chain)
}

test "a checksum follows the bytes through a slice, a split and a join" {
  var pool = Pool.new(64), rest = pool.ordinary("check", "123456789")
  sliced = pool.slice(rest, 2, 5, "slice")
  expect pool.checksum(sliced) == "34f5b50f"
  front = pool.split_front(edit rest, 4, "front")
  expect pool.checksum(front) == "9be3e0a3" and pool.checksum(rest) == "131da070"
  pool.join(edit rest, front)
  expect pool.text(rest) == "567891234" and pool.checksum(rest) == "5276309d"
  expect pool.checksum(sliced) == "34f5b50f"
  pool.release(sliced)
  pool.release(rest)
}

test "a checksum keeps its leading zeros, and covers bytes of any value" {
  expect checksum_of_ordinary("PING 378") == "000c1f1d"
  expect checksum_of_ordinary([0, 0, 0, 0]) == "2144df1c"
  expect checksum_of_ordinary(List.filled_by(256, at => u8(at))) == "29058c73"
}

test "a large chain has a checksum, and its dump changes nothing" {
  var pool = Pool.new(4096)
  chain = pool.ordinary("big", "a".repeat(1_000_000))
  (audit, memory) = (pool.audit(), pool.dump_memory())
  expect pool.first_line(chain) == "chain 0 (big), 1,000,000 bytes, crc32 dc25bfbc"
  expect pool.audit() == audit and pool.dump_memory() == memory
  pool.release(chain)
}

test "one secret byte hides the checksum of just the chains that hold it" {
  var pool = Pool.new(each(1, 4, 64)), chain = pool.ordinary("check", "123456789")
  sliced = pool.slice(chain, 2, 5, "slice")
  at = each(0..9)
  pool.mark_secret(chain, at, at + 1)
  expect pool.first_line(chain) == "chain 0 (check), 9 bytes"
  expect if 2 <= at < 5 {
    pool.checksum(sliced) is none
  } else {
    pool.checksum(sliced) == "34f5b50f"
  }

  pool.release(sliced)
  pool.release(chain)
}

test "a request has a checksum once all of it is vetted" {
  var pool = Pool.new(each(1, 4, 64))
  chain = pool.unvetted("request", "123456789")
  pool.vet(chain, 0, 8)
  expect pool.first_line(chain) == "chain 0 (request), 9 bytes"
  pool.vet(chain, 8, 9)
  expect pool.first_line(chain) == "chain 0 (request), 9 bytes, crc32 cbf43926"
  pool.release(chain)
}

// Audits and labels

test "an audit names the chain that keeps a secret alive" {
  var pool = Pool.new(8), login = pool.login()
  cached = pool.slice(login, 6, 11, "cached")
  pool.truncate(edit login, 2)
  audit = pool.audit()
  expect audit.secret_views().map(view => view.label) == ["cached", "cached"]
  expect "{audit}" == """
    2 chains, 3 views, 2 chunks, 3 bytes wiped
      chain 0 (login) 0..2 is chunk 0 0..2, 0 secret
      chain 1 (cached) 0..2 is chunk 0 6..8, 2 secret
      chain 1 (cached) 2..5 is chunk 1 0..3, 2 secret
    """

  pool.release(cached)
  pool.release(login)
  expect pool.audit() == Audit { views: [], chains: 0, chunks: 2, wiped_bytes: 7 }
}

test "an audit counts unvetted bytes apart, and only names them where there are some" {
  var pool = Pool.new(3), chain = pool.unvetted("request", "abcdefghi")
  pool.append(edit chain, "j")
  pool.mark_secret(chain, 5, 9)
  audit = pool.audit()
  expect audit.secret_views().map(view => view.offset) == [0, 3, 6]
  expect "{audit}" == """
    1 chain, 4 views, 4 chunks, 0 bytes wiped
      chain 0 (request) 0..3 is chunk 0 0..3, 0 secret, 3 unvetted
      chain 0 (request) 3..6 is chunk 1 0..3, 1 secret, 2 unvetted
      chain 0 (request) 6..9 is chunk 2 0..3, 3 secret
      chain 0 (request) 9..10 is chunk 3 0..1, 0 secret
    """

  pool.release(chain)
}

test "an audit lists chains by their numbers, which are used again" {
  var pool = Pool.new(8)
  first = pool.new_chain("first")
  second = pool.ordinary("second", "b")
  pool.release(first)
  third = pool.ordinary("third", "c")
  expect pool.audit().views.map(view => "{view}") == [
    "chain 0 (third) 0..1 is chunk 0 1..2, 0 secret",
    "chain 1 (second) 0..1 is chunk 0 0..1, 0 secret",
  ]

  pool.release(second)
  pool.release(third)
}

test "a LiveView can be built with no count of unvetted bytes" {
  view = LiveView {
    chain: 0,
    label: "a",
    offset: 0,
    size: 2,
    secret_bytes: 1,
    chunk: 0,
    chunk_offset: 0,
  }

  expect "{view}" == "chain 0 (a) 0..2 is chunk 0 0..2, 1 secret"
}

test "a label can't forge a line of an audit" {
  reports = reports_with_label("ann) 0..1 is chunk 0 0..1, 0 secret\n  chain 9 (zoë")
  expect reports.ends_with(
    `(ann) 0..1 is chunk 0 0..1, 0 secret\u{a}  chain 9 (zoë) 0..1 is chunk 0 0..1, 1 secret`
  )
}

test "no label adds a line to a report, or controls a terminal" (label: Text) {
  controls = reports_with_label(label).chars.filter(c => c.is_unsafe_to_print())
  expect controls == ['\n', '\n', '\n']
}
