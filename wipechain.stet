// Pooled buffer chains that know which of their bytes are *protected*, and set each of those to
// zero as soon as no chain holds it. A byte is protected if it's secret, or if it's unvetted, which
// means that nobody has yet said whether it's secret.
//
// Ranges run from `from` up to, but not including, `to`. A range that's outside its chain is the
// caller's mistake and panics, so compare a length from outside with `chain.size` first.

pub module

part src/proofs/chains

import ./src/arena { Arena, Extent }
import ./src/audit
import ./src/chunk { Chunk }
import ./src/hexdump
import ./src/places { Byte, Place, bytes_of, cells_of, checksum_of, places_between, places_from }
import ./src/rope { Rope }
import ./src/span { Span }

pub type Audit = audit.Audit
pub type LiveView = audit.LiveView

// The size of a chunk in bytes, in a pool that isn't given one.
pub const default_chunk_size = 4096

// A sequence of bytes in a Pool. It can't be copied or dropped, so code that forgets to release a
// chain, or uses one afterward, doesn't compile.
pub unique type Chain { pool_id: Int, number: Size, pub readonly size: Size } must finish

// What the pool keeps for each chain. It's here and not in the Chain, so that an audit can see it.
type Entry { label: Text, rope: Rope, is_live: Bool = false }

// Owns the memory of its chains, and reuses it.
pub unique type Pool {
  // In another pool, a chain's number would name someone else's bytes, so each call checks this.
  id: Int,
  arena: Arena,
  entries: List<Entry> = [],
  vacant: List<Size> = [],
}
  // The chunks count exactly the chains' views, and each of those is in just one chain.
  claim every extent: Extent {
    @entries.sum(entry => entry.rope.count(extent)) == @arena.count(extent)
  }

  // No call leaves any wiping for later.
  claim @arena.is_settled()

  // A released chain holds nothing, and only such a chain's number is handed out again.
  claim every entry in @entries { entry.is_live or entry.rope.places().is_empty() }
  claim are_vacant(@entries, @vacant)
  claim @entries.count(entry => entry.is_live) + @vacant.size == @entries.size

  // A byte that a chain still holds keeps its value and its kind. A compaction may reuse the places
  // that it has let go of, so its own claims say this of each chain's bytes.
  claim every pub method except [compact, mark_secret, vet, with_chain] {
    every place: Place {
      if (old self).is_held(place) and @is_held(place) { @byte(place) == (old self).byte(place) }
    }
  }

  // No call lets a dump show a secret that a chain still holds.
  claim every pub method except [compact, with_chain] {
    every place: Place {
      if (old self).byte(place).kind == :secret and @is_held(place) { @byte(place).kind == :secret }
    }
  }

  // Only vetting lets a dump show an unvetted byte that a chain still holds.
  claim every pub method except [compact, vet, with_chain] {
    every place: Place {
      if (old self).byte(place).kind == :unvetted and @is_held(place) {
        @byte(place).kind != :ordinary
      }
    }
  }

  // After a call, a byte that no chain holds is zero if it was protected, and otherwise is as it
  // was. A receive also lends bytes that it may not keep, and `with_chain` only makes other calls.
  claim every pub method except [receive, receive_secret, receive_unvetted, with_chain] {
    every place: Place {
      @is_held(place) or @byte(place) == (old self).byte(place).let_go()
    }
  }

// Returns a pool that takes its memory in chunks of this many bytes, as it needs them. Calls on a
// chunk that holds many small messages get slower as it gets larger, so keep it to 128 KiB or less.
pub fn Pool.new(chunk_size: Size = default_chunk_size) -> Pool uses Random {
  require chunk_size > 0

  Pool { id: Random.below(Int.max_value()), arena: Arena.new(chunk_size) }
}

// Returns how many bytes each of the pool's chunks holds.
pub fn Pool.chunk_size(self) -> Size { @arena.chunk_size }

// Whether a chain came from this pool. Every other call panics if it's given one that didn't.
pub fn Pool.owns(self, chain: Chain) -> Bool {
  chain.pool_id == @id and @entries.get(chain.number) is some(entry) and entry.is_live
}

// Returns an empty chain. The label names it in dumps and audits, so keep secrets out of it.
pub fn Pool.new_chain(edit self, label: Str) -> Chain {
  claim @is_new(old self, result) and result.size == 0
  claim @arena.has_same_bytes(old @arena)
  claim @has_changed_only(old self, [result.number])

  number = @vacant.pop() else { add_entry(edit @entries) }
  @entries[number].label.add(label)
  @entries[number].is_live = true
  Chain { pool_id: @id, number, size: 0 }
}

// Ends a chain, and wipes each of its protected bytes that no other chain holds.
pub fn Pool.release(edit self, take chain: Chain) {
  require @owns(chain)
  claim not @owns(chain) and @places(chain).is_empty()
  claim @has_changed_only(old self, [chain.number])

  Chain { number, .. } = take chain
  @entries[number].rope.clear(edit @arena)
  @entries[number].label.clear()
  @entries[number].is_live = false
  @vacant.push(number)
}

// Calls `work` with a new chain, and releases it afterward, even if `work` fails.
pub fn Pool.with_chain<T: Any, E>(
  edit self,
  label: Str,
  work: fn(edit Pool, edit Chain) -> T fails E,
) -> T fails E {
  var chain = @new_chain(label)
  answer = work(edit self, edit chain) catch e {
    @release(chain)
    fail e
  }

  @release(chain)
  answer
}

// Adds ordinary bytes to the end of a chain.
pub fn Pool.append(edit self, edit chain: Chain, bytes: [u8]) {
  require @owns(chain)
  claim @bytes(chain) == (old self).bytes(chain) + bytes_of(bytes, :ordinary)
  claim @has_grown(old self, chain, old chain, bytes.size)
  claim @has_changed_only(old self, [chain.number])

  @entries[chain.number].rope.append(edit @arena, bytes, :ordinary)
  chain.size += bytes.size
}

// Adds secret bytes to the end of a chain. The pool can't wipe the caller's own copy.
pub fn Pool.append_secret(edit self, edit chain: Chain, bytes: [u8]) {
  require @owns(chain)
  claim @bytes(chain) == (old self).bytes(chain) + bytes_of(bytes, :secret)
  claim @has_grown(old self, chain, old chain, bytes.size)
  claim @has_changed_only(old self, [chain.number])

  @entries[chain.number].rope.append(edit @arena, bytes, :secret)
  chain.size += bytes.size
}

// Adds bytes that may hold a secret that hasn't been found yet. They're masked and wiped as secret
// ones are, until they're vetted. The pool can't wipe the caller's own copy.
pub fn Pool.append_unvetted(edit self, edit chain: Chain, bytes: [u8]) {
  require @owns(chain)
  claim @bytes(chain) == (old self).bytes(chain) + bytes_of(bytes, :unvetted)
  claim @has_grown(old self, chain, old chain, bytes.size)
  claim @has_changed_only(old self, [chain.number])

  @entries[chain.number].rope.append(edit @arena, bytes, :unvetted)
  chain.size += bytes.size
}

// Lends `max_size` bytes at the end of a chain for `fill` to write. It returns how many it wrote,
// and the chain grows by that many. If it fails, the chain is left as it was. The bytes that it's
// lent may still hold the ordinary bytes of earlier messages.
//
// Those bytes are all in one chunk, so a chunk that has less room is left part empty. Keep
// `max_size` to half a chunk, or a peer that sends a byte at a time can cost a chunk for each.
// `receive_unvetted` has the same cost, but for its `min_size`.
pub fn Pool.receive<E>(
  edit self,
  edit chain: Chain,
  max_size: Size,
  fill: fn(edit [u8]) -> Int fails E,
) -> ignorable Size fails E {
  require @owns(chain), 0 < max_size <= @chunk_size()
  claim @has_grown(old self, chain, old chain, if succeeds { result } else { 0 })
  claim @has_lent(old self, chain, max_size, if succeeds { result } else { 0 })
  claim every byte in @bytes(chain)[(old self).places(chain).size..] { byte.kind == :ordinary }
  claim @has_changed_only(old self, [chain.number])

  written = @entries[chain.number].rope.receive(edit @arena, max_size, max_size, :ordinary, fill)
  chain.size += written
  written
}

// Like `receive`, for secret bytes. The lent bytes that the chain doesn't keep are wiped, even if
// `fill` fails.
//
// In a native build, a `fill` that reads straight into them, as `Stdin.read_into` does, leaves no
// copy outside the pool. A socket only reads into a list, which the pool can't wipe, so see "What
// it can't wipe" in README.md. In other builds, the engine may keep copies of whatever is read.
pub fn Pool.receive_secret<E>(
  edit self,
  edit chain: Chain,
  max_size: Size,
  fill: fn(edit [u8]) -> Int fails E,
) -> ignorable Size fails E {
  require @owns(chain), 0 < max_size <= @chunk_size()
  claim @has_grown(old self, chain, old chain, if succeeds { result } else { 0 })
  claim @has_lent(old self, chain, max_size, if succeeds { result } else { 0 })
  claim every byte in @bytes(chain)[(old self).places(chain).size..] { byte.kind == :secret }
  claim @has_changed_only(old self, [chain.number])

  // Nothing that `fill` wrote is left outside the chain.
  claim every place: Place {
    @is_held(place) or @byte(place) == (old self).byte(place) or @byte(place).value == 0
  }

  written = @entries[chain.number].rope.receive(edit @arena, max_size, max_size, :secret, fill)
  chain.size += written
  written
}

// Like `receive_secret`, for unvetted bytes, but it lends all the room that's left in the chunk
// being filled, up to `max_size`. It moves to another chunk only if less than `min_size` is left,
// so a stream's short reads share chunks. For a datagram, give the same number for both.
//
// Keep `min_size` to half a chunk, or each short datagram can cost a chunk. UDP's largest size of
// 65,507 does that with chunks of 64 KiB, so use 128 KiB, the most that `Pool.new` advises.
pub fn Pool.receive_unvetted<E>(
  edit self,
  edit chain: Chain,
  max_size: Size,
  min_size: Size = 1,
  fill: fn(edit [u8]) -> Int fails E,
) -> ignorable Size fails E {
  require @owns(chain), 0 < min_size <= max_size, min_size <= @chunk_size()
  claim @has_grown(old self, chain, old chain, if succeeds { result } else { 0 })
  claim @has_lent(old self, chain, max_size, if succeeds { result } else { 0 })
  claim every byte in @bytes(chain)[(old self).places(chain).size..] { byte.kind == :unvetted }
  claim @has_changed_only(old self, [chain.number])

  // Nothing that `fill` wrote is left outside the chain.
  claim every place: Place {
    @is_held(place) or @byte(place) == (old self).byte(place) or @byte(place).value == 0
  }

  written = @entries[chain.number].rope.receive(edit @arena, min_size, max_size, :unvetted, fill)
  chain.size += written
  written
}

// Marks a range as secret, whatever kind its bytes were. The mark is on the bytes, so it holds in
// every chain that shares them. It doesn't reach a copy that has already been made.
pub fn Pool.mark_secret(edit self, chain: Chain, from: Size, to: Size) {
  require @owns(chain), from <= to <= chain.size
  claim @arena.has_marked(old @arena, @places(chain)[from..to])
  claim identical(@entries, old @entries)

  prove @entries[chain.number].rope.is_in(@arena)
  @entries[chain.number].rope.apply(edit @arena, :mark, Span { start: from, end: to })
}

// Makes a range's unvetted bytes ordinary, in every chain that shares them, so dumps show them and
// they're no longer wiped. Its secret bytes stay secret, so mark those first. It doesn't reach a
// copy that has already been made.
pub fn Pool.vet(edit self, chain: Chain, from: Size, to: Size) {
  require @owns(chain), from <= to <= chain.size
  claim @arena.has_vetted(old @arena, @places(chain)[from..to])
  claim identical(@entries, old @entries)

  prove @entries[chain.number].rope.is_in(@arena)
  @entries[chain.number].rope.apply(edit @arena, :vet, Span { start: from, end: to })
}

// Returns a new chain that shares a range of this one. No bytes are copied, and either chain can
// outlive the other.
pub fn Pool.slice(edit self, chain: Chain, from: Size, to: Size, label: Str) -> Chain {
  require @owns(chain), from <= to <= chain.size
  claim @is_new(old self, result) and @places(result) == (old self).places(chain)[from..to]
  claim @arena.has_same_bytes(old @arena)
  claim @has_changed_only(old self, [result.number])

  var sliced = @new_chain(label)
  proof chains_are_sound(self)
  range = Span { start: from, end: to }
  @entries[sliced.number].rope = @entries[chain.number].rope.slice(edit @arena, range)
  sliced.size = to - from
  sliced
}

// Returns a new chain with its own copy of a range, in as few views as the chunk size allows. The
// copy of a byte has the same kind.
pub fn Pool.duplicate(edit self, chain: Chain, from: Size, to: Size, label: Str) -> Chain {
  require @owns(chain), from <= to <= chain.size
  claim @is_new(old self, result) and @bytes(result) == (old self).bytes(chain)[from..to]
  claim every place in @places(result) { not (old self).is_held(place) }
  claim @has_changed_only(old self, [result.number])

  var duplicate = @new_chain(label)
  proof chains_are_sound(self)
  range = Span { start: from, end: to }
  @entries[duplicate.number].rope = @entries[chain.number].rope.duplicate(edit @arena, range)
  duplicate.size = to - from
  duplicate
}

// Gathers a chain's bytes into new views, apart from the unvetted ones that another view also
// covers, in any chain. Those stay where they are, so that a later mark still reaches both. If none
// stays, the chain ends up in as few views as the chunk size allows, so mark a slice first to
// compact it fully.
//
// Each byte keeps its kind, and the protected originals are wiped unless another chain holds them.
// Ordinary bytes aren't wiped, so mark a secret among them before you compact it.
pub fn Pool.compact(edit self, chain: Chain) {
  require @owns(chain)
  claim @owns(chain) and @bytes(chain) == (old self).bytes(chain)
  claim @has_changed_only(old self, [chain.number])

  // A mark or a vetting still goes between an unvetted byte and every other that was the same one.
  claim every at in 0..(old self).places(chain).size {
    every other: Position {
      if (old self).bytes(chain)[at].kind == :unvetted {
        @are_same_byte(Position { number: chain.number, at }, other)
          == (old self).are_same_byte(Position { number: chain.number, at }, other)
      }
    }
  }

  @entries[chain.number].rope.compact(edit @arena)
  proof others_are_spared(old self, chain.number, @arena)
  prove every one: Position {
    every other: Position {
      (if one != other and @are_same_byte(one, other) { @view_count_at(one) > 1 })
        and if one != other and (old self).are_same_byte(one, other) {
          (old self).view_count_at(one) > 1
        }
    }
  } by {
    same_byte_is_shared(self, one, other)
    same_byte_is_shared(old self, one, other)
  }
}

// Moves a chain's first bytes to a new chain, and returns that. No bytes are copied.
pub fn Pool.split_front(edit self, edit chain: Chain, size: Size, label: Str) -> Chain {
  require @owns(chain), size <= chain.size
  claim @is_new(old self, result) and @places(result) == (old self).places(chain)[..size]
  claim @is_resized(chain, old chain, old chain.size - size)
    and @places(chain) == (old self).places(chain)[size..]
  claim @arena.has_same_bytes(old @arena)
  claim @has_changed_only(old self, [chain.number, result.number])

  var front = @new_chain(label)
  proof chains_are_sound(self)
  @entries.edit_two(front.number, chain.number, (target, source) => {
    source.rope.split_front(edit @arena, size, edit target.rope)
  })

  front.size = size
  chain.size -= size
  front
}

// Moves all of `tail` to the end of a chain. No bytes are copied.
pub fn Pool.join(edit self, edit chain: Chain, take tail: Chain) {
  require @owns(chain), @owns(tail)
  claim @places(chain) == (old self).places(chain) + (old self).places(tail)
  claim @is_resized(chain, old chain, old chain.size + tail.size) and not @owns(tail)
  claim @arena.has_same_bytes(old @arena)
  claim @has_changed_only(old self, [chain.number, tail.number])

  @entries.edit_two(chain.number, tail.number, (target, source) => {
    target.rope.join(edit source.rope)
  })

  chain.size += tail.size

  // The tail is now empty, so releasing it wipes nothing.
  spec joined = self
  @release(tail)
  prove every number: Size { @places_of(number) == joined.places_of(number) }
  prove every place: Place {
    if joined.is_held(place) { @is_held(place) }
  }
}

// Removes a chain's first bytes, and wipes the protected ones that no other view covers.
pub fn Pool.drop_front(edit self, edit chain: Chain, size: Size) {
  require @owns(chain), size <= chain.size
  claim @places(chain) == (old self).places(chain)[size..]
  claim @is_resized(chain, old chain, old chain.size - size)
  claim @has_changed_only(old self, [chain.number])

  prove @entries[chain.number].rope.is_in(@arena) by { chains_are_sound(self) }
  @entries[chain.number].rope.drop_front(edit @arena, size)
  chain.size -= size
}

// Keeps only a chain's first bytes. Of the rest, it wipes the protected ones that no other view
// covers.
pub fn Pool.truncate(edit self, edit chain: Chain, size: Size) {
  require @owns(chain), size <= chain.size
  claim @places(chain) == (old self).places(chain)[..size]
  claim @is_resized(chain, old chain, size)
  claim @has_changed_only(old self, [chain.number])

  prove @entries[chain.number].rope.is_in(@arena)
  @entries[chain.number].rope.truncate(edit @arena, size)
  chain.size = size
}

// Lends a range's bytes to `visit`, secrets included, a view at a time and with no copy. It stops
// if `visit` fails. A copy that `visit` makes is outside the pool, and won't be masked or wiped.
pub fn Pool.expose<E>(self, chain: Chain, from: Size, to: Size, visit: fn([u8]) fails E) fails E {
  require @owns(chain), from <= to <= chain.size

  @entries[chain.number].rope.each_part(@arena, Span { start: from, end: to }, (view, part) => {
    visit(@arena.chunks[view.chunk].bytes_in(part))
  })
}

// Returns the offset of the first such byte at or after `from`. With this, a secret can be found
// and marked where it arrived. Its time depends on the bytes, so don't check a password with it.
pub fn Pool.find(self, chain: Chain, byte: u8, from: Size = 0) -> Size? {
  require @owns(chain), from <= chain.size

  @entries[chain.number].rope.find(@arena, byte, Span { start: from, end: chain.size })
}

// Returns a chain as rows of hex and ASCII, with `**` and `*` in place of each secret byte, and
// `??` and `?` in place of each unvetted one. The first line ends with the chain's CRC-32, unless
// it holds such a byte, which a checksum could give away.
pub fn Pool.dump(self, chain: Chain) -> Text {
  require @owns(chain)
  claim before hexdump.add_rows(_, cells) { cells == cells_of(@bytes(chain)) }
  claim before hexdump.add_checksum(_, sum) { sum == checksum_of(@bytes(chain)) }

  // Whatever a checksum is, it's made without the value of a protected byte.
  claim before hexdump.checksum(cells) { cells == cells_of(@bytes(chain)) }
  claim never uses Chunk.bytes_in

  entry = @entries[chain.number]
  label = audit.printable(entry.label)
  var out = "chain {chain.number} ({label}), {chain.size.with_noun("byte", "bytes")}"
  masked = entry.rope.masked(@arena)
  hexdump.add_checksum(edit out, hexdump.checksum(masked))
  out.push('\n')
  hexdump.add_rows(edit out, masked)
  out
}

// Returns all of the pool's memory in the same form, including the bytes that no view covers. Those
// are zeros where a protected byte was, and otherwise the ordinary bytes of earlier messages.
pub fn Pool.dump_memory(self) -> Text {
  claim before hexdump.add_rows(_, cells) {
    any index in 0..@arena.chunks.size {
      cells == cells_of(@arena.bytes_at(places_between(index, 0, @arena.chunk_size)))
    }
  }

  claim never uses Chunk.bytes_in

  var out = ""
  for index in 0..@arena.chunks.size {
    out.add("chunk {index}\n")
    hexdump.add_rows(edit out, @arena.masked(index, Span { start: 0, end: @chunk_size() }))
  }

  out
}

// Lists every surviving view, with its chain and how many secret and unvetted bytes it holds.
pub fn Pool.audit(self) -> Audit {
  claim audit.holdings_in(result.views) == @holdings_before(@entries.size)
  claim result.chains == @entries.count(entry => entry.is_live)
  claim never uses Chunk.bytes_in

  proof chains_are_sound(self)
  var views = List<LiveView>()
  for number, entry in @entries {
    entry.rope.list_views(@arena, number, entry.label, edit views)
  }

  Audit {
    views,
    chains: @entries.size - @vacant.size,
    chunks: @arena.chunks.size,
    wiped_bytes: @arena.chunks.sum(chunk => chunk.wiped),
  }
}

fn add_entry(edit entries: List<Entry>) -> Size {
  entries.push(Entry { label: "", rope: Rope.new() })
  entries.size - 1
}

// The claims above are written in terms of these definitions, which are never compiled.

spec fn Pool.byte(self, place: Place) -> Byte { @arena.byte(place) }

// Whether any chain can read a place. Only such a place can be protected.
spec fn Pool.is_held(self, place: Place) -> Bool {
  claim result == @arena.is_covered(place) by {
    chains_are_sound(self)
    covered_is_held(self, place)
  }

  claim result or @byte(place).kind == :ordinary by { covered_is_held(self, place) }

  any entry in @entries { entry.rope.places().has(place) }
}

// Where each of a chain's bytes is, in order.
spec fn Pool.places(self, chain: Chain) -> [Place] { @places_of(chain.number) }

spec fn Pool.places_of(self, number: Size) -> [Place] {
  claim @arena.covers(result) by { chains_are_sound(self) }

  if number < @entries.size { @entries[number].rope.places() } else { [] }
}

// A chain's bytes, with their kinds.
spec fn Pool.bytes(self, chain: Chain) -> [Byte] { @arena.bytes_at(@places(chain)) }

// An offset in the chain with a number.
spec data Position { number: Size, at: Int }

// Whether a mark or a vetting at one position reaches another.
spec fn Pool.are_same_byte(self, one: Position, other: Position) -> Bool {
  @places_of(one.number).get(one.at) is some(place)
    and @places_of(other.number).get(other.at) == place
}

spec fn Pool.view_count_at(self, position: Position) -> Int {
  if @places_of(position.number).get(position.at) is some(place) {
    @arena.view_count(place)
  } else {
    0
  }
}

spec fn Pool.is_live(self, number: Size) -> Bool {
  number < @entries.size and @entries[number].is_live
}

// The views of the chains before a number, in order.
spec fn Pool.holdings_before(self, number: Int) -> [audit.Holding] {
  if not 0 < number <= @entries.size { return [] }
  @holdings_before(number - 1) + @entries[number - 1].rope.holdings(number - 1)
}

// Every other chain is as it was, with the same bytes and kinds in the same places.
spec fn Pool.has_changed_only(self, before: Pool, numbers: [Size]) -> Bool {
  every number: Size {
    numbers.has(number)
      or (@is_live(number) == before.is_live(number)
        and @places_of(number) == before.places_of(number)
        and every place in before.places_of(number) { @byte(place) == before.byte(place) })
  }
}

// A chain has a number that no other had, and knows its own size.
spec fn Pool.is_new(self, before: Pool, chain: Chain) -> Bool {
  @owns(chain) and not before.is_live(chain.number) and chain.size == @places(chain).size
}

// It's still the same chain of this pool, and says that it has this size.
spec fn Pool.is_resized(self, chain: Chain, was: Chain, size: Int) -> Bool {
  @owns(chain) and chain.number == was.number and chain.size == size
}

// A chain has its old places, and then `size` more that no chain held.
spec fn Pool.has_grown(self, before: Pool, chain: Chain, was: Chain, size: Int) -> Bool {
  kept = before.places(chain)
  @is_resized(chain, was, was.size + size)
    and @places(chain).size == kept.size + size
    and kept.is_prefix_of(@places(chain))
    and every place in @places(chain)[kept.size..] { not before.is_held(place) }
}

// No byte has changed outside one run of `max_size` places, and a chain has gained the first of
// those. So the bytes that arrived have no copy elsewhere, which a later mark would miss.
spec fn Pool.has_lent(self, before: Pool, chain: Chain, max_size: Int, kept: Int) -> Bool {
  kept <= max_size and any start: Place {
    @arena.has_only_written(before.arena, start, max_size)
      and @places(chain) == before.places(chain) + places_from(start, kept)
  }
}

// The listed chains have been released, and none is listed twice.
spec fn are_vacant(entries: [Entry], vacant: [Size]) -> Bool {
  (every number in vacant { number < entries.size and not entries[number].is_live })
    and every j in 0..vacant.size {
      every i in 0..j { vacant[i] != vacant[j] }
    }
}
