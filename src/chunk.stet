// One block of the pool's memory, with its views and its bytes' kinds. This is the only module
// that holds message bytes, and it offers no way to write under a view or to copy a byte without
// its kind.

part crowding

import ./byte_set { ByteSet }
import ./kind { Action, Cell, Kind }
import ./places { Byte }
import ./protected { ProtectedBytes }
import ./span { Span }
import ./view_counts { ViewCounts, covering }

// Names one of a chunk's views.
pub type Slot = Size

// An idle chunk keeps the room for up to this many views, so that reusing it for a small message
// doesn't allocate. If it kept more, its next user would hold on to that for as long as it lived.
const max_spare_slots = 64

// The chunk is unique because a copy would hold secrets that nothing wipes. For the same reason,
// `bytes` never changes size: a list that grows leaves its old contents in freed memory.
pub unique type Chunk {
  bytes: List<u8>,
  // Bytes are handed out from the front, and none again until the chunk has no views, apart from
  // those that a receive lent and didn't keep. So a new write never lands under a view.
  used: Size = 0,
  // A view is never empty, and a vacant slot holds an empty span.
  views: List<Span> = [],
  vacant: List<Slot> = [],
  // The views that are waiting to be counted in or out. crowding.stet says when they do, and why.
  arriving: List<Span> = [],
  leaving: List<Span> = [],
  secret: ProtectedBytes,
  unvetted: ProtectedBytes,
  // How many bytes have been wiped since the chunk was made.
  pub readonly wiped: Int = 0,
}
  claim @used <= @bytes.size and every view in @views { view.end <= @used }
  claim every view in @arriving { view.end <= @used }
  claim every view in @leaving { view.end <= @used }
  claim are_vacant(@views, @vacant)
  claim @views.count(view => view.start < view.end) + @vacant.size == @views.size

  // Once the chunk is settled, a protected byte's count is the number of its views, so a byte with
  // no view is ordinary. Until then, the count is behind by the views that are waiting.
  claim every at: Int {
    @secret.count(at) == 0 or @secret.count(at) == counted(@views, @arriving, @leaving, at)
  }
  claim every at: Int {
    @unvetted.count(at) == 0 or @unvetted.count(at) == counted(@views, @arriving, @leaving, at)
  }

  // A byte has one kind, so it's never counted as wiped twice.
  claim every at: Int { @secret.count(at) == 0 or @unvetted.count(at) == 0 }

  claim every pub method {
    @bytes.size == old @bytes.size and every at in 0..@bytes.size {
      // A protected byte that loses its last view is zero.
      (if (old self).is_protected(at) and not @is_covered(at) { @bytes[at] == 0 })
        // A byte that can still be read is unchanged, and a secret one stays secret.
        and (if (old self).is_covered(at) and @is_covered(at) { @bytes[at] == (old @bytes)[at] })
        and (if (old self).kind(at) == :secret and @is_covered(at) { @kind(at) == :secret })
    }
  }

  // Unless it adds bytes, a call changes nothing but the protected ones that it uncovers. So
  // ordinary bytes aren't wiped, and wiped ones stay zero.
  claim every pub method except [append, append_from, append_own, receive] {
    every at in 0..@bytes.size {
      @bytes[at] == (old @bytes)[at] or ((old self).is_protected(at) and not @is_covered(at))
    }
  }

  // Unless it adds, marks or vets bytes, a call changes no byte's kind while it has a view.
  claim every pub method except [append, append_from, append_own, receive, apply, apply_all] {
    every at: Int {
      @kind(at) == if @is_covered(at) { (old self).kind(at) } else { :ordinary }
    }
  }

pub spec fn Chunk.kind(self, at: Int) -> Kind {
  claim result == :ordinary or 0 <= at < @bytes.size

  if @secret.count(at) > 0 {
    :secret
  } else if @unvetted.count(at) > 0 {
    :unvetted
  } else {
    :ordinary
  }
}

// Whether a byte has to be masked, and wiped when its last view goes.
pub spec fn Chunk.is_protected(self, at: Int) -> Bool { @kind(at) != :ordinary }

pub spec fn Chunk.view_count(self, at: Int) -> Int { covering(@views, at) }

// Whether a byte has a view, or had one that has gone and is still waiting to be counted out. Until
// that's done, the byte keeps its value and its kind.
pub spec fn Chunk.is_covered(self, at: Int) -> Bool {
  covering(@views, at) + covering(@leaving, at) > 0
}

// Whether a compaction has to leave a byte where it is.
pub spec fn Chunk.is_pinned(self, at: Int) -> Bool {
  @kind(at) == :unvetted and @view_count(at) > 1
}

pub spec fn Chunk.byte(self, at: Int) -> Byte {
  Byte { value: if 0 <= at < @bytes.size { @bytes[at] } else { 0 }, kind: @kind(at) }
}

// Where the next byte will go.
pub spec fn Chunk.next_at(self) -> Int { @used }

// The bytes that a slot's view covers, or none if it has no view.
pub spec fn Chunk.view(self, slot: Int) -> Span? {
  if 0 <= slot < @views.size and @views[slot].start < @views[slot].end {
    @views[slot]
  } else {
    none
  }
}

// The slot of a view that covers a byte, if there's one.
pub spec fn Chunk.slot_over(self, at: Int) -> Slot {
  claim if @view_count(at) > 0 { @view(result) is some(span) and span.start <= at < span.end }

  @views.find_where(view => view.start <= at < view.end) else 0
}

pub fn Chunk.new(size: Size) -> Chunk {
  Chunk {
    bytes: List.filled(size, 0),
    secret: ProtectedBytes.new(),
    unvetted: ProtectedBytes.new(),
  }
}

pub fn Chunk.room(self) -> Size { @bytes.size - @used }

pub fn Chunk.is_idle(self) -> Bool { @views.is_empty() }

// Whether no view is waiting to be counted.
pub fn Chunk.is_settled(self) -> Bool { @arriving.is_empty() and @leaving.is_empty() }

pub fn Chunk.span(self, slot: Slot) -> Span { @views[slot] }

pub fn Chunk.bytes_in(self, span: Span) -> [u8] {
  from self

  @bytes[span.start..span.end]
}

pub fn Chunk.secret_bytes(self, span: Span) -> Size { @secret.size_within(span) }

pub fn Chunk.unvetted_bytes(self, span: Span) -> Size { @unvetted.size_within(span) }

pub fn Chunk.has_pinned(self, span: Span) -> Bool {
  require @is_settled()
  claim result or every at in span.start..span.end { not @is_pinned(at) }

  @unvetted.has_shared(span)
}

pub fn Chunk.pinned(self) -> ByteSet {
  require @is_settled()
  claim every at: Int { result.has(at) == @is_pinned(at) }

  @unvetted.shared()
}

// Returns a cell for each byte of a span. Dumps are made from this, so they never have a protected
// byte to leak.
pub fn Chunk.masked(self, span: Span) -> List<Cell> {
  require span.end <= @bytes.size
  claim result.size == span.size()
  claim every i in 0..span.size() { result[i] == @byte(span.start + i).cell() }

  // The masks go in first. A value that was copied and then masked could stay in freed memory.
  var cells = List.filled(span.size(), Cell.ordinary(0))
  @secret.mask(span, :secret, edit cells)
  @unvetted.mask(span, :unvetted, edit cells)
  for i, byte in @bytes[span.start..span.end] {
    if cells[i] is :ordinary(_) { cells[i] = :ordinary(byte) }
  }

  cells
}

// Adds bytes, and returns the view that covers them. Here and in the next three methods, that's
// `last` if it ends just where they go, and otherwise a new view.
pub fn Chunk.append(edit self, last: Slot?, bytes: [u8], kind: Kind) -> Slot {
  require 0 < bytes.size <= @room()
  claim @has_added(old self, bytes.size) and @has_grown(old self, last, result, bytes.size)
  claim every at in old @used..@used { @bytes[at] == bytes[at - old @used] and @kind(at) == kind }

  start = @used
  slot = @reserve_alike(last, bytes.size, kind)
  @bytes[start..@used].copy_from(bytes)
  slot
}

// Adds a copy of a span of another chunk. Each byte keeps its kind.
pub fn Chunk.append_from(edit self, last: Slot?, source: Chunk, span: Span) -> Slot {
  require 0 < span.size() <= @room(), span.end <= source.used
  claim @has_added(old self, span.size()) and @is_copy(old @used, source, span)
  claim @has_grown(old self, last, result, span.size())

  start = @used
  slot = @reserve(last, span.size())
  @secret.push_copy(start, source.secret, span)
  @unvetted.push_copy(start, source.unvetted, span)
  @bytes[start..@used].copy_from(source.bytes_in(span))
  slot
}

// The same, for a span of this chunk.
pub fn Chunk.append_own(edit self, last: Slot?, span: Span) -> Slot {
  require 0 < span.size() <= @room(), span.end <= @used
  claim @has_added(old self, span.size()) and @is_copy(old @used, old self, span)
  claim @has_grown(old self, last, result, span.size())

  start = @used
  slot = @reserve(last, span.size())
  @secret.push_own(start, span)
  @unvetted.push_own(start, span)
  @bytes.copy_items(span.start, start, span.size())
  slot
}

// Lends `max_size` bytes for `fill` to write, and keeps as many as it says that it wrote. Returns
// their view and that count, unless it's zero. A view covers all the lent bytes while `fill` runs,
// so whatever it leaves in the rest is wiped like any other protected byte.
pub fn Chunk.receive<E>(
  edit self,
  last: Slot?,
  max_size: Size,
  kind: Kind,
  fill: fn(edit [u8]) -> Int fails E,
) -> (Slot, Size)? fails E {
  require 0 < max_size <= @room(), @is_settled()

  // Nothing changes outside the bytes that are lent.
  claim every at in 0..@bytes.size {
    old @used <= at < old @used + max_size
      or (@bytes[at] == (old @bytes)[at] and @is_covered(at) == (old self).is_covered(at))
  }

  // Unless they're ordinary, the lent bytes are each either kept and protected, or wiped.
  claim if kind != :ordinary {
    every at in old @used..old @used + max_size { @is_protected(at) or @bytes[at] == 0 }
  }

  // The bytes that are kept go in the view that's returned, and are of the kind that was asked for.
  // No other byte gains or loses a view, or changes its kind.
  claim if succeeds and result is some((slot, kept)) {
    0 < kept <= max_size
      and @has_grown(old self, last, slot, kept)
      and @has_kept(old self, kept, kind)
  } else {
    @has_kept(old self, 0, kind) and every slot: Int { @view(slot) == (old self).view(slot) }
  }

  start = @used
  slot = @reserve_alike(last, max_size, kind)
  written = fill(edit @bytes[start..start + max_size]) catch e {
    @give_back(slot, start)
    fail e
  }

  if not 0 <= written <= max_size {
    @give_back(slot, start)
    panic("fill returned a count that's outside the bytes it was lent")
  }

  @give_back(slot, start + written)
  if written == 0 { none } else { (slot, written) }
}

// Adds a view of a part of another.
pub fn Chunk.share(edit self, slot: Slot, part: Span) -> Slot {
  require @views[slot].contains(part), part.size() > 0
  claim (old self).view(result) is none and @has_set_view(old self, result, part)
  claim every at: Int {
    covering(@views, at) == covering(old @views, at) + Int(part.has(at))
  }

  @secret.cover(part)
  @unvetted.cover(part)
  add_view(edit @views, edit @vacant, part)
}

// Ends a view at a position, and returns a new view of the rest of it.
pub fn Chunk.split(edit self, slot: Slot, cut: Size) -> Slot {
  require @views[slot].start < cut < @views[slot].end
  claim every at: Int { covering(@views, at) == covering(old @views, at) }
  claim (old self).view(result) is none
    and @view(result) == Span { ..(old @views)[slot], start: cut }
  claim @view(slot) == Span { ..(old @views)[slot], end: cut }
  claim every other: Int {
    other == slot or other == result or @view(other) == (old self).view(other)
  }

  view = @views[slot]
  @views[slot] = Span { start: view.start, end: cut }
  add_view(edit @views, edit @vacant, Span { start: cut, end: view.end })
}

// Shrinks a view to a part of itself, and wipes the protected bytes that this leaves uncovered.
pub fn Chunk.narrow(edit self, slot: Slot, kept: Span) {
  require @views[slot].contains(kept), kept.size() > 0, @is_settled()
  claim @views == (old @views).with_item_at(slot, kept) and @used == old @used
  claim @has_set_view(old self, slot, kept)

  view = @views[slot]
  (front, back) = (Span { ..view, end: kept.start }, Span { ..view, start: kept.end })
  @wiped += @secret.uncover(front, edit @bytes) + @unvetted.uncover(front, edit @bytes)
  @wiped += @secret.uncover(back, edit @bytes) + @unvetted.uncover(back, edit @bytes)
  @views[slot] = kept
}

// Removes a view, and wipes the protected bytes that this leaves uncovered.
pub inline fn Chunk.release(edit self, slot: Slot) {
  require @views[slot].size() > 0, @is_settled()
  claim @has_set_view(old self, slot, none)
  claim every at: Int {
    covering(@views, at) == covering(old @views, at) - Int((old @views)[slot].has(at))
  }

  claim @is_idle()
    or (@views == (old @views).with_item_at(slot, Span { start: 0, end: 0 }) and @used == old @used)

  @wiped += @secret.uncover(@views[slot], edit @bytes)
  @wiped += @unvetted.uncover(@views[slot], edit @bytes)
  @views[slot] = Span { start: 0, end: 0 }
  @vacant.push(slot)
  if @vacant.size == @views.size {
    empty(edit @views, max_spare_slots)
    empty(edit @vacant, max_spare_slots)
    @used = 0
  }
}

// Marks or vets some bytes, for every view of them. Either way, they're no longer unvetted.
pub fn Chunk.apply(edit self, action: Action, part: Span) {
  require @is_settled()
  claim @views == old @views
  claim every at: Int { @has_applied(old self, action, at, part.has(at)) }

  if action == :mark { @secret.add(part, @views) }
  @unvetted.remove(part)
}

// Covers the next unused bytes with a view, and returns it. They're still ordinary.
fn Chunk.reserve(edit self, last: Slot?, size: Size) -> Slot {
  proved require 0 < size <= @room()
  claim @has_reserved(old self, size, result) and @has_grown(old self, last, result, size)
  claim every at in old @used..@used { covering(@views, at) == 1 }
  claim every at: Int { at < old @used or not @is_protected(at) }

  added = Span { start: @used, end: @used + size }
  prove every at: Int { at < @used or covering(@views, at) == 0 }
  @used = added.end
  if last is some(slot) and @views[slot].start < @views[slot].end == added.start {
    @views[slot].end = added.end
    return slot
  }

  add_view(edit @views, edit @vacant, added)
}

// Like `reserve`, for bytes that are all of one kind. So a byte is protected before it arrives.
inline fn Chunk.reserve_alike(edit self, last: Slot?, size: Size, kind: Kind) -> Slot {
  proved require 0 < size <= @room()
  claim @has_reserved(old self, size, result) and @has_grown(old self, last, result, size)
  claim every at in old @used..@used { @kind(at) == kind }

  added = Span { start: @used, end: @used + size }
  slot = @reserve(last, size)
  match kind {
    :ordinary => {}
    :unvetted => @unvetted.push(added)
    :secret => @secret.push(added)
  }

  slot
}

// Undoes the last `reserve` from a position on, so that those bytes can be handed out again.
inline fn Chunk.give_back(edit self, slot: Slot, from: Size) {
  proved require @is_last_view(slot, from) and from <= @used
  claim @bytes.size == old @bytes.size
  claim if (old @views)[slot].start < from {
    @has_set_view(old self, slot, Span { ..(old @views)[slot], end: from })
  } else {
    @has_set_view(old self, slot, none)
  }

  claim every at in 0..@bytes.size {
    if at < from {
      @bytes[at] == (old @bytes)[at]
        and @is_covered(at) == (old self).is_covered(at)
        and @kind(at) == (old self).kind(at)
    } else {
      not @is_covered(at)
        and @bytes[at] == if (old self).is_protected(at) { 0 } else { (old @bytes)[at] }
    }
  }

  start = @views[slot].start
  if start < from { @narrow(slot, Span { start, end: from }) } else { @release(slot) }

  // A chunk that has lost its last view has already started over.
  if not @is_idle() { @used = from }
}

// Empties a list, and gives its room back if it had more than this many items.
inline fn empty<T: Plain>(edit items: List<T>, max_spare: Size) {
  if items.size > max_spare { items = [] } else { items.clear() }
}

fn add_view(edit views: List<Span>, edit vacant: List<Slot>, span: Span) -> Slot {
  proved require are_vacant(views, vacant) and span.size() > 0
  claim are_vacant(views, vacant) and result < views.size and views[result] == span
  claim every slot in 0..views.size {
    slot == result or (slot < (old views).size and views[slot] == (old views)[slot])
  }

  claim every at: Int {
    covering(views, at) == covering(old views, at) + Int(span.has(at))
  }

  claim views.count(view => view.start < view.end)
    == (old views).count(view => view.start < view.end) + 1
  claim views.size - vacant.size == (old views).size - (old vacant).size + 1

  if vacant.pop() is some(slot) {
    views[slot] = span
    return slot
  }

  views.push(span)
  views.size - 1
}

// The claims above are written in terms of these definitions, which are never compiled.

// How many views of a byte have been counted.
spec fn counted(views: [Span], arriving: [Span], leaving: [Span], at: Int) -> Int {
  covering(views, at) - covering(arriving, at) + covering(leaving, at)
}

// The listed slots are empty, and none is listed twice.
spec fn are_vacant(views: [Span], vacant: [Slot]) -> Bool {
  (every slot in vacant { slot < views.size and views[slot].start == views[slot].end })
    and every j in 0..vacant.size {
      every i in 0..j { vacant[i] != vacant[j] }
    }
}

// The next `size` unused bytes are now covered, and every other byte is as it was.
spec fn Chunk.has_added(self, before: Chunk, size: Int) -> Bool {
  @used == before.used + size and @bytes.size == before.bytes.size and every at in 0..@bytes.size {
    if before.used <= at < @used {
      @view_count(at) == 1 and not before.is_covered(at)
    } else {
      @bytes[at] == before.bytes[at]
        and @view_count(at) == before.view_count(at)
        and @is_covered(at) == before.is_covered(at)
        and @kind(at) == before.kind(at)
    }
  }
}

// The next `size` unused bytes are now covered, and are of this kind. No other byte gains or loses
// a view, or changes its kind.
spec fn Chunk.has_kept(self, before: Chunk, size: Int, kind: Kind) -> Bool {
  every at in 0..@bytes.size {
    if before.used <= at < before.used + size {
      @is_covered(at) and not before.is_covered(at) and @kind(at) == kind
    } else {
      @is_covered(at) == before.is_covered(at) and @kind(at) == before.kind(at)
    }
  }
}

// A byte has had an action if it was chosen and has a view, and otherwise has kept its kind.
spec fn Chunk.has_applied(self, before: Chunk, action: Action, at: Int, is_chosen: Bool) -> Bool {
  was = before.kind(at)
  @kind(at) == if is_chosen and before.is_covered(at) { was.after(action) } else { was }
}

// This slot has this view, and the others are as they were.
spec fn Chunk.has_set_view(self, before: Chunk, slot: Int, view: Span?) -> Bool {
  @view(slot) == view and every other: Int { other == slot or @view(other) == before.view(other) }
}

// This view has gained just the next `size` unused bytes, and the others are as they were. It's
// either new, or it's `last`, which ended where those bytes start.
spec fn Chunk.has_grown(self, before: Chunk, last: Slot?, slot: Slot, size: Int) -> Bool {
  @view(slot) is some(grown)
    and @has_set_view(before, slot, grown)
    and grown.end == before.used + size
    and if before.view(slot) is some(was) {
      last == slot and was.start == grown.start and was.end == before.used
    } else {
      grown.start == before.used
    }
}

spec fn Chunk.has_reserved(self, before: Chunk, size: Int, slot: Int) -> Bool {
  @has_added(before, size) and @is_last_view(slot, before.used)
}

// This view, and no other, covers the used bytes from a position on.
spec fn Chunk.is_last_view(self, slot: Int, from: Int) -> Bool {
  0 <= slot < @views.size
    and @views[slot].start <= from
    and @views[slot].start < @views[slot].end == @used
    and every other in 0..@views.size { other == slot or @views[other].end <= from }
}

// The bytes from `start` on have the values and the kinds of a span of the source.
spec fn Chunk.is_copy(self, start: Int, source: Chunk, span: Span) -> Bool {
  span.end <= source.bytes.size
    and 0 <= start
    and start + span.size() <= @bytes.size
    and every i in 0..span.size() {
      @bytes[start + i] == source.bytes[span.start + i]
        and @kind(start + i) == source.kind(span.start + i)
    }
}
