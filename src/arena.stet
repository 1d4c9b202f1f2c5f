// Keeps the chunks, and decides where new bytes go.

import ./chunk { Backlog, Batch, Chunk, Slot }
import ./kind { Action, Cell, Kind }
import ./places { Byte, Place, bytes_of, cells_of, places_between, places_from, places_in }
import ./span { Span }

pub type ChunkSize = Size where it > 0

pub data View { chunk: Size, slot: Slot }

// All chains write to the one open chunk, so that small chains share memory. Any other chunk is
// idle once it has no views, and is then reused before a new one is made.
pub type Arena {
  pub readonly chunk_size: ChunkSize,
  pub readonly chunks: List<Chunk>,
  open: Size = 0,
  idle: List<Size> = [],
  // The chunks whose work is waiting for `settle`. crowding.stet says when it does, and why.
  backlog: Backlog = Backlog.new(),
}
  claim @backlog.lists_all_unsettled(@chunks)

pub fn Arena.new(chunk_size: ChunkSize) -> Arena {
  claim every view: View { result.span_of(view) is none }

  Arena { chunk_size, chunks: [Chunk.new(chunk_size)] }
}

pub fn Arena.span(self, view: View) -> Span { @chunks[view.chunk].span(view.slot) }

// Returns what a dump may show of a span of a chunk.
pub fn Arena.masked(self, chunk: Size, span: Span) -> List<Cell> {
  claim result == cells_of(@bytes_at(places_in(chunk, span)))

  @chunks[chunk].masked(span)
}

// Makes sure that the open chunk has room for this many bytes, and returns the room that it has.
pub fn Arena.make_room(edit self, size: Size) -> ignorable Size {
  require size <= @chunk_size
  claim @is_like(old self)

  // A chunk with no views is all room, so the one that's closed here still has a view to release.
  if @chunks[@open].room() < size {
    @open = @idle.pop() else { @add_chunk() }
  }

  @chunks[@open].room()
}

// Opens another chunk if the next `size` bytes would otherwise be spread over more chunks than they
// need.
pub fn Arena.make_room_for_fewest_views(edit self, size: Size) {
  claim @is_like(old self)

  if size > 0 { @make_room((size - 1) % @chunk_size + 1) }
}

// Adds bytes to the open chunk, which has to have room, and returns the view that covers them. Here
// and in the next two methods, that's `last` if it ends just where they go.
pub fn Arena.append(edit self, last: View?, bytes: [u8], kind: Kind) -> View {
  claim @has_grown(old self, last, result, bytes.size) and @has_only_added(old self)
  claim @bytes_at(@last_places(result, bytes.size)) == bytes_of(bytes, kind)

  slot = @chunks[@open].append(@open_slot(last), bytes, kind)
  View { chunk: @open, slot }
}

// Adds a copy of a span of any chunk. It goes straight there, so no secret passes through a buffer.
pub fn Arena.append_copy(edit self, last: View?, chunk: Size, span: Span) -> View {
  claim @has_grown(old self, last, result, span.size()) and @has_only_added(old self)
  claim @bytes_at(@last_places(result, span.size())) == (old self).bytes_at(places_in(chunk, span))

  last_slot = @open_slot(last)
  slot = if chunk == @open {
    @chunks[@open].append_own(last_slot, span)
  } else {
    @chunks.edit_two(@open, chunk, (open, source) => open.append_from(last_slot, source, span))
  }

  View { chunk: @open, slot }
}

// Adds the bytes that `fill` writes, and returns their view and their count, unless there are none.
pub fn Arena.receive<E>(
  edit self,
  last: View?,
  max_size: Size,
  kind: Kind,
  fill: fn(edit [u8]) -> Int fails E,
) -> (View, Size)? fails E {
  claim @has_only_received(old self, kind)
  claim @has_only_written(old self, (old self).next_place(), max_size)
  claim if succeeds and result is some((view, kept)) {
    @has_grown(old self, last, view, kept)
      and kept <= max_size
      and @last_places(view, kept) == places_from((old self).next_place(), kept)
      and every place in @last_places(view, kept) { @byte(place).kind == kind }
  } else {
    @has_same_views(old self)
  }

  (slot, written) = try @chunks[@open].receive(@open_slot(last), max_size, kind, fill)
  (View { chunk: @open, slot }, written)
}

// Adds a view of a span that another view covers. Call `settle` after the last one.
pub fn Arena.share(edit self, view: View, part: Span) -> View {
  claim (old self).span_of(result) is none and result.chunk == view.chunk
  claim @has_set_view(old self, result, part) and @has_same_bytes(old self)
  claim every place: Place {
    @is_covered(place) == (old self).is_covered(place)
      and @view_count(place) == (old self).view_count(place) + Int(@extent_of(result).has(place))
  }

  slot = @backlog.share(edit @chunks[view.chunk], view.chunk, view.slot, part)
  View { chunk: view.chunk, slot }
}

// Cuts a view down to its first bytes, and returns a new view of the rest.
pub fn Arena.split(edit self, view: View, size: Size) -> View {
  claim (old self).span_of(result) is none and result.chunk == view.chunk
  claim (old self).span_of(view) is some(whole)
    and @span_of(view) is some(front)
    and front.start == whole.start
    and front.size() == size
    and @span_of(result) is some(rest)
    and rest.start == front.end
    and rest.end == whole.end
  claim every other: View {
    other == view or other == result or @span_of(other) == (old self).span_of(other)
  }

  claim @has_same_bytes(old self)

  at = @span(view).start + size
  View { chunk: view.chunk, slot: @chunks[view.chunk].split(view.slot, at) }
}

// Shrinks a view to the bytes between two offsets from its start.
pub fn Arena.narrow(edit self, view: View, from: Size, to: Size) {
  claim (old self).span_of(view) is some(whole)
    and from <= to <= whole.size()
    and @has_set_view(old self, view, whole.part(from, to))
  claim @has_only_let_go(old self)

  @chunks[view.chunk].narrow(view.slot, @span(view).part(from, to))
}

// Removes a view. Its protected bytes may not be wiped until `settle`.
pub fn Arena.release(edit self, view: View) {
  claim @has_set_view(old self, view, none) and @has_only_let_go(old self)
  claim every place: Place {
    @view_count(place) == (old self).view_count(place) - Int((old self).extent_of(view).has(place))
  }

  edit chunk = @chunks[view.chunk]
  @backlog.release(edit chunk, view.chunk, view.slot)
  if view.chunk != @open and chunk.is_idle() { @idle.push(view.chunk) }
}

// Does the counting and wiping that has been put off.
pub fn Arena.settle(edit self) {
  claim @is_settled() and @has_same_views(old self) and @has_only_let_go(old self)
  claim every place: Place { @view_count(place) == (old self).view_count(place) }

  @backlog.settle(edit @chunks)
}

// Marks or vets a span of a chunk, for every view of those bytes. Call `finish` after the last one.
pub inline fn Arena.apply(edit self, edit batch: Batch, chunk: Size, part: Span) {
  batch.apply(edit @chunks[chunk], chunk, part)
}

// Does the marking or vetting that has been put off.
pub inline fn Arena.finish(edit self, take batch: Batch) {
  claim @has_same_views(old self)
  claim every place: Place {
    @has_applied(old self, batch.action, place, batch.has(place.chunk, place.at))
  }

  batch.finish(edit @chunks)
}

// Returns a view's slot, if it's in the open chunk.
fn Arena.open_slot(self, view: View?) -> Slot? {
  if view is some(found) and found.chunk == @open { found.slot } else { none }
}

fn Arena.add_chunk(edit self) -> Size {
  claim @is_like(old self)

  @chunks.push(Chunk.new(@chunk_size))
  @chunks.size - 1
}

// The claims above are written in terms of these definitions, which are never compiled.

// The span of its chunk that a view covers, or none if there's no such view.
pub spec fn Arena.span_of(self, view: View) -> Span? {
  if view.chunk < @chunks.size { @chunks[view.chunk].view(view.slot) } else { none }
}

pub spec fn Arena.is_settled(self) -> Bool { @backlog.is_empty() }

// A view, with the positions that it covers in its chunk.
pub spec data Extent { view: View, start: Int, end: Int }

pub spec fn Extent.has(self, place: Place) -> Bool {
  place.chunk == @view.chunk and @start <= place.at < @end
}

pub spec fn Extent.places(self) -> [Place] { places_between(@view.chunk, @start, @end) }

// This is 1 if the chunks have just such a view, and otherwise 0.
pub spec fn Arena.count(self, extent: Extent) -> Int {
  Int(@span_of(extent.view) is some(span) and span.start == extent.start and span.end == extent.end)
}

pub spec fn Arena.extent_of(self, view: View) -> Extent {
  Extent { view, start: @start_of(view), end: @span_of(view)?.end else 0 }
}

pub spec fn Arena.start_of(self, view: View) -> Size { @span_of(view)?.start else 0 }

// A chunk that hasn't been made yet counts as all zeros, as it will be when it's made.
pub spec fn Arena.byte(self, place: Place) -> Byte {
  if 0 <= place.chunk < @chunks.size {
    @chunks[place.chunk].byte(place.at)
  } else {
    Byte { value: 0, kind: :ordinary }
  }
}

pub spec fn Arena.bytes_at(self, places: [Place]) -> [Byte] { places.map(place => @byte(place)) }

// How many views cover a place.
pub spec fn Arena.view_count(self, place: Place) -> Int {
  claim result >= 0

  if 0 <= place.chunk < @chunks.size { @chunks[place.chunk].view_count(place.at) } else { 0 }
}

// Whether a compaction has to leave a place's byte where it is.
pub spec fn Arena.is_pinned(self, place: Place) -> Bool {
  @byte(place).kind == :unvetted and @view_count(place) > 1
}

// Whether a place has a view, or has lost its last since the arena was settled.
pub spec fn Arena.is_covered(self, place: Place) -> Bool {
  claim if @view_count(place) > 0 { result }
  claim if result and @is_settled() { @view_count(place) > 0 }
  claim result or @byte(place).kind == :ordinary

  0 <= place.chunk < @chunks.size and @chunks[place.chunk].is_covered(place.at)
}

pub spec fn Arena.covers(self, places: [Place]) -> Bool {
  every place in places { @is_covered(place) }
}

// Where the next byte will go.
pub spec fn Arena.next_place(self) -> Place {
  Place { chunk: @open, at: if @open < @chunks.size { @chunks[@open].next_at() } else { 0 } }
}

// The places of a view's last `size` bytes.
pub spec fn Arena.last_places(self, view: View, size: Int) -> [Place] {
  span = @span_of(view) else return []
  places_between(view.chunk, span.end - size, span.end)
}

pub spec fn Arena.has_same_views(self, before: Arena) -> Bool {
  every view: View { @span_of(view) == before.span_of(view) }
}

// This view has this span, and the others are as they were.
pub spec fn Arena.has_set_view(self, before: Arena, view: View, span: Span?) -> Bool {
  @span_of(view) == span
    and every other: View { other == view or @span_of(other) == before.span_of(other) }
}

// This view is new or is `last`, and has `size` fresh bytes at its end. The others are as they
// were.
pub spec fn Arena.has_grown(self, before: Arena, last: View?, view: View, size: Int) -> Bool {
  size > 0
    and @span_of(view) is some(grown)
    and @has_set_view(before, view, grown)
    and (every place in @last_places(view, size) { not before.is_covered(place) })
    and if before.span_of(view) is some(was) {
      last == view and grown.start == was.start and grown.end == was.end + size
    } else {
      grown.end == grown.start + size
    }
}

pub spec fn Arena.has_same_bytes(self, before: Arena) -> Bool {
  every place: Place { @byte(place) == before.byte(place) }
}

// Nothing differs but which chunk is open.
spec fn Arena.is_like(self, before: Arena) -> Bool {
  @has_same_views(before) and @has_same_bytes(before) and every place: Place {
    @is_covered(place) == before.is_covered(place)
      and @view_count(place) == before.view_count(place)
  }
}

// No place has been uncovered, and only those that have gained their one view have changed.
pub spec fn Arena.has_only_added(self, before: Arena) -> Bool {
  every place: Place {
    if before.is_covered(place) == @is_covered(place) {
      @byte(place) == before.byte(place) and @view_count(place) == before.view_count(place)
    } else {
      @view_count(place) == 1 and not before.is_covered(place)
    }
  }
}

// No place has lost a view, and only those that have gained their first have changed.
pub spec fn Arena.has_only_gained(self, before: Arena) -> Bool {
  every place: Place {
    @view_count(place) >= before.view_count(place)
      and if before.is_covered(place) or @view_count(place) == 0 {
        @byte(place) == before.byte(place) and @is_covered(place) == before.is_covered(place)
      }
  }
}

// The places that were covered are as they were. No protected byte that arrived is left uncovered.
pub spec fn Arena.has_only_received(self, before: Arena, kind: Kind) -> Bool {
  every place: Place {
    if before.is_covered(place) {
      @is_covered(place) and @byte(place) == before.byte(place)
    } else if kind != :ordinary and not @is_covered(place) {
      @byte(place) == before.byte(place) or @byte(place).value == 0
    }
  }
}

// Every byte is as it was, apart from `size` of them in a row.
pub spec fn Arena.has_only_written(self, before: Arena, start: Place, size: Int) -> Bool {
  every place: Place {
    (place.chunk == start.chunk and start.at <= place.at < start.at + size)
      or @byte(place) == before.byte(place)
  }
}

// No place has gained its first view, and only the protected bytes that have lost their last have
// changed.
pub spec fn Arena.has_only_let_go(self, before: Arena) -> Bool {
  every place: Place {
    if @is_covered(place) {
      before.is_covered(place) and @byte(place) == before.byte(place)
    } else {
      @byte(place) == before.byte(place).let_go()
    }
  }
}

// Each byte that has no view is zero if it was protected, and otherwise is as it was.
pub spec fn Arena.has_wiped(self, before: Arena) -> Bool {
  every place: Place {
    @is_covered(place) or @byte(place) == before.byte(place).let_go()
  }
}

// That will be so once the arena is settled.
pub spec fn Arena.will_have_wiped(self, before: Arena) -> Bool {
  every place: Place {
    @view_count(place) > 0 or @byte(place).let_go() == before.byte(place).let_go()
  }
}

// The bytes of this view are as they were.
pub spec fn Arena.has_spared(self, before: Arena, extent: Extent) -> Bool {
  every place: Place {
    if extent.has(place) { @byte(place) == before.byte(place) }
  }
}

// These places have had an action, and nothing else has changed in any byte.
pub spec fn Arena.has_applied_to(self, before: Arena, action: Action, places: [Place]) -> Bool {
  every place: Place { @has_applied(before, action, place, places.has(place)) }
}

// A place has had an action if it was chosen and is covered. Nothing else about it has changed.
pub spec fn Arena.has_applied(
  self,
  before: Arena,
  action: Action,
  place: Place,
  is_chosen: Bool,
) -> Bool {
  was = before.byte(place)
  @is_covered(place) == before.is_covered(place)
    and @byte(place).value == was.value
    and @byte(place).kind
      == if is_chosen and before.is_covered(place) { was.kind.after(action) } else { was.kind }
}

// These places are now secret, and nothing else has changed in any byte.
pub spec fn Arena.has_marked(self, before: Arena, places: [Place]) -> Bool {
  every place: Place {
    @byte(place).value == before.byte(place).value
      and @byte(place).kind == if places.has(place) { :secret } else { before.byte(place).kind }
  }
}

// The unvetted ones of these places are now ordinary, and nothing else has changed in any byte.
pub spec fn Arena.has_vetted(self, before: Arena, places: [Place]) -> Bool {
  every place: Place {
    was = before.byte(place)
    @byte(place).value == was.value
      and @byte(place).kind == if places.has(place) { was.kind.vetted() } else { was.kind }
  }
}

// In a settled arena, a place is covered just if it's in one of the views.
pub proof fn covered_by_extent(arena: Arena, place: Place) {
  claim every extent: Extent {
    if arena.count(extent) > 0 and extent.has(place) {
      arena.view_count(place) > 0 and arena.is_covered(place)
    }
  }

  claim if arena.is_covered(place) and arena.is_settled() {
    any extent: Extent { arena.count(extent) > 0 and extent.has(place) }
  }

  if arena.is_covered(place) and arena.is_settled() {
    view = View { chunk: place.chunk, slot: arena.chunks[place.chunk].slot_over(place.at) }
    if arena.span_of(view) is some(span) {
      extent = Extent { view, start: span.start, end: span.end }
      prove arena.count(extent) > 0 and extent.has(place)
    }
  }
}

// A place that's in two views has a count of at least two.
pub proof fn in_two_extents(arena: Arena, place: Place) {
  claim every one: Extent {
    every other: Extent {
      if one != other
          and arena.count(one) > 0
          and arena.count(other) > 0
          and one.has(place)
          and other.has(place) {
        arena.view_count(place) > 1
      }
    }
  }
}
