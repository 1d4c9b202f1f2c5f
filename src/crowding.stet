// Decides when work on a chunk waits, and finishes that work.
//
// Counting a view in or out, or marking or vetting it, can move every run of the chunk's protected
// bytes. If peers take turns to send a byte, a chunk has thousands of both runs and views, and a
// call that dealt with its views one at a time would take quadratic time. So in such a *crowded*
// chunk the work waits, and is then done in a few passes. Two kinds of work can wait:
//
// - A view that comes or goes waits in its chunk, which the arena's Backlog lists as *unsettled*.
//   Each method of Rope that shares or releases views calls `Arena.settle` after the last one, and
//   that does the counting and the wiping.
// - A part that's to be marked or vetted waits in a Batch. `Rope.apply` makes that, and gives it to
//   `Arena.finish` after the last part.
//
// So nothing waits beyond one call on the pool, as Pool's claims prove.

part of chunk

// A chunk is *crowded* if changing its views one at a time could take more than this many steps for
// each view, and also for each of its bytes.
const max_steps_per_view = 16
const max_steps_per_byte = 8

// Even then, up to this many changes are quicker one at a time than together. It's fewer for marks,
// since each of those looks at every view.
const few_changes = 128
const few_marks = 16

// A settled chunk keeps the room for up to this many waiting views, so that a small call doesn't
// allocate.
const max_spare_waiting = 4

// The numbers of the chunks that may have views waiting. With this, a call can settle those without
// looking at all the others.
pub type Backlog { unsettled: List<Size> = [] }

pub fn Backlog.new() -> Backlog { Backlog {} }

// Adds a view of a part of another, in the chunk with this number.
pub inline fn Backlog.share(
  edit self,
  edit chunk: Chunk,
  number: Size,
  slot: Slot,
  part: Span,
) -> Slot {
  if not chunk.is_slow_to_count() { return chunk.share(slot, part) }
  @note(chunk, number)
  chunk.share_later(slot, part)
}

// Removes a view. A chunk's last view never waits, since a compaction may need the chunk for its
// next copy.
pub inline fn Backlog.release(edit self, edit chunk: Chunk, number: Size, slot: Slot) {
  if chunk.is_slow_to_count() and not chunk.has_one_view() {
    @note(chunk, number)
    return chunk.release_later(slot)
  }

  if not chunk.is_settled() { chunk.settle() }
  chunk.release(slot)
}

// Does all the counting and wiping that's waiting.
pub inline fn Backlog.settle(edit self, edit chunks: [Chunk]) {
  proved require @lists_all_unsettled(chunks)
  claim @is_empty() and every chunk in chunks { chunk.is_settled() }

  for done, number in @unsettled {
    // A chunk that still isn't settled is further on in the list.
    invariant every other, chunk in chunks { chunk.is_settled() or @unsettled[done..].has(other) }

    chunks[number].settle()
  }

  @unsettled.clear()
}

// Lists a chunk in which a view is about to wait, unless it's listed for an earlier one.
inline fn Backlog.note(edit self, chunk: Chunk, number: Size) {
  if chunk.is_settled() { @unsettled.push(number) }
}

// One mark or vetting, with the parts that are waiting for it, by their chunks' numbers.
pub type Batch { pub readonly action: Action, waiting: Map<Size, List<Span>>? }

// A batch of only a few parts has no map and does each part at once, which keeps small calls quick.
pub inline fn Batch.new(action: Action, part_count: Size) -> Batch {
  Batch { action, waiting: if part_count > few_of(action) { Map() } else { none } }
}

// Marks or vets a part of the chunk with this number, or else leaves it for `finish`.
pub inline fn Batch.apply(edit self, edit chunk: Chunk, number: Size, part: Span) {
  if edit @waiting is some(waiting) and chunk.is_slow_to(@action) {
    add_part(edit waiting, number, part)
  } else {
    chunk.apply(@action, part)
  }
}

// Marks or vets all the parts that are waiting. It takes the batch apart, since dropping a whole
// one would cost every small mark a call.
pub inline fn Batch.finish(take self, edit chunks: [Chunk]) {
  Batch { action, waiting } = take self
  by_chunk = take waiting else return
  for number, parts in by_chunk {
    invariant every other, chunk in chunks {
      every at: Int {
        is_done = is_among(by_chunk, other, at) and not _rest.has(other)
        chunk.has_applied((old chunks)[other], action, at, is_done)
      }
    }

    chunks[number].apply_all(action, parts)
  }
}

fn add_part(edit parts: Map<Size, List<Span>>, number: Size, part: Span) {
  claim every other: Int {
    every at: Int {
      is_among(parts, other, at)
        == (is_among(old parts, other, at) or (other == number and part.has(at)))
    }
  }

  parts.get_or_insert(number, []).push(part)
}

// How many parts are best marked or vetted one at a time.
fn few_of(action: Action) -> Size {
  if action == :mark { few_marks } else { few_changes }
}

// Whether it could be slow to count views in or out one at a time, since each can move every run.
fn Chunk.is_slow_to_count(self) -> Bool { @is_crowded(@run_count()) }

// Whether it could be slow to mark or vet the views one at a time. Either can move every run, and a
// mark also looks at every view.
fn Chunk.is_slow_to(self, action: Action) -> Bool {
  @is_crowded(@run_count() + if action == :mark { @views.size } else { 0 })
}

fn Chunk.is_crowded(self, steps_per_view: Size) -> Bool {
  steps_per_view > max_steps_per_view
    and @views.size * steps_per_view > max_steps_per_byte * @bytes.size
}

fn Chunk.run_count(self) -> Size { @secret.run_count() + @unvetted.run_count() }

fn Chunk.has_one_view(self) -> Bool { @views.size == @vacant.size + 1 }

// Only this file calls the next four methods. They're `pub` so that Chunk's claims about every pub
// method cover them.

// Adds a view of a part of another, and leaves it for `settle` to count.
pub fn Chunk.share_later(edit self, slot: Slot, part: Span) -> Slot {
  require @views[slot].contains(part), part.size() > 0
  claim (old self).view(result) is none and @has_set_view(old self, result, part)
  claim every at: Int {
    @view_count(at) == (old self).view_count(at) + Int(part.has(at))
  }

  @arriving.push(part)
  add_view(edit @views, edit @vacant, part)
}

// Removes a view, and leaves its bytes for `settle` to wipe.
pub fn Chunk.release_later(edit self, slot: Slot) {
  require @views[slot].size() > 0
  claim @has_set_view(old self, slot, none)
  claim every at: Int {
    @view_count(at) == (old self).view_count(at) - Int((old @views)[slot].has(at))
  }

  @leaving.push(@views[slot])
  @views[slot] = Span { start: 0, end: 0 }
  @vacant.push(slot)
}

// Brings the counts up to date, and wipes the protected bytes that only the leaving views covered.
pub fn Chunk.settle(edit self) {
  claim @is_settled() and @views == old @views

  count_in(@arriving, edit @secret, edit @unvetted)
  @wiped += count_out(@leaving, edit @secret, edit @unvetted, edit @bytes)
  empty(edit @arriving, max_spare_waiting)
  empty(edit @leaving, max_spare_waiting)
}

// Marks or vets any number of parts, in any order, with only a few passes over the chunk.
pub fn Chunk.apply_all(edit self, action: Action, parts: [Span]) {
  require @is_settled()
  claim @views == old @views
  claim every at: Int { @has_applied(old self, action, at, covering(parts, at) > 0) }

  if parts.size <= few_of(action) {
    for part in parts { @apply(action, part) }
    return
  }

  chosen = ByteSet.of(parts)
  if action == :mark { @secret.add_all(chosen, @views) }
  @unvetted.remove_all(chosen)
}

// Adds views to the counts of both protected kinds.
fn count_in(views: [Span], edit secret: ProtectedBytes, edit unvetted: ProtectedBytes) {
  claim secret.has_gained(old secret, views) and unvetted.has_gained(old unvetted, views)

  if views.size > few_changes {
    added = ViewCounts.of(views)
    secret.cover_all(added)
    unvetted.cover_all(added)
    return
  }

  for view in views {
    secret.cover(view)
    unvetted.cover(view)
  }
}

// Takes views off the counts of both protected kinds, and returns how many bytes that wipes.
fn count_out(
  views: [Span],
  edit secret: ProtectedBytes,
  edit unvetted: ProtectedBytes,
  edit bytes: [u8],
) -> Int {
  claim secret.has_lost(old secret, views) and unvetted.has_lost(old unvetted, views)
  claim every at in 0..bytes.size {
    bytes[at]
      == if secret.has_ended(old secret, at) or unvetted.has_ended(old unvetted, at) {
        0
      } else {
        (old bytes)[at]
      }
  }

  if views.size > few_changes {
    gone = ViewCounts.of(views)
    return secret.uncover_all(gone, edit bytes) + unvetted.uncover_all(gone, edit bytes)
  }

  var wiped = 0
  for view in views {
    wiped += secret.uncover(view, edit bytes) + unvetted.uncover(view, edit bytes)
  }

  wiped
}

// The claims above are written in terms of these definitions, which are never compiled.

pub spec fn Backlog.is_empty(self) -> Bool { @unsettled.is_empty() }

pub spec fn Backlog.lists_all_unsettled(self, chunks: [Chunk]) -> Bool {
  every number, chunk in chunks { chunk.is_settled() or @unsettled.has(number) }
}

// Whether a byte of the chunk with this number is waiting.
pub spec fn Batch.has(self, number: Int, at: Int) -> Bool {
  @waiting is some(waiting) and is_among(waiting, number, at)
}

spec fn is_among(parts: Map<Size, List<Span>>, number: Int, at: Int) -> Bool {
  Size.of(number) is some(key) and parts.get(key) is some(spans) and covering(spans, at) > 0
}
