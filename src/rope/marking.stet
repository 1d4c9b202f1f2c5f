// Changes the kinds of a rope's bytes.

part of rope

// Marks or vets a range.
pub inline fn Rope.apply(self, edit arena: Arena, action: Action, range: Span) {
  require range.end <= @size()
  claim arena.has_same_views(old arena)
  claim if @is_in(old arena) {
    arena.has_applied_to(old arena, action, @places()[range.start..range.end])
  }

  indexes = @indexes_of(range)
  var batch = Batch.new(action, indexes.size())
  for index in indexes.start..indexes.end {
    spec done = @places()[range.start..@reached(index, range)]

    invariant arena.has_same_views(old arena) and batch.action == action

    // Each place that has been passed has had the action, or is waiting for it.
    invariant if @is_in(old arena) {
      every place: Place {
        if batch.has(place.chunk, place.at) { done.has(place) }
      }
    }

    invariant if @is_in(old arena) {
      every place: Place {
        arena.has_applied(old arena, action, place, done.has(place))
          or (batch.has(place.chunk, place.at)
            and arena.has_applied(old arena, action, place, false))
      }
    }

    (chunk, part) = (@pieces[index].view.chunk, @part_at(arena, index, range))
    prove if @is_in(old arena) {
      @places()[range.start..@reached(index + 1, range)] == done + places_in(chunk, part)
    }

    arena.apply(edit batch, chunk, part)
  }

  arena.finish(batch)
}
