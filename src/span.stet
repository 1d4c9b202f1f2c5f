// The positions from start up to, but not including, end.
pub data Span { start: Size, end: Size } where start <= end

pub fn Span.size(self) -> Size { @end - @start }

pub fn Span.has(self, at: Int) -> Bool { @start <= at < @end }

pub fn Span.contains(self, part: Span) -> Bool { @start <= part.start and part.end <= @end }

// Returns the part between two offsets from the start.
pub fn Span.part(self, from: Size, to: Size) -> Span {
  require from <= to <= @size()

  Span { start: @start + from, end: @start + to }
}
