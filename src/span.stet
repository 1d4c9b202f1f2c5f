// The positions from start up to, but not including, end.
pub data Span { start: Size, end: Size } where start <= end

// How many bytes one pass of a loop has done. This is a type and not a claim, so that a program
// which imports the package can see that the loop ends.
pub type Progress = Size where it > 0

pub fn Span.size(self) -> Size { @end - @start }

pub fn Span.has(self, at: Int) -> Bool { @start <= at < @end }

pub fn Span.contains(self, part: Span) -> Bool { @start <= part.start and part.end <= @end }

// Returns the part between two offsets from the start.
pub fn Span.part(self, from: Size, to: Size) -> Span {
  require from <= to <= @size()

  Span { start: @start + from, end: @start + to }
}
