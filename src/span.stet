// Ranges, and places on the plot.

// The lines or symbols from `start` up to but not including `end`.
pub data Span { start: Size, end: Size } where start <= end

pub fn Span.size(self) -> Size { @end - @start }

pub fn Span.middle(self) -> Size { (@start + @end) / 2 }

pub fn Span.has(self, at: Int) -> Bool { @start <= at < @end }

pub fn Span.overlaps(self, other: Span) -> Bool { @start < other.end and other.start < @end }

// The smallest span that holds both.
pub fn Span.joined(self, other: Span?) -> Span {
  second = other else return self
  Span { start: min(@start, second.start), end: max(@end, second.end) }
}

pub type Side = ours | theirs

// A line on our axis and one on theirs.
pub data Point { ours: Size, theirs: Size }

// A rectangle of the plot, in lines.
pub data Area { ours: Span, theirs: Span }

pub fn Area.has(self, point: Point) -> Bool { @ours.has(point.ours) and @theirs.has(point.theirs) }

pub fn Area.overlaps(self, other: Area) -> Bool {
  @ours.overlaps(other.ours) and @theirs.overlaps(other.theirs)
}
