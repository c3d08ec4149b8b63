// The ruled lines of a layer. They're no evidence, so in deciding whether a passage is long enough,
// each counts as one symbol. A passage's *length* is counted in that way, and its *size* isn't.
import ./renaming { Symbol }
import ./span { Span }

// This many of the same mark in a row are a ruled line.
const min_marks = 10

pub type Ruling { rows: List<Span> }

// `is_mark` is given the place of a symbol.
pub fn Ruling.of(symbols: [Symbol], is_mark: fn(Size) -> Bool) -> Ruling {
  var rows = List<Span>(), start = 0
  for end in 1..=symbols.size {
    if symbols.get(end) == symbols[start] { continue }
    if end - start >= min_marks and is_mark(start) { rows.push(Span { start, end }) }
    start = end
  }

  Ruling { rows }
}

pub fn Ruling.is_empty(self) -> Bool { @rows.is_empty() }

// The length of the `size` symbols that begin at `first`, less what the first `skipped` of them
// count for. They hold a ruled line if they hold enough of it, or nothing else.
pub fn Ruling.length(self, first: Size, size: Size, skipped: Size = 0) -> Size {
  var length = size - skipped
  for row in @rows[@rows.partition_point(row => row.end <= first + skipped)..] {
    if row.start >= first + size { break }
    (start, end) = (max(row.start, first), min(row.end, first + size))
    if end - start >= min(min_marks, size) { length -= end - max(start + 1, first + skipped) }
  }

  length
}

// The size of what has this length, and begins at `first`. That isn't inside a ruled line.
pub fn Ruling.size_for(self, first: Size, length: Size) -> Size {
  var size = length
  for row in @rows[@rows.partition_point(row => row.start < first)..] {
    if row.start >= first + size { break }
    size += row.size() - 1
  }

  size
}

// The places of the symbols that count, in a layer of this size.
pub fn Ruling.counted(self, size: Size) -> List<Size> {
  var places = List<Size>(), next = 0
  for row in @rows {
    for at in next..=row.start { places.push(at) }
    next = row.end
  }

  for at in next..size { places.push(at) }
  places
}
