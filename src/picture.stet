// Draws an area of the plot as Braille dots, and counts what's in it.
import ./comparison { Comparison, Passage }
import ./span { Area, Point, Span }
import ./streak { Hit }
import ./tally { Tally }

pub type Tone = identical | renamed | boilerplate

// A cell has only one color, so it takes the tone of the first passage to reach it.
pub data Cell { dots: u8, tone: Tone, passage: Size }

// An area, and the terminal cells that it's spread over.
pub data Grid { area: Area, columns: Size, rows: Size } where columns > 0 and rows > 0

pub type Picture {
  pub readonly grid: Grid,
  // The passages that are drawn, in the order of `Comparison.passages`.
  pub readonly passages: List<Size> = [],
  // These include boilerplate, even where it's hidden.
  pub readonly ours: Tally,
  pub readonly theirs: Tally,
  cells: List<Cell?>,
}

// A cell is two dots wide and four tall, which makes a dot about square.
const dot_bits: [[u8; 4]; 2] = [[0x01, 0x02, 0x04, 0x40], [0x08, 0x10, 0x20, 0x80]]

pub fn Cell.glyph(self) -> Char {
  Char.of(0x2800 + u32(@dots)) else panic("Braille has all 256 patterns")
}

// Of `count` equal parts of `span`, returns the one that holds the middle of this line.
pub fn part_of(span: Span, count: Size, line: Int) -> Int {
  ((2 * (line - span.start) + 1) * count).floor_div(2 * span.size())
}

// Returns the line at the middle of a part, which may be outside the span.
pub fn line_at(span: Span, count: Size, part: Int) -> Int {
  span.start + ((2 * part + 1) * span.size()).floor_div(2 * count)
}

pub fn Grid.cell_of(self, point: Point) -> (Int, Int) {
  (part_of(@area.ours, @columns, point.ours), part_of(@area.theirs, @rows, point.theirs))
}

fn Grid.dot_of(self, point: Point) -> (Int, Int) {
  (part_of(@area.ours, 2 * @columns, point.ours), part_of(@area.theirs, 4 * @rows, point.theirs))
}

pub fn Picture.new(all: Comparison, grid: Grid, shows_boilerplate: Bool) -> Picture {
  var picture = Picture {
    grid,
    ours: Tally.new(grid.area.ours.size()),
    theirs: Tally.new(grid.area.theirs.size()),
    cells: List.filled(grid.columns * grid.rows, none),
  }

  for number, passage in all.passages {
    if streak.bounds(all, passage).overlaps(grid.area) {
      picture.add(all, passage, number, shows_boilerplate)
    }
  }

  picture
}

pub fn Picture.cell(self, column: Int, row: Int) -> Cell? {
  if not (0 <= column < @grid.columns and 0 <= row < @grid.rows) { return none }
  @cells[row * @grid.columns + column]
}

fn Picture.add(
  edit self,
  all: Comparison,
  passage: Passage,
  number: Size,
  shows_boilerplate: Bool,
) {
  grid = @grid
  has_code = all.ours.layers[passage.our_layer].kind is not :comments
  for found in passage.matches {
    var pen: (Point, (Int, Int))? = none
    for Hit { point, is_boilerplate } in streak.hits(all, passage, found) {
      if not grid.area.has(point) { continue }
      @ours.add(point.ours - grid.area.ours.start, is_boilerplate)
      @theirs.add(point.theirs - grid.area.theirs.start, is_boilerplate)
      if is_boilerplate and not shows_boilerplate {
        pen = none
        continue
      }

      if @passages.last() != number { @passages.push(number) }
      tone: Tone = if is_boilerplate {
        :boilerplate
      } else if found.is_renamed {
        :renamed
      } else {
        :identical
      }

      // A streak of code crosses blank lines and comments, but one of comments mustn't cross code.
      to = grid.dot_of(point)
      from = if pen is some((last, dot)) and (has_code or is_next_to(last, point)) {
        dot
      } else {
        to
      }

      each_dot(from, to, dot => @paint(dot, tone, number))
      pen = (point, to)
    }
  }
}

fn is_next_to(last: Point, point: Point) -> Bool {
  point.ours - last.ours <= 1 and point.theirs - last.theirs <= 1
}

// Visits the dots of a line that goes right and down, apart from `from` unless that's all of it.
fn each_dot(from: (Int, Int), to: (Int, Int), visit: fn((Int, Int))) {
  (across, down) = (to.0 - from.0, to.1 - from.1)
  steps = max(across, down)
  for step in 1..steps {
    visit(
      (from.0 + (across * step + steps / 2) / steps, from.1 + (down * step + steps / 2) / steps)
    )
  }

  visit(to)
}

// Boilerplate gives up a cell to anything else, so that it's never drawn bright.
fn Picture.paint(edit self, dot: (Int, Int), tone: Tone, passage: Size) {
  bit = dot_bits[dot.0 % 2][dot.1 % 4]
  edit cell = @cells[dot.1 / 4 * @grid.columns + dot.0 / 2]
  if edit cell is some(painted) and (painted.tone is :boilerplate) == (tone is :boilerplate) {
    painted.dots |= bit
  } else if cell is none or tone is not :boilerplate {
    cell = Cell { dots: bit, tone, passage }
  }
}

// Returns the cells that a passage's chain runs through, including the gaps between its matches.
pub fn Grid.path(self, all: Comparison, passage: Passage) -> Set<(Int, Int)> {
  var cells = Set<(Int, Int)>(), pen: (Int, Int)? = none
  for found in passage.matches {
    for hit in streak.hits(all, passage, found) {
      if not @area.has(hit.point) { continue }
      to = @dot_of(hit.point)
      from = if pen is some(last) and last.0 <= to.0 and last.1 <= to.1 { last } else { to }
      each_dot(from, to, dot => { cells.add((dot.0 / 2, dot.1 / 4)) })
      pen = to
    }
  }

  cells
}
