// Draws an area of the plot as Braille dots, and counts what's in it.
import ./audit { Verdicts }
import ./comparison { Comparison, Match, Passage }
import ./review { Verdict }
import ./span { Area, Point, Side, Span }
import ./streak { Hit }
import ./tally { Tally }

pub type Tone = identical | renamed | boilerplate

// A cell has only one color, so it takes the tone of the first passage to reach it, and the
// most urgent verdict of any.
pub data Cell { dots: u8, tone: Tone, passage: Size, verdict: Verdict? }

// The dots that a passage puts in the cell with this number.
data Stroke { cell: Size, dots: u8, tone: Tone, passage: Size }

table urgency(verdict: Verdict?) -> Int {
  some(:cleared) => 0
  none           => 1
  some(:copied)  => 2
}

// What's drawn and listed. It doesn't change what's counted.
pub data Filter {
  shows_boilerplate: Bool = true,
  shows_reviewed: Bool = true,
  verdicts: Verdicts = Map(),
}

// An area, and the terminal cells that it's spread over.
pub data Grid { area: Area, columns: Size, rows: Size } where columns > 0 and rows > 0

pub type Picture {
  pub readonly grid: Grid,
  // The passages that are drawn, in the order of `Comparison.passages`.
  pub readonly passages: List<Size> = [],
  // These include whatever is hidden.
  pub readonly ours: Tally,
  pub readonly theirs: Tally,
  strokes: List<Stroke> = [],
  cells: List<Cell?> = [],
}
  claim @ours.marks.size == @grid.area.ours.end - @grid.area.ours.start
  claim @theirs.marks.size == @grid.area.theirs.end - @grid.area.theirs.start

// A cell is two dots wide and four tall, which makes a dot about square.
const dot_bits: [[u8; 4]; 2] = [[0x01, 0x02, 0x04, 0x40], [0x08, 0x10, 0x20, 0x80]]

pub fn Cell.glyph(self) -> Char {
  Char.of(0x2800 + u32(@dots)) else panic("Braille has all 256 patterns")
}

// Of `count` equal parts of `span`, returns the one that holds the middle of this line.
pub fn part_of(span: Span, count: Size, line: Int) -> Int {
  ((2 * (line - span.start) + 1) * count).floor_div(2 * span.size())
}

// Returns the line at the middle of a part, which may be outside the span.
pub fn line_at(span: Span, count: Size, part: Int) -> Int {
  span.start + ((2 * part + 1) * span.size()).floor_div(2 * count)
}

pub fn Grid.cell_of(self, point: Point) -> (Int, Int) {
  (part_of(@area.ours, @columns, point.ours), part_of(@area.theirs, @rows, point.theirs))
}

fn Grid.dot_of(self, point: Point) -> (Int, Int) {
  (part_of(@area.ours, 2 * @columns, point.ours), part_of(@area.theirs, 4 * @rows, point.theirs))
}

// Does this line hold a symbol whose match is in view? It may ask for one that isn't boilerplate.
pub data Question { side: Side, line: Size, allows_boilerplate: Bool }

// What the line's mark says.
pub spec fn Picture.says_yes(self, asked: Question) -> Bool {
  mark = match asked.side {
    :ours => @ours.marks.get(asked.line - @grid.area.ours.start)
    :theirs => @theirs.marks.get(asked.line - @grid.area.theirs.start)
  }

  mark is some(:shared) or (asked.allows_boilerplate and mark is some(:boilerplate))
}

pub spec fn is_true_of(asked: Question, all: Comparison, passage: Passage, area: Area) -> Bool {
  any found in passage.matches { is_true_of_match(asked, all, passage, found, area) }
}

spec fn is_true_of_match(
  asked: Question,
  all: Comparison,
  passage: Passage,
  found: Match,
  area: Area,
) -> Bool {
  any step in 0..found.size {
    is_true_of_hit(asked, streak.hit_at(all, passage, found, step), area)
  }
}

spec fn is_true_of_hit(asked: Question, hit: Hit, area: Area) -> Bool {
  area.ours.start <= hit.point.ours < area.ours.end
    and area.theirs.start <= hit.point.theirs < area.theirs.end
    and asked.line == (if asked.side is :ours { hit.point.ours } else { hit.point.theirs })
    and (asked.allows_boilerplate or not hit.is_boilerplate)
}

pub fn Picture.new(all: Comparison, grid: Grid, filter: Filter) -> Picture {
  claim result.grid == grid
  claim every asked: Question {
    result.says_yes(asked)
      == any passage in all.passages { is_true_of(asked, all, passage, grid.area) }
  }

  var picture = Picture {
    grid,
    ours: Tally.new(grid.area.ours.size()),
    theirs: Tally.new(grid.area.theirs.size()),
  }

  for number, passage in all.passages {
    invariant every asked: Question {
      picture.says_yes(asked)
        == any each in all.passages[..number] { is_true_of(asked, all, each, grid.area) }
    }

    if streak.bounds(all, passage).overlaps(grid.area) {
      picture.add(all, passage, number, filter.shows_boilerplate)
    }
  }

  picture.paint(filter.verdicts, filter.shows_reviewed)
  picture
}

pub fn Picture.cell(self, column: Int, row: Int) -> Cell? {
  if not (0 <= column < @grid.columns and 0 <= row < @grid.rows) { return none }
  @cells[row * @grid.columns + column]
}

fn Picture.add(
  edit self,
  all: Comparison,
  passage: Passage,
  number: Size,
  shows_boilerplate: Bool,
) {
  claim @grid == old @grid
  claim every asked: Question {
    @says_yes(asked) == ((old self).says_yes(asked) or is_true_of(asked, all, passage, @grid.area))
  }

  has_code = all.ours.layers[passage.our_layer].kind is not :comments
  for done, found in passage.matches {
    invariant every asked: Question {
      @says_yes(asked)
        == ((old self).says_yes(asked) or any each in passage.matches[..done] {
          is_true_of_match(asked, all, passage, each, @grid.area)
        })
    }

    hits = streak.hits(all, passage, found)
    @count(hits)
    @draw(
      hits,
      number,
      if found.is_renamed { :renamed } else { :identical },
      has_code,
      shows_boilerplate,
    )
  }
}

fn Picture.count(edit self, hits: [Hit]) {
  claim @grid == old @grid
  claim every asked: Question {
    @says_yes(asked)
      == ((old self).says_yes(asked) or any hit in hits { is_true_of_hit(asked, hit, @grid.area) })
  }

  area = @grid.area
  for hit in hits {
    if not area.has(hit.point) { continue }
    @ours.add(hit.point.ours - area.ours.start, hit.is_boilerplate)
    @theirs.add(hit.point.theirs - area.theirs.start, hit.is_boilerplate)
  }
}

// Draws one match of a passage, in `bright` wherever it isn't boilerplate.
fn Picture.draw(
  edit self,
  hits: [Hit],
  number: Size,
  bright: Tone,
  has_code: Bool,
  shows_boilerplate: Bool,
) {
  claim @grid == old @grid and @ours == old @ours and @theirs == old @theirs

  grid = @grid
  var pen: (Point, (Int, Int))? = none
  for Hit { point, is_boilerplate } in hits {
    if not grid.area.has(point) { continue }
    if is_boilerplate and not shows_boilerplate {
      pen = none
      continue
    }

    tone = if is_boilerplate { Tone.boilerplate } else { bright }

    // A streak of code crosses blank lines and comments, but one of comments mustn't cross code.
    to = grid.dot_of(point)
    from = if pen is some((last, dot)) and (has_code or is_next_to(last, point)) { dot } else { to }
    each_dot(from, to, dot => @add_dot(dot, tone, number))
    pen = (point, to)
  }
}

fn is_next_to(last: Point, point: Point) -> Bool {
  point.ours - last.ours <= 1 and point.theirs - last.theirs <= 1
}

// Visits the dots of a line that goes right and down, apart from `from` unless that's all of it.
fn each_dot(from: (Int, Int), to: (Int, Int), visit: fn((Int, Int))) {
  (across, down) = (to.0 - from.0, to.1 - from.1)
  steps = max(across, down)
  for step in 1..steps {
    visit(
      (from.0 + (across * step + steps / 2) / steps, from.1 + (down * step + steps / 2) / steps)
    )
  }

  visit(to)
}

fn Picture.add_dot(edit self, dot: (Int, Int), tone: Tone, passage: Size) {
  (cell, bit) = (dot.1 / 4 * @grid.columns + dot.0 / 2, dot_bits[dot.0 % 2][dot.1 % 4])
  if edit @strokes.last() is some(last)
      and (last.cell, last.tone, last.passage) == (cell, tone, passage) {
    last.dots |= bit
  } else {
    @strokes.push(Stroke { cell, dots: bit, tone, passage })
  }
}

// Fills the cells and the list. This is all that has to be done again when verdicts change.
pub fn Picture.paint(edit self, verdicts: Verdicts, shows_reviewed: Bool) {
  claim @grid == old @grid and @ours == old @ours and @theirs == old @theirs

  var cells: List<Cell?> = List.filled(@grid.columns * @grid.rows, none), listed = List<Size>()
  for stroke in @strokes {
    verdict = verdicts.get(stroke.passage)
    if verdict is not none and not shows_reviewed { continue }
    if listed.last() != stroke.passage { listed.push(stroke.passage) }
    paint_cell(edit cells[stroke.cell], stroke, verdict)
  }

  (@cells, @passages) = (cells, listed)
}

// Boilerplate gives up a cell to anything else, so that it's never drawn bright.
fn paint_cell(edit cell: Cell?, stroke: Stroke, verdict: Verdict?) {
  Stroke { dots, tone, passage, .. } = stroke
  if edit cell is some(painted) and (painted.tone is :boilerplate) == (tone is :boilerplate) {
    painted.dots |= dots
    if urgency(verdict) > urgency(painted.verdict) { painted.verdict = verdict }
  } else if cell is none or tone is not :boilerplate {
    cell = Cell { dots, tone, passage, verdict }
  }
}

// Returns the cells that a passage's chain runs through, including the gaps between its matches.
pub fn Grid.path(self, all: Comparison, passage: Passage) -> Set<(Int, Int)> {
  var cells = Set<(Int, Int)>(), pen: (Int, Int)? = none
  for found in passage.matches {
    for hit in streak.hits(all, passage, found) {
      if not @area.has(hit.point) { continue }
      to = @dot_of(hit.point)
      from = if pen is some(last) and last.0 <= to.0 and last.1 <= to.1 { last } else { to }
      each_dot(from, to, dot => { cells.add((dot.0 / 2, dot.1 / 4)) })
      pen = to
    }
  }

  cells
}
