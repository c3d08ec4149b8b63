import random { Rng }
import ./corpus { Corpus }
import ./drawn
import ./lexer { LayerKind }
import ./samples { compare, filler, original, renamed }
import ./tally { Mark }

fn whole(all: Comparison, columns: Size, rows: Size, shows_boilerplate: Bool = true) -> Picture {
  Picture.new(
    all,
    Grid { area: streak.whole_plot(all), columns, rows },
    Filter { shows_boilerplate },
  )
}

// Each cell as the first letter of its tone.
fn tones(picture: Picture) -> List<Text> {
  List.filled_by(picture.grid.rows, row => {
    letters = List.filled_by(picture.grid.columns, column => {
      if picture.cell(column, row) is some(cell) { "{cell.tone.name[..1]}" } else { "." }
    })

    letters.join("")
  })
}

test "a copy is a diagonal" {
  picture = whole(compare([("a.c", filler(1, 16))], [("b.c", filler(1, 16))]), 4, 2)
  expect tones(picture) == ["ii..", "..ii"]
  expect picture.cell(0, 0)?.glyph() == '⠑' and picture.cell(1, 0)?.glyph() == '⢄'
}

test "an edit breaks the diagonal, and the chain's path crosses the break" {
  (first, last) = (filler(1, 8), filler(2, 8))
  all = compare(
    [("a.c", first + "a\n".repeat(8) + last)],
    [("b.c", first + "1\n".repeat(8) + last)],
  )
  picture = whole(all, 3, 3)
  expect tones(picture) == ["i..", "...", "..i"] and picture.passages == [0]
  expect picture.grid.path(all, all.passages[0]).has((1, 1))
}

test "boilerplate is drawn in its own tone, and can be hidden without changing the counts" {
  all = samples.with_boilerplate(4, 4)

  // A cell is four lines square. The boilerplate has 20 lines, and the copy 12.
  (shown, hidden) = (whole(all, 23, 23), whole(all, 23, 23, false))
  expect tones(shown)[4..6] == ["....b.......b....b....b", ".....r................."]
  expect not tones(hidden).join("").contains("b") and hidden.passages == [0]
  for picture in [shown, hidden] {
    expect picture.ours.shared == 12 and picture.ours.boilerplate == 80
  }
}

test "a line that's in several matches is counted once, and a blank one isn't counted" {
  picture = whole(
    compare([("a.c", original.replace("\n", "\n\n"))], [("b.c", original), ("c.c", renamed())]),
    9,
    9,
  )
  expect picture.passages.size == 2 and picture.ours.shared == 12 and picture.theirs.shared == 24
}

test "any area counts just its own lines" (left: u8, right: u8, top: u8, bottom: u8, columns: u8) {
  all = compare([("a.c", filler(1, 256))], [("b.c", filler(1, 256))])
  ours = Span { start: min(left, right), end: Int(max(left, right)) + 1 }
  theirs = Span { start: min(top, bottom), end: Int(max(top, bottom)) + 1 }
  picture = Picture.new(
    all,
    Grid { area: Area { ours, theirs }, columns: Int(columns) + 1, rows: 7 },
    Filter {},
  )
  on_diagonal = max(0, min(ours.end, theirs.end) - max(ours.start, theirs.start))
  expect picture.ours.shared == on_diagonal and picture.theirs.shared == on_diagonal
  expect picture.passages.is_empty() == (on_diagonal == 0)
}

// One pair of matched symbols.
data ModelHit { point: Point, is_boilerplate: Bool, passage: Size, kind: LayerKind }

// The line on the axis of each symbol of each file, worked out from the text.
fn symbol_lines(side: Corpus) -> List<List<Size>> {
  var by_file = List<List<Size>>(), number = 0
  for file in side.files {
    var lines = List<Size>()
    for line in file.text.lines() {
      lines.grow_by(drawn.symbols_of(line).size, number)
      number += 1
    }

    by_file.push(lines)
  }

  by_file
}

fn hits_of(all: Comparison) -> List<ModelHit> {
  (our_lines, their_lines) = (symbol_lines(all.ours), symbol_lines(all.theirs))
  var hits = List<ModelHit>()
  for number, passage in all.passages {
    ours = all.ours.layers[passage.our_layer]
    theirs = all.theirs.layers[passage.their_layer]
    for found in passage.matches {
      for step in 0..found.size {
        point = Point {
          ours: our_lines[ours.file][ours.positions[found.ours + step]],
          theirs: their_lines[theirs.file][theirs.positions[found.theirs + step]],
        }

        is_boilerplate = found.boilerplate.any(part => part.start <= step < part.end)
        hits.push(ModelHit { point, is_boilerplate, passage: number, kind: ours.kind })
      }
    }
  }

  hits
}

fn marks_of(lines: Span, hits: [ModelHit], line_of: fn(Point) -> Size) -> List<Mark> {
  List.filled_by(lines.size(), at => {
    held = hits.filter(hit => line_of(hit.point) == lines.start + at)
    if held.is_empty() { return Mark.unmatched }
    if held.all(hit => hit.is_boilerplate) { Mark.boilerplate } else { Mark.shared }
  })
}

fn draw_span(edit rng: Rng, line_count: Size) -> Span {
  if rng.chance(0.5) { return Span { start: 0, end: line_count } }
  start = rng.below(line_count)
  Span { start, end: start + 1 + rng.below(line_count - start) }
}

fn draw_grid(edit rng: Rng, all: Comparison) -> Grid {
  ours = draw_span(edit rng, all.ours.line_count)
  area = Area { ours, theirs: draw_span(edit rng, all.theirs.line_count) }
  Grid { area, columns: rng.between(1, 20), rows: rng.between(1, 10) }
}

test "a line is marked by the matched symbols on it, however their matches overlap" (seed: u64) {
  var rng = random.new(seed)
  all = drawn.patchwork(edit rng)
  grid = draw_grid(edit rng, all)
  picture = Picture.new(all, grid, Filter { shows_boilerplate: each(true, false) })
  hits = hits_of(all).filter(hit => grid.area.has(hit.point))
  expect picture.ours.marks == marks_of(grid.area.ours, hits, point => point.ours)
  expect picture.theirs.marks == marks_of(grid.area.theirs, hits, point => point.theirs)
}

test "each match in view is drawn and listed, and only boilerplate is dim" (seed: u64) {
  var rng = random.new(seed)
  all = drawn.patchwork(edit rng)
  grid = draw_grid(edit rng, all)
  shows_boilerplate = each(true, false)
  picture = Picture.new(all, grid, Filter { shows_boilerplate })
  hits = hits_of(all)
    .filter(hit => grid.area.has(hit.point) and (shows_boilerplate or not hit.is_boilerplate))
  expect picture.passages == Set.of(hits.map(hit => hit.passage)).keys()

  has_copies = hits.any(hit => not hit.is_boilerplate)
  for hit in hits {
    (column, row) = grid.cell_of(hit.point)
    tone = picture.cell(column, row)?.tone
    expect tone is not none
    if not hit.is_boilerplate { expect tone != some(Tone.boilerplate) }
    if not has_copies { expect tone == some(Tone.boilerplate) }
  }
}

test "verdicts color and hide their own streaks, and change no count" (seed: u64) {
  var rng = random.new(seed), verdicts = Verdicts()
  all = drawn.patchwork(edit rng)
  for number in 0..all.passages.size {
    if Verdict.all.get(rng.below(3)) is some(verdict) { verdicts[number] = verdict }
  }

  grid = draw_grid(edit rng, all)
  filter = Filter { shows_boilerplate: rng.chance(0.5), shows_reviewed: rng.chance(0.5), verdicts }
  picture = Picture.new(all, grid, filter)
  unmarked = Picture.new(all, grid, Filter { shows_boilerplate: filter.shows_boilerplate })
  expect picture.ours == unmarked.ours and picture.theirs == unmarked.theirs
  expect picture.passages
    == unmarked.passages.filter(number => filter.shows_reviewed or not verdicts.has(number))

  for hit in hits_of(all) {
    if hit.is_boilerplate or not grid.area.has(hit.point) { continue }
    (column, row) = grid.cell_of(hit.point)
    shown = picture.cell(column, row)?.verdict
    match verdicts.get(hit.passage) {
      _ if not filter.shows_reviewed => expect shown is none
      some(:copied) => expect shown is some(:copied)
      none => expect shown is not some(:cleared)
      some(:cleared) => {}
    }
  }
}

test "a patchwork often has a line that's shared in one layer and boilerplate in another" {
  var rng = random.new(1)
  mixed = List.filled_by(50, _ => hits_of(drawn.patchwork(edit rng))).count(hits => {
    dimmed = Set.of(hits.filter(hit => hit.is_boilerplate).map(hit => (hit.point.ours, hit.kind)))
    hits.any(hit => {
      not hit.is_boilerplate
        and LayerKind.all.any(kind => kind != hit.kind and dimmed.has((hit.point.ours, kind)))
    })
  })

  expect mixed >= 10
}
