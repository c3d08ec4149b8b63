import ./samples { compare, filler, original, renamed }

fn whole(all: Comparison, columns: Size, rows: Size, shows_boilerplate: Bool = true) -> Picture {
  Picture.new(all, Grid { area: streak.whole_plot(all), columns, rows }, shows_boilerplate)
}

// Each cell as the first letter of its tone.
fn tones(picture: Picture) -> List<Text> {
  List.filled_by(picture.grid.rows, row => {
    letters = List.filled_by(picture.grid.columns, column => {
      if picture.cell(column, row) is some(cell) { "{cell.tone.name[..1]}" } else { "." }
    })

    letters.join("")
  })
}

test "a copy is a diagonal" {
  picture = whole(compare([("a.c", filler(1, 16))], [("b.c", filler(1, 16))]), 4, 2)
  expect tones(picture) == ["ii..", "..ii"]
  expect picture.cell(0, 0)?.glyph() == '⠑' and picture.cell(1, 0)?.glyph() == '⢄'
}

test "an edit breaks the diagonal, and the chain's path crosses the break" {
  (first, last) = (filler(1, 8), filler(2, 8))
  all = compare(
    [("a.c", first + "a\n".repeat(8) + last)],
    [("b.c", first + "1\n".repeat(8) + last)],
  )
  picture = whole(all, 3, 3)
  expect tones(picture) == ["i..", "...", "..i"] and picture.passages == [0]
  expect picture.grid.path(all, all.passages[0]).has((1, 1))
}

test "boilerplate is drawn in its own tone, and can be hidden without changing the counts" {
  all = samples.with_boilerplate(4, 4)

  // A cell is four lines square. The boilerplate has 20 lines, and the copy 12.
  (shown, hidden) = (whole(all, 23, 23), whole(all, 23, 23, false))
  expect tones(shown)[4..6] == ["....b.......b....b....b", ".....r................."]
  expect not tones(hidden).join("").contains("b") and hidden.passages == [0]
  for picture in [shown, hidden] {
    expect picture.ours.shared == 12 and picture.ours.boilerplate == 80
  }
}

test "a line that's in several matches is counted once, and a blank one isn't counted" {
  picture = whole(
    compare([("a.c", original.replace("\n", "\n\n"))], [("b.c", original), ("c.c", renamed())]),
    9,
    9,
  )
  expect picture.passages.size == 2 and picture.ours.shared == 12 and picture.theirs.shared == 24
}

test "any area counts just its own lines" (left: u8, right: u8, top: u8, bottom: u8, columns: u8) {
  all = compare([("a.c", filler(1, 256))], [("b.c", filler(1, 256))])
  ours = Span { start: min(left, right), end: Int(max(left, right)) + 1 }
  theirs = Span { start: min(top, bottom), end: Int(max(top, bottom)) + 1 }
  picture =
    Picture.new(all, Grid { area: Area { ours, theirs }, columns: Int(columns) + 1, rows: 7 }, true)
  on_diagonal = max(0, min(ours.end, theirs.end) - max(ours.start, theirs.start))
  expect picture.ours.shared == on_diagonal and picture.theirs.shared == on_diagonal
  expect picture.passages.is_empty() == (on_diagonal == 0)
}
