// Counts the lines of one side that are in matches.

// A line that's in both kinds of match is shared, whichever comes first.
pub type Mark = unmatched | boilerplate | shared

// There's a mark for each line.
pub type Tally {
  pub readonly marks: List<Mark>,
  pub readonly shared: Size = 0,
  pub readonly boilerplate: Size = 0,
}
  claim @shared == @marks.count(mark => mark is :shared)
  claim @boilerplate == @marks.count(mark => mark is :boilerplate)
  // However the matches overlap, no more lines are counted than there are.
  claim @shared + @boilerplate <= @marks.size

pub fn Tally.new(line_count: Size) -> Tally {
  claim result.marks.size == line_count and result.shared + result.boilerplate == 0

  Tally { marks: List.filled(line_count, Mark.unmatched) }
}

pub fn Tally.add(edit self, line: Size, is_boilerplate: Bool) {
  require line < @marks.size

  claim @marks == (old @marks).with_item_at(
    line,
    if is_boilerplate and (old @marks)[line] is not :shared { :boilerplate } else { :shared },
  )

  before = @marks[line]
  if before is :shared { return }
  if before is :boilerplate { @boilerplate -= 1 }
  if is_boilerplate { @boilerplate += 1 } else { @shared += 1 }
  @marks[line] = if is_boilerplate { :boilerplate } else { :shared }
}

test "a line is counted once, and as shared if any of its matches is" {
  var tally = Tally.new(4)
  for line in [0, 1, 1, 2] { tally.add(line, true) }
  for line in [2, 3, 3] { tally.add(line, false) }
  tally.add(3, true)
  expect tally.shared == 2 and tally.boilerplate == 2
}
