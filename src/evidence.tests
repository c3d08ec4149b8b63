import ./samples { compare, edited, filler, original, renamed }
import ./thresholds { Thresholds }

fn between(ours: Str, theirs: Str) -> (Evidence, Passage) {
  all = compare([("a.c", ours)], [("b.c", theirs)])
  (Evidence.of(all, all.passages[0]), all.passages[0])
}

// The two signs of each row, with _ for a gap.
fn signs(evidence: Evidence) -> Text {
  evidence.rows
    .map(row => sign(evidence.ours, row.ours) + sign(evidence.theirs, row.theirs))
    .join("|")
}

fn sign(pane: Pane, line: Size?) -> Text { pane.fate_of_line(line else return "_")?.sign else " " }

test "an added line stands alone, and the lines after it stay level" {
  expect signs(between(edited(), original).0) == "~~|~~|~~|~~|!_|~~|~~|==|~~|==|==|~~|=="
}

test "an added line that begins like the next one doesn't take its place" {
  ours = filler(1, 9).replace("put(1, 4)", "put(1, x, y)\nput(1, 4)")
  expect signs(between(ours, filler(1, 9)).0) == "==|==|==|==|!_|==|==|==|==|=="
}

test "the lines around a passage are shown unmarked" {
  (evidence, passage) = between("1\r\n2\r\n{filler(1, 9)}3", "4\n{filler(1, 9)}// 5\n6")
  expect signs(evidence) == " _|  |==|==|==|==|==|==|==|==|==|  |_ "
  found = passage.matches[0]
  expect evidence.rows_of(found.ours, found.theirs) == (2, 2) and evidence.ours.lines[0] == "1"
}

test "a line that only partly matches is marked as unmatched" {
  expect signs(between("x = {filler(1, 9)}", filler(1, 9)).0).starts_with("!=|==")
}

test "each changed name is listed once" {
  (evidence, passage) = between(renamed(), original)
  expect evidence.renamings(passage.matches[0])
    == [("seek", "find_key"), ("lo", "low"), ("mid", "middle")]
}

fn program(choices: [u8]) -> Text {
  choices.first_items(60).map(choice => ["a ", "b ", "0 ", "+", "\n", "\n"][choice % 6]).join("")
}

test "every line of both files has one row, in order" (left: List<u8>, right: List<u8>) {
  limits = Thresholds { min_match: 2, min_passage: 5, max_gap: 4 }
  all = compare([("a.c", program(left))], [("b.c", program(right + left))], limits)
  for passage in all.passages.first_items(10) {
    rows = Evidence.of(all, passage).rows
    expect rows.filter_map(row => row.ours) == List.filled_by(all.ours.line_count, line => line)
    expect rows.filter_map(row => row.theirs) == List.filled_by(all.theirs.line_count, line => line)
  }
}
