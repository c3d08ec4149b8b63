// The evidence as plain text, for counsel.
import io
import printf
import ./audit { Audit }
import ./comparison { Comparison }
import ./evidence { Fate, Pane }
import ./findings
import ./load { LeftOut }
import ./span { Span }
import ./streak
import ./tally { Tally }
import ./thresholds { Thresholds }
import ./wording

// As they were written on the command line.
pub data Operands { ours: Text, theirs: List<Text>, review: Text? }

// A report can be far larger than its files, so it's written a piece at a time.
const piece_bytes = 1 << 16

pub fn print(all: Comparison, audit: Audit?, left_out: [LeftOut], operands: Operands) {
  // `io.with_stdout` would choose the exit code itself if output were lost.
  var pending = List<u8>()
  write(all, audit, left_out, operands, piece => {
    pending.extend(piece)
    if pending.size >= piece_bytes {
      io.write_stdout(pending)
      pending.clear()
    }
  })

  io.write_stdout(pending)
}

// All that's written comes through here, so no control character does.
fn add_line(add: fn([u8]) fails io.Error, text: Str) {
  add(printf.replace_control_chars(text))
  add("\n")
}

fn add_heading(add: fn([u8]) fails io.Error, title: Str, is_empty: Bool) {
  for line in ["", title, "-".repeat(title.size)] { add_line(add, line) }
  if is_empty { add_line(add, "None") }
}

fn add_section(add: fn([u8]) fails io.Error, title: Str, lines: [Text]) {
  add_heading(add, title, lines.is_empty())
  for line in lines { add_line(add, line) }
}

// Passes the report to `add`, a piece at a time.
pub fn write(
  all: Comparison,
  audit: Audit?,
  left_out: [LeftOut],
  operands: Operands,
  add: fn([u8]) fails io.Error,
) {
  groups = findings.grouped(all.passages.size, audit?.verdicts else Map())
  copied = groups.copied.map(number => all.passages[number])
  (ours, theirs) = (findings.lines_of(all, copied, :ours), findings.lines_of(all, copied, :theirs))
  stale: List<Text> = if audit is some(open) { stale_verdicts(open) } else { [] }

  counts = [groups.copied.size, groups.cleared.size, groups.unreviewed.size].map(
    count => count.with_commas()
  )
  add_line(add, "Passages: {counts[0]} copied, {counts[1]} cleared, {counts[2]} unreviewed")
  add_line(add, "Ours: {share(ours)}")
  add_line(add, "Theirs: {share(theirs)}")
  add_line(add, "Stale verdicts: {stale.size.with_commas()}")

  add_section(add, "What was compared", settings(operands, all.limits))
  add_section(add, "Our files with copied lines", copied_files(all, ours))
  add_heading(add, "Copied passages", copied.is_empty())
  add_evidence(add, all, audit, groups.copied)
  add_section(add, "Cleared passages", groups.cleared.map(number => summary(all, audit, number)))
  add_section(
    add,
    "Unreviewed passages",
    groups.unreviewed.map(number => summary(all, audit, number)),
  )
  add_section(add, "Stale verdicts", stale)
  add_section(add, "Files left out", left_out.map(entry => "{entry.name}: {entry.reason}"))
}

// Whether a file's first bytes are those that `write` begins with.
pub fn is_report(opening: [u8]) -> Bool {
  opening.starts_with("Passages: ") and opening.contains(" unreviewed\nOurs: ")
}

fn share(copied: Tally) -> Text {
  "{copied.shared.with_commas()} of {copied.marks.size.with_commas()} lines copied"
}

fn settings(operands: Operands, limits: Thresholds) -> List<Text> {
  var lines: List<Text> = ["OURS {operands.ours}"]
  for root in operands.theirs { lines.push("THEIRS {root}") }
  if operands.review is some(file) { lines.push("--review {file}") }
  lines + [
    "--min-passage {limits.min_passage}",
    "--min-match {limits.min_match}",
    "--max-gap {limits.max_gap}",
    "--boilerplate-files {limits.boilerplate_files}",
    "--max-copies {limits.max_copies}",
  ]
}

fn copied_files(all: Comparison, copied: Tally) -> List<Text> {
  var counted = all.ours.files.map(file => {
    (file.name, copied.marks[file.first_line..][..file.line_count].count(mark => mark is :shared))
  })

  counted.retain(((_, count)) => count > 0)
  counted.sort_by(((_, count)) => -count)
  counted.map(((name, count)) => "{name}: {count.with_noun("line", "lines")}")
}

fn summary(all: Comparison, audit: Audit?, number: Size) -> Text {
  passage = all.passages[number]
  bounds = streak.bounds(all, passage)
  what = "{passage.size.with_noun("symbol", "symbols")} {wording.kind_of(all, passage)}"
  (ours, theirs) = (wording.place(all.ours, bounds.ours), wording.place(all.theirs, bounds.theirs))
  listing(what, ours, theirs, audit?.note_on(number) else "")
}

fn listing(what: Str, ours: Str, theirs: Str, note: Str) -> Text {
  "{what}  {ours}  {theirs}" + if note.is_empty() { "" } else { "  Note: {note}" }
}

fn add_evidence(add: fn([u8]) fails io.Error, all: Comparison, audit: Audit?, numbers: [Size]) {
  if numbers.is_empty() { return }
  add_line(add, "Signs: {Fate.all.map(fate => "{fate.sign} {fate.name}").join(", ")}")

  // A long file can be in thousands of passages, so each layer is split only once.
  var our_panes = Map<Size, Pane>(), their_panes = Map<Size, Pane>()
  for number in numbers {
    passage = all.passages[number]
    (here, there) = (passage.our_layer, passage.their_layer)
    edit ours = our_panes.get_or_insert_by(here, () => Pane.of(all.ours, here))
    edit theirs = their_panes.get_or_insert_by(there, () => Pane.of(all.theirs, there))
    (our_lines, their_lines) = evidence.mark(edit ours, edit theirs, passage)

    add_line(add, "")
    add_line(add, summary(all, audit, number))
    add_side(add, "Ours", ours, our_lines)
    add_side(add, "Theirs", theirs, their_lines)
    for position, found in passage.matches {
      names = evidence.renamings(ours, theirs, found).map(((one, other)) => "{one} ↔ {other}")
      how = if names.is_empty() { "identical" } else { names.join(", ") }
      add_line(add, "  Match {position + 1} of {passage.matches.size}: {how}")
    }
  }
}

fn add_side(add: fn([u8]) fails io.Error, side: Str, pane: Pane, lines: Span) {
  add_line(add, "  {side}")
  digits = max("{lines.end}".size, 3)
  for line in lines.start..lines.end {
    (number, sign) = ("{line + 1}".pad_start(digits), pane.fate_of_line(line)?.sign else " ")
    add_line(add, "  {number} {sign} {wording.expand_tabs(pane.lines[line])}")
  }
}

// They're in the order of our files and lines.
fn stale_verdicts(audit: Audit) -> List<Text> {
  var listed = audit.stale.map(about => {
    entry = audit.saved.entries[about]
    (first, second) = (about.first.file, about.second.file)
    (our_file, their_file) = if entry.place.is_ours_first {
      (first, second)
    } else {
      (second, first)
    }

    ours = wording.place_in(our_file, entry.place.ours)
    theirs = wording.place_in(their_file, entry.place.theirs)
    (our_file, entry.place.ours.start, listing(entry.verdict.name, ours, theirs, entry.note))
  })

  listed.sort()
  listed.map(((_, _, line)) => line)
}
