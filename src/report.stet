// The evidence as plain text, for counsel.
import io
import printf
import ./audit { Audit }
import ./comparison { Comparison }
import ./drawing
import ./evidence { Fate, Pane }
import ./findings
import ./load { LeftOut }
import ./reader
import ./span { Span }
import ./streak
import ./tally { Tally }
import ./thresholds { Thresholds }

// As they were written on the command line.
pub data Operands { ours: Text, theirs: List<Text>, review: Text? }

// A report can be far larger than its files, so it's written a piece at a time.
const piece_bytes = 1 << 16

type Output { pending: Text = "" }

// All that's printed comes through here, so no control character does.
fn Output.line(edit self, text: Str) {
  @pending.add(printf.replace_control_chars(text))
  @pending.push('\n')
  if @pending.size >= piece_bytes { @flush() }
}

fn Output.flush(edit self) {
  io.write_stdout(@pending)
  @pending.clear()
}

fn Output.heading(edit self, title: Str, is_empty: Bool) {
  for line in ["", title, "-".repeat(title.size)] { @line(line) }
  if is_empty { @line("None") }
}

fn Output.section(edit self, title: Str, lines: [Text]) {
  @heading(title, lines.is_empty())
  for line in lines { @line(line) }
}

pub fn print(all: Comparison, audit: Audit?, left_out: [LeftOut], operands: Operands) {
  groups = findings.grouped(all.passages.size, audit?.verdicts else Map())
  copied = groups.copied.map(number => all.passages[number])
  (ours, theirs) = (findings.lines_of(all, copied, :ours), findings.lines_of(all, copied, :theirs))
  stale: List<Text> = if audit is some(open) { stale_verdicts(open) } else { [] }

  var output = Output {}
  counts = [groups.copied.size, groups.cleared.size, groups.unreviewed.size].map(
    count => count.with_commas()
  )
  output.line("Passages: {counts[0]} copied, {counts[1]} cleared, {counts[2]} unreviewed")
  output.line("Ours: {share(ours)}")
  output.line("Theirs: {share(theirs)}")
  output.line("Stale verdicts: {stale.size.with_commas()}")

  output.section("What was compared", settings(operands, all.limits))
  output.section("Our files with copied lines", copied_files(all, ours))
  output.heading("Copied passages", copied.is_empty())
  print_evidence(edit output, all, audit, groups.copied)
  output.section("Cleared passages", groups.cleared.map(number => summary(all, audit, number)))
  output.section(
    "Unreviewed passages",
    groups.unreviewed.map(number => summary(all, audit, number)),
  )
  output.section("Stale verdicts", stale)
  output.section("Files left out", left_out.map(entry => "{entry.name}: {entry.reason}"))
  output.flush()
}

fn share(copied: Tally) -> Text {
  "{copied.shared.with_commas()} of {copied.marks.size.with_commas()} lines copied"
}

fn settings(operands: Operands, limits: Thresholds) -> List<Text> {
  var lines: List<Text> = ["OURS {operands.ours}"]
  for root in operands.theirs { lines.push("THEIRS {root}") }
  if operands.review is some(file) { lines.push("--review {file}") }
  lines + [
    "--min-passage {limits.min_passage}",
    "--min-match {limits.min_match}",
    "--max-gap {limits.max_gap}",
    "--boilerplate-files {limits.boilerplate_files}",
    "--max-copies {limits.max_copies}",
  ]
}

fn copied_files(all: Comparison, copied: Tally) -> List<Text> {
  var counted = all.ours.files.map(file => {
    (file.name, copied.marks[file.first_line..][..file.line_count].count(mark => mark is :shared))
  })

  counted.retain(((_, count)) => count > 0)
  counted.sort_by(((_, count)) => -count)
  counted.map(((name, count)) => "{name}: {count.with_noun("line", "lines")}")
}

fn summary(all: Comparison, audit: Audit?, number: Size) -> Text {
  passage = all.passages[number]
  bounds = streak.bounds(all, passage)
  what = "{passage.size.with_noun("symbol", "symbols")} {drawing.kind_of(all, passage)}"
  (ours, theirs) = (drawing.place(all.ours, bounds.ours), drawing.place(all.theirs, bounds.theirs))
  listing(what, ours, theirs, audit?.note_on(number) else "")
}

fn listing(what: Str, ours: Str, theirs: Str, note: Str) -> Text {
  "{what}  {ours}  {theirs}" + if note.is_empty() { "" } else { "  Note: {note}" }
}

fn print_evidence(edit output: Output, all: Comparison, audit: Audit?, numbers: [Size]) {
  if numbers.is_empty() { return }
  output.line("Signs: {Fate.all.map(fate => "{fate.sign} {fate.name}").join(", ")}")

  // A long file can be in thousands of passages, so each layer is split only once.
  var our_panes = Map<Size, Pane>(), their_panes = Map<Size, Pane>()
  for number in numbers {
    passage = all.passages[number]
    (here, there) = (passage.our_layer, passage.their_layer)
    edit ours = our_panes.get_or_insert_by(here, () => Pane.of(all.ours, here))
    edit theirs = their_panes.get_or_insert_by(there, () => Pane.of(all.theirs, there))
    (our_lines, their_lines) = evidence.mark(edit ours, edit theirs, passage)

    output.line("")
    output.line(summary(all, audit, number))
    print_side(edit output, "Ours", ours, our_lines)
    print_side(edit output, "Theirs", theirs, their_lines)
    for position, found in passage.matches {
      names = evidence.renamings(ours, theirs, found).map(((one, other)) => "{one} ↔ {other}")
      how = if names.is_empty() { "identical" } else { names.join(", ") }
      output.line("  Match {position + 1} of {passage.matches.size}: {how}")
    }
  }
}

fn print_side(edit output: Output, side: Str, pane: Pane, lines: Span) {
  output.line("  {side}")
  digits = max("{lines.end}".size, 3)
  for line in lines.start..lines.end {
    (number, sign) = ("{line + 1}".pad_start(digits), pane.fate_of_line(line)?.sign else " ")
    output.line("  {number} {sign} {reader.expand_tabs(pane.lines[line])}")
  }
}

// They're in the order of our files and lines.
fn stale_verdicts(audit: Audit) -> List<Text> {
  var listed = audit.stale.map(about => {
    entry = audit.saved.entries[about]
    (first, second) = (about.first.file, about.second.file)
    (our_file, their_file) = if entry.place.is_ours_first {
      (first, second)
    } else {
      (second, first)
    }

    ours = drawing.place_in(our_file, entry.place.ours)
    theirs = drawing.place_in(their_file, entry.place.theirs)
    (our_file, entry.place.ours.start, listing(entry.verdict.name, ours, theirs, entry.note))
  })

  listed.sort()
  listed.map(((_, _, line)) => line)
}
