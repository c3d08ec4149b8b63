// The screen that shows a passage side by side: ours on the left, and theirs on the right.
import extra/tui { Frame, Run, Style }
import ./audit { Audit }
import ./comparison { Comparison }
import ./drawing { muted, plain, rule, strong }
import ./evidence { Fate, Pane }
import ./reader { Reader, Room }
import ./span { Span }
import ./streak
import ./wording

// The title and the files' names are above the text. The legend, the match's two rows and the keys
// are below it.
const text_top = 2
const bottom_rows = 4

const keys: List<(Text, Text)> = [
  ("q", "quit"),
  ("?", "help"),
  ("Esc", "plot"),
  ("↑↓←→", "scroll"),
  ("Tab", "match"),
  ("r", "names"),
  ("n p", "passage"),
]

fn style_of(fate: Fate) -> Style {
  match fate {
    :boilerplate => drawing.style_of(:boilerplate)
    :same => drawing.style_of(:identical)
    :renamed => Style { ..drawing.style_of(:renamed), underline: true }
    :unmatched => drawing.warning
  }
}

// For a line's number and sign, and a short word at its end.
const spare_columns = 14

// A review takes one more row, for the verdict.
pub fn room(columns: Size, rows: Size, audit: Audit?) -> Room {
  Room {
    columns: (columns - 1) / 2 - spare_columns,
    rows: rows - text_top - bottom_rows - Int(audit is not none),
  }
}

pub fn draw(edit frame: Frame, all: Comparison, open: Reader, audit: Audit?) {
  (passage, found, shown) = (open.passage, open.current(), open.evidence)
  size = passage.size.with_noun("symbol", "symbols")
  matches = passage.matches.size.with_noun("match", "matches")
  frame.put(0, 0, "Passage: {wording.kind_of(all, passage)}, {size} in {matches}", strong)
  if not open.has_one_renaming { frame.append(", whose renamings disagree", drawing.warning) }

  (width, height) = ((frame.columns - 1) / 2, room(frame.columns, frame.rows, audit).rows)
  bounds = streak.bounds(all, passage)
  frame.put(0, 1, heading("Ours", wording.place(all.ours, bounds.ours), width), Style {
    reverse: true,
  })

  frame.put(
    width + 1,
    1,
    heading("Theirs", wording.place(all.theirs, bounds.theirs), width),
    Style { reverse: true },
  )

  our_match = Span { start: found.ours, end: found.ours + found.size }
  their_match = Span { start: found.theirs, end: found.theirs + found.size }
  for offset in 0..height {
    row = open.row_at(offset)
    if row.ours is some(line) {
      frame.put_frame(
        0,
        text_top + offset,
        line_frame(shown.ours, line, our_match, open.our_left, width),
      )
    }

    if row.theirs is some(line) {
      frame.put_frame(
        width + 1,
        text_top + offset,
        line_frame(shown.theirs, line, their_match, open.their_left, width),
      )
    }
  }

  for row in 1..text_top + height { frame.put(width, row, "│", rule) }
  put_legend(edit frame, text_top + height)
  put_match(edit frame, text_top + height + 1, open)
  if audit is some(review) {
    put_verdict(edit frame, text_top + height + 3, review, open.number)
  }

  drawing.put_keys(edit frame, keys + drawing.review_keys(audit is not none))
}

fn put_verdict(edit frame: Frame, row: Size, audit: Audit, passage: Size) {
  frame.put(0, row, "Verdict: ", plain)
  given = audit.verdicts.get(passage) else return frame.append("unreviewed", plain)
  frame.append(given.name, Style { color: drawing.color_of(given), bold: true })
  note = audit.note_on(passage)
  frame.append(tui.truncate("  {note}", frame.columns - frame.write_position().0), plain)
}

fn heading(side: Str, place: Str, width: Size) -> Text {
  text = " {side}: {drawing.tail(place, width - side.size - 4)}"
  text + " ".repeat(max(width - tui.display_width(text), 0))
}

// One line with its number and sign. The number is bold if the line is in the current match.
fn line_frame(pane: Pane, line: Size, current: Span, left: Size, width: Size) -> Frame {
  var frame = Frame.new((width, 1))
  digits = max("{pane.lines.size}".size, 3)
  held = pane.tokens_on(line)
  is_current = held.overlaps(current) and held.size() > 0
  drawing.put_right(edit frame, digits, 0, "{line + 1}", if is_current { strong } else { muted })
  if pane.fate_of_line(line) is some(fate) {
    frame.put(digits + 1, 0, fate.sign, Style { ..style_of(fate), underline: false })
  }

  frame.put_frame(digits + 3, 0, text_frame(pane, line, left, width - digits - 3))
  frame
}

fn text_frame(pane: Pane, line: Size, left: Size, width: Int) -> Frame {
  var frame = Frame.new((width, 1)), column = -left, done = 0
  (text, held) = (pane.lines[line], pane.tokens_on(line))
  for at in held.start..held.end {
    if column > width { break }
    fate = pane.fates[at] else continue
    token = pane.tokens[at]
    put_piece(edit frame, edit column, text[done..token.start], plain)
    put_piece(edit frame, edit column, text[token.start..token.end], style_of(fate))
    done = token.end
  }

  if column <= width { put_piece(edit frame, edit column, text[done..], plain) }

  // A reviewer has to know that there's more of the line.
  if column > width { frame.put(width - 1, 0, "›", strong) }
  if left > 0 and not text.is_blank() { frame.put(0, 0, "‹", strong) }
  frame
}

fn put_piece(edit frame: Frame, edit column: Int, text: Str, style: Style) {
  expanded = wording.expand_tabs(text)
  frame.put(column, 0, expanded, style)
  column += tui.display_width(expanded)
}

fn put_legend(edit frame: Frame, row: Size) {
  frame.put(0, row, "─".repeat(frame.columns), rule)
  runs = Fate.all.map(fate => Run {
    text: " {fate.sign} {fate.name} ",
    style: Style { ..style_of(fate), underline: false },
  })

  frame.put_row(frame.columns - tui.row_width(runs) - 2, row, runs)
}

fn put_match(edit frame: Frame, row: Size, open: Reader) {
  names = open.evidence.renamings(open.current())
  size = open.current().size.with_noun("symbol", "symbols")
  how = if names.is_empty() {
    "identical"
  } else if open.evidence.has_recased_keyword(open.current()) {
    "{names.size.with_noun("word", "words")} recased or renamed"
  } else {
    "{names.size.with_noun("name", "names")} changed one-to-one"
  }

  frame.put(
    0,
    row,
    "Match {open.match_number + 1} of {open.passage.matches.size}: {size} verified, {how}",
    plain,
  )

  pairs = names.map(((ours, theirs)) => "{ours} ↔ {theirs}").join(",  ")
  frame.put(0, row + 1, tui.truncate(pairs, frame.columns), drawing.style_of(:renamed))
}
