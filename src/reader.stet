// Where the user is in a passage that's open side by side.
import extra/tui
import ./comparison { Comparison, Match, Passage }
import ./evidence { Evidence, Pane, Row }
import ./wording

// The rows that are shown above a match.
const lead_rows = 2

// A match that begins further right than this on all of its lines is scrolled into view.
const max_indent = 24

// How much text each side of the screen has room for.
pub data Room { columns: Size, rows: Size }

pub type Reader {
  // The passage's number among all of them.
  pub readonly number: Size,
  pub readonly passage: Passage,
  pub readonly evidence: Evidence,
  pub readonly has_one_renaming: Bool,
  // The match whose renaming is shown.
  pub readonly match_number: Size = 0,
  // The first row in view on our side, and how much further down theirs is.
  top: Int = 0,
  their_shift: Int = 0,
  // The first column in view on each side.
  pub readonly our_left: Size = 0,
  pub readonly their_left: Size = 0,
  min_match: Size,
}

pub fn Reader.open(all: Comparison, number: Size, room: Room) -> Reader {
  passage = all.passages[number]
  var reader = Reader {
    number,
    passage,
    evidence: Evidence.of(all, passage),
    has_one_renaming: all.has_one_renaming(passage),
    min_match: all.limits.min_match,
  }

  reader.show_match(0, room)
  reader
}

pub fn Reader.current(self) -> read Match { @passage.matches[@match_number] }

// The line of each side that's this many rows below the top.
pub fn Reader.row_at(self, offset: Size) -> Row {
  Row {
    ours: @evidence.rows.get(@top + offset)?.ours,
    theirs: @evidence.rows.get(@top + @their_shift + offset)?.theirs,
  }
}

// Goes round from the last match to the first.
pub fn Reader.step_match(edit self, steps: Int, room: Room) {
  @show_match((@match_number + steps).floor_mod(@passage.matches.size), room)
}

fn Reader.show_match(edit self, number: Size, room: Room) {
  @match_number = number
  found = @passage.matches[number]
  (ours, theirs) = (@evidence.ours, @evidence.theirs)

  // A match may begin with the last few symbols of a line, far from the rest of it.
  steps = List.filled_by(@min_match, step => step)
  skipped = steps.first_where(step => {
    ours.begins_line(found.ours + step) or theirs.begins_line(found.theirs + step)
  }) else 0

  // Where one line holds many of the other side's, their rows may be too far apart to show at once.
  (our_row, their_row) = @evidence.rows_of(found.ours + skipped, found.theirs + skipped)
  @their_shift = if (their_row - our_row).abs() < room.rows - lead_rows {
    0
  } else {
    their_row - our_row
  }

  @top = max(min(our_row, their_row - @their_shift) - lead_rows, 0)
  @our_left = left_edge(ours, found.ours + skipped, found.size - skipped, room)
  @their_left = left_edge(theirs, found.theirs + skipped, found.size - skipped, room)
}

// In a minified file, a match can be thousands of columns in.
fn left_edge(pane: Pane, first: Size, size: Size, room: Room) -> Size {
  indents = pane.tokens[first..first + size].chunks_by(token => token.line).map(on_line => {
    tui.display_width(wording.expand_tabs(pane.lines[on_line[0].line][..on_line[0].start]))
  })

  left = if indents.min() is some(indent) and indent > max_indent { indent - 2 } else { 0 }
  if indents[0] < left + room.columns { left } else { indents[0] - 2 }
}

pub fn Reader.scroll(edit self, across: Int, down: Int) {
  @top = (@top + down).clamp(min(0, -@their_shift), @evidence.rows.size - 1 + max(0, -@their_shift))
  @our_left = max(@our_left + across, 0)
  @their_left = max(@their_left + across, 0)
}
