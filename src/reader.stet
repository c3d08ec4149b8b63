// Where the user is in a passage that's open side by side.
import extra/tui
import ./comparison { Comparison, Match, Passage }
import ./evidence { Evidence, Pane }

// The rows that are shown above a match.
const lead_rows = 2

// A match that begins further right than this on all of its lines is scrolled into view.
const max_indent = 24

pub type Reader {
  pub readonly passage: Passage,
  pub readonly evidence: Evidence,
  pub readonly has_one_renaming: Bool,
  // The match whose renaming is shown.
  pub readonly match_number: Size = 0,
  pub readonly top: Size = 0,
  // The first column in view on each side.
  pub readonly our_left: Size = 0,
  pub readonly their_left: Size = 0,
}

pub fn Reader.open(all: Comparison, passage: Passage) -> Reader {
  var reader = Reader {
    passage,
    evidence: Evidence.of(all, passage),
    has_one_renaming: all.has_one_renaming(passage),
  }

  reader.show_match(0)
  reader
}

pub fn Reader.current(self) -> read Match { @passage.matches[@match_number] }

// Goes round from the last match to the first.
pub fn Reader.step_match(edit self, steps: Int) {
  @show_match((@match_number + steps).floor_mod(@passage.matches.size))
}

fn Reader.show_match(edit self, number: Size) {
  @match_number = number
  found = @passage.matches[number]
  @top = max(@evidence.first_row_of(found) - lead_rows, 0)
  @our_left = left_edge(@evidence.ours, found.ours, found.size)
  @their_left = left_edge(@evidence.theirs, found.theirs, found.size)
}

// In a minified file, a match can be thousands of columns in.
fn left_edge(pane: Pane, first: Size, size: Size) -> Size {
  indents = pane.tokens[first..first + size].chunks_by(token => token.line).map(on_line => {
    tui.display_width(expand_tabs(pane.lines[on_line[0].line][..on_line[0].start]))
  })

  if indents.min() is some(indent) and indent > max_indent { indent - 2 } else { 0 }
}

pub fn expand_tabs(text: Str) -> Text { text.replace("\t", "    ") }

pub fn Reader.scroll(edit self, across: Int, down: Int) {
  @top = (@top + down).clamp(0, @evidence.rows.size - 1)
  @our_left = max(@our_left + across, 0)
  @their_left = max(@their_left + across, 0)
}
