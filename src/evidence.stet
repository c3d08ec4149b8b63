// Lays the two files of a passage side by side, and says what became of each symbol.
import ./comparison { Comparison, Match, Passage }
import ./corpus { Corpus }
import ./language
import ./lexer { Token }
import ./span { Span }

// A line takes the sign of the last of these that it has, so that it reads without color too.
pub table Fate | sign: Str {
  boilerplate  | "·"
  same         | "="
  renamed      | "~"
  unmatched    | "!"
}

// One file. Its lines count from 0.
pub type Pane {
  pub readonly lines: List<Text>,
  // These are the passage's layer, with `start` and `end` counted from the start of their line.
  pub readonly tokens: List<Token>,
  // Each token on the passage's lines has one.
  pub readonly fates: List<Fate?>,
}

// A row has a gap on one side where the other has a line of its own.
pub data Row { ours: Size?, theirs: Size? }

pub data Evidence { ours: Pane, theirs: Pane, rows: List<Row> }

pub fn Evidence.of(all: Comparison, passage: Passage) -> Evidence {
  var ours = Pane.of(all.ours, passage.our_layer), theirs = Pane.of(all.theirs, passage.their_layer)
  _ = mark(edit ours, edit theirs, passage)
  rows = aligned(anchors(passage, ours, theirs), ours.lines.size, theirs.lines.size)
  Evidence { ours, theirs, rows }
}

// Gives a new fate to each token on the passage's lines, and returns those lines of each file.
pub fn mark(edit ours: Pane, edit theirs: Pane, passage: Passage) -> (Span, Span) {
  (first, last) = (passage.matches[0], passage.matches[passage.matches.size - 1])
  our_lines = ours.mark_unmatched(first.ours, last.ours + last.size - 1)
  their_lines = theirs.mark_unmatched(first.theirs, last.theirs + last.size - 1)
  for found in passage.matches {
    for step in 0..found.size {
      is_same = ours.spelling(found.ours + step) == theirs.spelling(found.theirs + step)
      fate: Fate = if found.is_boilerplate_at(step) {
        :boilerplate
      } else if is_same {
        :same
      } else {
        :renamed
      }

      ours.fates[found.ours + step] = fate
      theirs.fates[found.theirs + step] = fate
    }
  }

  (our_lines, their_lines)
}

// A corpus doesn't keep its tokens, to save memory, so the file is split again.
pub fn Pane.of(side: Corpus, layer: Size) -> Pane {
  file = side.file_of(layer)
  var lines = List<Text>(), starts = List<u32>(), start = 0
  for line in file.text.split('\n').list()[..file.line_count] {
    lines.push(line.trim_suffix("\r"))
    starts.push(u32(start))
    start += line.size + 1
  }

  split = lexer.split(file.text, language.of_file(file.name))
  tokens = split.layer(side.layers[layer].kind).map(token => {
    Token { ..token, start: token.start - starts[token.line], end: token.end - starts[token.line] }
  })

  fates: List<Fate?> = List.filled(tokens.size, none)
  Pane { lines, tokens, fates }
}

fn Pane.spelling(self, at: Size) -> Str {
  token = @tokens[at]
  @lines[token.line][token.start..token.end]
}

pub fn Pane.begins_line(self, at: Size) -> Bool {
  at == 0 or @tokens[at - 1].line != @tokens[at].line
}

pub fn Pane.tokens_on(self, line: Size) -> Span {
  start = @tokens.partition_point(token => token.line < line)
  Span { start, end: @tokens.partition_point(token => token.line <= line) }
}

// Takes in the whole of the first and last lines, so that one isn't shown as the same when only
// its end is.
fn Pane.mark_unmatched(edit self, first: Size, last: Size) -> Span {
  for at in @tokens_on(@tokens[first].line).start..@tokens_on(@tokens[last].line).end {
    @fates[at] = Fate.unmatched
  }

  Span { start: @tokens[first].line, end: @tokens[last].line + 1 }
}

pub fn Pane.fate_of_line(self, line: Size) -> Fate? {
  held = @tokens_on(line)
  @fates[held.start..held.end].filter_map(fate => fate).max_by(fate => Int(fate))
}

// Two lines that belong on one row, and how many matched symbols they share.
data Anchor { ours: Size, theirs: Size, weight: Size }

// Returns anchors that go down on both sides. Where a line could go with either of two others, it
// goes with the one that it shares more with.
fn anchors(passage: Passage, ours: Pane, theirs: Pane) -> List<Anchor> {
  var kept = List<Anchor>()
  for found in passage.matches {
    pairs = List.filled_by(found.size, step => {
      (ours.tokens[found.ours + step].line, theirs.tokens[found.theirs + step].line)
    })

    for same in pairs.chunks_by(pair => pair) {
      anchor = Anchor { ours: same[0].0, theirs: same[0].1, weight: same.size }
      above = kept.partition_point(each => each.ours < anchor.ours and each.theirs < anchor.theirs)
      if kept[above..].sum(each => each.weight) < anchor.weight {
        kept.truncate(above)
        kept.push(anchor)
      }
    }
  }

  kept
}

// Gives every line of both files a row.
fn aligned(found: [Anchor], our_lines: Size, their_lines: Size) -> List<Row> {
  // What comes before the passage is pushed down against it.
  first = found[0]
  var rows = List<Row>()
  for above in reverse 1..=max(first.ours, first.theirs) {
    rows.push(Row { ours: Size.of(first.ours - above), theirs: Size.of(first.theirs - above) })
  }

  end = Anchor { ours: our_lines, theirs: their_lines, weight: 0 }
  for at, anchor in found {
    next = found.get(at + 1) else end
    for below in 0..max(next.ours - anchor.ours, next.theirs - anchor.theirs) {
      (ours, theirs) = (anchor.ours + below, anchor.theirs + below)
      rows.push(Row {
        ours: if ours < next.ours { ours } else { none },
        theirs: if theirs < next.theirs { theirs } else { none },
      })
    }
  }

  rows
}

// The rows of one of our tokens and one of theirs.
pub fn Evidence.rows_of(self, ours: Size, theirs: Size) -> (Size, Size) {
  (our_line, their_line) = (Size(@ours.tokens[ours].line), Size(@theirs.tokens[theirs].line))
  (
    @rows.find_where(row => row.ours == our_line) else panic("every line has a row"),
    @rows.find_where(row => row.theirs == their_line) else panic("every line has a row"),
  )
}

// Each word that differs in a match, as ours and theirs, in the order of first use.
pub fn renamings(ours: Pane, theirs: Pane, found: Match) -> List<(Text, Text)> {
  var names = Set<(Text, Text)>()
  for step in 0..found.size {
    (one, other) = (ours.spelling(found.ours + step), theirs.spelling(found.theirs + step))
    if one != other { names.add((one, other)) }
  }

  names.keys()
}

pub fn Evidence.renamings(self, found: Match) -> List<(Text, Text)> {
  renamings(@ours, @theirs, found)
}

// A keyword can differ only in its case, which needn't be one-to-one.
pub fn Evidence.has_recased_keyword(self, found: Match) -> Bool {
  for step in 0..found.size {
    (here, there) = (found.ours + step, found.theirs + step)
    if @ours.tokens[here].class is :keyword and @ours.spelling(here) != @theirs.spelling(there) {
      return true
    }
  }

  false
}
