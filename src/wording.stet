// The text that the screens and the report have in common.
import ./axis
import ./comparison { Comparison, Passage }
import ./corpus { Corpus }
import ./span { Span }

// Names some lines of one file, as in db/page.c:10-25.
pub fn place(side: Corpus, lines: Span) -> Text {
  file = axis.file_at(side, lines.start)
  place_in(file.name, file.own_lines(lines))
}

// The lines count from 0 in the file.
pub fn place_in(name: Str, lines: Span) -> Text {
  (first, last) = (lines.start + 1, lines.end)
  if first == last { "{name}:{first}" } else { "{name}:{first}-{last}" }
}

pub fn kind_of(all: Comparison, passage: Passage) -> Text {
  layer = if all.is_comments(passage) { " comments" } else { "" }
  if passage.is_boilerplate() { "boilerplate" } else { "{passage.kind().name}{layer}" }
}

pub fn expand_tabs(text: Str) -> Text { text.replace("\t", "    ") }
