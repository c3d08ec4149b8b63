// The styles and the small pieces of drawing that the screens share.
import extra/tui { Frame, Run, Style }
import ./picture { Tone }
import ./review { Verdict }

pub const plain = Style {}
pub const strong = Style { bold: true }
pub const muted = Style { dim: true }
pub const rule = Style { color: :numbered(240) }
pub const warning = Style { color: :red, bold: true }

pub table style_of(tone: Tone) -> Style {
  :identical   => Style { color: :cyan }
  :renamed     => Style { color: :yellow }
  :boilerplate => muted
}

pub table color_of(verdict: Verdict) -> tui.Color {
  :copied  => :magenta
  :cleared => :green
}

// Cuts the start off a name that's too long, since its end says the most.
pub fn tail(text: Str, columns: Int) -> Text {
  var rest = text, width = tui.display_width(text)
  if width <= columns { return text }
  while width >= columns and rest.decode_char(0) is some((_, size)) {
    width -= tui.display_width(rest[..size])
    rest = rest[size..]
  }

  if columns > 0 { "…{rest}" } else { "" }
}

pub fn put_right(edit frame: Frame, end: Int, row: Int, text: Str, style: Style) {
  frame.put(end - tui.display_width(text), row, text, style)
}

// Lists keys and what they do, in the bottom row.
pub fn put_keys(edit frame: Frame, keys: [(Text, Text)]) {
  var runs = List<Run>()
  for (key, action) in keys {
    runs.push(Run { text: key, style: strong })
    runs.push(Run { text: " {action}  ", style: muted })
  }

  frame.put_row(0, frame.rows - 1, runs)
}

pub fn review_keys(has_review: Bool) -> List<(Text, Text)> {
  if has_review { [("c", "copied"), ("x", "cleared"), ("m", "note")] } else { [] }
}

expect tail("db/page.c", 9) == "db/page.c" and tail("db/page.c", 7) == "…page.c"
expect tail("日本語", 4) == "…語" and tail("a", 0) == ""
