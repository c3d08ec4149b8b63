// How comments and literals are written.
import ./characters

// A docstring is a comment if it begins a statement, and otherwise a literal. Code is enclosed
// where a literal holds some, or where a comment's mark has another meaning, as in `${#list}`.
pub type Role = comment | literal | docstring | code

// Where an enclosure can open.
pub type Place =
  | anywhere
  | line_start
  | operand        // after an operator, so that a slash there can't divide
  | before_blank   // at the start of a row of one mark, with a blank or the text's end after it
  | outside_holes  // as for a # comment, since that's a format in `{count:#x}`

pub data Enclosure { open: Text, kind: Kind, role: Role, place: Place = :anywhere }

// What follows the opening mark. If that isn't there, the mark opens nothing.
pub type Kind =
  | mark             // nothing
  | name(Fields?)    // one word, as in `$name`
  | format           // the rest of Rust's `{name:>width$}`
  | character(Body)  // one character and a quote, or an escape, unlike Rust's `&'a str`
  | hole(Body)       // code, which may hold its language's comments and literals
  | text(Body)       // the text of a comment or a literal

// What goes on as far as a closing mark.
pub data Body {
  close: Text,
  reach: Reach,
  tag: Tag? = none,
  has_escapes: Bool = false,
  // Each of these inside it takes one more `close`.
  nested: Text? = none,
  // What its opening mark is read as instead, if it would never be closed.
  fallback: Box<Enclosure>? = none,
  // What can open inside its text.
  inner: List<Enclosure> = [],
  // A word that's made of these bytes is a part of it, if it comes straight after `close`.
  suffix: AsciiSet? = none,
}

// How far a body can go. If it's never closed, a `line` ends with its line. The opening mark of a
// `file` is then ordinary symbols, unless it's a hole's, since code hides nothing.
pub type Reach = line | file

// Some bytes that the writer chooses, and the mark that ends them, as `sql(` in `R"sql(`. They're
// repeated in place of TAG in the closing mark.
pub data Tag { bytes: AsciiSet, end: Text }

// After a name, each of these marks leads to another, as in `$user.name`.
pub data Fields { marks: List<Text>, repeats: Bool }

// C++ allows no more, and it keeps a row of marks from being read again and again.
pub const max_tag_size = 16

// If it opens at the start of `text`, returns the size of all that comes before its body, or of the
// whole if it has none.
pub fn Enclosure.opening_size(self, text: [u8]) -> Size? {
  rest = try text.strip_prefix(@open)
  size_after_mark: Size? = match @kind {
    :mark => 0
    :name(fields) => name_size(rest, fields)
    :format => format_size(rest)
    :character(_) => if is_char_literal(rest) { 0 } else { none }
    :hole(body) | :text(body) => body.tag_size(rest)
  }

  @open.size + try size_after_mark
}

// The size of the tag that `text` begins with, and of the mark that ends it.
fn Body.tag_size(self, text: [u8]) -> Size? {
  tag = @tag else return 0
  size = text.first_items(max_tag_size).skip(0, tag.bytes)
  if text[size..].starts_with(tag.end) { size + tag.end.size } else { none }
}

// The size of the word that `text` begins with, and its fields. A number has none.
fn name_size(text: [u8], allowed: Fields?) -> Size? {
  var size = characters.word_size(text)
  if size == 0 { return none }
  fields = allowed else return size
  while not text[0].is_digit() {
    mark = fields.marks.first_where(each => text[size..].starts_with(each)) else break
    field = characters.word_size(text[size + mark.size..])
    if field == 0 { break }
    size += mark.size + field
    if not fields.repeats { break }
  }

  size
}

const format_marks = ascii_set("<^>+-#.$*?")

fn format_size(after_brace: [u8]) -> Size? {
  var size = characters.word_size(after_brace) + 1
  if after_brace.get(size - 1) != ':' { return none }

  // What comes before an alignment is the fill, whatever it is.
  (fill, fill_size) = try after_brace.decode_char(size)
  if fill != '"' and after_brace.get(size + fill_size) is some('<' | '^' | '>') {
    size += fill_size
  }

  loop {
    size = after_brace.skip(size, format_marks)
    word = characters.word_size(after_brace[size..])
    if word == 0 {
      return if after_brace.get(size) == '}' { size + 1 } else { none }
    }

    size += word
  }
}

fn is_char_literal(after_quote: [u8]) -> Bool {
  (char, size) = after_quote.decode_char(0) else return false
  char == '\\' or after_quote.get(size) == '\''
}

// A backslash takes what follows it along.
pub fn escape_size(rest: [u8]) -> Size {
  match rest {
    ['\\', '\r', '\n', ..] => 3
    ['\\', ..] => 2
    else => 1
  }
}

pub fn Body.suffix_size(self, after_close: [u8]) -> Size {
  bytes = @suffix else return 0
  size = characters.word_size(after_close)
  if after_close.skip(0, bytes) == size { size } else { 0 }
}

// `opening` runs from the end of the opening mark to the start of the body.
pub fn Body.closing_for(self, opening: Str) -> Text {
  tag = @tag else return @close
  @close.replace("TAG", opening[..opening.size - tag.end.size])
}

pub fn line_comment(open: Str) -> Enclosure {
  Enclosure { open, kind: :text(Body { close: "\n", reach: :line }), role: :comment }
}

pub fn block_comment(open: Str, close: Str) -> Enclosure {
  Enclosure { open, kind: :text(Body { close, reach: :file }), role: :comment }
}

pub fn nesting_comment(open: Str, close: Str, take fallback: Box<Enclosure>? = none) -> Enclosure {
  body = Body { close, reach: :file, nested: open, fallback }
  Enclosure { open, kind: :text(body), role: :comment }
}

// A comment whose marks both begin a line.
pub fn paragraph(open: Str, close: Str) -> Enclosure {
  Enclosure { ..block_comment(open, "\n{close}"), place: :line_start }
}

pub fn quotes(mark: Str, reach: Reach, has_escapes: Bool = true) -> Enclosure {
  Enclosure { open: mark, kind: :text(Body { close: mark, reach, has_escapes }), role: :literal }
}

pub fn raw_quotes(mark: Str, reach: Reach) -> Enclosure { quotes(mark, reach, has_escapes: false) }

pub const character = Enclosure {
  open: "'",
  kind: :character(Body { close: "'", reach: :line, has_escapes: true }),
  role: :literal,
}

// A raw literal whose opening mark is `open`, a tag made of `bytes`, and `end`.
pub fn tagged(open: Str, bytes: AsciiSet, end: Str, close: Str) -> Enclosure {
  body = Body { close, reach: :file, tag: Tag { bytes, end } }
  Enclosure { open, kind: :text(body), role: :literal }
}

// A mark that's passed over whole, so that no part of it opens or closes anything.
pub fn plain(mark: Str, role: Role) -> Enclosure { Enclosure { open: mark, kind: :mark, role } }

pub table Brackets | open: Str | close: Str {
  braces           | "\{"      | "}"
  parentheses      | "("       | ")"
}

// Code from `open` to the bracket that closes it.
pub fn hole(open: Str, brackets: Brackets, has_escapes: Bool = false) -> Enclosure {
  body = Body { close: brackets.close, reach: :line, nested: brackets.open, has_escapes }
  Enclosure { open, kind: :hole(body), role: :code }
}

// A name after a mark, as in `$name`.
pub fn sigil(mark: Str, take fields: Fields? = none) -> Enclosure {
  Enclosure { open: mark, kind: :name(fields), role: :code }
}

// The same literal, with these in it too. A hole can run over lines if its literal can.
pub fn Enclosure.holding(self, held: [Enclosure]) -> Enclosure {
  :text(body) = @kind else panic("only text holds anything")
  added = held.map(each => {
    :hole(code) = each.kind else return each
    Enclosure { ..each, kind: :hole(Body { ..code, reach: body.reach }) }
  })

  Enclosure { ..self, kind: :text(Body { ..body, inner: body.inner + added }) }
}

// The same enclosure after each of these words.
pub fn Enclosure.after(self, prefixes: Str) -> List<Enclosure> {
  prefixes.words().map(prefix => Enclosure { ..self, open: prefix + @open })
}

// The same literal, which may be followed by a suffix of these letters.
pub fn Enclosure.before(self, letters: [Ascii]) -> Enclosure {
  :text(body) = @kind else panic("only text has a suffix")
  Enclosure { ..self, kind: :text(Body { ..body, suffix: ascii_set(letters) }) }
}
