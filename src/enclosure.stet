// How comments and literals are written.
import ./characters

// A docstring is a comment if it begins a statement, and otherwise a literal. Code is enclosed
// where a literal holds some, or where a comment's mark has another meaning, as in `${#list}`.
pub type Role = comment | literal | docstring | code

// How far an enclosure can go. If it's never closed, a `line` ends with its line, but the opening
// mark of a `file` is ordinary symbols, and so is that of a `char`, as in Rust's `&'a str`. A
// `word` is the one that follows the opening mark, and there has to be one. A `format` is Rust's
// `{name:>width$}`, and has to be whole.
pub type Reach = char | word | format | line | file

// Where an enclosure can open. An operand begins after an operator, so a slash there can't divide.
// `before_blank` is the start of a row of one mark, with a blank or the end of the text after it.
pub type Place = anywhere | line_start | operand | before_blank

// Some bytes that the writer chooses, and the mark that ends them, as `sql(` in `R"sql(`. They're
// repeated in place of TAG in the closing mark.
pub data Tag { bytes: AsciiSet, end: Text }

// After a name, each of these marks leads to another, as in `$user.name`.
pub data Fields { marks: List<Text>, repeats: Bool }

pub data Enclosure {
  open: Text,
  close: Text,
  role: Role,
  reach: Reach,
  place: Place = :anywhere,
  tag: Tag? = none,
  fields: Fields? = none,
  has_escapes: Bool = false,
  // Each of these inside it takes one more `close`.
  nested: Text? = none,
  // What its opening mark is read as instead, if it would never be closed.
  fallback: Box<Enclosure>? = none,
  // What can open inside it.
  inner: List<Enclosure> = [],
  // A word that's made of these bytes is a part of it, if it comes straight after `close`.
  suffix: AsciiSet? = none,
}

// C++ allows no more, and it keeps a row of marks from being read again and again.
pub const max_tag_size = 16

// If `text` begins with the opening mark, returns that mark's size, tag and all. For a word or a
// format, that's the size of the whole.
pub fn Enclosure.opening_size(self, text: [u8]) -> Size? {
  rest = try text.strip_prefix(@open)
  if @reach is :char and not is_char_literal(rest) { return none }
  if @reach is :word { return @open.size + try @name_size(rest) }
  if @reach is :format { return @open.size + try format_size(rest) }

  tag = @tag else return @open.size
  size = rest.first_items(max_tag_size).skip(0, tag.bytes)
  if rest[size..].starts_with(tag.end) { @open.size + size + tag.end.size } else { none }
}

// The size of the word that `text` begins with, and its fields. A number has none.
fn Enclosure.name_size(self, text: [u8]) -> Size? {
  var size = characters.word_size(text)
  if size == 0 { return none }
  fields = @fields else return size
  while not text[0].is_digit() {
    mark = fields.marks.first_where(each => text[size..].starts_with(each)) else break
    field = characters.word_size(text[size + mark.size..])
    if field == 0 { break }
    size += mark.size + field
    if not fields.repeats { break }
  }

  size
}

const format_marks = ascii_set("<^>+-#.$*?")

fn format_size(after_brace: [u8]) -> Size? {
  var size = characters.word_size(after_brace) + 1
  if after_brace.get(size - 1) != ':' { return none }

  // What comes before an alignment is the fill, whatever it is.
  (fill, fill_size) = try after_brace.decode_char(size)
  if fill != '"' and after_brace.get(size + fill_size) is some('<' | '^' | '>') {
    size += fill_size
  }

  loop {
    size = after_brace.skip(size, format_marks)
    word = characters.word_size(after_brace[size..])
    if word == 0 {
      return if after_brace.get(size) == '}' { size + 1 } else { none }
    }

    size += word
  }
}

fn is_char_literal(after_quote: [u8]) -> Bool {
  (char, size) = after_quote.decode_char(0) else return false
  char == '\\' or after_quote.get(size) == '\''
}

// A backslash takes what follows it along.
pub fn escape_size(rest: [u8]) -> Size {
  match rest {
    ['\\', '\r', '\n', ..] => 3
    ['\\', ..] => 2
    else => 1
  }
}

pub fn Enclosure.suffix_size(self, after_close: [u8]) -> Size {
  bytes = @suffix else return 0
  size = characters.word_size(after_close)
  if after_close.skip(0, bytes) == size { size } else { 0 }
}

pub fn Enclosure.closing_for(self, opening: Str) -> Text {
  tag = @tag else return @close
  @close.replace("TAG", opening[@open.size..opening.size - tag.end.size])
}

pub fn line_comment(open: Str) -> Enclosure {
  Enclosure { open, close: "\n", role: :comment, reach: :line }
}

pub fn block_comment(open: Str, close: Str) -> Enclosure {
  Enclosure { open, close, role: :comment, reach: :file }
}

// A comment whose marks both begin a line.
pub fn paragraph(open: Str, close: Str) -> Enclosure {
  Enclosure { ..block_comment(open, "\n{close}"), place: :line_start }
}

pub fn quotes(mark: Str, reach: Reach) -> Enclosure {
  Enclosure { open: mark, close: mark, role: :literal, reach, has_escapes: true }
}

pub fn raw_quotes(mark: Str, reach: Reach) -> Enclosure {
  Enclosure { ..quotes(mark, reach), has_escapes: false }
}

// A raw literal whose opening mark is `open`, a tag made of `bytes`, and `end`.
pub fn tagged(open: Str, bytes: AsciiSet, end: Str, close: Str) -> Enclosure {
  Enclosure { open, close, role: :literal, reach: :file, tag: Tag { bytes, end } }
}

// A mark that's passed over whole, so that no part of it opens or closes anything.
pub fn plain(mark: Str, role: Role) -> Enclosure {
  Enclosure { open: mark, close: "", role, reach: :line }
}

// Code between braces or parentheses.
pub fn hole(open: Str, close: Str) -> Enclosure {
  Enclosure {
    open,
    close,
    role: :code,
    reach: :line,
    nested: if close == ")" { "(" } else { "\{" },
  }
}

// A name after a mark, as in `$name`.
pub fn sigil(mark: Str, take fields: Fields? = none) -> Enclosure {
  Enclosure { ..plain(mark, :code), reach: :word, fields }
}

// The same literal, with these in it too. Code can run over lines if its literal can.
pub fn Enclosure.holding(self, held: [Enclosure]) -> Enclosure {
  added = held.map(each => {
    Enclosure { ..each, reach: if each.nested is none { each.reach } else { @reach } }
  })

  Enclosure { ..self, inner: @inner + added }
}

// The same enclosure after each of these words.
pub fn Enclosure.after(self, prefixes: Str) -> List<Enclosure> {
  prefixes.words().map(prefix => Enclosure { ..self, open: prefix + @open })
}

// The same literal, which may be followed by a suffix of these letters.
pub fn Enclosure.before(self, letters: [Ascii]) -> Enclosure {
  Enclosure { ..self, suffix: ascii_set(letters) }
}
