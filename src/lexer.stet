// Breaks a file into words and symbols. It accepts any text, since a file needn't compile.
import bitset { BitSet }
import ./characters { Sort, sort_at }
import ./enclosure { Body, Enclosure, Place, escape_size }
import ./language { Language }
import ./renaming { Class }
import ./stray

// A word, or one punctuation mark. It lies within one line, and lines count from 0. `position`
// counts the file's tokens that come before it, in code and comments alike.
pub data Token { start: u32, end: u32, line: u32, position: u32, class: Class }

pub spec fn Token.text_in(self, text: [u8]) -> [u8] {
  if @start <= @end <= text.size { text[@start..@end] } else { [] }
}

// Code and comments are compared apart, so that changing the comments can't hide copied code. The
// verbatim layer has every token and no names, so it's the same whatever the file is called.
pub type LayerKind = code | comments | verbatim

// `comments` has no punctuation, since that's mostly the frame that's drawn around the words.
pub data Tokens { code: List<Token> = [], comments: List<Token> = [], verbatim: List<Token> = [] }

pub fn Tokens.layer(self, kind: LayerKind) -> [Token] {
  match kind {
    :code => @code
    :comments => @comments
    :verbatim => @verbatim
  }
}

// The sort of the character that holds this byte.
spec fn sort_around(text: [u8], at: Int) -> Sort {
  if not (0 <= at < text.size) { return :blank }
  sort_at(text, at) else sort_around(text, at - 1)
}

// The number of the line that holds this byte.
pub spec fn line_at(text: [u8], at: Int) -> Int {
  if 0 <= at <= text.size { text[..at].count(byte => byte == '\n') } else { 0 }
}

// The token is one whole word or one mark, and knows its line.
pub spec fn is_token_of(token: Token, text: [u8]) -> Bool {
  token.start < token.end <= text.size
    and sort_around(text, token.start) is not :blank
    and token.line == line_at(text, token.start)
    and is_boundary(text, token.start)
    and is_boundary(text, token.end)
    and every at in token.start + 1..token.end { not is_boundary(text, at) }
}

// It's not in the middle of a character or a word.
spec fn is_boundary(text: [u8], at: Int) -> Bool {
  if not (0 < at < text.size) { return true }
  sort_at(text, at) is not none
    and not (sort_around(text, at - 1) is :letter and sort_around(text, at) is :letter)
}

// These are all the tokens that come before `end`, in order, since only blanks lie between them.
pub spec fn are_all_tokens(tokens: [Token], text: [u8], end: Int) -> Bool {
  (every at, token in tokens {
    is_token_of(token, text) and token.position == at and token.class is :fixed
  })
    and (every at, token in tokens { is_blank(text, end_before(tokens, at), token.start) })
    and is_blank(text, end_before(tokens, tokens.size), end)
}

spec fn end_before(tokens: [Token], at: Int) -> Int {
  if 0 < at <= tokens.size { tokens[at - 1].end } else { 0 }
}

spec fn is_blank(text: [u8], start: Int, end: Int) -> Bool {
  0 <= start <= end <= text.size and every at in start..end { sort_around(text, at) is :blank }
}

// The layer has some of the verbatim layer's tokens, in order, and may class them differently.
pub spec fn is_selection(layer: [Token], verbatim: [Token]) -> Bool {
  (every token in layer {
    verbatim.get(token.position) is some(whole)
      and (token.start, token.end, token.line) == (whole.start, whole.end, whole.line)
  }) and every at in 1..layer.size { layer[at - 1].position < layer[at].position }
}

pub spec fn go_down(tokens: [Token]) -> Bool {
  every at, token in tokens {
    every later in at..tokens.size { token.line <= tokens[later].line }
  }
}

// An argument is a name or a number in a format. A zero before it is a flag, as in `{:0width$}`.
type Context = code | argument | literal | comment

type Lexer {
  text: Str,
  language: read Language,
  at: Size = 0,
  line: u32 = 0,
  tokens: Tokens,
  braces: Size = 0,  // how many are open in the code
  // Where the marks are that are never closed, for each set of marks that's been met.
  strays: Map<(Text, Text, Text?), BitSet> = Map(),
}
  claim @at <= @text.size and is_boundary(@text, @at) and @line == line_at(@text, @at)
  claim are_all_tokens(@tokens.verbatim, @text, @at)
  claim is_selection(@tokens.code, @tokens.verbatim)
  claim is_selection(@tokens.comments, @tokens.verbatim)
  claim every token in @tokens.verbatim { token.line <= @line }
  claim go_down(@tokens.code) and go_down(@tokens.comments) and go_down(@tokens.verbatim)

// The text has to be under 4 GiB.
pub fn split(text: Str, language: Language) -> Tokens {
  claim are_all_tokens(result.verbatim, text, text.size)
  claim is_selection(result.code, result.verbatim)
  claim is_selection(result.comments, result.verbatim)
  claim go_down(result.code) and go_down(result.comments) and go_down(result.verbatim)

  var lexer = Lexer { text, language, tokens: Tokens {} }
  while lexer.at < text.size {
    invariant lexer.text == text

    if lexer.opening_among(language.enclosures[text[lexer.at]], 0) is some(found) {
      lexer.read_enclosed(found, language, 0)
    } else {
      if text[lexer.at] == '{' { lexer.braces += 1 }
      if text[lexer.at] == '}' { lexer.braces = max(lexer.braces - 1, 0) }
      lexer.step(:code)
    }
  }

  lexer.tokens
}

// Moves past one word, one punctuation mark or one blank.
fn Lexer.step(edit self, context: Context) {
  claim @text == old @text

  start = @at
  sort = sort_at(@text, start) else panic("a step begins at a character")
  is_word = sort is :letter
  @at += 1
  while @at < @text.size {
    invariant sort_around(@text, @at - 1) == sort

    if sort_at(@text, @at) is some(next) and not (is_word and next is :letter) { break }
    @at += 1
  }

  if @text[start] == '\n' { @line += 1 }
  if sort is :blank { return }

  // What was stepped over is whole, and lies on one line.
  prove is_boundary(@text, @at) and @line == line_at(@text, start) and @line == line_at(@text, @at)

  class: Class = if is_word {
    class_of(@text, start, @at, context, @tokens.verbatim, @language)
  } else {
    :fixed
  }

  position = u32(@tokens.verbatim.size)
  token = Token { start: u32(start), end: u32(@at), line: @line, position, class }
  prove is_token_of(Token { ..token, class: :fixed }, @text)
  @tokens.verbatim.push(Token { ..token, class: :fixed })
  match context {
    :code => if not continues_line(@text.bytes[start..], @language) { @tokens.code.push(token) }
    :argument | :literal => @tokens.code.push(token)
    :comment => if is_word { @tokens.comments.push(token) }
  }
}

// The class of the word from `start` to `end`, which comes after the `earlier` tokens.
fn class_of(
  text: Str,
  start: Size,
  end: Size,
  context: Context,
  earlier: [Token],
  language: Language,
) -> Class {
  word = text[start..end]
  match context {
    :code
      if before_point(text, start, earlier) is some(whole)
        and language.numbers.joins(whole, word) => :fixed
    :code => language.class_of(word)
    :argument if word != "0" => language.class_of(word.trim_prefix("0"))
    else => :fixed
  }
}

// The token that one point joins to what's at `start`, as in `1.f`, unless it follows a point too.
fn before_point(text: Str, start: Size, earlier: [Token]) -> Str? {
  from text

  if not text.bytes[..start].ends_with(".") { return none }
  [.., whole, _] = earlier else return none
  if whole.end != start - 1 or text.bytes[..whole.start].ends_with(".") { return none }
  text[whole.start..whole.end]
}

// In code, a backslash that ends a line is only layout.
fn continues_line(rest: [u8], language: Language) -> Bool {
  language.has_names and rest is ['\\', '\n' | '\r', ..]
}

fn Lexer.rest(self) -> [u8] { @text.bytes[@at..] }

// Moves past this many bytes, and on to the end of a word that they end in.
fn Lexer.advance(edit self, size: Size, context: Context) {
  claim @text == old @text

  end = min(@at + size, @text.size)
  while @at < end { @step(context) }
}

// Returns the first of these that opens here, inside `depth` others.
fn Lexer.opening_among(self, enclosures: [Enclosure], depth: Size) -> read Enclosure? {
  from enclosures

  byte = @text[@at]
  if byte <= ' ' { return none }
  enclosures.first_where(each => {
    each.open[0] == byte and each.opening_size(@rest()) is not none and @is_at(each.place, depth)
  })
}

// What's nested deeper than this is read as a part of the enclosure around it.
const max_depth = 32

// Moves past an enclosure that opens here, with its marks, or past a mark that turns out to be
// stray.
fn Lexer.read_enclosed(edit self, found: Enclosure, language: Language, depth: Size) {
  claim @text == old @text

  context: Context = match found.role {
    :code => :code
    :comment => :comment
    :literal => :literal
    :docstring => if depth == 0 and @begins_statement() { :comment } else { :literal }
  }

  size = found.opening_size(@rest()) else panic("it opens here")
  match found.kind {
    :mark | :name(_) => @advance(size, context)
    :format => @read_format(size)
    :text(body) if @is_stray(found, body) => match body.fallback {
      some(fallback) => @read_enclosed(fallback, language, depth)
      none => @advance(size, :code)
    }
    :character(body) | :hole(body) | :text(body) => {
      close = body.closing_for(@text[@at + found.open.size..@at + size])
      @advance(size, context)
      @read_body(body, close, context, language, depth)
    }
  }
}

// Moves on from an opening mark, past `close` and any suffix.
fn Lexer.read_body(
  edit self,
  body: Body,
  close: Str,
  context: Context,
  language: Language,
  depth: Size,
) {
  claim @text == old @text

  var unclosed = 1
  while unclosed > 0 and @at < @text.size {
    inner = if context is :code { language.enclosures[@text[@at]][..] } else { body.inner[..] }
    if depth < max_depth and @opening_among(inner, depth + 1) is some(held) {
      @read_enclosed(held, language, depth + 1)
    } else if @rest().starts_with(close) {
      unclosed -= 1
      @advance(close.size, context)
    } else if body.nested is some(mark) and @rest().starts_with(mark) {
      unclosed += 1
      @advance(mark.size, context)
    } else if @text[@at] == '\n' and body.reach is :line {
      return
    } else {
      @advance(if body.has_escapes { escape_size(@rest()) } else { 1 }, context)
    }
  }

  @advance(body.suffix_size(@rest()), context)
}

// Its arguments are its first word, and each that has a dollar sign after it.
fn Lexer.read_format(edit self, size: Size) {
  claim @text == old @text

  start = @at
  while @at < start + size {
    is_count = @rest().get(characters.word_size(@rest())) == '$'
    @step(if @at == start + 1 or is_count { :argument } else { :literal })
  }
}

// Whether the mark that opens here would run to the end of the file.
fn Lexer.is_stray(edit self, found: Enclosure, body: Body) -> Bool {
  claim @text == old @text

  if body.reach is :line { return false }
  text = @text
  marks = (found.open, body.close, body.nested)
  @strays.get_or_insert_by(marks, () => stray.marks_in(text, found, body)).has(@at)
}

// After one of these comes an operand. `<` is left out for the sake of `</p>`, and `+` for `n++`.
const before_operand = ascii_set("([\{,;:=>!?&|")

fn Lexer.is_at(self, place: Place, depth: Size) -> Bool {
  match place {
    :anywhere => true
    :outside_holes => depth == 0
    :line_start => @at == 0 or @text[@at - 1] == '\n'
    :before_blank => {
      mark = @text[@at]
      if @at > 0 and @text[@at - 1] == mark { return false }
      end = @rest().find_where(byte => byte != mark) else return true
      sort_at(@rest(), end) is some(:blank)
    }
    :operand => {
      previous = @tokens.code.last() else return true
      before_operand.has(@text[previous.start]) or @text[previous.start..previous.end] == "return"
    }
  }
}

// After one of these, an expression goes on, even on the next line.
const unfinished = ascii_set("([\{,=+%")

fn Lexer.begins_statement(self) -> Bool {
  previous = @tokens.code.last() else return true
  previous.line < @line and not unfinished.has(@text[previous.start]) and @braces == 0
}
