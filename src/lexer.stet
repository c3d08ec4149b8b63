// Breaks a file into words and symbols. It accepts any text, since a file needn't compile.
import ./characters { Sort, sort_at }
import ./language { Enclosure, Language }
import ./renaming { Class }

// A word, or one punctuation mark. It lies within one line, and lines count from 0. `position`
// counts the file's tokens that come before it, in code and comments alike.
pub data Token { start: u32, end: u32, line: u32, position: u32, class: Class }

pub spec fn Token.text_in(self, text: [u8]) -> [u8] {
  if @start <= @end <= text.size { text[@start..@end] } else { [] }
}

// Code and comments are compared apart, so that changing the comments can't hide copied code. The
// verbatim layer has every token and no names, so it's the same whatever the file is called.
pub type LayerKind = code | comments | verbatim

// `comments` has no punctuation, since that's mostly the frame that's drawn around the words.
pub data Tokens { code: List<Token> = [], comments: List<Token> = [], verbatim: List<Token> = [] }

pub fn Tokens.layer(self, kind: LayerKind) -> [Token] {
  match kind {
    :code => @code
    :comments => @comments
    :verbatim => @verbatim
  }
}

// The sort of the character that holds this byte.
spec fn sort_around(text: [u8], at: Int) -> Sort {
  if not (0 <= at < text.size) { return :blank }
  sort_at(text, at) else sort_around(text, at - 1)
}

// The number of the line that holds this byte.
pub spec fn line_at(text: [u8], at: Int) -> Int {
  if 0 <= at <= text.size { text[..at].count(byte => byte == '\n') } else { 0 }
}

// The token is one whole word or one mark, and knows its line.
pub spec fn is_token_of(token: Token, text: [u8]) -> Bool {
  token.start < token.end <= text.size
    and sort_around(text, token.start) is not :blank
    and token.line == line_at(text, token.start)
    and is_boundary(text, token.start)
    and is_boundary(text, token.end)
    and every at in token.start + 1..token.end { not is_boundary(text, at) }
}

// It's not in the middle of a character or a word.
spec fn is_boundary(text: [u8], at: Int) -> Bool {
  if not (0 < at < text.size) { return true }
  sort_at(text, at) is not none
    and not (sort_around(text, at - 1) is :letter and sort_around(text, at) is :letter)
}

// These are all the tokens that come before `end`, in order, since only blanks lie between them.
pub spec fn are_all_tokens(tokens: [Token], text: [u8], end: Int) -> Bool {
  (every at, token in tokens {
    is_token_of(token, text) and token.position == at and token.class is :fixed
  })
    and (every at, token in tokens { is_blank(text, end_before(tokens, at), token.start) })
    and is_blank(text, end_before(tokens, tokens.size), end)
}

spec fn end_before(tokens: [Token], at: Int) -> Int {
  if 0 < at <= tokens.size { tokens[at - 1].end } else { 0 }
}

spec fn is_blank(text: [u8], start: Int, end: Int) -> Bool {
  0 <= start <= end <= text.size and every at in start..end { sort_around(text, at) is :blank }
}

// The layer has some of the verbatim layer's tokens, in order, and may class them differently.
pub spec fn is_selection(layer: [Token], verbatim: [Token]) -> Bool {
  (every token in layer {
    verbatim.get(token.position) is some(whole)
      and (token.start, token.end, token.line) == (whole.start, whole.end, whole.line)
  }) and every at in 1..layer.size { layer[at - 1].position < layer[at].position }
}

pub spec fn go_down(tokens: [Token]) -> Bool {
  every at, token in tokens {
    every later in at..tokens.size { token.line <= tokens[later].line }
  }
}

type Context = code | literal | comment

type Lexer { text: Str, language: read Language, at: Size = 0, line: u32 = 0, tokens: Tokens }
  claim @at <= @text.size and is_boundary(@text, @at) and @line == line_at(@text, @at)
  claim are_all_tokens(@tokens.verbatim, @text, @at)
  claim is_selection(@tokens.code, @tokens.verbatim)
  claim is_selection(@tokens.comments, @tokens.verbatim)
  claim every token in @tokens.verbatim { token.line <= @line }
  claim go_down(@tokens.code) and go_down(@tokens.comments) and go_down(@tokens.verbatim)

// The text has to be under 4 GiB.
pub fn split(text: Str, language: Language) -> Tokens {
  claim are_all_tokens(result.verbatim, text, text.size)
  claim is_selection(result.code, result.verbatim)
  claim is_selection(result.comments, result.verbatim)
  claim go_down(result.code) and go_down(result.comments) and go_down(result.verbatim)

  var lexer = Lexer { text, language, tokens: Tokens {} }
  while lexer.at < text.size {
    if lexer.enclosure_here() is some((context, end)) {
      while lexer.at < end { lexer.step(context) }
    } else {
      lexer.step(:code)
    }
  }

  lexer.tokens
}

// Moves past one word, one punctuation mark or one blank.
fn Lexer.step(edit self, context: Context) {
  claim @text == old @text

  start = @at
  sort = sort_at(@text, start) else panic("a step begins at a character")
  is_word = sort is :letter
  @at += 1
  while @at < @text.size {
    if sort_at(@text, @at) is some(next) and not (is_word and next is :letter) { break }
    @at += 1
  }

  if @text[start] == '\n' { @line += 1 }
  if sort is :blank { return }

  class: Class = if is_word and context is :code {
    @language.class_of(@text[start..@at])
  } else {
    :fixed
  }

  position = u32(@tokens.verbatim.size)
  token = Token { start: u32(start), end: u32(@at), line: @line, position, class }
  @tokens.verbatim.push(Token { ..token, class: :fixed })
  match context {
    :code => if not continues_line(@text.bytes[start..], @language) { @tokens.code.push(token) }
    :literal => @tokens.code.push(token)
    :comment => if is_word { @tokens.comments.push(token) }
  }
}

// In code, a backslash that ends a line is only layout.
fn continues_line(rest: [u8], language: Language) -> Bool {
  language.has_names and rest is ['\\', '\n' | '\r', ..]
}

// If a comment or a literal begins here, returns which it is and where it ends.
fn Lexer.enclosure_here(self) -> (Context, Size)? {
  rest = @text.bytes[@at..]
  if sort_at(rest, 0) is not some(:mark) { return none }

  enclosure = try @language.enclosures.first_where(each => rest.starts_with(each.open))
  context: Context = match enclosure.role {
    :comment => :comment
    :literal => :literal
    :docstring => if @begins_statement() { :comment } else { :literal }
  }

  (context, @at + try enclosed_size(rest, enclosure))
}

// After one of these, an expression goes on, even on the next line.
const unfinished = ascii_set("([\{,=+%")

fn Lexer.begins_statement(self) -> Bool {
  previous = @tokens.code.last() else return true
  previous.line < @line and not unfinished.has(@text[previous.start])
}

// Returns the size of the enclosure that `text` begins with, including its marks.
fn enclosed_size(text: [u8], enclosure: Enclosure) -> Size? {
  if enclosure.reach is :char and not is_char_literal(text) { return none }

  var at = enclosure.open.size
  while at < text.size {
    if text[at..].starts_with(enclosure.close) { return at + enclosure.close.size }
    if text[at] == '\n' and enclosure.reach is not :file { return at }
    at += if text[at] == '\\' and enclosure.has_escapes { 2 } else { 1 }
  }

  text.size
}

fn is_char_literal(text: [u8]) -> Bool {
  (char, size) = text.decode_char(1) else return false
  char == '\\' or text.get(1 + size) == '\''
}
