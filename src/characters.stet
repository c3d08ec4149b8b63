// What a character is to the lexer, in any script.
import unicode

// A digit is a letter here, since it can be a part of a word.
pub type Sort = blank | mark | letter

// Returns none unless a character begins at `at`.
pub fn sort_at(text: [u8], at: Int) -> Sort? {
  match try text.get(at) {
    0..=' ' => :blank
    'a'..='z' | 'A'..='Z' | '0'..='9' | '_' => :letter
    0..=0x7f => :mark
    else => sort_beyond_ascii((try text.decode_char(at)).0)
  }
}

// The size of the word that `text` begins with, or 0.
pub fn word_size(text: [u8]) -> Size {
  var size = 0
  while size < text.size and sort_at(text, size) is not some(:blank | :mark) { size += 1 }
  size
}

fn sort_beyond_ascii(char: Char) -> Sort {
  if char.is_space() or unicode.is_default_ignorable(char) { return :blank }
  if unicode.is_punctuation_or_symbol(char) { :mark } else { :letter }
}
