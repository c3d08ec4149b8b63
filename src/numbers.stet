// What a language allows after a number's point. Such a word, as in `1.f`, isn't a name.

// They're in lower case, and without their digits.
pub data Numbers {
  exponents: List<Text>,  // `e` for a decimal number, and `p` for a hexadecimal one
  suffixes: List<Text>,
}

pub fn Numbers.new(exponents: Str = "", suffixes: Str = "") -> Numbers {
  Numbers {
    exponents: exponents.words().map(word => "{word}"),
    suffixes: suffixes.words().map(word => "{word}"),
  }
}

const digits = ascii_set("0123456789_")
const hex_digits = ascii_set("0123456789_abcdef")

// Whether these two words are one number when there's a point between them.
pub fn Numbers.joins(self, whole: Str, fraction: Str) -> Bool {
  if not whole[0].is_digit() or fraction[0] == '_' { return false }
  written = fraction.lower_ascii()
  if whole.bytes is ['0', 'x' | 'X', ..] {
    return @is_exponent("p", written.trim_start_chars(hex_digits))
  }

  // Only a decimal number can do without its exponent.
  is_decimal = whole.trim_chars(digits).is_empty()
  is_decimal and (@is_exponent("e", written) or @is_suffix(written))
}

// Whether the text is this letter and any digits, and perhaps a suffix.
fn Numbers.is_exponent(self, letter: Str, text: Str) -> Bool {
  if not @exponents.has(letter) { return false }
  after = text.strip_prefix(letter) else return false
  suffix = after.trim_chars(digits)
  suffix.is_empty() or @has_letters(suffix)
}

// A suffix may end in digits, as `f16` does.
fn Numbers.is_suffix(self, text: Str) -> Bool {
  text != "p" and @has_letters(text.trim_end_chars(digits))
}

// An exponent's letter is let through where a suffix belongs, as in `1.e5e` or `1.p3`.
fn Numbers.has_letters(self, letters: Str) -> Bool {
  @suffixes.has(letters) or @exponents.has(letters)
}
