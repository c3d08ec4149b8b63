import unicode

// Spells out a layer's tokens, with a $ before each name.
fn spelled(path: Str, text: Str, kind: LayerKind = :code) -> Text {
  tokens = split(text, language.of_file(path))
  words = tokens.layer(kind).map(token => {
    "{if token.class is :name { "$" } else { "" }}{text[token.start..token.end]}"
  })

  words.join(" ")
}

test "only names can be renamed: not keywords, numbers, marks or the words of a literal" {
  expect spelled("a.c", `if (n_1>=0x1F) return f("no way");`)
    == `if ( $n_1 > = 0x1F ) return $f ( " no way " ) ;`
  expect spelled("a.c", "größe = 'x'") == "$größe = ' x '"
}

test "the words of comments are a layer of their own" {
  text = "a /* one,\n * two */ b // three!\nc"
  expect spelled("a.c", text) == "$a $b $c"
  expect spelled("a.c", text, :comments) == "one two three"
}

test "a comment's mark means nothing in a literal, and nor does a quote in a comment" {
  expect spelled("a.c", `"\"//" a // it's "b`) == `" \ " / / " $a`
  expect spelled("a.c", `'"' a`) == `' " ' $a`
}

test "what's never closed ends with its line, or opens nothing if it could run over lines" {
  expect spelled("a.c", "\"a\nb") == "\" a $b"
  expect spelled("a.c", each("a /* b\nc", "a /* b\nc // /*")) == "$a / * $b $c"
  expect spelled("a.c", "a /*/ b") == "$a / * / $b"
  expect spelled("a.lua", "a --[[ b\nc") == "$a - - [ [ $b $c"
  expect spelled("a.js", "`a \\` b") == "` $a \\ ` $b"
  expect spelled("a.c", `"a\`) == `" a \`
}

test "a file that's full of marks that are never closed is read in good time" {
  (path, line, end) = each(
    ("a.c", "src/*.c\n", ""),
    ("a.rs", "/* a\n", "*/"),
    ("a.rs", "/* /* */* a\n", ""),
    ("a.sql", "/* a /* b */\n", ""),
    ("a.sql", "##########", "a"),
    ("a.lua", "--[=[ a ]]\n", ""),
    ("a.rb", "=begin\n", ""),
    ("a.cpp", "R\"NUMBER( a )\n", ""),
  )

  text = List.filled_by(50_000, number => line.replace("NUMBER", "{number}")).join("")
  tokens = split("{text}{end} last", language.of_file(path))
  expect tokens.code.last()?.class == :name
}

test "a lifetime in Rust doesn't open a literal" {
  expect spelled("a.rs", "&'a T, &'b U") == "& ' $a $T , & ' $b $U"
}

test "three quotes in Python are a comment only at the start of a statement" {
  text = "def f():\n  '''Some help.'''\n  x = '''a\nb''' // 2 # half"
  expect spelled("a.py", text) == "def $f ( ) : $x = ' ' ' a b ' ' ' / / 2"
  expect spelled("a.py", text, :comments) == "Some help half"
}

test "a backslash that ends a line of code is left out, and any other is kept" {
  expect spelled("a.c", "a \\\nb \\ c") == `$a $b \ $c`
  expect spelled("a.go", "`a \\\nb`") == "` a \\ b `"
  expect spelled("a.txt", "a \\\nb") == `a \ b`
}

test "the language goes by the extension, in either case" {
  expect spelled("db/A.SQL", "Select a -- b") == "Select $a"
  expect spelled("a.zig", "fn a // b") == "fn $a"
  expect spelled(each("a.md", "LICENSE", "v1.c/LICENSE"), "if a // b") == "if a / / b"
}

// How `a`, this character and `b` are spelled, by Unicode's own categories. It's none for the
// categories that could go either way, such as controls.
fn expected_around(char: Char) -> Text? {
  category = unicode.category(char)
  if category is :space_separator | :line_separator | :paragraph_separator { return "$a $b" }
  if unicode.is_default_ignorable(char) { return "$a $b" }
  if char == '_' or category.label[0] is 'L' | 'M' | 'N' { return "$a{char}b" }
  if category.label[0] is 'P' | 'S' and char != '"' { "$a {char} $b" } else { none }
}

test "in any script, a blank parts words, a letter joins them, and a mark stands alone" {
  for code in u32(0)..0x20000 {
    char = Char.of(code) else continue
    expect spelled("a.c", "a{char}b") == (expected_around(char) else continue)
  }
}

const pieces: List<Text> = [
  "a",
  "if",
  "é",
  "7",
  " ",
  "\n",
  "\r\n",
  `"`,
  "'",
  "`",
  `\`,
  "/*",
  "*/",
  "//",
  "#",
  "'''",
  "--",
]

test "every word is in one token, which knows its line" (choices: List<u8>) {
  text = choices.map(choice => pieces[choice % pieces.size]).join("")
  tokens = split(text, language.of_file(each("a.c", "a.py", "a.go", "a.rs", "a.sql", "a.txt")))
  all = tokens.code + tokens.comments
  for token in all { expect text[..token.end].count("\n") == token.line }
  for at, byte in text.bytes {
    holders = all.count(token => token.start <= at < token.end)
    is_in_word = byte.is_letter() or byte.is_digit() or "é".bytes.has(byte)
    expect if is_in_word { holders == 1 } else { holders <= 1 }
  }
}

test "the verbatim layer is the same in every language" (choices: List<u8>) {
  text = choices.map(choice => pieces[choice % pieces.size]).join("")
  tokens = split(text, language.of_file(each("a.c", "a.py", "a.go", "a.rs", "a.sql")))
  expect tokens.verbatim == split(text, language.of_file("a.txt")).code
  for token in tokens.code + tokens.comments {
    expect tokens.verbatim[token.position].start == token.start
  }
}
