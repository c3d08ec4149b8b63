// Each comment and literal ends where its language says, whatever it holds. Otherwise the code
// after it would be read as text, and a renamed copy there would be missed.
import ./language
import ./lexer { Token }

// A way to write TEXT in some languages. It can hold any of `pieces` but those that are barred.
data Form { extensions: Text, written: Text, barred: Text }

const pieces = [
  "word",
  `"`,
  "'",
  "`",
  `\`,
  `\"`,
  "/",
  "/*",
  "*/",
  "//",
  "#",
  "--",
  "]]",
  "\{",
  "}",
  "\n",
]

fn form(extensions: Str, written: Str, barred: Str = "") -> Form {
  Form { extensions, written, barred }
}

// These come from each language's own reference, and not from language.stet.
const comments: List<Form> = [
  form("c cpp java groovy cs kt scala swift go rs js dart php", "// TEXT \n", "LF"),
  form("c cpp java groovy cs go js php sql", "/* TEXT */", "*/"),
  form("kt scala swift rs dart sql", "/* TEXT /* TEXT */ TEXT */", "/* */"),
  form("py sh pl rb r tcl cmake mk php sql", "# TEXT \n", "LF"),
  form("lua sql", "-- TEXT \n", "LF"),
  form("lua", "--[[ TEXT ]]", "]]"),
  form("lua", "--[==[ TEXT ]==]"),
  form("cmake", "#[=[ TEXT ]=]"),
  form("rb", "\n=begin\n TEXT \n=end"),
  form("pl", "\n=head1 TEXT \n=cut"),
  form("py", "\n\"\"\" TEXT \"\"\""),
  form("py", "\nr''' TEXT '''"),
]

const literals: List<Form> = [
  form("c cpp java groovy cs kt scala swift go js dart php py sh pl rb r lua", `" TEXT "`, `" LF`),
  form("c cpp js py", "\" TEXT \\\r\n TEXT \"", `" LF`),
  form("groovy js dart php py pl rb r lua sql", "' TEXT '", "' LF"),
  form("java groovy kt scala swift cs dart py", `""" TEXT """`),
  form("java groovy swift dart py", `""" TEXT \""" TEXT """`),
  form("groovy dart py", "''' TEXT '''"),
  form("py", "\{1:\n''' TEXT '''}"),
  form("go js", "` TEXT `", "`"),
  form("js", "` TEXT $\{1 ? ` TEXT ` : '`'} TEXT `", "`"),
  form("js", "/ TEXT [ TEXT /] TEXT /", "/ /* */ // ]] LF"),
  form("js", `/ TEXT \/* TEXT /`, "/ /* */ // LF"),
  form("cpp h", `R"( TEXT )"`),
  form("cpp h", `u8R"sql( TEXT )" TEXT )sql"`),
  form("cs", `@" TEXT "" TEXT \"`, `" \"`),
  form("rs", `" TEXT "`, `"`),
  form("rs", `r" TEXT \"`, `" \"`),
  form("rs", `br##" TEXT "# TEXT "##`),
  form("swift", `#" TEXT \"#`, "LF"),
  form("dart", `r' TEXT \'`, "' LF"),
  form("lua", "[[ TEXT ]]", "]]"),
  form("lua", "[=[ TEXT ]=]"),
  form("groovy kt dart php sh pl tcl", `" TEXT \$word TEXT "`, `" LF`),
  form("groovy php sh pl rb", "'$word #\{word}'"),
  form("c java scala cs go js py", `"$word {word} ${word}"`),
  form("py", `f" TEXT {{word}} TEXT "`, "\" \{ } LF"),
  form("py", `rf""" TEXT \{{ TEXT """`, "\{ }"),
  form("cs", `$" TEXT {{word}} TEXT "`, "\" \{ } LF"),
  form("cs", `$$""" TEXT """`),
  form("rs", `" TEXT {{word}} TEXT "`, `"`),
]

// Each `held` in these is a name, and each `word` is only printed.
const interpolations: List<Form> = [
  form("groovy kt dart php sh pl tcl", `" TEXT $held TEXT "`, `" LF`),
  form("groovy kt dart php sh pl tcl cmake mk", `" TEXT ${held} TEXT "`, `" LF`),
  form("groovy kt dart", `""" TEXT ${{1}["}"] + held} TEXT """`),
  form("dart", "' TEXT $held TEXT '", "' LF"),
  form("scala", `s" TEXT $held $$word TEXT "`, `" LF`),
  form("scala", `f""" TEXT ${held} TEXT """`),
  form("swift", `" TEXT \((1) + held) TEXT "`, `" LF`),
  form("swift", `""" TEXT \(held) TEXT """`),
  form("php", `" TEXT {$held['word']} TEXT "`, `" LF`),
  form("sh mk", `" TEXT $(held "word") TEXT "`, `" LF`),
  form("pl", `" TEXT @held TEXT "`, `" LF`),
  form("rb", `" TEXT #{held["word"]} TEXT "`, `" LF`),
  form("js", "` TEXT $\{held} TEXT `", "`"),
  form("py", `f" TEXT {held['word']:#010} TEXT "`, "\" \{ } LF"),
  form("py", "fr''' TEXT \{held} TEXT '''", "\{ }"),
  form("cs", `$" TEXT {held} TEXT "`, "\" \{ } LF"),
  form("cs", `$@" TEXT {held} TEXT \"`, "\" \\\" \{ }"),
  form("cs", `$""" TEXT {held} TEXT """`, "\{ }"),
  form("rs", `" TEXT {held:?} TEXT "`, `"`),
  form("rs", `r#" TEXT {held} TEXT "#`),
  // A dollar sign before another is an escape or the process's id only in these three.
  form("sh mk", `" TEXT $$word $held TEXT "`, `" LF`),
  form("scala", `s" TEXT $${word} $$$held TEXT "`, `" LF`),
  form("groovy kt dart php pl tcl", `" TEXT $$held $$$held $$ word TEXT "`, `" LF`),
  form("groovy kt dart php pl tcl cmake", `" TEXT $${held} TEXT "`, `" LF`),
  form("kt", `""" TEXT $$held $${held / 5} TEXT """`),
  // How far a name's fields go.
  form("kt dart php sh pl tcl", `" TEXT $held.word TEXT "`, `" LF`),
  form("scala", `s" TEXT $held.word TEXT "`, `" LF`),
  form("groovy kt dart sh pl tcl", `" TEXT $held->word TEXT "`, `" LF`),
  form("groovy", `" TEXT $held.held.held. word $held..word ${held}.word TEXT "`, `" LF`),
  form("groovy", `""" TEXT $held.held$held.held $5.word TEXT """`),
  form("php", `" TEXT $held->held->word $held?->held $held-> word $held[word] TEXT "`, `" LF`),
  form("php", `" TEXT {$held}->word $held-word $1->word TEXT "`, `" LF`),
  form("php", "` TEXT $held->held \{$held} TEXT `", "`"),
  form("pl", `" TEXT $$held{word} @$held $#held $#$held $#{held} @{[ held(1) ]} TEXT "`, `" LF`),
  form("pl tcl", `" TEXT $held::held::held $::held $held:word TEXT "`, `" LF`),
  form("rb", `" TEXT #@held.word #@@held #$held @word $word TEXT "`, `" LF`),
  // The counts in a format.
  form("rs", `" TEXT {:<held$} {:.held$} {:held$.held$} {held:>+#held$.held$e} TEXT "`, `"`),
  form("rs", `" TEXT {0:x^held$x} {:─<held$?} {:}>held$} {:$<5.held$} {:1$x} TEXT "`, `"`),
  form("rs", `r#" TEXT {{{:-<held$}}} TEXT "#`),
  form("rs", `" TEXT {{:word$}} word$ (?:word$) {: word$ word} TEXT "`, `"`),
]

fn Form.filled(self, choices: [u8]) -> Text {
  barred = @barred.words().map(piece => piece.replace("LF", "\n"))
  allowed = pieces.filter(piece => not barred.has(piece))
  held = choices.first_items(12).map(choice => allowed[choice % allowed.size]).join(" ")
  @written.replace("TEXT", "word {held}")
}

// The names of a text, and the words of its comments.
fn read_as(extension: Str, text: Str) -> (List<Text>, List<Text>) {
  tokens = lexer.split(text, language.of_file("a.{extension}"))
  names = tokens.code.filter(token => token.class is :name)
  (spellings(names, text), spellings(tokens.comments, text))
}

fn spellings(tokens: [Token], text: Str) -> List<Text> {
  tokens.map(token => "{text[token.start..token.end]}")
}

test "a comment ends where its language says, whatever it holds" (choices: List<u8>) {
  for each_form in comments {
    text = "before; {each_form.filled(choices)} after"
    for extension in each_form.extensions.words() {
      (names, words) = read_as(extension, text)
      expect (extension, text, names) == (extension, text, ["before", "after"])
      expect (text, words.count(word => word == "word")) == (text, text.count("word"))
    }
  }
}

test "a literal ends where its language says, and only the code in it has names" (
  choices: List<u8>,
) {
  for each_form in literals + interpolations {
    text = "before = {each_form.filled(choices)}; after"
    names: List<Text> = ["before"] + List.filled(text.count("held"), "held") + ["after"]
    for extension in each_form.extensions.words() {
      expect (extension, text, read_as(extension, text)) == (extension, text, (names, []))
    }
  }
}

test "in Rust, a width's name is one word with the zero that pads it" {
  expect read_as("rs", `"{:0width$} {:#0width$x} {:01$} {:0$} {:0e}"`).0 == ["0width", "0width"]
}

const python_prefixes =
  "b B r R u U f F t T br bR Br BR rb rB Rb RB fr fR Fr FR rf rF Rf RF tr Rt ur"

// Some languages, a way to write a literal, and the words that they allow for its AFFIX.
const affixed: List<(Text, Text, Text)> = [
  ("c h cpp", `AFFIX"word"`, "L u U u8"),
  ("c h cpp", "AFFIX'w'", "L u U u8"),
  ("c h cpp", `AFFIX"(word)"`, "R LR uR UR u8R"),
  ("cpp", `"word"AFFIX`, "s sv"),
  ("cpp", `LR"(word)"AFFIX`, "s sv"),
  ("cs", `"word"AFFIX`, "u8 U8"),
  ("cs", `@"word"AFFIX`, "u8 U8"),
  ("cs", `"""word"""AFFIX`, "u8 U8"),
  ("rs", `AFFIX"word"`, "b c r br cr"),
  ("rs", `AFFIX'\n'`, "b"),
  ("rs", "AFFIX#type", "r"),
  ("py", `AFFIX"word"`, python_prefixes),
  ("py", "AFFIX'word'", python_prefixes),
  ("py", `AFFIX"""word"""`, python_prefixes),
  ("py", "AFFIX'''word'''", python_prefixes),
  ("js ts", "/word/AFFIX", "d g i m s u v y gi gms"),
  ("scala", `AFFIX"word"`, "s f raw"),
  ("dart", "AFFIX'word'", "r"),
  ("php", `AFFIX"word"`, "b B"),
  ("php", "AFFIX'word'", "b B"),
  ("r", `AFFIX"(word)"`, "r R"),
  ("sql", "AFFIX'01'", "b B e E n N x X r R _binary _utf8 _utf8mb4 _latin1"),
  ("sql", "AFFIX'[word]'", "q Q nq NQ"),
  ("sql", "AFFIX&'word'", "u U"),
  ("pl", "AFFIX(1)", "q qq qw qx"),
  ("pl", "AFFIX\{1}", "q qq qw qx"),
  ("rb", "%AFFIX[1]", "q Q w W i I"),
  ("c h cpp java go py js php pl tcl lua r sql", "10.AFFIX", "e5 E10"),
  ("c h cpp java go py js php pl tcl lua r sql", "1.AFFIX-5", "e E"),
  ("c h cpp java go lua r swift", "0x1F.AFFIX", "p3 fp3 ABP0"),
  ("c h cpp", "1.AFFIX", "f F l L f16 F128 bf16 df dd DL i j e5f e5L"),
  ("c h cpp java", "0x1.AFFIX", "p3f cp3F"),
  ("cpp", "1.AFFIX", "h min s ms us ns il"),
  ("java sql", "1.AFFIX", "f F d D e5d"),
  ("go r", "1.AFFIX", "i e5i"),
  ("r", "1.AFFIX", "L"),
  ("py", "1_000.AFFIX", "j J e5j"),
]

test "a literal's prefix or suffix isn't a name, and a variable that's spelled like it is" {
  for (extensions, written, affixes) in affixed {
    for extension in extensions.words() {
      for affix in affixes.words() {
        text = "{affix} = {written.replace("AFFIX", affix)} + {affix}"
        expect (extension, text, read_as(extension, text).0) == (extension, text, [affix, affix])
      }
    }
  }
}

// Some languages, a text, and the one name in it.
const unaffixed: List<(Text, Text, Text)> = [
  ("c h cpp", `"%"PRId64`, "PRId64"),
  ("c cpp java go js lua", `b"word"`, "b"),
  ("c h java", `"word"s`, "s"),
  ("cpp", `"word"_km`, "_km"),
  ("cpp", `"word" s`, "s"),
  ("cpp", "1._km", "_km"),
  ("c py sql", "u 'w'", "u"),
  ("py", `rub"word"`, "rub"),
  ("js", "r`word`", "r"),
  ("js", "1 /2/g", "g"),
  ("rs kt scala swift groovy cs dart rb sh", "1.f", "f"),
  ("rs kt scala swift groovy cs dart rb sh", "1.e5", "e5"),
  ("c go py", "1. e5", "e5"),
  ("c go py", "1.size", "size"),
  ("js py zig", "1.5.e", "e"),
  ("js", "1..e", "e"),
  ("js py swift", "0xff.e", "e"),
  ("js py", "1e3.e", "e"),
  ("c java", "if.f", "f"),
  ("pl", "$q\{1}", "q"),
  ("pl", "1->q(1)", "q"),
  ("rb", "1 %w[1]", "w"),
]

test "a word beside a literal is a name where its language doesn't give it to the literal" {
  for (extensions, text, name) in unaffixed {
    for extension in extensions.words() {
      expect (extension, text, read_as(extension, text).0) == (extension, text, [name])
    }
  }
}

test "a mark opens nothing where its language gives it another meaning" {
  (extension, written) = each(
    ("js", "/ 2;"),
    ("js", "() / 2;"),
    ("js", "</"),
    ("js", "`$\{1 /* ` */}`"),
    ("sh", "$#"),
    ("sh", "$\{1##*/}"),
    ("pl", "$#"),
    ("pl", "=over"),
    ("rb", "=begin"),
    ("php", "#[1]"),
  )

  (names, words) = read_as(extension, "before {written} after")
  expect names.last() == "after" and words.is_empty()
}

// Each way to open what may run over lines, in the languages that have it, with its closing mark.
const openings: List<(Text, Text, Text)> = [
  ("c cpp java groovy cs kt scala swift go rs js dart php sql in", "/*", "*/"),
  ("lua", "--[[", "]]"),
  ("lua", "--[==[", "]==]"),
  ("lua", "[=[", "]=]"),
  ("cmake", "#[[", "]]"),
  ("rb", "\n=begin", "\n=end"),
  ("pl", "\n=pod", "\n=cut"),
  ("py", "\n'''", "'''"),
  ("java groovy kt scala swift cs dart py", `"""`, `"""`),
  ("go js php", "`", "`"),
  ("cpp in", `R"sql(`, `)sql"`),
  ("cs", `@"`, `"`),
  ("rs", `"`, `"`),
  ("rs", `r#"`, `"#`),
  ("swift", `#"""`, `"""#`),
]

// None of these opens or closes anything.
const harmless = ["word", "\n", "7", "*", ")", "]", "=", ";"]

test "an opening mark that's never closed hides nothing, and is read as symbols" (
  choices: List<u8>,
) {
  held = choices.first_items(12).map(choice => harmless[choice % harmless.size]).join(" ")
  for (extensions, open, close) in openings {
    closed = "before {open} hidden {close}"
    text = "{closed} = {open} {held} after"
    for extension in extensions.words() {
      tokens = lexer.split(text, language.of_file("a.{extension}"))
      in_code = tokens.code.filter(token => token.start >= closed.size)
      expect (extension, text, in_code.size)
        == (extension, text, tokens.verbatim.count(token => token.start >= closed.size))
      (names, _) = read_as(extension, text)
      expect (extension, text, names.has("hidden"), names.last())
        == (extension, text, false, "after")
    }
  }
}

// Counts the words in a text's nested comments, by looking ahead from each in turn.
fn commented(marks: [Text]) -> Size {
  var count = 0, at = 0
  while at < marks.size {
    var depth = 0, end = at
    while marks[at] == "/*" and end < marks.size {
      depth += Int(marks[end] == "/*") - Int(marks[end] == "*/")
      if depth == 0 { break }
      end += 1
    }

    is_closed = marks[at] == "/*" and end < marks.size
    if is_closed { count += marks[at..end].count(mark => mark == "word") }
    at = if is_closed { end + 1 } else { at + 1 }
  }

  count
}

test "where comments nest, just those that are closed are comments" (choices: List<u8>) {
  marks = choices.first_items(30).map(choice => "{["/*", "*/", "word"][choice % 3]}")
  expect read_as("rs", marks.join(" ")).1.size == commented(marks)
}

// The words in the comments of some SQL, found by looking ahead from each mark.
fn commented_in_sql(parts: [Text]) -> Size {
  var count = 0, at = 0
  while at < parts.size {
    rest = parts[at..]
    var size = 0
    if rest[0].starts_with("#") {
      after = rest.first_where(part => not part.starts_with("#")) else " "
      if after.chars.all(char => char.is_space()) { size = rest.find("\n") else rest.size }
    } else if rest[0] == "/*" {
      balanced = List.filled_by(rest.size, end => {
        rest[..end + 1].count(part => part == "/*") == rest[..end + 1].count(part => part == "*/")
      })

      size = balanced.find(true) else rest.find("*/") else 0
    }

    count += rest[..size].count(part => part == "(word)")
    at += size + 1
  }

  count
}

test "in SQL, a row of # before a blank opens a comment, and comments nest if they close" (
  choices: List<u8>,
) {
  kinds: List<Text> = [
    "/*",
    "*/",
    "(word)",
    "(word)",
    "#",
    "#".repeat(40),
    ">",
    " ",
    "\t",
    "\u{a0}",
    "\r",
    "\n",
  ]
  parts = choices.first_items(30).map(choice => kinds[choice % kinds.size])

  // The parentheses keep two marks from making a third.
  text = parts.map(part => if part.contains("*") { "({part})" } else { part }).join("")
  expect (text, read_as("sql", text).1.size) == (text, commented_in_sql(parts))
}
