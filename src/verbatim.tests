// Text that was copied unchanged is found whatever its files are called.
import ./comparison { Comparison }
import ./drawn { Spot, uncrowded }
import ./evidence { Evidence }
import ./lexer { Token }
import ./samples { comment, compare, counted, filler, listed, mix }
import ./thresholds { Thresholds }

// This has 52 symbols of code, and 15 in its comments.
const totals = """
  def totals(rows, start):
      sums = []  # one for each row
      for row in rows:
          total = start  # carried over, so it's never zero
          for cell in row:
              total += cell * 2 + 1
          sums.append(total)
      return sorted(sums, reverse=True)[:10]
  """

// It has 60 words, each on a line of its own.
const licence = comment(100, lines: 60, words: 1)

test "code is found in a file that's read as prose" {
  prose = each("mix", "mix.txt")
  (ours, theirs) = each(("mix.hpp", prose), (prose, "mix.hpp"))
  all = compare([(ours, mix)], [(theirs, mix)])
  expect listed(all) == ["58 identical {ours}:1-9 {theirs}:1-9"]
  expect counted(all) == "9+0/9 9+0/9"
}

test "code is found in a file whose language has other comments" {
  name = each("totals", "totals.py.in")
  all = compare([(name, totals)], [("totals.py", totals)])
  expect listed(all) == ["67 identical {name}:1-8 totals.py:1-8"]
  expect counted(all) == "8+0/8 8+0/8"
}

test "code is found in a part of a document" {
  all = compare(
    [("mix.c", mix)],
    [("notes.md", "Found on a forum:\n\n{mix}\n\nIt seems to work.\n")],
  )
  expect listed(all) == ["58 identical mix.c:1-9 notes.md:3-11"]
  expect counted(all) == "9+0/9 9+0/13"
}

test "each file that holds a copy has one passage" {
  all = compare([("mix.c", mix)], [("mix.c", mix), ("mix.java", mix), ("mix.txt", mix)])
  expect listed(all) == ["c", "java", "txt"].map(kind => "58 identical mix.c:1-9 mix.{kind}:1-9")
  expect counted(all) == "9+0/9 27+0/27"
}

// Ours is one file of code. Theirs are four more, and some documents. All hold `text`.
fn among_documents(extension: Str, text: Str, documents: Size) -> Comparison {
  names = List.filled_by(4 + documents, at => "{at}.{if at < 4 { extension } else { "txt" }}")
  compare([("ours.{extension}", text)], names.map(name => (name[..], text)))
}

test "a file counts toward boilerplate whatever it's called" {
  (extension, text, lines) = each(("c", mix, 9), ("py", totals, 8))
  (eight, seven) = (among_documents(extension, text, 3), among_documents(extension, text, 2))
  expect eight.passages.size == 7 and eight.passages.all(each => each.is_boilerplate())
  expect counted(eight) == "0+{lines}/{lines} 0+{7 * lines}/{7 * lines}"
  expect counted(seven) == "{lines}+0/{lines} {6 * lines}+0/{6 * lines}"
}

test "a copy is dimmed if many files have its comment in other frames" {
  others = List.filled_by(7, number => "{number}.c").map(name => (name[..], licence[..]))
  script = licence.replace("//", "#")
  all = compare([("a.py", script)], others + [("script", script[..])])
  expect all.passages.size == 8 and counted(all) == "0+60/60 0+480/480"
}

test "a copy that's listed whole isn't listed again as code or as comments" {
  text = licence + mix
  name = each("b.c", "b.java", "b.js")
  expect listed(compare([("a.c", text)], [(name, text)])) == ["238 identical a.c:1-69 {name}:1-69"]
  expect listed(compare([("a.py", totals)], [("b.py", totals)]))
    == ["67 identical a.py:1-8 b.py:1-8"]
}

// The code of the text goes on in both files, renamed, for a line of 7 symbols.
fn going_on(ours: Str, theirs: Str) -> Comparison {
  compare([("a.c", "{ours}\nf(p, 1);")], [("b.c", "{theirs}\ng(q, 1);")])
}

test "a part of a longer copy is shown as code and as comments, and isn't listed again" {
  text = licence + mix
  expect listed(going_on(text, text))
    == ["65 renamed a.c:61-70 b.c:61-70", "60 identical comments a.c:1-60 b.c:1-60"]
}

test "in a crowd, two files list a copy once, though its comments have other partners" {
  (bare, framed) = (licence, licence.replace("//", "// -"))
  limits = Thresholds { max_copies: 1 }
  all = compare(
    [("a.c", bare), ("b.c", framed), ("c.c", framed)],
    [("d.c", framed), ("e.c", framed), ("f.c", bare)],
    limits,
  )
  expect listed(all) == [
    "240 identical comments b.c:1-60 d.c:1-60",
    "240 identical comments c.c:1-60 e.c:1-60",
    "180 identical comments a.c:1-60 f.c:1-60",
    "60 identical comments a.c:1-60 d.c:1-60",
    "60 identical comments b.c:1-60 e.c:1-60",
    "60 identical comments c.c:1-60 f.c:1-60",
  ]
}

test "a short comment between long code is counted, unless the copy goes on past it" {
  text = "{filler(1, 9)}// why\n{filler(2, 9)}"
  expect counted(compare([("a.c", text)], [("b.c", text)])) == "19+0/19 19+0/19"
  expect counted(going_on(text, text)) == "19+0/21 19+0/21"
}

test "short code between long comments is counted" {
  words = List.filled_by(60, number => "word{number}").join(" ")
  text = "// {words}\n{filler(1, 7)}// {words.replace("word", "term")}\n"
  all = compare([("a.c", text)], [("b.c", text)])
  expect listed(all) == ["166 identical a.c:1-9 b.c:1-9"] and counted(all) == "9+0/9 9+0/9"
}

test "a copy that was found only in scraps is one passage" {
  text = "{filler(1, 9)}# why\n{filler(2, 9)}# how\n{licence.replace("//", "#")}{filler(3, 9)}"
  expect listed(compare([("a.py", text)], [("a.py.in", text)]))
    == ["286 identical a.py:1-89 a.py.in:1-89"]
}

test "an edit between two copies that were found in scraps doesn't leave the scraps listed" {
  (first, second) = ("{filler(1, 5)}# why\n{filler(2, 5)}", "{filler(3, 5)}# how\n{filler(4, 5)}")
  expect listed(compare([("a.py", first + second)], [("a.in", "{first}7\n{second}")]))
    == ["62 identical a.py:1-11 a.in:1-11", "62 identical a.py:12-22 a.in:13-23"]
}

test "a passage that goes on, renamed, past an unchanged copy stays as it is" {
  head = "{filler(1, 5)}# why\n{filler(2, 5)}"
  all = compare([("a.py", head + "f(x, 1)\n")], [("a.in", head + "g(y, 1)\n")])
  expect listed(all) == ["66 edited a.py:1-12 a.in:1-12"]
}

test "a line that's commented out doesn't list the rest of its file again" {
  rest = "go(now);\n{licence}{filler(2, 9)}"
  all = compare([("a.c", filler(1, 9) + rest)], [("b.c", "{filler(1, 9)}// {rest}")])
  expect listed(all)
    == ["108 edited a.c:1-79 b.c:1-79", "60 identical comments a.c:11-70 b.c:11-70"]
}

test "in one language, a copy is found inside a comment or a literal" {
  (name, wrapped) = each(("b.c", "/*\n{mix}\n*/"), ("b.go", "x = `\n{mix}\n`"))
  expect listed(compare([(name, mix)], [(name, wrapped)]))
    == ["58 identical {name}:1-9 {name}:2-10"]
}

test "in one language, a copy is found if it takes its code and its comments to be long enough" {
  text = "{filler(1, 4)}// Don't ask why, or how.\n{filler(2, 3)}"
  expect listed(compare([("a.c", text)], [("b.c", text)])) == ["53 identical a.c:1-8 b.c:1-8"]
}

test "a long comment of few words is found beside a copy that's shown as code" {
  text = "/* {mix} */\n{filler(1, 9)}"
  expect listed(compare([("a.c", text)], [("b.c", text)])) == ["116 identical a.c:1-18 b.c:1-18"]
  expect listed(going_on(text, text))
    == ["62 identical comments a.c:1-9 b.c:1-9", "61 renamed a.c:10-20 b.c:10-20"]
}

test "a line that's cut from a passage of code is found if its comment makes it long enough" {
  rest = "+ y; /* {filler(2, 7).replace("\n", " ")} and so on */\n{filler(1, 9)}"
  expect listed(compare([("a.c", "1 {rest}")], [("b.c", "2 {rest}")]))
    == ["106 identical a.c:1-10 b.c:1-10"]
  expect listed(going_on("1 {rest}", "2 {rest}"))
    == ["61 renamed a.c:2-12 b.c:2-12", "52 identical a.c:1 b.c:1"]
}

const file_names: List<Text> = [
  "a", "a.txt", "a.c", "a.java", "a.go", "a.rs", "a.js", "a.py", "a.sh", "a.lua", "a.sql", "a.in",
]

// With these, comments and literals open and close in different places in each language.
const pieces: List<Text> = [
  "a",
  "b",
  "if",
  "def",
  "7",
  ";",
  "\n",
  "\n",
  `"`,
  "'",
  "`",
  "/*",
  "*/",
  "//",
  "#",
  "--",
  "\\\n",
  "'''",
]

fn text_of(choices: [u8]) -> Text {
  choices.first_items(30).map(choice => "{pieces[choice % pieces.size]} ").join("")
}

// The line and column of each symbol, in a text that's made of `pieces`.
fn starts_in(text: Str) -> List<(u32, u32)> {
  var found = List<(u32, u32)>()
  for number, line in text.lines() {
    for column, byte in line.bytes {
      is_inside_word = byte.is_letter() and column > 0 and line[column - 1].is_letter()
      if byte != ' ' and not is_inside_word { found.push((u32(number), u32(column))) }
    }
  }

  found
}

// The symbol of a set's only file that the token is shown at.
fn spot_of(token: Token, starts: [(u32, u32)]) -> Spot {
  Spot { file: 0, at: starts.find((token.line, token.start)) else panic("no symbol begins there") }
}

// The pairs of symbols that each passage shows as matched when it's opened.
fn shown_pairs(all: Comparison) -> List<Set<(Spot, Spot)>> {
  (here, there) = (starts_in(all.ours.files[0].text), starts_in(all.theirs.files[0].text))
  all.passages.map(passage => {
    evidence = Evidence.of(all, passage)
    Set.of(passage.matches.flat_map(found => List.filled_by(found.size, step => {
      ours = evidence.ours.tokens[found.ours + step]
      theirs = evidence.theirs.tokens[found.theirs + step]
      (spot_of(ours, here), spot_of(theirs, there))
    })))
  })
}

fn long_enough(choices: [u8]) -> Text { text_of(choices) + "a ; if \n7 b ; def a " }

test "no stretch of an unchanged copy is missed, whatever its files are called" (
  our_name: u8,
  their_name: u8,
  before: (List<u8>, List<u8>),
  copied: List<u8>,
  after: (List<u8>, List<u8>),
) {
  body = long_enough(copied)
  (our_head, their_head) = (text_of(before.0), text_of(before.1))
  (ours, theirs) = (our_head + body + text_of(after.0), their_head + body + text_of(after.1))
  shown = shown_pairs(
    compare(
      [(file_names[our_name % file_names.size], ours)],
      [(file_names[their_name % file_names.size], theirs)],
      uncrowded,
    )
  )

  our_first = Spot { file: 0, at: drawn.symbols_of(our_head).size }
  their_first = Spot { file: 0, at: drawn.symbols_of(their_head).size }
  is_shown = List.filled_by(drawn.symbols_of(body).size, at => {
    shown.any(pairs => pairs.has((our_first.after(at), their_first.after(at))))
  })

  // A ruled line counts as its last mark.
  counts = drawn.symbols_of(ours)
    .chunks_by(symbol => symbol[..])
    .flat_map(row => {
      List.filled_by(row.size, at => at >= row.size - drawn.length_of(row))
    })[our_first.at..]

  var missed = 0
  for at, is_found in is_shown {
    missed = if is_found { 0 } else { missed + Int(counts[at]) }
    expect missed < uncrowded.min_passage
  }
}

test "a file that was copied whole is found under any name, and each part of it is listed once" (
  copied: List<u8>,
) {
  text = long_enough(copied)
  shown =
    shown_pairs(compare([(each(file_names), text)], [(each("a", "a.c", "a.py"), text)], uncrowded))
  spots = List.filled_by(drawn.symbols_of(text).size, at => Spot { file: 0, at })
  listings = spots.map(spot => shown.count(pairs => pairs.has((spot, spot))))
  expect listings.all(count => count == 1)
}

// Ours is one file with a licence and `body`. Theirs is the same, among others with that licence.
// If one of our lines is framed in another way, the licence reaches beyond what's unchanged.
fn under_licence(body: Str, our_frame: Str = "//") -> Comparison {
  names = List.filled_by(7, number => "{number}.c")
  (text, second_line) = (licence + body, licence.lines()[1])
  ours = text.replace(second_line, second_line.replace("//", our_frame))
  compare([("a.c", ours)], names.map(name => (name[..], licence[..])) + [("b.c", text[..])])
}

test "a small file that was copied whole is shared, though it has a common licence" {
  body = "{filler(1, 4)}{comment(1, lines: 1, words: 15)}{filler(2, 4)}"
  expect counted(compare([("a.c", body)], [("b.c", body)])) == "9+0/9 9+0/9"
  expect counted(under_licence(body, each("//", "///"))) == "9+60/69 9+480/489"
}

fn has_shared_lines(all: Comparison) -> Bool { not counted(all).starts_with("0+") }

// Each part is some lines of code, or a comment of some words.
test "a common licence never hides a copy" (parts: List<(Bool, u8)>) {
  lines = List.filled_by(min(parts.size, 6), at => {
    (is_code, size) = parts[at]
    if is_code { filler(at, size % 6) } else { comment(at, lines: 1, words: size % 15) }
  })

  body = "{filler(10, 3)}{lines.join("")}{filler(11, 3)}"
  alone = compare([("a.c", body)], [("b.c", body)])
  if has_shared_lines(alone) {
    expect has_shared_lines(under_licence(body, each("//", "///")))
  }
}
