// Text that was copied unchanged is found whatever its files are called.
import ./comparison { Comparison }
import ./evidence { Evidence }
import ./samples { compare, counted, listed, mix }
import ./thresholds { Thresholds }

// This has 52 symbols of code, and 15 in its comments.
const totals = """
  def totals(rows, start):
      sums = []  # one for each row
      for row in rows:
          total = start  # carried over, so it's never zero
          for cell in row:
              total += cell * 2 + 1
          sums.append(total)
      return sorted(sums, reverse=True)[:10]
  """

test "code is found in a file that's read as prose" {
  prose = each("mix", "mix.txt")
  (ours, theirs) = each(("mix.hpp", prose), (prose, "mix.hpp"))
  all = compare([(ours, mix)], [(theirs, mix)])
  expect listed(all) == ["58 identical {ours}:1-9 {theirs}:1-9"]
  expect counted(all) == "9+0/9 9+0/9"
}

test "code is found in a file whose language has other comments" {
  name = each("totals", "totals.py.in")
  all = compare([(name, totals)], [("totals.py", totals)])
  expect listed(all) == ["67 identical {name}:1-8 totals.py:1-8"]
  expect counted(all) == "8+0/8 8+0/8"
}

test "code is found in a part of a document" {
  all = compare(
    [("mix.c", mix)],
    [("notes.md", "Found on a forum:\n\n{mix}\n\nIt seems to work.\n")],
  )
  expect listed(all) == ["58 identical mix.c:1-9 notes.md:3-11"]
  expect counted(all) == "9+0/9 9+0/13"
}

test "each file that holds a copy has one passage" {
  all = compare([("mix.c", mix)], [("mix.c", mix), ("mix.java", mix), ("mix.txt", mix)])
  expect listed(all) == ["c", "java", "txt"].map(kind => "58 identical mix.c:1-9 mix.{kind}:1-9")
  expect counted(all) == "9+0/9 27+0/27"
}

// Ours is one file of code. Theirs are four more, and some documents. All hold `text`.
fn among_documents(extension: Str, text: Str, documents: Size) -> Comparison {
  names = List.filled_by(4 + documents, at => "{at}.{if at < 4 { extension } else { "txt" }}")
  compare([("ours.{extension}", text)], names.map(name => (name[..], text)))
}

test "a file counts toward boilerplate whatever it's called" {
  (extension, text, lines) = each(("c", mix, 9), ("py", totals, 8))
  expect counted(among_documents(extension, text, 3)).starts_with("0+{lines}/{lines} ")
  expect counted(among_documents(extension, text, 2)).starts_with("{lines}+0/{lines} ")
}

const file_names: List<Text> = [
  "a", "a.txt", "a.c", "a.java", "a.go", "a.rs", "a.js", "a.py", "a.sh", "a.lua", "a.sql", "a.in",
]

// With these, comments and literals open and close in different places in each language.
const pieces: List<Text> = [
  "a",
  "b",
  "if",
  "def",
  "7",
  ";",
  "\n",
  "\n",
  `"`,
  "'",
  "`",
  "/*",
  "*/",
  "//",
  "#",
  "--",
  "'''",
]

fn text_of(choices: [u8]) -> Text {
  choices.first_items(30).map(choice => "{pieces[choice % pieces.size]} ").join("")
}

// The line and column of a symbol.
type Spot = (Int, Int)

// Where the symbols are in a text that's made of `pieces`.
fn spots(text: Str) -> List<Spot> {
  var found = List<Spot>()
  for number, line in text.lines() {
    for column, byte in line.bytes {
      is_inside_word = byte.is_letter() and column > 0 and line[column - 1].is_letter()
      if byte != ' ' and not is_inside_word { found.push((number, column)) }
    }
  }

  found
}

// The pairs of symbols that each passage shows as matched when it's opened.
fn shown_pairs(all: Comparison) -> List<Set<(Spot, Spot)>> {
  all.passages.map(passage => {
    evidence = Evidence.of(all, passage)
    Set.of(passage.matches.flat_map(found => List.filled_by(found.size, step => {
      ours = evidence.ours.tokens[found.ours + step]
      theirs = evidence.theirs.tokens[found.theirs + step]
      ((Int(ours.line), Int(ours.start)), (Int(theirs.line), Int(theirs.start)))
    })))
  })
}

const small = Thresholds { min_match: 4, min_passage: 8, max_gap: 3, max_copies: 1000 }

fn long_enough(choices: [u8]) -> Text { text_of(choices) + "a ; if \n7 b ; def a " }

test "no stretch of an unchanged copy is missed, whatever its files are called" (
  our_name: u8,
  their_name: u8,
  before: (List<u8>, List<u8>),
  copied: List<u8>,
  after: (List<u8>, List<u8>),
) {
  body = long_enough(copied)
  (our_head, their_head) = (text_of(before.0), text_of(before.1))
  (ours, theirs) = (our_head + body + text_of(after.0), their_head + body + text_of(after.1))
  shown = shown_pairs(
    compare(
      [(file_names[our_name % file_names.size], ours)],
      [(file_names[their_name % file_names.size], theirs)],
      small,
    )
  )

  our_spots = spots(ours)[spots(our_head).size..]
  their_spots = spots(theirs)[spots(their_head).size..]
  is_shown = List.filled_by(spots(body).size, at => {
    shown.any(pairs => pairs.has((our_spots[at], their_spots[at])))
  })

  for start in 0..=is_shown.size - small.min_passage {
    expect is_shown[start..start + small.min_passage].has(true)
  }
}

test "a file that was copied whole is found under any name, and no part of it is listed twice" (
  copied: List<u8>,
) {
  text = long_enough(copied)
  shown =
    shown_pairs(compare([(each(file_names), text)], [(each("a", "a.c", "a.py"), text)], small))
  listings = spots(text).map(spot => shown.count(pairs => pairs.has((spot, spot))))
  expect listings.max() == 1
}
