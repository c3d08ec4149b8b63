// Within one language, a copy is found whatever its names, layout and comments were changed to.
import random { Rng }
import ./comparison { Comparison }
import ./corpus { Source }
import ./drawn { Spot, one_of, small }
import ./thresholds { Thresholds }

// Each language, by its extension, with its ways to write a comment around WORDS.
table Dialect | line_comment: Str | other_comment: Str {
  c           | "// WORDS\n"      | "/* WORDS\n */"
  cpp         | "// WORDS\r\n"    | "/*WORDS*/"
  java        | "//WORDS\n"       | "/** WORDS */"
  go          | "// WORDS\n"      | "/* WORDS */"
  rs          | "/// WORDS\n"     | "/* WORDS */"
  js          | "// WORDS\n"      | "/* WORDS */"
  py          | "# WORDS\n"       | "\n'''WORDS\n'''\n"
  sh          | "# WORDS\n"       | "## WORDS\n"
  lua         | "-- WORDS\n"      | "--[[ WORDS\n]]"
  sql         | "-- WORDS\n"      | "/* WORDS */"
}

// A name is a slot, which each file fills in its own way.
type Piece = name(Size) | kept(Text)

const names = ["a", "b", "count", "Count", "_x1", "next_page"]

fn draw_code(edit rng: Rng, size: Size) -> List<Piece> {
  List.filled_by(size, _ => if rng.chance(0.4) {
    Piece.name(rng.below(names.size))
  } else {
    Piece.kept(one_of(edit rng, ["if", "while", "0", "17", "(", ")", ";", "+", "=", "'a'", "'#'"]))
  })
}

fn draw_spacing(edit rng: Rng, dialect: Dialect) -> Text {
  if rng.chance(0.8) {
    return one_of(edit rng, ["", "", " ", " ", "\t", "\n", "\r\n", "\n\n  "])
  }

  words = one_of(edit rng, ["", "why", "it's 17", `say "a`, "if (a) b = count + 0;"])
  one_of(edit rng, [dialect.line_comment, dialect.other_comment]).replace("WORDS", words)
}

// Adds the code to a text, in a new layout with new comments. Returns which symbols are the code.
fn write(
  edit rng: Rng,
  edit text: Text,
  code: [Piece],
  own_names: [Str],
  dialect: Dialect,
) -> List<Size> {
  var written = List<Size>()
  for at, piece in code {
    if at > 0 { text.add(draw_spacing(edit rng, dialect)) }
    spelling = match piece {
      :name(slot) => own_names[slot]
      :kept(kept) => kept[..]
    }

    first = drawn.symbols_of(text).size
    end = first + drawn.symbols_of(spelling).size
    would_join_words = drawn.symbols_of(text + spelling).size < end
    text.add(if would_join_words { " {spelling}" } else { spelling })
    for symbol in first..end { written.push(symbol) }
  }

  written
}

// `copies` has the symbols of each copy that was planted.
data Planted { sources: List<Source> = [], copies: List<List<Spot>> = [] }

// Draws files of other code, and plants up to two copies in each, with `edge` at both their ends.
fn plant(edit rng: Rng, copied: [Piece], dialect: Dialect, edge: Str) -> Planted {
  var planted = Planted {}, own_names = names
  while planted.copies.is_empty() or planted.sources.size < 3 {
    file = planted.sources.size
    var text = ""
    for _ in 0..rng.below(3) {
      rng.shuffle(edit own_names)
      _ = write(edit rng, edit text, draw_code(edit rng, rng.below(6)), own_names, dialect)
      text.add(edge)
      written = write(edit rng, edit text, copied, own_names, dialect)
      planted.copies.push(written.map(at => Spot { file, at }))
      text.add(edge)
    }

    _ = write(edit rng, edit text, draw_code(edit rng, rng.below(6)), own_names, dialect)
    planted.sources.push(Source { name: "{file.zero_pad(3)}.{dialect.name}", text })
  }

  planted
}

test "each symbol of a disguised copy is matched to its original" (seed: u64, dialect: Dialect) {
  // An end that's in the middle of a line may be cut back.
  (edge, cut) = each(("\n", 0), (" ", small.min_match - 1))
  var rng = random.new(seed)
  copied = draw_code(edit rng, rng.between(small.min_passage, 24))
  ours = plant(edit rng, copied, dialect, edge)
  theirs = plant(edit rng, copied, dialect, edge)
  limits = Thresholds { ..small, max_copies: 1000 }
  pairs = drawn.matched_pairs(Comparison.new(ours.sources, theirs.sources, limits))
  for here in ours.copies {
    for there in theirs.copies {
      for at in cut..here.size - cut { expect pairs.has((here[at], there[at])) }
    }
  }
}

test "in a crowd, each disguised copy is matched to something" (seed: u64, dialect: Dialect) {
  var rng = random.new(seed)
  copied = draw_code(edit rng, rng.between(small.min_passage, 24))
  ours = plant(edit rng, copied, dialect, " ")
  theirs = plant(edit rng, copied, dialect, " ")
  limits = Thresholds { ..small, max_copies: 1 }
  pairs = drawn.matched_pairs(Comparison.new(ours.sources, theirs.sources, limits))
  cut = small.min_match - 1
  for here in ours.copies {
    expect Set.of(pairs.map(pair => pair.0)).has_all(Set.of(here[cut..here.size - cut]))
  }

  for there in theirs.copies {
    expect Set.of(pairs.map(pair => pair.1)).has_all(Set.of(there[cut..there.size - cut]))
  }
}
