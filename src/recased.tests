// Between SQL files, a reserved word matches itself in any case.
import random { Rng }
import ./comparison { Comparison }
import ./corpus { Source }
import ./drawn { Spot, one_of, small }
import ./evidence { Evidence }
import ./samples { compare, counted, listed, query }
import ./thresholds { Thresholds }

fn renamings(all: Comparison) -> List<(Text, Text)> {
  passage = all.passages[0]
  Evidence.of(all, passage).renamings(passage.matches[0])
}

test "a query that was put in lower case is a renamed copy" {
  all = compare([("a.sql", query.lower_ascii().replace("paid", "Paid"))], [("b.sql", query)])
  expect listed(all) == ["67 renamed a.sql:1-7 b.sql:1-7"] and counted(all) == "7+0/7 7+0/7"
  expect renamings(all).has(("select", "SELECT")) and renamings(all).has(("sum", "SUM"))
}

test "one file may write a reserved word in several ways" {
  all = compare([("a.sql", query.replace("GROUP BY", "GROUP by"))], [("b.sql", query)])
  expect listed(all) == ["67 renamed a.sql:1-7 b.sql:1-7"] and renamings(all) == [("by", "BY")]
  expect all.has_one_renaming(all.passages[0])
}

test "a literal keeps its case" {
  all = compare([("a.sql", query.replace("Paid", "paid"))], [("b.sql", query)])
  expect listed(all) == ["66 edited a.sql:1-7 b.sql:1-7"]
}

test "files count together toward boilerplate, whatever the case of their reserved words" {
  (count, lines) = each((7, "0+7/7 0+49/49"), (6, "7+0/7 42+0/42"))
  texts = ["BY", "by"].map(word => query.replace("BY", word))
  theirs = List.filled_by(count, at => Source { name: "{at}.sql", text: texts[at % 2] })
  all = Comparison.new([Source { name: "a.sql", text: query }], theirs, Thresholds {})
  expect counted(all) == lines
}

test "recased rows of one shape aren't dimmed, since they kept their names" {
  rows = List.filled_by(20, at => "a{at} INT NOT NULL,\n").join("")
  all = compare([("a.sql", rows.lower_ascii())], [("b.sql", rows)])
  expect listed(all)[0] == "100 renamed a.sql:1-20 b.sql:1-20" and counted(all) == "20+0/20 20+0/20"
}

// C reserves `if` and `NULL` too, but only as they're spelled here.
const reserved = ["select", "by", "if", "NULL"]

// Each of these is one symbol, or a literal.
fn draw_pieces(edit rng: Rng) -> List<Text> {
  List.filled_by(rng.between(small.min_passage, 16), _ => {
    one_of(
      edit rng,
      if rng.chance(0.5) { reserved[..] } else { ["a", "A", "b", "1", ",", "'B'"][..] },
    )
  })
}

fn recased(edit rng: Rng, piece: Str) -> Text {
  if rng.chance(0.5) { piece.upper_ascii() } else { piece.lower_ascii() }
}

// The pieces with each reserved word in a case of its own.
fn formatted(edit rng: Rng, pieces: [Text]) -> Text {
  pieces.map(piece => if reserved.has(piece) { recased(edit rng, piece) } else { piece }).join(" ")
}

test "however reserved words are recased, each copy is matched, even in a crowd" (seed: u64) {
  var rng = random.new(seed)
  pieces = draw_pieces(edit rng)
  extensions = ["sql", "psql", "SQL"]
  sides = ["a", "c"].map(name => List.filled_by(3, number => Source {
    name: "{number}.{one_of(edit rng, extensions)}",
    text: formatted(edit rng, pieces.map(piece => if piece == "a" { name } else { piece })),
  }))

  all = Comparison.new(sides[0], sides[1], Thresholds { ..small, max_copies: each(1, 1000) })
  pairs = drawn.matched_pairs(all)
  for file in 0..3 {
    for at in 0..drawn.symbols_of(sides[0][file].text).size {
      expect pairs.any(pair => pair.0 == Spot { file, at })
      expect pairs.any(pair => pair.1 == Spot { file, at })
    }
  }
}

// How two whole texts match, by the rules in words. Each has a blank between its pieces.
fn expected_kind(
  ours: Str,
  theirs: Str,
  our_extension: Str,
  their_extension: Str,
) -> comparison.Kind? {
  if ours == theirs { return :identical }
  (here, there) = (ours.words().list(), theirs.words().list())
  are_sql = our_extension == "sql" and their_extension == "sql"
  for at in 0..here.size {
    if is_name(here[at], our_extension) and is_name(there[at], their_extension) { continue }
    is_recased = reserved.any(word => word.equals_no_case_ascii(here[at])) and are_sql
    if not (is_recased or here[at] == there[at]) { return none }
  }

  for at in 0..here.size {
    if are_sql and not is_name(here[at], "sql") { continue }
    for other in 0..here.size {
      if (here[at] == here[other]) != (there[at] == there[other]) { return none }
    }
  }

  :renamed
}

fn is_name(piece: Str, extension: Str) -> Bool {
  if not piece[0].is_letter() { return false }
  if extension == "c" { return piece != "if" and piece != "NULL" }
  not reserved.any(word => word.equals_no_case_ascii(piece))
}

test "only reserved words lose their case, only between SQL files, and never as identical" (
  seed: u64,
) {
  var rng = random.new(seed)
  pieces = draw_pieces(edit rng)
  (our_extension, their_extension) = (each("sql", "c"), each("sql", "c"))
  theirs = formatted(edit rng, pieces)
  ours = theirs.words()
    .map(piece => if rng.chance(0.2) { recased(edit rng, piece) } else { "{piece}" })
    .join(" ")
  all = compare([("a.{our_extension}", ours)], [("b.{their_extension}", theirs)], small)
  size = drawn.symbols_of(ours).size
  whole = all.passages.first_where(passage => passage.matches.any(found => found.size == size))
  expect whole?.kind() == expected_kind(ours, theirs, our_extension, their_extension)
}
