// In a crowd, not every pair of copies is drawn. That mustn't lose a copy that's unchanged.
import random { Rng }
import ./comparison { Comparison }
import ./corpus { Source }
import ./drawn { Spot, one_of, small }
import ./samples { counted, filler, listed }
import ./thresholds { Thresholds }

// This has 63 symbols. C++ reserves `new`, and a header doesn't.
fn allocations(type_name: Str, name: Str) -> Text {
  List.filled_by(7, line => "{name}{line} = *new {type_name}({line});\n").join("")
}

// Each side has the copy and 17 near copies, which is a crowd. The copy comes first on our side
// and last on theirs, so pairing them off in order doesn't bring the two together.
fn among(ours: (Str, Str), theirs: (Str, Str), copied: Str) -> Comparison {
  Comparison.new(
    near_copies(ours.0, ours.1) + [Source { name: "a.{ours.0}", text: copied }],
    near_copies(theirs.0, theirs.1) + [Source { name: "z.{theirs.0}", text: copied }],
    Thresholds {},
  )
}

fn near_copies(extension: Str, text: Str) -> List<Source> {
  List.filled_by(17, number => Source { name: "near{number}.{extension}", text })
}

test "an unchanged copy is found in a crowd that has other keywords" {
  (ours, theirs) = each(("cpp", "h"), ("h", "cpp"))
  all = among(
    (ours, allocations("long", "p")),
    (theirs, allocations("char", "p")),
    allocations("int", "p"),
  )
  expect listed(all) == ["63 identical a.{ours}:1-7 z.{theirs}:1-7"]
}

test "an unchanged copy is shared, and not boilerplate, in a crowd that has other names" {
  theirs = each("cpp", "h")
  all = among(
    ("cpp", allocations("int", "q")),
    (theirs, allocations("int", "r")),
    allocations("int", "p"),
  )
  expect listed(all)[0] == "63 identical a.cpp:1-7 z.{theirs}:1-7"
  expect counted(all) == "7+119/126 7+119/126"
}

test "an unchanged copy is found in a crowd that has its keywords in a literal" {
  flags = List.filled_by(15, number => "{number}: true,\n").join("")
  all = among(("go", "`{flags}`"), ("go", "`{flags}`"), flags)
  expect listed(all).has("60 boilerplate a.go:1-15 z.go:1-15")
}

// Each copy chooses its own NAME, TYPE and NOTE. The languages disagree on `class`, `new` and
// `let`.
const code_pieces = ["NAME", "TYPE", "a", "b", "class", "new", "let", "if", "1", ";", "+", "\n"]

const comment_pieces = [
  "/* NOTE */",
  "// so NOTE\n",
  "/* NOTE it is, if b is new */",
  "# NOTE\n",
  `"`,
]

fn draw_template(edit rng: Rng, pieces: [Str]) -> Text {
  List.filled_by(rng.between(10, 30), _ => one_of(edit rng, pieces)).join(" ")
}

// Near copies of the template, in the order of their names, each with a stray symbol at its ends.
fn draw_crowd(edit rng: Rng, template: Str, extensions: [Str]) -> List<Source> {
  List.filled_by(rng.between(2, 6), number => {
    body = template
      .replace("NAME", one_of(edit rng, ["x", "y", "a", "delete"]))
      .replace("TYPE", one_of(edit rng, ["int", "long", "char"]))
      .replace("NOTE", one_of(edit rng, ["why", "how"]))
    before = one_of(edit rng, ["", "2", "3", "4", "5\n"])
    after = one_of(edit rng, ["", "6", "7", "8", "\n9"])
    Source { name: "{number}.{one_of(edit rng, extensions)}", text: "{before} {body} {after}" }
  })
}

// Where each run of symbols that's as long as a passage begins.
fn stretches(side: [Source]) -> Map<Text, List<Spot>> {
  var found = Map<Text, List<Spot>>()
  for file, source in side {
    symbols = drawn.symbols_of(source.text)
    for at in 0..=symbols.size - small.min_passage {
      found.get_or_insert(symbols[at..][..small.min_passage].join(" "), []).push(Spot { file, at })
    }
  }

  found
}

const steps: List<Size> = List.filled_by(small.min_passage, step => step)

test "unchanged code is drawn against all its copies, or one at least if they're a crowd" (
  seed: u64,
) {
  var rng = random.new(seed)
  template = draw_template(edit rng, code_pieces)
  extensions = ["cpp", "h", "c", "java", "js"]
  ours = draw_crowd(edit rng, template, extensions)
  theirs = draw_crowd(edit rng, template, extensions)
  limits = Thresholds { ..small, max_copies: each(1, 2) }
  pairs = drawn.matched_pairs(Comparison.new(ours, theirs, limits))

  their_stretches = stretches(theirs)
  for text, here in stretches(ours) {
    there = their_stretches.get(text) else continue
    if min(here.size, there.size) <= limits.max_copies {
      expect here.all(a => there.all(b => are_drawn(pairs, a, b)))
    } else {
      expect here.all(a => there.any(b => are_drawn(pairs, a, b)))
      expect there.all(b => here.any(a => are_drawn(pairs, a, b)))
    }
  }
}

// Some of a stretch may be cut from the end of a passage, but never all of it.
fn are_drawn(pairs: Set<(Spot, Spot)>, ours: Spot, theirs: Spot) -> Bool {
  steps.any(step => pairs.has((ours.after(step), theirs.after(step))))
}

// The stretches that both sets hold, in the files where no passage touches them.
fn missed(ours: [Source], theirs: [Source], limits: Thresholds) -> List<Text> {
  pairs = drawn.matched_pairs(Comparison.new(ours, theirs, limits))
  untouched(ours, Set.of(pairs.map(pair => pair.0)), theirs)
    + untouched(theirs, Set.of(pairs.map(pair => pair.1)), ours)
}

fn untouched(side: [Source], shown: Set<Spot>, other_side: [Source]) -> List<Text> {
  held = stretches(other_side)
  var found = List<Text>()
  for text, starts in stretches(side) {
    for start in starts {
      if held.has(text) and not steps.any(step => shown.has(start.after(step))) {
        found.push("{side[start.file].name}: {text}")
      }
    }
  }

  found
}

test "a line that's cut from a passage is found, though its code is drawn against another copy" {
  ours = [Source { name: "a.c", text: ragged(1, 7) }, Source { name: "b.c", text: ragged(2, 8) }]
  theirs = [Source { name: "c.c", text: ragged(3, 8) }, Source { name: "d.c", text: ragged(4, 7) }]
  all = Comparison.new(ours, theirs, Thresholds { max_copies: 1 })
  expect listed(all) == [
    "106 identical a.c:1-10 d.c:1-10",
    "106 identical b.c:1-10 c.c:1-10",
    "54 identical a.c:2-10 c.c:2-10",
    "54 identical b.c:2-10 d.c:2-10",
  ]
}

// After `first`, the first line has 3 symbols of code and 49 of a comment.
fn ragged(first: Int, comment: Int) -> Text {
  "{first} + y; /* {filler(comment, 7).replace("\n", " ")} and so on */\n{filler(1, 9)}"
}

test "no unchanged stretch is missed in a crowd, whatever its comments and file names" (seed: u64) {
  var rng = random.new(seed)
  template = draw_template(edit rng, code_pieces[..] + code_pieces[..] + comment_pieces[..])
  extensions = ["cpp", "cpp", "h", "h", "js", "py", "txt"]
  ours = draw_crowd(edit rng, template, extensions)
  theirs = draw_crowd(edit rng, template, extensions)
  expect missed(ours, theirs, Thresholds { ..small, max_copies: each(1, 2) }) == []
}

// How many pairs of symbols are matched. Verifying and drawing take time for each of them.
fn pair_count(all: Comparison) -> Size {
  all.passages.sum(passage => passage.matches.sum(found => found.size))
}

test "a long list of names whose parts were moved isn't matched whole for each part" {
  parts = List.filled_by(100, part => List.filled_by(40, at => "a{part}x{at},\n").join(""))
  all = samples.compare([("a.c", parts.join(""))], [("b.c", parts.reversed().join(""))])
  expect pair_count(all) <= 3 * 8000 and counted(all) == "4000+0/4000 4000+0/4000"
}

// In any crowd, the matches have to grow with the text, and not with its square.
test "rows of one shape are matched only a few times each, however they're moved" (seed: u64) {
  var rng = random.new(seed)
  row = List.filled_by(rng.between(1, 9), _ => one_of(edit rng, ["NAME", "if", "0", ";", "+"]))
  rows = List.filled_by(200, at => "NAME {row.join(" ")}\n".replace("NAME", "a{at}"))
  var parts = rows.chunks(rng.between(1, 12)).map(part => part.join(""))
  rng.shuffle(edit parts)
  limits = Thresholds { ..small, max_copies: 2 }
  all = samples.compare([("a.c", rows.join(""))], [("b.c", parts.join(""))], limits)

  expect pair_count(all) <= 8 * rows.size * (row.size + 1)
}

// Each line has 11 symbols, and the same shape.
fn assignments(owner: Str, first: Size, count: Size) -> Text {
  List.filled_by(count, at => "{owner}.f{first + at} = get({owner}, k{first + at});\n").join("")
}

test "an edited copy is still found when unrelated code has the same shape" {
  (head, tail) = (assignments("page", 0, 3), assignments("page", 3, 3))
  ours = Source { name: "a.c", text: "{head}trace();\n{tail}" }
  theirs = Source { name: "z.c", text: head + tail }
  expect listed(Comparison.new([ours], [theirs], Thresholds {})).has("66 edited a.c:1-7 z.c:1-6")

  all = Comparison.new(
    near_copies("c", assignments("row", 10, 3)) + [ours],
    near_copies("c", assignments("log", 20, 3)) + [theirs],
    Thresholds {},
  )
  expect listed(all) == ["66 edited a.c:1-7 z.c:1-6"]
}

// A line that's long enough to be a match, and too short to be a passage. Each begins with its own
// number, and every other symbol is a name that no other line has.
fn draw_line(edit rng: Rng, number: Size) -> Text {
  symbols = List.filled_by(rng.between(small.min_match, small.min_passage - 1), at => {
    if at == 0 { return "{number}" }
    if at % 2 == 1 { "NAME{number}x{at}" } else { one_of(edit rng, ["if", "new", "+", ";"]) }
  })

  symbols.join(" ") + "\n"
}

test "no crowd with other names hides an edited copy" (seed: u64) {
  var rng = random.new(seed)
  lines = List.filled_by(rng.between(2, 5), number => draw_line(edit rng, number))
  (our_kind, their_kind) = each(("c", "c"), ("cpp", "h"))
  ours = Source { name: "a.{our_kind}", text: lines.join("%\n") }
  theirs = Source { name: "z.{their_kind}", text: lines.join("") }
  crowd = lines.reversed().join("")
  all = Comparison.new(
    near_copies(our_kind, crowd.replace("NAME", "ours")) + [ours],
    near_copies(their_kind, crowd.replace("NAME", "theirs")) + [theirs],
    small,
  )

  // It may be dimmed, since its lines have a common shape.
  places = " {ours.name}:1-{2 * lines.size - 1} {theirs.name}:1-{lines.size}"
  expect listed(all).any(passage => passage.ends_with(places))
}
