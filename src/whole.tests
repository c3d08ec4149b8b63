// Text that was copied unchanged is one passage, with its code and its comments together.
import random { Rng }
import ./comparison { Comparison }
import ./corpus { Source }
import ./drawn { one_of, small, uncrowded }
import ./evidence { Evidence }
import ./picture { Filter, Grid, Picture }
import ./samples { comment, compare, counted, filler, journal, listed, mix }
import ./streak
import ./thresholds { Thresholds }

test "a header that was copied whole has its declarations counted and marked" {
  all = compare([("a.h", journal)], [("b.h", journal)])
  expect listed(all) == ["108 identical a.h:1-9 b.h:1-9"] and counted(all) == "8+0/9 8+0/9"
  evidence = Evidence.of(all, all.passages[0])
  for line in [3, 8] {
    expect evidence.ours.fate_of_line(line) == :same and evidence.theirs.fate_of_line(line) == :same
  }
}

test "long code and long comments that were copied together are one passage" {
  text = "{journal}\n{mix}"
  all = compare([("a.c", text)], [("b.c", text)])
  expect listed(all) == ["166 identical a.c:1-18 b.c:1-18"] and counted(all) == "17+0/18 17+0/18"
}

test "code and comments are listed apart if the code goes on, renamed, past what's unchanged" {
  text = "{journal}\n{mix}"
  all = compare([("a.c", text.replace("value", "v"))], [("b.c", text)])
  expect listed(all) == ["79 renamed a.c:4-18 b.c:4-18", "68 identical comments a.c:1-8 b.c:1-8"]
  expect counted(all) == "17+0/18 17+0/18"
}

test "a copy of comments alone is called so, and the lines of its frame are counted" {
  text = "/*\n{comment(1, lines: 9, words: 6, mark: " *")} */\n"
  (ours, theirs) = each((text, text), ("int a;\n{text}int b;", "f(1);\n{text}int *c;"))
  all = compare([("a.c", ours)], [("b.c", theirs)])
  expect listed(all).size == 1 and listed(all)[0].starts_with("67 identical comments")
  expect counted(all).starts_with("11+0/")
}

test "the first and last lines of a copy are counted, though their comments differ" {
  code = "{filler(1, 5)}// why\n{filler(2, 5)}".trim()
  all = compare([("a.c", "/* so */ {code} // ours")], [("b.c", "/* as */ {code} // theirs")])
  expect listed(all) == ["63 identical a.c:1-11 b.c:1-11"]
}

test "the first and last lines of a comment are counted, though the code beside it differs" {
  words = comment(1, lines: 9, words: 6)
  all = compare([("a.c", "f(1); {words}")], [("b.c", "f(2); {words}")])
  expect listed(all) == ["70 identical comments a.c:1-9 b.c:1-9"]
}

test "common code is dimmed between rare comments, and common comments between rare code" {
  (common, rare) = each(
    (filler(1, 12), comment(2, lines: 12, words: 6)),
    (comment(1, lines: 12, words: 6), filler(2, 12)),
  )
  text = List.filled_by(12, at => "{common.lines()[at]}\n{rare.lines()[at]}\n").join("")
  others = List.filled_by(6, number => "{number}.c").map(name => (name[..], common[..]))
  all = compare([("a.c", text)], others + [("b.c", text[..])])
  expect listed(all)[0] == "168 identical a.c:1-24 b.c:1-24"
  expect counted(all) == "12+12/24 12+84/96"
}

const extensions = ["c", "h", "cpp", "js", "py", "sql", "lua", "in", "txt"]

// Comments and literals open and close in different places in each language.
const pieces = [
  "a",
  "b",
  "if",
  "7",
  ";",
  "\n",
  "\n",
  "\n\n",
  "\\\n",
  `"`,
  "/*",
  "*/",
  "\n/*\n * so it is\n */\n",
  "// why not\n",
  "#",
  "--",
]

fn draw_text(edit rng: Rng) -> Text {
  var text = "a "
  while drawn.length_of(drawn.symbols_of(text)) < rng.between(small.min_passage, 60) {
    text.add("{one_of(edit rng, pieces)} ")
  }

  text
}

// Whether each line of each side's file is counted, as shared or as boilerplate.
fn counted_lines(all: Comparison, our_file: Size, their_file: Size) -> (List<Bool>, List<Bool>) {
  whole = Picture.new(all, Grid { area: streak.whole_plot(all), columns: 1, rows: 1 }, Filter {})
  (here, there) = (all.ours.files[our_file], all.theirs.files[their_file])
  (
    whole.ours.marks[here.first_line..][..here.line_count].map(mark => mark is not :unmatched),
    whole.theirs.marks[there.first_line..][..there.line_count].map(mark => mark is not :unmatched),
  )
}

// A file that holds the text, and `count` others in which one piece of it was changed.
fn among_near(edit rng: Rng, name: Str, text: Str, count: Size) -> List<Source> {
  var sources: List<Source> = [Source { name: "{name}.{one_of(edit rng, extensions)}", text }]
  for number in 0..count {
    var words = text.split(' ').map(word => "{word}")
    words[rng.below(words.size)] = one_of(edit rng, ["c", "8", "/* how */", ""])
    sources.push(Source {
      name: "near{number}.{one_of(edit rng, extensions)}",
      text: words.join(" "),
    })
  }

  sources
}

test "each line of a file that was copied whole is counted, under any names and in any crowd" (
  seed: u64,
) {
  var rng = random.new(seed)
  text = draw_text(edit rng)
  crowd = each(0, 6)
  (ours, theirs) = (among_near(edit rng, "a", text, crowd), among_near(edit rng, "z", text, crowd))
  all = Comparison.new(ours, theirs, Thresholds { ..small, max_copies: 1 })
  has_symbols = text.lines().map(line => not line.is_blank())
  expect counted_lines(all, 0, crowd) == (has_symbols, has_symbols)
}

// Each passage that matches some of our symbols to the one that's `shift` further on in their file.
fn along(all: Comparison, shift: Int) -> List<(comparison.Kind, Size)> {
  followers = all.passages.filter(passage => passage.matches.any(found => {
    ours = all.ours.layers[passage.our_layer].positions[found.ours..][..found.size]
    theirs = all.theirs.layers[passage.their_layer].positions[found.theirs..][..found.size]
    List.filled_by(found.size, step => Int(theirs[step]) - ours[step]).has(shift)
  }))

  followers.map(passage => (passage.kind(), passage.size))
}

test "unchanged text among other text is one identical passage, under any names" (seed: u64) {
  var rng = random.new(seed)
  text = draw_text(edit rng)
  (ours, theirs) = each((text, text), ("1\n{text}\n2", "3 4 5\n{text}\n6"))
  all = compare(
    [("a.{one_of(edit rng, extensions)}", ours)],
    [("b.{one_of(edit rng, extensions)}", theirs)],
    uncrowded,
  )

  expect along(all, if ours == theirs { 0 } else { 2 })
    == [(:identical, drawn.symbols_of(text).size)]
}
