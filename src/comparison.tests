import ./samples { compare, edited, filler, original, renamed }

// The kind and size of each passage between two files.
fn found(ours: Str, theirs: Str) -> List<(Kind, Size)> {
  compare([("a.c", ours)], [("b.c", theirs)]).passages.map(each => (each.kind(), each.size))
}

test "a copy is identical, renamed or edited" {
  expect found(original, original) == [(:identical, 89)]
  expect found(renamed(), original) == [(:renamed, 89)]
  expect found(edited(), original) == [(:edited, 89)]
}

test "a new layout and new comments don't hide a copy" {
  expect found(original.replace("\n", " /* ours */ "), original) == [(:identical, 89)]
}

test "a copied comment is found, though its frame and the code around it differ" {
  words = List.filled_by(70, number => "word{number}")
  ours = "int a;\n// {words.join("\n// ")}"
  expect found(ours, "/* {words.join(" ")} */ f();") == [(:identical, 70)]
}

test "two names that became one aren't a renamed copy" {
  expect found(original.replace("high", "low"), original).all(((kind, _)) => kind is :edited)
}

test "prose doesn't match other prose that's as long" {
  ours = List.filled_by(99, number => "a{number}").join(" ")
  expect compare([("a.md", ours)], [("b.md", ours.replace("a", "b"))]).passages.is_empty()
}

test "a match stops at the end of a file, even if the next file carries on" {
  (head, tail) = (filler(1, 12), filler(2, 11))
  split = compare([("a.c", head), ("b.c", tail)], [("c.c", head + tail)])
  expect split.passages.map(each => (split.ours.file_of(each.our_layer).name[..], each.size))
    == [("a.c", 72), ("b.c", 66)]

  // Each half is too short to show, and they aren't chained either.
  (first, second) = (filler(1, 8), filler(2, 8))
  expect compare([("a.c", first), ("b.c", second)], [("c.c", first + second)]).passages.is_empty()
}

test "there may be no files, or empty ones" {
  expect compare([], [("a.c", original)]).passages.is_empty()
  expect found("", "").is_empty()
}

const vocabulary: List<Text> = ["@a", "@b", "@c", "@d", "if", "(", ")", ";", "0", "+"]

// Each name begins with `prefix`.
fn program(choices: [u8], prefix: Str) -> Text {
  choices.map(choice => vocabulary[choice % vocabulary.size].replace("@", prefix)).join(" ")
}

test "a planted copy is always found" (before: List<u8>, copied: List<u8>, after: List<u8>) {
  body = copied + [0, 5, 1, 6, 7, 2, 9, 0]
  ours = "{program(before, "x")} {program(body, "x")} {program(after, "x")}"
  theirs = "{program(after, "y")} {program(body, "y")}"
  limits = Thresholds { min_match: 4, min_passage: 8, max_gap: 3, max_copies: each(1, 16) }
  passages = compare([("a.c", ours)], [("b.c", theirs)], limits).passages
  for at in 0..body.size {
    expect passages.any(each => each.matches.any(m => m.ours <= before.size + at < m.ours + m.size))
    expect passages.any(each => {
      each.matches.any(m => m.theirs <= after.size + at < m.theirs + m.size)
    })
  }
}

test "text in many files is boilerplate, and a copy that follows it isn't" {
  passages = samples.with_boilerplate(4, 4).passages
  expect passages.size == 16 and passages[1..].all(each => each.is_boilerplate())
  expect passages[0].size == 120 + 89 and not passages[0].is_boilerplate()
  for step in 0..120 + 89 {
    expect passages[0].matches[0].is_boilerplate_at(step) == (step < 120)
  }
}

type FewFiles = Int where 1 <= it <= 6
type LineCount = Int where 9 <= it <= 20

// Every file has the common text and a line of its own. In the first, a copy stands beside it.
fn sharing(first: Str, common: Str, count: Size, own: Int, extensions: [Str]) -> List<Source> {
  List.filled_by(count, at => Source {
    name: "{at}.{extensions[at % extensions.size]}",
    text: "{if at == 0 { first } else { common }}{own + at}\n",
  })
}

test "just the common text is dimmed, and just when enough files have it" (
  our_files: FewFiles,
  their_files: FewFiles,
  common_lines: LineCount,
  copied_lines: LineCount,
  is_copy_first: Bool,
) {
  (common, copied) = (filler(1, common_lines), filler(2, copied_lines))
  first = if is_copy_first { copied + common } else { common + copied }
  limits = Thresholds { boilerplate_files: each(3, 8), max_copies: each(1, 16) }
  all = Comparison.new(
    sharing(first, common, our_files, 100, ["c", "h", "txt"]),
    sharing(first, common, their_files, 200, ["cpp", "md", "py"]),
    limits,
  )

  is_common = our_files + their_files >= limits.boilerplate_files
  expected = [our_files, their_files].map(files => {
    matched = files * common_lines + copied_lines
    dimmed = if is_common { files * common_lines } else { 0 }
    "{matched - dimmed}+{dimmed}/{matched + files}"
  })

  expect samples.counted(all) == expected.join(" ")
}

test "text in fewer files isn't boilerplate, however often they repeat it" {
  expect not samples.with_boilerplate(4, 3).passages.any(each => each.is_boilerplate())
  repeated = compare([("a.c", original.repeat(9))], [("b.c", original)]).passages
  expect repeated.size == 9 and not repeated.any(each => each.is_boilerplate())
}

test "filler is dimmed, even in two files" {
  passages = compare([("a.c", "0, ".repeat(40))], [("b.c", "0, ".repeat(50))]).passages
  expect not passages.is_empty() and passages.all(each => each.is_boilerplate())
}

test "a list of names is boilerplate only if the names differ" {
  list = "enum \{ {List.filled_by(40, number => "a{number}").join(", ")} }"
  expect not compare([("a.c", list)], [("b.c", list)]).passages[0].is_boilerplate()
  expect compare([("a.c", list)], [("b.c", list.replace("a", "b"))]).passages[0].is_boilerplate()
}

test "the start of the next function isn't a part of a copy, and doesn't make it renamed" {
  (ours, theirs) = ("f(1);\n{original}\nint a(int", "g();\n{original}\nint b(void")
  expect found(ours, theirs) == [(:identical, 89)]
}

test "a copy is still found if it takes its ragged ends to be long enough" {
  expect found("1 + 2\n{filler(1, 8)}3 4", "0 + 2\n{filler(1, 8)}3 5") == [(:identical, 50)]
}
