import ./corpus { Source }

// Each file has 100 lines, and an empty one comes first.
fn project() -> Corpus {
  names = "db/a/1.c db/a/2.c db/a/x/3.c db/ab/4.c db/ab/5.c db/ab/6.c db/main.c".words()
  sources = names.map(name => Source { name, text: "x\n".repeat(100) })
  corpus.pair(sources + [Source { name: "db/a/0.c", text: "" }], []).0
}

fn labels(start: Size, end: Size) -> Text {
  found = regions(project(), Span { start, end }, 4)
  found.map(region => "{region.label}@{region.lines.start}").join(" ")
}

test "an axis shows folders, then files, then line numbers" {
  expect labels(0, 700) == "a/@0 ab/@300 main.c@600"
  expect labels(50, 300) == "1.c@0 2.c@100 x/3.c@200"
  expect labels(112, 170) == "13@112 20@119 40@139 60@159"
}

test "a title names all that's in view" {
  expect title(project(), Span { start: 0, end: 400 }) == "db/"
  expect title(project(), Span { start: 0, end: 300 }) == "db/a/"
  expect title(project(), Span { start: 0, end: 100 }) == "db/a/1.c"
}

test "a line is inside its file, and each folder above that" {
  expect file_at(project(), 0).name == "db/a/1.c"
  expect enclosing(project(), 250).map(span => (span.start, span.end))
    == [(0, 700), (0, 300), (200, 300)]
}
