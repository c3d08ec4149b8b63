import ./corpus { Source }
import ./renaming

// The runs that are spelled out below are too short for `drawn.small`.
const short_runs = Thresholds { min_match: 3, min_passage: 5, max_copies: 1000 }

fn sides(ours: Str, theirs: Str, their_name: Str = "b.c") -> (Corpus, Corpus) {
  corpus.pair([Source { name: "a.c", text: ours }], [Source { name: their_name, text: theirs }])
}

fn runs_between(
  ours: Str,
  theirs: Str,
  limits: Thresholds = short_runs,
  their_name: Str = "b.c",
) -> List<Run> {
  (our_side, their_side) = sides(ours, theirs, their_name)
  Index.new(our_side, their_side, limits).runs(0).map(found => found.run)
}

test "a renamed copy is one run" {
  expect runs_between("1 2 a = b + a ; 3", "4 x = y + x ; 5")
    == [Run { ours: 2, theirs: 1, size: 6 }]
}

test "where the renaming changes, one run ends and another begins" {
  expect runs_between("a 1 2 3 4 a 5 6", "x 1 2 3 4 y 5 6")
    == [Run { ours: 0, theirs: 0, size: 5 }, Run { ours: 1, theirs: 1, size: 7 }]
}

test "a run grows back over crowded text" {
  limits = Thresholds { ..short_runs, min_passage: 50, max_copies: 1 }
  expect runs_between("1 2 3 4 8 1 2 3", "1 2 3 9 1 2 3 4", limits)
    == [Run { ours: 0, theirs: 4, size: 4 }]
}

test "a long table of zeros takes only a few runs, which cover it all" {
  runs = runs_between("0 ".repeat(3000), "0 ".repeat(7000), Thresholds { min_passage: 60 })
  expect runs.map(run => (run.ours, run.theirs, run.size))
    == [(0, 0, 3000), (0, 2941, 3000), (0, 5882, 1118)]
}

type Word = u8 where it < 5

fn text_of(words: [Word]) -> Text {
  words.first_items(40).map(word => ["a", "b", "c", "+", "0"][word]).join(" ")
}

// Tries every pair of windows, and returns where those that match begin.
fn matching_windows(
  ours: Str,
  theirs: Str,
  size: Size,
  their_name: Str = "b.c",
) -> List<(Int, Int)> {
  (our_side, their_side) = sides(ours, theirs, their_name)
  (left, right) = (our_side.layers[0].symbols, their_side.layers[0].symbols)
  var found = List<(Int, Int)>()
  for i in 0..=left.size - size {
    for j in 0..=right.size - size {
      if renaming.verify(left[i..i + size], right[j..j + size]) { found.push((i, j)) }
    }
  }

  found
}

test "the runs hold all the matching windows, and no others" (left: List<Word>, right: List<Word>) {
  // Only C reserves `int`, and only JavaScript `let`.
  (their_name, a, b) = each(("b.c", "a", "b"), ("b.js", "int", "let"))
  ours = text_of(left).replace("a", a).replace("b", b)
  theirs = text_of(right + left).replace("a", a).replace("b", b)
  runs = runs_between(ours, theirs, short_runs, their_name)
  for size in [3, 5] {
    var held = Set<(Int, Int)>()
    for run in runs {
      for step in 0..=run.size - size { held.add((run.ours + step, run.theirs + step)) }
    }

    expect held == Set.of(matching_windows(ours, theirs, size, their_name))
  }
}

test "in a crowd, each long window still gets a partner" (left: List<Word>, right: List<Word>) {
  (ours, theirs) = (text_of(left + left), text_of(right + left + left))
  runs = runs_between(ours, theirs, Thresholds { ..short_runs, max_copies: 1 })
  for (i, j) in matching_windows(ours, theirs, 5) {
    expect runs.any(run => run.ours <= i and i + 5 <= run.ours + run.size)
    expect runs.any(run => run.theirs <= j and j + 5 <= run.theirs + run.size)
  }
}

test "in a crowd, a window isn't paired with one that ends differently" {
  ours = "a a a a a + a a a a a +"
  runs = runs_between(ours, "a a {ours}", Thresholds { ..short_runs, max_copies: 1 })
  expect runs.any(run => run.theirs <= 1 and 6 <= run.theirs + run.size)
}
