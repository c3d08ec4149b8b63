import random
import ./drawn
import ./samples { compare, filler, mix, original }
import ./thresholds { Thresholds }

fn seen(all: Comparison) -> List<Sighting> {
  sightings(all, all.ours.files.map(file => file.name), all.theirs.files.map(file => file.name))
}

fn subject_of(ours: Str, theirs: Str, limits: Thresholds = Thresholds {}) -> Subject {
  seen(compare([("a.c", ours)], [("b.c", theirs)], limits))[0].subject
}

test "line numbers, blanks, options and the rest of the file don't change a subject" {
  moved = "{filler(1, 3)}{mix.replace("    ", "\t").replace(" >> ", "\n>>")}\n7"
  expect subject_of(moved, mix) == subject_of(mix, mix)
  expect subject_of(mix, mix, Thresholds { min_match: 9, max_gap: 0 }) == subject_of(mix, mix)
}

test "an edit or a comment inside a passage changes its subject, though neither is matched" {
  (before, after) = each(("trace(1);", "trace(2);"), ("// a", "// a."), ("// a b", "// ab"))
  texts = [before, after].map(added => original.replace("    if (page", "{added}\nif (page"))
  expect subject_of(texts[0], original) != subject_of(texts[1], original)
  expect subject_of(original, texts[0]) != subject_of(original, texts[1])
}

test "the sets can change places, but the texts can't change files" {
  (ours, theirs) = (filler(1, 2) + samples.renamed(), original)
  swapped = seen(compare([("b.c", theirs)], [("a.c", ours)]))[0]
  expect swapped.subject == subject_of(ours, theirs) and swapped.subject != subject_of(theirs, ours)
  expect swapped.place == Place {
    is_ours_first: false,
    ours: Span { start: 0, end: 12 },
    theirs: Span { start: 2, end: 14 },
  }
}

// A file's name, and its symbols from `first` to `last` of this layer.
fn written(set: Corpus, layer: Size, first: Size, last: Size) -> Text {
  (file, positions) = (set.file_of(layer), set.layers[layer].positions)
  symbols = set.layer(set.layers[layer].file, :verbatim).symbols
  "{file.name} {symbols[positions[first]..positions[last] + 1]}"
}

test "two passages have one subject exactly when their files and symbols are the same" (seed: u64) {
  var rng = random.new(seed)
  all = drawn.patchwork(edit rng)
  texts = all.passages.map(passage => {
    (first, last) = (passage.matches[0], passage.matches[passage.matches.size - 1])
    ours = written(all.ours, passage.our_layer, first.ours, last.ours + last.size - 1)
    theirs = written(all.theirs, passage.their_layer, first.theirs, last.theirs + last.size - 1)
    [ours, theirs].sorted()
  })

  subjects = seen(all).map(sighting => sighting.subject)
  expect subjects.map(each => subjects.find(each)) == texts.map(each => texts.find(each))
}

test "a digest is worked out as it was for the reviews that are already saved" {
  text = "é_1+=f(2) /*x*/;"
  digest = subject_of(text, text, Thresholds { min_match: 4, min_passage: 8 }).first.digest
  expect digest == sha256.sha256("é_1 + = f ( 2 ) / * x * / ; ")
}
