// Decides which parts of a match are too common to be evidence of anything.
import bitset { BitSet }
import ./corpus { Corpus }
import ./lens { Lens }
import ./lexer { LayerKind }
import ./renaming { Symbol }
import ./span { Span }
import ./thresholds { Thresholds }
import ./windows { Sets, Window }

// Where each common window of `min_match` symbols begins, in one of our layers. Every list of names
// has the same shape, so a window that was copied with its names is judged as it's written. One
// with a word that only one side reserves has two shapes, so it's judged by its outline.
pub data Common {
  as_written: BitSet = BitSet.new(),
  in_shape: BitSet = BitSet.new(),
  in_outline: BitSet = BitSet.new(),
}

// Whether the symbol at `at` is in a window that's common as it's written.
pub fn Common.has_as_written(self, at: Size, limits: Thresholds) -> Bool {
  @as_written.count_in(max(at + 1 - limits.min_match, 0), at + 1) > 0
}

// Returns what's common with its own names, for each of our layers.
pub fn common_as_written(sets: Sets, limits: Thresholds) -> List<Common> {
  var common = List.filled(sets.ours.layers.size, Common {})
  for lens in [Lens.as_written, Lens.recased] {
    sets.each_shared(lens, limits.min_match, (here, there) => {
      judge(edit common, lens, here, there, sets, limits)
    })
  }

  share_between_layers(edit common, sets.ours, limits)
  common
}

// Judges a window by all the places that the lens finds it in, on our side and on theirs, and
// records it if it's common.
pub fn judge(
  edit common: [Common],
  lens: Lens,
  here: [Window],
  there: [Window],
  sets: Sets,
  limits: Thresholds,
) {
  if not is_common(here, there, sets, limits) { return }
  for window in here { common[window.place.layer].add(lens, window.place.at) }
}

fn Common.add(edit self, lens: Lens, at: Size) {
  match lens {
    :as_written | :recased | :verbatim => @as_written.add(at)
    :in_shape | :in_any_case => @in_shape.add(at)
    :in_outline => @in_outline.add(at)
  }
}

fn is_common(here: [Window], there: [Window], sets: Sets, limits: Thresholds) -> Bool {
  file_count(here, sets.ours) + file_count(there, sets.theirs) >= limits.boilerplate_files
    or repeats_at_once(here, limits)
    or repeats_at_once(there, limits)
}

fn file_count(found: [Window], side: Corpus) -> Size {
  var count = 0, last_file = -1
  for window in found {
    file = side.layers[window.place.layer].file
    count += Int(file != last_file)
    last_file = file
  }

  count
}

// A window that overlaps its own copy is filler, such as a row of zeros. Like boilerplate, that
// matches in many places though nobody copied it.
fn repeats_at_once(found: [Window], limits: Thresholds) -> Bool {
  for at in 1..found.size {
    (earlier, later) = (found[at - 1].place, found[at].place)
    if earlier.layer == later.layer and later.at - earlier.at < limits.min_match { return true }
  }

  false
}

// A window that crosses a comment is a different one in each layer, so each has seen only some of
// the files that hold it. This makes text that's common in one layer common in the others.
fn share_between_layers(edit common: [Common], ours: Corpus, limits: Thresholds) {
  size = limits.min_match
  for file in 0..ours.files.size {
    verbatim_layer = corpus.layer_of(file, :verbatim)
    var verbatim = copy common[verbatim_layer].as_written, usual = BitSet.new(), rare = BitSet.new()
    for kind in [LayerKind.code, LayerKind.comments] {
      positions = ours.layer(file, kind).positions
      edit starts = common[corpus.layer_of(file, kind)].as_written
      var usual_until = 0
      for at, position in positions {
        if verbatim.has(position) and positions.get(at + size - 1) is some(last) {
          end = last + 2 - size
          if verbatim.count_in(position, end) == end - position { starts.add(at) }
        }

        if starts.has(at) { usual_until = at + size }
        if at < usual_until { usual.add(position) } else { rare.add(position) }
      }
    }

    // A comment's punctuation is in neither set, and goes with the words around it.
    for at in 0..=ours.layer(file, :verbatim).symbols.size - size {
      if rare.count_in(at, at + size) == 0 and usual.count_in(at, at + size) > 0 {
        verbatim.add(at)
      }
    }

    common[verbatim_layer].as_written = verbatim
  }
}

// Returns the parts of a match that are boilerplate, in order. `ours` and `theirs` are its two
// sides, and `first` is where it begins in our layer.
pub fn parts(
  first: Size,
  ours: [Symbol],
  theirs: [Symbol],
  common: Common,
  limits: Thresholds,
) -> List<Span> {
  stretches = common_stretches(first, ours, theirs, common, limits)
  if is_all_common(ours.size, stretches.sum(stretch => stretch.size()), limits) {
    return [Span { start: 0, end: ours.size }]
  }

  stretches.filter(stretch => is_dimmed(stretch, limits))
}

// What stands next to boilerplate often agrees for a few symbols by chance.
fn is_all_common(size: Size, common_size: Int, limits: Thresholds) -> Bool {
  size - common_size < limits.min_match
}

// Any real copy has some everyday lines, such as the head of a loop, and they're a part of it.
fn is_dimmed(stretch: Span, limits: Thresholds) -> Bool { stretch.size() >= limits.min_passage }

// The same as `parts`, for a match that begins at `first` in the verbatim layer of one of our
// files. Its code and its comments are judged apart too, so that rare comments can't brighten
// common code.
pub fn verbatim_parts(
  first: Size,
  size: Size,
  file: Size,
  common: [Common],
  ours: Corpus,
  limits: Thresholds,
) -> List<Span> {
  text = ours.layer(file, :verbatim).symbols[first..first + size]
  stretches = common_stretches(first, text, text, common[corpus.layer_of(file, :verbatim)], limits)
  if is_all_common(size, stretches.sum(stretch => stretch.size()), limits) {
    return [Span { start: 0, end: size }]
  }

  // These hold steps along the match. A comment's punctuation isn't among the `words`.
  var words = BitSet.new(), usual = BitSet.new(), dimmed = BitSet.new()
  for kind in [LayerKind.code, LayerKind.comments] {
    layer = ours.layer(file, kind)
    in_layer = common[corpus.layer_of(file, kind)]
    held = layer.within(first, size)
    symbols = layer.symbols[held.start..held.end]
    positions = layer.positions[held.start..held.end]
    for position in positions { words.add(position - first) }
    for stretch in common_stretches(held.start, symbols, symbols, in_layer, limits) {
      for position in positions[stretch.start..stretch.end] {
        usual.add(position - first)
        if is_dimmed(stretch, limits) { dimmed.add(position - first) }
      }
    }
  }

  (usual, dimmed) = (with_punctuation(usual, words, size), with_punctuation(dimmed, words, size))
  for stretch in stretches {
    _ = usual.add_range(stretch.start, stretch.end)
    if is_dimmed(stretch, limits) { _ = dimmed.add_range(stretch.start, stretch.end) }
  }

  if is_all_common(size, usual.count(), limits) { return [Span { start: 0, end: size }] }

  var found = List<Span>()
  for step in dimmed.iter() { add_stretch(edit found, Span { start: step, end: step + 1 }) }
  found
}

// Adds all that lies between each chosen word and the words on either side of it.
fn with_punctuation(chosen: BitSet, words: BitSet, size: Size) -> BitSet {
  var grown = BitSet.new(), start = 0
  for word in words.iter() {
    if chosen.has(word) {
      _ = grown.add_range(start, words.first_from(word + 1) else size)
    }

    start = word + 1
  }

  grown
}

// The parts of a match that its common windows cover, in order.
fn common_stretches(
  first: Size,
  ours: [Symbol],
  theirs: [Symbol],
  common: Common,
  limits: Thresholds,
) -> List<Span> {
  var stretches = List<Span>(), unchanged = 0, classed_alike = 0
  for at in 0..ours.size {
    is_same = renaming.identity(ours[at]) == renaming.identity(theirs[at])
    unchanged = if is_same { unchanged + 1 } else { 0 }
    classed_alike = if is_same and ours[at] != theirs[at] { 0 } else { classed_alike + 1 }
    start = at + 1 - limits.min_match
    starts = if unchanged >= limits.min_match {
      common.as_written
    } else if classed_alike >= limits.min_match {
      common.in_shape
    } else {
      common.in_outline
    }

    if start >= 0 and starts.has(first + start) {
      add_stretch(edit stretches, Span { start, end: start + limits.min_match })
    }
  }

  stretches
}

// Joins it to the last one if they touch.
fn add_stretch(edit stretches: List<Span>, next: Span) {
  if edit stretches.last() is some(last) and next.start <= last.end {
    last.end = next.end
  } else {
    stretches.push(next)
  }
}
