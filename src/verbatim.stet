// Decides which runs between verbatim layers become passages. Every unchanged copy is such a run,
// and takes the place of its code and its comments, unless it's only a part of a longer copy.
import bitset { BitSet }
import ./boilerplate { Common }
import ./chain
import ./comparison { Passage }
import ./corpus { Corpus, Layer }
import ./lexer { LayerKind }
import ./renaming
import ./search { Run, RunInLayer }
import ./span { Span }
import ./thresholds { Thresholds }

// The runs to list, and the numbers of the passages that they take the place of.
pub data Choice { runs: List<Listed> = [], replaced: Set<Size> = Set() }

// `inherited` is the part of our layer that was shown by the passages that the run replaces.
pub data Listed { their_layer: Size, run: Run, inherited: Span? }

// One of our files, and one of theirs.
type Files {
  ours: read Corpus,
  our_file: Size,
  theirs: read Corpus,
  their_file: Size,
  // All the passages of our file, and the numbers of those that are between these two.
  passages: [Passage],
  between: [Size],
  common: [Common],
  limits: Thresholds,
}

fn Files.our(self, kind: LayerKind) -> read Layer { @ours.layer(@our_file, kind) }

fn Files.their(self, kind: LayerKind) -> read Layer { @theirs.layer(@their_file, kind) }

type Listing =
  // No passage reaches beyond the run. Or else the two files disagree on what's a name or a
  // comment, so they match only in scraps, or the scraps hide a copy.
  | as_one
  // The part of the run that both files read alike is left to its code and its comments.
  | apart(alike: Run)

// A run, and the steps along it that other passages show.
type Candidate {
  run: Run,
  listing: Listing = :as_one,
  shown: BitSet = BitSet.new(),
  hidden: BitSet = BitSet.new(),
  inherited: Span? = none,
}

// `runs` and `passages` are all those of one of our files.
pub fn choose(
  our_file: Size,
  runs: [RunInLayer],
  passages: [Passage],
  common: [Common],
  ours: Corpus,
  theirs: Corpus,
  limits: Thresholds,
) -> Choice {
  numbers: List<Size> = List.filled_by(passages.size, number => number)
  by_file = numbers.group_by(number => theirs.layers[passages[number].their_layer].file)
  ruling = ours.layer(our_file, :verbatim).ruling
  long = runs.filter(found => ruling.length(found.run.ours, found.run.size) >= limits.min_passage)
  var choice = Choice {}
  for their_layer, group in long.group_by(found => found.their_layer) {
    their_file = theirs.layers[their_layer].file
    between = by_file.get(their_file) else []
    files = Files { ours, our_file, theirs, their_file, passages, between, common, limits }
    trial = files.settled(files.candidates(group))

    choice.replaced.extend(trial.replaced)
    for candidate in trial.candidates {
      for run in candidate.parts_to_list(files) {
        choice.runs.push(Listed { their_layer, run, inherited: candidate.inherited })
      }
    }
  }

  choice
}

// Returns a candidate for each run, sorted by diagonal and then by start.
fn Files.candidates(self, runs: [RunInLayer]) -> List<Candidate> {
  var candidates = runs.map(found => Candidate { run: found.run })
  candidates.sort_by(each => (each.run.theirs - each.run.ours, each.run.ours))

  var outrun = Set<Size>()
  for number in @between {
    outrun.extend(reached_beyond(candidates, @pairs_of(@passages[number])))
  }

  for at in outrun {
    edit candidate = candidates[at]
    if not @is_a_whole_file(candidate.run) and @part_read_alike(candidate.run) is some(alike) {
      candidate.listing = :apart(alike)
    }
  }

  candidates
}

// What comes of listing each candidate in its way: the steps that passages show along each, and
// the numbers of the passages that are replaced.
data Trial { candidates: List<Candidate>, replaced: List<Size> }

// A run that hides a copy has to be listed as one, which changes what the passages do. So they're
// tried again until there's no such run.
fn Files.settled(self, take candidates: List<Candidate>) -> Trial {
  var trial = @tried(candidates)
  while trial.candidates.any(each => each.hides_copy(self)) {
    revised = trial.candidates.map(each => {
      Candidate {
        run: each.run,
        listing: if each.hides_copy(self) { :as_one } else { each.listing },
      }
    })

    trial = @tried(revised)
  }

  trial
}

fn Files.tried(self, take candidates: List<Candidate>) -> Trial {
  var replaced = List<Size>()
  for number in @between {
    pairs = @pairs_of(@passages[number])
    if try_replacing(edit candidates, pairs) {
      replaced.push(number)
    } else {
      mark_shown(edit candidates, pairs)
    }
  }

  for edit candidate in candidates { candidate.mark_crowded_out(self) }
  Trial { candidates, replaced }
}

// Whether the run is all of either file.
fn Files.is_a_whole_file(self, run: Run) -> Bool {
  run.size == min(@our(:verbatim).symbols.size, @their(:verbatim).symbols.size)
}

// That's all of the run, or all but its first line, which one side may have commented out.
fn Files.part_read_alike(self, run: Run) -> Run? {
  lines = @our(:verbatim).lines[run.ours..run.ours + run.size]
  for skipped in [0, lines.partition_point(line => line == lines[0])] {
    part = Run { ours: run.ours + skipped, theirs: run.theirs + skipped, size: run.size - skipped }
    if part.size >= @limits.min_passage
        and code_in(@our(:code), part.ours, part.size)
          == code_in(@their(:code), part.theirs, part.size) {
      return part
    }
  }

  none
}

// The symbols of a run that are in a file's layer of code, each with its step along the run.
fn code_in(code: Layer, start: Size, size: Size) -> List<(u32, Int)> {
  held = code.within(start, size)
  List.filled_by(held.size(), at => {
    (renaming.identity(code.symbols[held.start + at]), code.positions[held.start + at] - start)
  })
}

// A position in our verbatim layer, and one in theirs. They're hidden if they aren't common, but
// are dimmed with the boilerplate beside them.
data Pair { ours: Size, theirs: Size, is_hidden: Bool }

fn Files.pairs_of(self, passage: Passage) -> List<Pair> {
  here = @ours.layers[passage.our_layer].positions
  there = @theirs.layers[passage.their_layer].positions
  common = @common[passage.our_layer]
  passage.matches.flat_map(found => List.filled_by(found.size, step => {
    at = found.ours + step
    is_hidden = found.is_boilerplate_at(step) and not common.has_as_written(at, @limits)
    Pair { ours: here[at], theirs: there[found.theirs + step], is_hidden }
  }))
}

// Whether the run has both of these symbols, though perhaps not as copies of each other.
fn Candidate.spans(self, pair: Pair) -> Bool {
  0 <= pair.ours - @run.ours < @run.size and 0 <= pair.theirs - @run.theirs < @run.size
}

// Returns the one that matches these two symbols. They're sorted by diagonal, and then by start.
fn holder(candidates: [Candidate], pair: Pair) -> Size? {
  diagonal = pair.theirs - pair.ours
  at = candidates.partition_point(each => {
    (each.run.theirs - each.run.ours, each.run.ours + each.run.size) <= (diagonal, pair.ours)
  })

  found = try candidates.get(at)
  if found.run.theirs - found.run.ours == diagonal and found.spans(pair) { at } else { none }
}

// Returns the runs that a passage follows, unless it lies inside one of them.
fn reached_beyond(candidates: [Candidate], pairs: [Pair]) -> List<Size> {
  var followed = pairs.filter_map(pair => holder(candidates, pair))
  followed.dedup()
  (first, last) = (pairs[0], pairs[pairs.size - 1])
  is_inside = followed.any(at => candidates[at].spans(first) and candidates[at].spans(last))
  if is_inside { [] } else { followed }
}

// A passage is only a scrap if it lies inside the runs that it follows, and they're listed as one.
fn try_replacing(edit candidates: [Candidate], pairs: [Pair]) -> Bool {
  var followed = Map<Size, Span>(), strays = List<Pair>()
  for pair in pairs {
    match holder(candidates, pair) {
      some(at) if candidates[at].listing is :as_one => {
        step = Span { start: pair.ours, end: pair.ours + 1 }
        followed[at] = step.joined(followed.get(at))
      }
      else => strays.push(pair)
    }
  }

  if not strays.all(pair => followed.any((at, _) => candidates[at].spans(pair))) { return false }
  for at, part in followed {
    candidates[at].inherited = part.joined(candidates[at].inherited)
  }

  true
}

fn mark_shown(edit candidates: [Candidate], pairs: [Pair]) {
  for pair in pairs {
    edit candidate = candidates[holder(candidates, pair) else continue]
    step = pair.ours - candidate.run.ours
    if pair.is_hidden { candidate.hidden.add(step) } else { candidate.shown.add(step) }
  }
}

// Code or comments that are read alike and are long enough are always found. If no passage between
// these two files shows them, they're in a crowd, and are shown against other copies, apart from
// the ends that may have been trimmed there.
fn Candidate.mark_crowded_out(edit self, files: Files) {
  :apart(alike) = @listing else return
  limits = files.limits
  for kind in [LayerKind.code, LayerKind.comments] {
    here = files.our(kind)
    there = files.their(kind)
    held = here.within(alike.ours, alike.size)
    steps = here.positions[held.start..held.end].map(position => position - @run.ours)
    is_long = here.ruling.length(held.start, held.size()) >= limits.min_passage
    if not is_long or steps.any(step => @shown.has(step)) { continue }

    (our_head, our_tail) = chain.ragged_ends(here.lines, held, limits)
    (their_head, their_tail) =
      chain.ragged_ends(there.lines, there.within(alike.theirs, alike.size), limits)
    for at in max(our_head, their_head)..steps.size - max(our_tail, their_tail) {
      @shown.add(steps[at])
    }
  }
}

// A run that's to be listed as one has to add enough. Any other is left to its code and its
// comments, apart from each long stretch in which neither is shown.
fn Candidate.parts_to_list(self, files: Files) -> List<Run> {
  match @listing {
    :as_one => if @adds_enough(files) { [@run] } else { [] }
    :apart(_) => @long_unshown(files).map(part => {
      Run { ours: @run.ours + part.start, theirs: @run.theirs + part.start, size: part.size() }
    })
  }
}

fn Candidate.adds_enough(self, files: Files) -> Bool {
  @inherited is not none
    or files.is_a_whole_file(@run)
    or @unshown().sum(part => @length_of(part, files)) >= files.limits.min_passage
}

// Such a stretch can't be listed by itself, or its hidden symbols would be listed twice.
fn Candidate.hides_copy(self, files: Files) -> Bool {
  @listing is :apart(_)
    and @long_unshown(files).any(part => @hidden.count_in(part.start, part.end) > 0)
}

fn Candidate.long_unshown(self, files: Files) -> List<Span> {
  @unshown().filter(part => @length_of(part, files) >= files.limits.min_passage)
}

fn Candidate.length_of(self, steps: Span, files: Files) -> Size {
  files.our(:verbatim).ruling.length(@run.ours + steps.start, steps.size())
}

// The stretches of steps that aren't shown.
fn Candidate.unshown(self) -> List<Span> {
  var parts = List<Span>(), start = 0
  while start < @run.size {
    end = @shown.first_from(start) else @run.size
    if end > start { parts.push(Span { start, end }) }
    start = end + 1
  }

  parts
}
