// The passages that two sets of files share. Nothing else is ever drawn or counted, and each match
// is verified on its way in, so a mistake in the search can't become false evidence.
import parallel
import ./boilerplate
import ./chain { Chain }
import ./corpus { Corpus, Layer, Source }
import ./pool
import ./renaming { Symbol }
import ./search { Index, Run }
import ./span { Span }
import ./thresholds { Thresholds }
import ./verbatim

// `size` symbols, which begin at `ours` in our layer and at `theirs` in theirs.
pub data Match {
  ours: Size,
  theirs: Size,
  size: Size,
  is_renamed: Bool,
  boilerplate: List<Span>,  // counted from the start of the match
}

pub fn Match.is_boilerplate_at(self, step: Size) -> Bool {
  @boilerplate.get(@boilerplate.partition_point(part => part.end <= step)) is some(part)
    and part.has(step)
}

// A chain of one or more matches between two layers. `size` counts each of its symbols once.
pub data Passage { our_layer: Size, their_layer: Size, matches: List<Match>, size: Size }

pub spec fn Passage.runs(self) -> [Run] {
  @matches.map(found => Run { ours: found.ours, theirs: found.theirs, size: found.size })
}

pub type Kind = identical | renamed | edited

pub fn Passage.kind(self) -> Kind {
  [only] = @matches else return :edited
  if only.is_renamed { :renamed } else { :identical }
}

pub fn Passage.is_boilerplate(self) -> Bool { @weight() == 0 }

// Roughly how many of its symbols aren't boilerplate, since an overlap counts twice here.
fn Passage.weight(self) -> Int {
  min(@size, @matches.sum(found => found.size - found.boilerplate.sum(part => part.size())))
}

// The passage with the most that isn't boilerplate comes first.
pub type Comparison {
  pub readonly ours: Corpus,
  pub readonly theirs: Corpus,
  pub readonly passages: List<Passage>,
  pub readonly limits: Thresholds,
}
  claim every passage in @passages { is_true_passage(passage, @ours, @theirs, @limits) }
  claim corpus.are_numbered_alike(@ours, @theirs)
  claim corpus.are_numbered_alike(@ours, @ours) and corpus.are_numbered_alike(@theirs, @theirs)

spec fn is_true_passage(
  passage: Passage,
  ours: Corpus,
  theirs: Corpus,
  limits: Thresholds,
) -> Bool {
  chain.is_chain(passage.runs(), passage.size, limits)
    and passage.our_layer < ours.layers.size
    and passage.their_layer < theirs.layers.size
    and every found in passage.matches {
      is_true_match(found, ours.layers[passage.our_layer], theirs.layers[passage.their_layer])
    }
}

// The match lies inside both layers, its sides are the same under a one-to-one renaming, and it's
// called renamed exactly when they differ, if only in a keyword's case.
spec fn is_true_match(found: Match, here: Layer, there: Layer) -> Bool {
  ignores_case = corpus.ignore_case(here, there)
  (our_end, their_end) = (found.ours + found.size, found.theirs + found.size)
  our_end <= min(here.symbols.size, here.compared(ignores_case).size)
    and their_end <= min(there.symbols.size, there.compared(ignores_case).size)
    and renaming.is_renaming(
      here.compared(ignores_case)[found.ours..our_end],
      there.compared(ignores_case)[found.theirs..their_end],
    )
    and found.is_renamed
      == not are_same(here.symbols[found.ours..our_end], there.symbols[found.theirs..their_end])
}

spec fn are_same(ours: [Symbol], theirs: [Symbol]) -> Bool {
  ours.size == theirs.size and every at in 0..ours.size { ours[at] / 2 == theirs[at] / 2 }
}

// Whether it's a copy of comments alone. Unchanged text is one if neither side has code in it.
pub fn Comparison.is_comments(self, passage: Passage) -> Bool {
  (here, there) = (@ours.layers[passage.our_layer], @theirs.layers[passage.their_layer])
  if here.kind is not :verbatim { return here.kind is :comments }
  passage.matches.all(found => {
    our_code = @ours.layer(here.file, :code).within(found.ours, found.size)
    their_code = @theirs.layer(there.file, :code).within(found.theirs, found.size)
    our_code.size() + their_code.size() == 0
  })
}

// Each match has a renaming of its own. This says whether one would do for them all.
pub fn Comparison.has_one_renaming(self, passage: Passage) -> Bool {
  (here, there) = (@ours.layers[passage.our_layer], @theirs.layers[passage.their_layer])
  ignores_case = corpus.ignore_case(here, there)
  var ours = List<Symbol>(), theirs = List<Symbol>()
  for found in passage.matches {
    ours.extend(here.compared(ignores_case)[found.ours..found.ours + found.size])
    theirs.extend(there.compared(ignores_case)[found.theirs..found.theirs + found.size])
  }

  renaming.verify(ours, theirs)
}

pub fn Comparison.new(
  take our_sources: List<Source>,
  take their_sources: List<Source>,
  limits: Thresholds,
) -> Comparison {
  claim result.ours.is_made_of(old our_sources) and result.theirs.is_made_of(old their_sources)
  claim result.limits == limits

  (ours, theirs) = corpus.pair(our_sources, their_sources)
  finder = Finder { ours, theirs, index: Index.new(ours, theirs, limits), limits }
  by_file = parallel.filled_by(ours.files.size, file => finder.passages_of_file(file))

  var passages = List<Passage>()
  for found in take by_file { passages.append(found) }
  passages.sort_by(passage => (-passage.weight(), -passage.size))
  Comparison { ours, theirs, passages, limits }
}

// All that it takes to find the passages of one of our files.
data Finder { ours: read Corpus, theirs: read Corpus, index: Index, limits: Thresholds }

fn Finder.passages_of_file(self, file: Size) -> List<Passage> {
  claim every passage in result { is_true_passage(passage, @ours, @theirs, @limits) }

  apart =
    @passages_from(corpus.layer_of(file, :code)) + @passages_from(corpus.layer_of(file, :comments))
  verbatim_layer = corpus.layer_of(file, :verbatim)
  runs = @index.runs(verbatim_layer)
  choice = verbatim.choose(file, runs, apart, @index.common, @ours, @theirs, @limits)

  var passages = List<Passage>()
  for number, passage in take apart {
    if not choice.replaced.has(number) { passages.push(passage) }
  }

  for found in choice.runs {
    linked = Chain.of_one(found.run, @limits)
    passages.push(@passage_of(linked, verbatim_layer, found.their_layer, kept: found.inherited))
  }

  passages
}

fn Finder.passages_from(self, our_layer: Size) -> List<Passage> {
  claim every passage in result { is_true_passage(passage, @ours, @theirs, @limits) }

  ruling = @ours.layers[our_layer].ruling
  var runs = @index.runs(our_layer), passages = List<Passage>()
  runs.sort_by_int(found => found.their_layer)
  for group in runs.chunks_by(found => found.their_layer) {
    their_layer = group[0].their_layer
    for linked in take pool.chains(group.map(found => found.run), ruling, @limits) {
      passages.push(@passage_of(linked, our_layer, their_layer))
    }
  }

  passages
}

// `kept` is a part of our layer that mustn't be trimmed away.
fn Finder.passage_of(
  self,
  take linked: Chain,
  our_layer: Size,
  their_layer: Size,
  kept: Span? = none,
) -> Passage {
  proved require chain.is_chain(linked.runs, linked.size, @limits)

  claim is_true_passage(result, @ours, @theirs, @limits)

  here = @ours.layers[our_layer]
  there = @theirs.layers[their_layer]
  linked.trim(here, there, kept, @limits)
  matches = linked.runs.map(run => verified(run, here, there, @dimmed(run, our_layer, there)))
  Passage { our_layer, their_layer, matches, size: linked.size }
}

// The parts of a run that are boilerplate.
fn Finder.dimmed(self, run: Run, our_layer: Size, there: Layer) -> List<Span> {
  here = @ours.layers[our_layer]
  if here.kind is :verbatim {
    return boilerplate.verbatim_parts(run.ours, run.size, here.file, @index.common, @ours, @limits)
  }

  (our_side, their_side) = sides_of(run, here, there, corpus.ignore_case(here, there))
  boilerplate.parts(run.ours, our_side, their_side, @index.common[our_layer], @limits)
}

fn verified(run: Run, here: Layer, there: Layer, take dimmed: List<Span>) -> Match {
  claim is_true_match(result, here, there)
  claim result.ours == run.ours and result.theirs == run.theirs and result.size == run.size

  (our_side, their_side) = sides_of(run, here, there, corpus.ignore_case(here, there))
  if not renaming.verify(our_side, their_side) { panic("the search proposed a false match") }

  (our_text, their_text) = sides_of(run, here, there, false)
  Match {
    ours: run.ours,
    theirs: run.theirs,
    size: run.size,
    is_renamed: our_text.map(renaming.identity) != their_text.map(renaming.identity),
    boilerplate: dimmed,
  }
}

fn sides_of(run: Run, here: Layer, there: Layer, ignores_case: Bool) -> ([Symbol], [Symbol]) {
  (
    here.compared(ignores_case)[run.ours..run.ours + run.size],
    there.compared(ignores_case)[run.theirs..run.theirs + run.size],
  )
}
