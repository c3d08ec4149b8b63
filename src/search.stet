// Finds the runs of symbols that the two sets share. Windows that look alike become seeds, and
// each seed is grown as far as it matches.
import bitset { BitSet }
import parallel
import ./boilerplate { Common }
import ./corpus { Corpus }
import ./lexer { LayerKind }
import ./renaming { Symbol }
import ./shape { Likeness, Shape }
import ./thresholds { Thresholds }
import ./windows { Lens, Place, Window }

// A match between one of our layers and one of theirs, which has yet to be verified.
pub data Run { ours: Size, theirs: Size, size: Size }

pub data RunInLayer { their_layer: Size, run: Run }

// Our window at `at` is to be tried against every `step`th of `Index.partners[first..end]`.
data Seed { at: u32, size: u32, first: u32, end: u32, step: u32 }

// A layer's outline, and the one without its keywords' case if they can have any.
data Outlines { written: Shape, caseless: Shape? }

pub type Index {
  our_outlines: List<Outlines>,
  their_outlines: List<Outlines>,
  partners: List<Place>,
  min_passage: Size,
  // These have an item for each of our layers.
  seeds: List<List<Seed>>,
  unchanged_seeds: List<List<Seed>>,
  pub readonly common: List<Common>,
}

pub fn Index.new(ours: Corpus, theirs: Corpus, limits: Thresholds) -> Index {
  (sql_keywords, only_in_sql) = sql_words(ours, theirs)
  as_written = Lens { kinds: LayerKind.all, shape_of: Shape.exact }
  in_shape = Lens { kinds: [:code, :comments], shape_of: Shape.of, lacking: only_in_sql }
  verbatim = Lens { kinds: [:verbatim], shape_of: Shape.exact }

  // Far more windows share an outline than a shape, so it's used only where the shapes can't agree.
  in_outline = Lens {
    kinds: [:code],
    shape_of: Shape.outline,
    holding: disputed_words(ours, theirs),
  }

  // SQL's keywords keep their case against any other language, so a window is in both this and
  // `in_shape` if another language reserves all of its keywords.
  in_any_case = Lens {
    kinds: [:code],
    shape_of: Shape.of,
    holding: sql_keywords,
    ignores_case: true,
  }

  var common = List.filled(ours.layers.size, Common {})
  for lens in [as_written, Lens { ..in_any_case, shape_of: Shape.exact }] {
    windows.each_shared(ours, theirs, lens, limits.min_match, (here, there) => {
      if boilerplate.is_common(here, ours, there, theirs, limits) {
        for window in here { common[window.place.layer].as_written.add(window.place.at) }
      }
    })
  }

  boilerplate.share_between_layers(edit common, ours, limits)

  var seeds = List.filled(ours.layers.size, List<Seed>()), partners = List<Place>()
  var unchanged_seeds = copy seeds

  // A long window is a passage by itself, so each one that has a partner gets a seed.
  long = limits.min_passage
  var crowds = Crowds.new(ours, theirs)
  for lens in [in_shape, in_any_case, in_outline] {
    windows.each_shared(ours, theirs, lens, long, (here, there) => {
      add_seeds(edit seeds, edit partners, here, there, long, limits)
      if is_crowded(here, there, limits) { crowds.add(here, there) }
    })
  }

  // A partner from a crowd may have other names, or other keywords and so not match at all. So
  // those that were copied unchanged are paired among themselves as well.
  crowds.each_unchanged(ours, theirs, long, (here, there) => {
    add_seeds(edit unchanged_seeds, edit partners, here, there, long, limits)
  })

  windows.each_shared(ours, theirs, verbatim, long, (here, there) => {
    add_seeds(edit seeds, edit partners, here, there, long, limits)
  })

  // A window that holds a ruled line has to be stretched before it's a passage by itself.
  for lens in [in_shape, in_any_case, in_outline, verbatim] {
    windows.each_shared(ours, theirs, Lens { ..lens, by_length: true }, long, (here, there) => {
      size = ours.layers[here[0].place.layer].ruling.size_for(here[0].place.at, long)
      add_seeds(edit seeds, edit partners, here, there, size, limits)
    })
  }

  // Every part of a file may be in a crowd, and be paired with a near copy in place of its own.
  (our_files, their_files) = (windows.whole_files(ours, long), windows.whole_files(theirs, long))
  windows.each_in_both(our_files, their_files, (here, there) => {
    add_seeds(edit seeds, edit partners, here, there, long, limits)
  })

  // A short one is only of use in a chain, and a crowded one says nothing about which chain.
  short = limits.min_match
  crowds = Crowds.new(ours, theirs)
  for (lens, is_outline) in [(in_shape, false), (in_any_case, false), (in_outline, true)] {
    windows.each_shared(ours, theirs, lens, short, (here, there) => {
      if is_crowded(here, there, limits) {
        crowds.add(here, there)
      } else {
        add_seeds(edit seeds, edit partners, here, there, short, limits)
      }

      if not boilerplate.is_common(here, ours, there, theirs, limits) { return }
      for window in here {
        edit of_layer = common[window.place.layer]
        edit starts = if is_outline { of_layer.in_outline } else { of_layer.in_shape }
        starts.add(window.place.at)
      }
    })
  }

  // Its names may still tell it from the rest of its crowd.
  crowds.each_unchanged(ours, theirs, short, (here, there) => {
    if not is_crowded(here, there, limits) {
      add_seeds(edit unchanged_seeds, edit partners, here, there, short, limits)
    }
  })

  seeds.parallel_each((_, edit of_layer) => of_layer.sort_by_int(seed => seed.at))
  unchanged_seeds.parallel_each((_, edit of_layer) => of_layer.sort_by_int(seed => seed.at))
  Index {
    our_outlines: outlines(ours),
    their_outlines: outlines(theirs),
    partners,
    min_passage: limits.min_passage,
    seeds,
    unchanged_seeds,
    common,
  }
}

// Both symbols of each word that's a keyword in one set and a name in the other.
fn disputed_words(ours: Corpus, theirs: Corpus) -> BitSet {
  (here, there) = (symbols_in(ours), symbols_in(theirs))
  var words = BitSet.new()
  for symbol in here.iter() {
    spelling = renaming.spelling(Symbol(symbol))
    (name, keyword) =
      (renaming.symbol_for(spelling, :name), renaming.symbol_for(spelling, :keyword))
    if (symbol == name and there.has(keyword)) or (symbol == keyword and there.has(name)) {
      words.add(name)
      words.add(keyword)
    }
  }

  words
}

// Returns the keywords that the two sets' SQL holds, in lower case, and then as they're written,
// less those that are keywords in their other code too.
fn sql_words(ours: Corpus, theirs: Corpus) -> (BitSet, BitSet) {
  var caseless = BitSet.new(), written = BitSet.new(), elsewhere = BitSet.new()
  for layers in [ours.layers[..], theirs.layers[..]] {
    for layer in layers {
      if layer.kind is not :code { continue }
      for at, symbol in layer.symbols {
        if not renaming.is_keyword(symbol) { continue }
        if layer.caseless is some(lowered) {
          caseless.add(lowered[at])
          written.add(symbol)
        } else {
          elsewhere.add(symbol)
        }
      }
    }
  }

  written.remove_all(elsewhere)
  (caseless, written)
}

fn symbols_in(side: Corpus) -> BitSet {
  var found = BitSet.new()
  for layer in side.layers {
    for symbol in layer.symbols { found.add(symbol) }
  }

  found
}

fn outlines(side: Corpus) -> List<Outlines> {
  parallel.map(side.layers, layer => Outlines {
    written: Shape.outline(layer.symbols),
    caseless: layer.caseless.map(symbols => Shape.outline(symbols)),
  })
}

fn is_crowded(ours: [Window], theirs: [Window], limits: Thresholds) -> Bool {
  min(ours.size, theirs.size) > limits.max_copies
}

// Where the crowded windows of one size begin, in each layer.
type Crowds { ours: List<BitSet>, theirs: List<BitSet> }

fn Crowds.new(ours: Corpus, theirs: Corpus) -> Crowds {
  Crowds {
    ours: List.filled(ours.layers.size, BitSet.new()),
    theirs: List.filled(theirs.layers.size, BitSet.new()),
  }
}

fn Crowds.add(edit self, here: [Window], there: [Window]) {
  for window in here { @ours[window.place.layer].add(window.place.at) }
  for window in there { @theirs[window.place.layer].add(window.place.at) }
}

// Calls `visit` with our windows and theirs, for each text that both sides have unchanged, or with
// only its keywords' case changed.
fn Crowds.each_unchanged(
  self,
  ours: Corpus,
  theirs: Corpus,
  size: Size,
  visit: fn([Window], [Window]),
) {
  for ignores_case in [false, true] {
    windows.each_in_both(
      windows.by_identity(ours, @ours, size, ignores_case),
      windows.by_identity(theirs, @theirs, size, ignores_case),
      visit,
    )
  }
}

// Pairs each of our windows with each of theirs. In a crowd it pairs them off in order instead,
// going round the smaller side as often as it takes for every window to have a partner.
fn add_seeds(
  edit seeds: List<List<Seed>>,
  edit partners: List<Place>,
  ours: [Window],
  theirs: [Window],
  size: Size,
  limits: Thresholds,
) {
  first = partners.size
  for window in theirs { partners.push(window.place) }
  for number, window in ours {
    (skipped, step) = if is_crowded(ours, theirs, limits) {
      (number % theirs.size, ours.size)
    } else {
      (0, 1)
    }

    seeds[window.place.layer].push(Seed {
      at: window.place.at,
      size: u32(size),
      first: u32(first + skipped),
      end: u32(partners.size),
      step: u32(step),
    })
  }
}

// Returns the runs that one of our layers shares with any of theirs. Two on one diagonal overlap
// where each has a consistent renaming, but they have none together.
pub fn Index.runs(self, our_layer: Size) -> List<RunInLayer> {
  var runs = @grown(our_layer, @seeds[our_layer], :renamed)
  if @unchanged_seeds[our_layer].is_empty() { return runs }

  // In a crowd, nearly any text is a renaming of any other. If these seeds were grown across it,
  // each part of a long list of names would match the whole list.
  unchanged = @grown(our_layer, @unchanged_seeds[our_layer], :unchanged)
  runs.sort_by(found => (found.diagonal(), found.run.ours))
  added = unchanged.filter_map(found => @beyond(found, runs))
  runs + added
}

fn RunInLayer.diagonal(self) -> (Int, Int) { (@their_layer, @run.theirs - @run.ours) }

// Returns what an unchanged run adds to the others on its diagonal, which can only cover its ends.
// It overlaps them where that keeps it as long as a passage. `others` are sorted by diagonal.
fn Index.beyond(self, found: RunInLayer, others: [RunInLayer]) -> RunInLayer? {
  (run, diagonal) = (found.run, found.diagonal())
  first = others.partition_point(each => {
    (each.diagonal(), each.run.ours + each.run.size) <= (diagonal, run.ours)
  })

  var start = run.ours, end = run.ours + run.size
  for other in others[first..] {
    if other.diagonal() != diagonal { break }
    if other.run.ours > start {
      end = min(end, other.run.ours)
      break
    }

    start = other.run.ours + other.run.size
    if start >= end { return none }
  }

  size = max(end - start, min(run.size, @min_passage))
  skipped = min(start - run.ours, run.size - size)
  RunInLayer { ..found, run: Run { ours: run.ours + skipped, theirs: run.theirs + skipped, size } }
}

// Grows each seed as far as it matches.
fn Index.grown(self, our_layer: Size, seeds: [Seed], likeness: Likeness) -> List<RunInLayer> {
  var runs = List<RunInLayer>()

  // Where the last run on each diagonal of each of their layers ended, on our side.
  var ends = Map<(u32, Int), Size>()
  for seed in seeds {
    for partner in Int(seed.first)..Int(seed.end) by Int(seed.step) {
      place = @partners[partner]
      edit end = ends.get_or_insert((place.layer, Int(place.at) - seed.at), 0)
      if Int(seed.at) + seed.size <= end { continue }

      (ours, theirs) = compared(@our_outlines[our_layer], @their_outlines[place.layer])
      size = shape.match_ahead(ours, seed.at, theirs, place.at, likeness)
      if size < seed.size { continue }  // The fingerprints were equal by chance.

      limit = max(seed.at - end, 0)
      added = shape.match_behind(ours, seed.at, theirs, place.at, size, limit, likeness)
      run = Run { ours: seed.at - added, theirs: place.at - added, size: size + added }
      runs.push(RunInLayer { their_layer: place.layer, run })
      end = seed.at + size
    }
  }

  runs
}

fn compared(ours: Outlines, theirs: Outlines) -> (read Shape, read Shape) {
  if ours.caseless is some(here) and theirs.caseless is some(there) { return (here, there) }
  (ours.written, theirs.written)
}
