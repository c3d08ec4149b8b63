// Finds the runs of symbols that the two sets share. Windows of symbols are sorted by their
// fingerprints, those that fall together become seeds, and each seed is grown as far as it matches.
import bitset { BitSet }
import parallel
import ./corpus { Corpus }
import ./shape { Shape }
import ./thresholds { Thresholds }

// A match between one of our layers and one of theirs, which has yet to be verified.
pub data Run { ours: Size, theirs: Size, size: Size }

pub data RunInLayer { their_layer: Size, run: Run }

data Place { layer: u32, at: u32 }
data Window { fingerprint: Int, place: Place }

// Our window at `at` is to be tried against every `step`th of `Index.partners[first..end]`.
data Seed { at: u32, size: u32, first: u32, end: u32, step: u32 }

pub type Index {
  our_shapes: List<Shape>,
  their_shapes: List<Shape>,
  partners: List<Place> = [],
  // These two have an item for each of our layers.
  seeds: List<List<Seed>>,
  // Where each window of `min_match` symbols begins, if it's in many files.
  pub readonly common: List<BitSet>,
}

pub fn Index.new(ours: Corpus, theirs: Corpus, limits: Thresholds) -> Index {
  var index = Index {
    our_shapes: parallel.map(ours.layers, layer => Shape.of(layer.symbols)),
    their_shapes: parallel.map(theirs.layers, layer => Shape.of(layer.symbols)),
    seeds: List.filled(ours.layers.size, List<Seed>()),
    common: List.filled(ours.layers.size, BitSet.new()),
  }

  // A long window is a passage by itself, so each one that has a partner gets a seed.
  each_shared(index.windows(limits.min_passage), (our_windows, their_windows) => {
    is_crowded = min(our_windows.size, their_windows.size) > limits.max_copies
    index.add_seeds(our_windows, their_windows, limits.min_passage, is_crowded)
  })

  // A short one is only of use in a chain, and a crowded one says nothing about which chain.
  each_shared(index.windows(limits.min_match), (our_windows, their_windows) => {
    if min(our_windows.size, their_windows.size) <= limits.max_copies {
      index.add_seeds(our_windows, their_windows, limits.min_match, false)
    }

    files = file_count(our_windows, ours) + file_count(their_windows, theirs)
    if files >= limits.boilerplate_files {
      for window in our_windows { index.common[window.place.layer].add(window.place.at) }
    }
  })

  index.seeds.parallel_each((_, edit seeds) => seeds.sort_by_int(seed => seed.at))
  index
}

fn Index.windows(self, size: Size) -> (List<Window>, List<Window>) {
  (sorted_windows(@our_shapes, size), sorted_windows(@their_shapes, size))
}

// The sort is stable, so windows with one fingerprint stay in the order of their places.
fn sorted_windows(shapes: [Shape], size: Size) -> List<Window> {
  var windows = List<Window>()
  for layer, each_shape in shapes {
    for at, hash in each_shape.fingerprints(size) {
      place = Place { layer: u32(layer), at: u32(at) }
      windows.push(Window { fingerprint: Int(hash >> 1), place })
    }
  }

  parallel.sort_by_int(edit windows, window => window.fingerprint)
  windows
}

// Calls `visit` with our windows and theirs, for each fingerprint that both sides have.
fn each_shared(windows: (List<Window>, List<Window>), visit: fn([Window], [Window])) {
  var ours = windows.0[..], theirs = windows.1[..]
  while not ours.is_empty() and not theirs.is_empty() {
    fingerprint = min(ours[0].fingerprint, theirs[0].fingerprint)
    our_count = ours.find_where(window => window.fingerprint != fingerprint) else ours.size
    their_count = theirs.find_where(window => window.fingerprint != fingerprint) else theirs.size
    if our_count > 0 and their_count > 0 { visit(ours[..our_count], theirs[..their_count]) }
    (ours, theirs) = (ours[our_count..], theirs[their_count..])
  }
}

fn file_count(windows: [Window], side: Corpus) -> Size {
  var count = 0, last_file = -1
  for window in windows {
    file = side.layers[window.place.layer].file
    count += Int(file != last_file)
    last_file = file
  }

  count
}

// Pairs each of our windows with each of theirs. In a crowd it pairs them off in order instead,
// going round the smaller side as often as it takes for every window to have a partner.
fn Index.add_seeds(edit self, ours: [Window], theirs: [Window], size: Size, is_crowded: Bool) {
  first = @partners.size
  for window in theirs { @partners.push(window.place) }
  for number, window in ours {
    (skipped, step) = if is_crowded { (number % theirs.size, ours.size) } else { (0, 1) }
    @seeds[window.place.layer].push(Seed {
      at: window.place.at,
      size: u32(size),
      first: u32(first + skipped),
      end: u32(@partners.size),
      step: u32(step),
    })
  }
}

// Returns the runs that one of our layers shares with any of theirs. Two on one diagonal overlap
// where each has a consistent renaming, but they have none together.
pub fn Index.runs(self, our_layer: Size) -> List<RunInLayer> {
  ours = @our_shapes[our_layer]
  var runs = List<RunInLayer>()

  // Where the last run on each diagonal of each of their layers ended, on our side.
  var ends = Map<(u32, Int), Size>()
  for seed in @seeds[our_layer] {
    for partner in Int(seed.first)..Int(seed.end) by Int(seed.step) {
      place = @partners[partner]
      edit end = ends.get_or_insert((place.layer, Int(place.at) - seed.at), 0)
      if Int(seed.at) + seed.size <= end { continue }

      theirs = @their_shapes[place.layer]
      size = shape.match_ahead(ours, seed.at, theirs, place.at)
      if size < seed.size { continue }  // The fingerprints were equal by chance.

      added = shape.match_behind(ours, seed.at, theirs, place.at, size, max(seed.at - end, 0))
      run = Run { ours: seed.at - added, theirs: place.at - added, size: size + added }
      runs.push(RunInLayer { their_layer: place.layer, run })
      end = seed.at + size
    }
  }

  runs
}
