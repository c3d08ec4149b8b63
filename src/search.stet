// Finds the runs of symbols that the two sets share. Windows that look alike become seeds, and
// each seed is grown as far as it matches.
import parallel
import ./boilerplate { Common }
import ./corpus { Corpus }
import ./seeds { Pairs, Seeds }
import ./shape { Likeness, Shape }
import ./thresholds { Thresholds }
import ./windows { Sets }

// A match between one of our layers and one of theirs, which has yet to be verified.
pub data Run { ours: Size, theirs: Size, size: Size }

pub data RunInLayer { their_layer: Size, run: Run }

// A layer's outline, and the one without its keywords' case if they can have any.
data Outlines { written: Shape, caseless: Shape? }

pub type Index {
  our_outlines: List<Outlines>,
  their_outlines: List<Outlines>,
  seeds: Seeds,
  min_passage: Size,
  // It has an item for each of our layers.
  pub readonly common: List<Common>,
}

pub fn Index.new(ours: Corpus, theirs: Corpus, limits: Thresholds) -> Index {
  sets = Sets.new(ours, theirs)
  var common = boilerplate.common_as_written(sets, limits)
  found = Seeds.find(sets, edit common, limits)
  Index {
    our_outlines: outlines(ours),
    their_outlines: outlines(theirs),
    seeds: found,
    min_passage: limits.min_passage,
    common,
  }
}

fn outlines(side: Corpus) -> List<Outlines> {
  parallel.map(side.layers, layer => Outlines {
    written: Shape.outline(layer.symbols),
    caseless: layer.caseless.map(symbols => Shape.outline(symbols)),
  })
}

// Returns the runs that one of our layers shares with any of theirs. Two on one diagonal overlap
// where each has a consistent renaming, but they have none together.
pub fn Index.runs(self, our_layer: Size) -> List<RunInLayer> {
  var runs = @grown(our_layer, @seeds.renamed, :renamed)
  if @seeds.unchanged.by_layer[our_layer].is_empty() { return runs }

  // In a crowd, nearly any text is a renaming of any other. If these seeds were grown across it,
  // each part of a long list of names would match the whole list.
  unchanged = @grown(our_layer, @seeds.unchanged, :unchanged)
  runs.sort_by(found => (found.diagonal(), found.run.ours))
  added = unchanged.filter_map(found => @beyond(found, runs))
  runs + added
}

fn RunInLayer.diagonal(self) -> (Int, Int) { (@their_layer, @run.theirs - @run.ours) }

// Returns what an unchanged run adds to the others on its diagonal, which can only cover its ends.
// It overlaps them where that keeps it as long as a passage. `others` are sorted by diagonal.
fn Index.beyond(self, found: RunInLayer, others: [RunInLayer]) -> RunInLayer? {
  (run, diagonal) = (found.run, found.diagonal())
  first = others.partition_point(each => {
    (each.diagonal(), each.run.ours + each.run.size) <= (diagonal, run.ours)
  })

  var start = run.ours, end = run.ours + run.size
  for other in others[first..] {
    if other.diagonal() != diagonal { break }
    if other.run.ours > start {
      end = min(end, other.run.ours)
      break
    }

    start = other.run.ours + other.run.size
    if start >= end { return none }
  }

  size = max(end - start, min(run.size, @min_passage))
  skipped = min(start - run.ours, run.size - size)
  RunInLayer { ..found, run: Run { ours: run.ours + skipped, theirs: run.theirs + skipped, size } }
}

// Grows each seed as far as it matches.
fn Index.grown(self, our_layer: Size, pairs: Pairs, likeness: Likeness) -> List<RunInLayer> {
  var runs = List<RunInLayer>()

  // Where the last run on each diagonal of each of their layers ended, on our side.
  var ends = Map<(u32, Int), Size>()
  for seed in pairs.by_layer[our_layer] {
    for partner in Int(seed.first)..Int(seed.end) by Int(seed.step) {
      place = pairs.partners[partner]
      edit end = ends.get_or_insert((place.layer, Int(place.at) - seed.at), 0)
      if Int(seed.at) + seed.size <= end { continue }

      (ours, theirs) = compared(@our_outlines[our_layer], @their_outlines[place.layer])
      size = shape.match_ahead(ours, seed.at, theirs, place.at, likeness)
      if size < seed.size { continue }  // The fingerprints were equal by chance.

      limit = max(seed.at - end, 0)
      added = shape.match_behind(ours, seed.at, theirs, place.at, size, limit, likeness)
      run = Run { ours: seed.at - added, theirs: place.at - added, size: size + added }
      runs.push(RunInLayer { their_layer: place.layer, run })
      end = seed.at + size
    }
  }

  runs
}

fn compared(ours: Outlines, theirs: Outlines) -> (read Shape, read Shape) {
  if ours.caseless is some(here) and theirs.caseless is some(there) { return (here, there) }
  (ours.written, theirs.written)
}
