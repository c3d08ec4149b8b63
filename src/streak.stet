// Where matches lie on the plot, whose axes are in lines.
import ./comparison { Comparison, Match, Passage }
import ./corpus { Corpus }
import ./span { Area, Point, Span }
import ./chain

// The lines of a pair of matched symbols, and whether that pair is boilerplate.
pub data Hit { point: Point, is_boilerplate: Bool }

pub spec fn hit_at(all: Comparison, passage: Passage, found: Match, step: Size) -> Hit {
  ours = line_of(all.ours, passage.our_layer, found.ours + step)
  theirs = line_of(all.theirs, passage.their_layer, found.theirs + step)
  Hit { point: Point { ours, theirs }, is_boilerplate: found.is_boilerplate_at(step) }
}

spec fn line_of(side: Corpus, layer: Int, at: Int) -> u32 {
  held = side.layers.get(layer) else return 0
  held.lines.get(at) else 0
}

// Returns the hits of a match in order, apart from each that's the same as the one before it.
pub fn hits(all: Comparison, passage: Passage, found: Match) -> List<Hit> {
  claim every step in 0..found.size { result.has(hit_at(all, passage, found, step)) }
  claim every hit in result {
    any step in 0..found.size { hit == hit_at(all, passage, found, step) }
  }

  ours = all.ours.layers[passage.our_layer].lines[found.ours..found.ours + found.size]
  theirs = all.theirs.layers[passage.their_layer].lines[found.theirs..found.theirs + found.size]
  var kept = List<Hit>()
  kept.reserve(found.size)
  for step in 0..found.size {
    invariant every done in 0..step { kept.has(hit_at(all, passage, found, done)) }

    point = Point { ours: ours[step], theirs: theirs[step] }
    hit = Hit { point, is_boilerplate: found.is_boilerplate_at(step) }
    if kept.last() != hit { kept.push(hit) }
  }

  kept
}

// The lines from a passage's first symbol to its last.
pub fn bounds(all: Comparison, passage: Passage) -> Area {
  claim if all.passages.has(passage) {
    every found in passage.matches {
      every step in 0..found.size { result.has(hit_at(all, passage, found, step).point) }
    }
  } by {
    chain.lies_between_its_ends(passage.runs(), passage.size, all.limits)
  }

  (first, last) = (passage.matches[0], passage.matches[passage.matches.size - 1])
  ours = all.ours.layers[passage.our_layer].lines
  theirs = all.theirs.layers[passage.their_layer].lines
  Area {
    ours: Span { start: ours[first.ours], end: ours[last.ours + last.size - 1] + 1 },
    theirs: Span { start: theirs[first.theirs], end: theirs[last.theirs + last.size - 1] + 1 },
  }
}

pub fn whole_plot(all: Comparison) -> Area {
  Area {
    ours: Span { start: 0, end: all.ours.line_count },
    theirs: Span { start: 0, end: all.theirs.line_count },
  }
}
