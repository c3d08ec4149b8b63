// Where matches lie on the plot, whose axes are in lines.
import ./comparison { Comparison, Match, Passage }
import ./span { Area, Point, Span }

// Calls `visit` with each pair of lines that hold a symbol of the match, in order, and whether that
// symbol is boilerplate. A pair comes again if that changes partway through it.
pub fn each_point(all: Comparison, passage: Passage, found: Match, visit: fn(Point, Bool)) {
  ours = all.ours.layers[passage.our_layer].lines[found.ours..found.ours + found.size]
  theirs = all.theirs.layers[passage.their_layer].lines[found.theirs..found.theirs + found.size]
  var was_boilerplate = false
  for step in 0..found.size {
    is_boilerplate = found.is_boilerplate_at(step)
    is_new = step == 0 or ours[step] != ours[step - 1] or theirs[step] != theirs[step - 1]
    if is_new or is_boilerplate != was_boilerplate {
      visit(Point { ours: ours[step], theirs: theirs[step] }, is_boilerplate)
    }

    was_boilerplate = is_boilerplate
  }
}

// The lines from a passage's first symbol to its last.
pub fn bounds(all: Comparison, passage: Passage) -> Area {
  (first, last) = (passage.matches[0], passage.matches[passage.matches.size - 1])
  ours = all.ours.layers[passage.our_layer].lines
  theirs = all.theirs.layers[passage.their_layer].lines
  Area {
    ours: Span { start: ours[first.ours], end: ours[last.ours + last.size - 1] + 1 },
    theirs: Span { start: theirs[first.theirs], end: theirs[last.theirs + last.size - 1] + 1 },
  }
}

pub fn whole_plot(all: Comparison) -> Area {
  Area {
    ours: Span { start: 0, end: all.ours.line_count },
    theirs: Span { start: 0, end: all.theirs.line_count },
  }
}
