// Joins the runs between two layers into chains. An edit breaks a copy into several runs, which
// follow one another closely on both sides.
import ./search { Run }
import ./thresholds { Thresholds }

// `size` counts a symbol once, even where two runs overlap.
pub data Chain { runs: List<Run>, size: Size }

// The best chain that ends with some run.
data Link { size: Size, previous: Size? }

// Returns the chains that are long enough to show. No run is in two of them.
pub fn chains(take runs: List<Run>, limits: Thresholds) -> List<Chain> {
  if runs.sum(run => run.size) < limits.min_passage { return [] }

  runs.sort_by(run => (run.ours, run.theirs))
  links = best_links(runs, limits)

  // Larger chains choose first, and a later one stops at a run that's been taken.
  var ends = List.filled_by(runs.size, at => at), is_taken = List.filled(runs.size, false)
  ends.sort_by_int(at => -links[at].size)
  var found = List<Chain>()
  for end in ends {
    var backward = List<Run>(), next: Size? = end
    while next is some(at) and not is_taken[at] {
      is_taken[at] = true
      backward.push(runs[at])
      next = links[at].previous
    }

    size = chained_size(backward)
    if size >= limits.min_passage { found.push(Chain { runs: backward.reversed(), size }) }
  }

  found
}

fn chained_size(backward: [Run]) -> Size {
  var size = 0
  for at, run in backward {
    size += if backward.get(at + 1) is some(earlier) { gain(earlier, run) } else { run.size }
  }

  size
}

// How many symbols `later` adds to a chain that ends with `earlier`.
fn gain(earlier: Run, later: Run) -> Int {
  later.size + min(0, min(gaps(earlier, later).0, gaps(earlier, later).1))
}

// The symbols between two runs, on our side and on theirs. An overlap is negative.
fn gaps(earlier: Run, later: Run) -> (Int, Int) {
  (later.ours - earlier.ours - earlier.size, later.theirs - earlier.theirs - earlier.size)
}

fn can_follow(earlier: Run, later: Run, limits: Thresholds) -> Bool {
  (our_gap, their_gap) = gaps(earlier, later)
  earlier.ours < later.ours
    and earlier.theirs < later.theirs
    and gain(earlier, later) > 0
    and -limits.min_passage < our_gap <= limits.max_gap
    and -limits.min_passage < their_gap <= limits.max_gap
}

fn best_links(runs: [Run], limits: Thresholds) -> List<Link> {
  // Runs are filed on a grid by where they end. Its cells are so large that all those that a run
  // can follow are in a square of four.
  cell = limits.max_gap + limits.min_passage
  var grid = Map<(Int, Int), List<Size>>(), links = List<Link>()
  for at, run in runs {
    var best = Link { size: run.size, previous: none }
    column = (run.ours - limits.max_gap).floor_div(cell)
    row = (run.theirs - limits.max_gap).floor_div(cell)
    for key in [(column, row), (column + 1, row), (column, row + 1), (column + 1, row + 1)] {
      candidates = grid.get(key) else continue
      for earlier in candidates {
        size = links[earlier].size + gain(runs[earlier], run)
        if size > best.size and can_follow(runs[earlier], run, limits) {
          best = Link { size, previous: earlier }
        }
      }
    }

    links.push(best)
    grid.get_or_insert(((run.ours + run.size) / cell, (run.theirs + run.size) / cell), []).push(at)
  }

  links
}
