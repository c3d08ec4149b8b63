// What a chain is, and what it counts for. An edit breaks a copy into several runs, which follow
// one another closely on both sides.
import ./corpus { Layer }
import ./ruling { Ruling }
import ./search { Run }
import ./span { Span }
import ./thresholds { Thresholds }

// `size` counts a symbol once, even where two runs overlap.
pub data Chain { runs: List<Run>, size: Size }

// The runs are long enough, each follows the one before it, and they add up to `size`, which is
// enough to show.
pub spec fn is_chain(runs: [Run], size: Int, limits: Thresholds) -> Bool {
  runs.size > 0
    and (every run in runs { run.size >= limits.min_match })
    and (every at in 1..runs.size { follows(runs[at - 1], runs[at], limits) })
    and size == size_of(runs)
    and size >= limits.min_passage
}

// On each side, `later` both begins and ends after `earlier` does, and the gap is short enough.
pub spec fn follows(earlier: Run, later: Run, limits: Thresholds) -> Bool {
  earlier.ours < later.ours <= earlier.ours + earlier.size + limits.max_gap
    and earlier.theirs < later.theirs <= earlier.theirs + earlier.size + limits.max_gap
    and earlier.ours + earlier.size < later.ours + later.size
    and earlier.theirs + earlier.size < later.theirs + later.size
}

// Each run counts for the part that's past the end of the one before it, on both sides.
pub spec fn size_of(runs: [Run]) -> Int {
  last = runs.last() else return 0
  before = runs.get(runs.size - 2) else return last.size
  advance = min(last.ours - before.ours, last.theirs - before.theirs)
  size_of(runs[..runs.size - 1]) + min(last.size, advance + last.size - before.size)
}

pub proof fn lies_between_its_ends(runs: [Run], size: Int, limits: Thresholds) {
  require is_chain(runs, size, limits)

  claim every run in runs {
    is_no_later(runs[0], run) and is_no_later(run, runs[runs.size - 1])
  }
}

pub spec fn is_no_later(one: Run, other: Run) -> Bool {
  one.ours <= other.ours
    and one.ours + one.size <= other.ours + other.size
    and one.theirs <= other.theirs
    and one.theirs + one.size <= other.theirs + other.size
}

pub fn Chain.of_one(run: Run, limits: Thresholds) -> Chain {
  require run.size >= limits.min_passage

  claim is_chain(result.runs, result.size, limits)

  Chain.of([run])
}

pub fn Chain.of(take runs: List<Run>) -> Chain {
  claim result.runs == old runs and result.size == size_of(result.runs)

  var size = 0
  for at, run in runs {
    size += if at == 0 { run.size } else { gain(runs[at - 1], run) }
  }

  Chain { runs, size }
}

pub fn Chain.is_long_enough(self, ruling: Ruling, limits: Thresholds) -> Bool {
  claim if result { @size >= limits.min_passage }

  @size >= limits.min_passage and length_of(@runs, ruling) >= limits.min_passage
}

// What runs that follow one another count for toward a passage. `ruling` is that of our layer.
pub fn length_of(runs: [Run], ruling: Ruling) -> Size {
  var length = ruling.length(runs[0].ours, runs[0].size)
  for at in 1..runs.size { length += gain_in_length(runs[at - 1], runs[at], ruling) }
  length
}

// What stands beside a copy often agrees for a few symbols, such as the `int name(` that begins the
// next function. That would add a line to the count, and make an identical copy look renamed. So
// each end is cut back to a line break on either side, unless that leaves too little. A cut stops
// at `kept`, which is a part of our layer.
pub fn Chain.trim(edit self, ours: Layer, theirs: Layer, kept: Span?, limits: Thresholds) {
  claim if is_chain(old @runs, old @size, limits) { is_chain(@runs, @size, limits) }

  first = @runs[0]
  for cut in 0..limits.min_match {
    if is_line_break(ours.lines, first.ours + cut)
        or is_line_break(theirs.lines, first.theirs + cut)
        or kept?.start == first.ours + cut {
      @try_replacing(
        0,
        Run { ours: first.ours + cut, theirs: first.theirs + cut, size: first.size - cut },
        ours.ruling,
        limits,
      )
      break
    }
  }

  last = @runs[@runs.size - 1]
  for size in reverse last.size - limits.min_match + 1..=last.size {
    if is_line_break(ours.lines, last.ours + size)
        or is_line_break(theirs.lines, last.theirs + size)
        or kept?.end == last.ours + size {
      return @try_replacing(@runs.size - 1, Run { ..last, size }, ours.ruling, limits)
    }
  }
}

// The most that `trim` can cut from the start and the end of these symbols, whatever they match.
pub fn ragged_ends(lines: [u32], held: Span, limits: Thresholds) -> (Size, Size) {
  var head = 0, tail = 0
  while head < limits.min_match - 1 and not is_line_break(lines, held.start + head) { head += 1 }
  while tail < limits.min_match - 1 and not is_line_break(lines, held.end - tail) { tail += 1 }
  (head, tail)
}

// Whether there's one just before the symbol at `at`.
fn is_line_break(lines: [u32], at: Size) -> Bool {
  at == 0 or at == lines.size or lines[at - 1] != lines[at]
}

fn Chain.try_replacing(edit self, at: Size, run: Run, ruling: Ruling, limits: Thresholds) {
  claim if is_chain(old @runs, old @size, limits) { is_chain(@runs, @size, limits) }

  var runs = copy @runs
  runs[at] = run
  for later in 1..runs.size {
    if not can_follow(runs[later - 1], runs[later], limits) { return }
  }

  shorter = Chain.of(runs)
  if run.size >= limits.min_match and shorter.is_long_enough(ruling, limits) { self = shorter }
}

// How many symbols `later` adds to a chain that ends with `earlier`.
pub fn gain(earlier: Run, later: Run) -> Int {
  (our_gap, their_gap) = gaps(earlier, later)
  later.size + min(0, min(our_gap, their_gap))
}

pub fn gain_in_length(earlier: Run, later: Run, ruling: Ruling) -> Size {
  ruling.length(later.ours, later.size, skipped: later.size - gain(earlier, later))
}

// The symbols between two runs, on our side and on theirs. An overlap is negative.
pub fn gaps(earlier: Run, later: Run) -> (Int, Int) {
  (later.ours - earlier.ours - earlier.size, later.theirs - earlier.theirs - earlier.size)
}

pub fn can_follow(earlier: Run, later: Run, limits: Thresholds) -> Bool {
  (our_gap, their_gap) = gaps(earlier, later)
  earlier.ours < later.ours
    and earlier.theirs < later.theirs
    and gain(earlier, later) > 0
    and -limits.min_passage < our_gap <= limits.max_gap
    and -limits.min_passage < their_gap <= limits.max_gap
}
