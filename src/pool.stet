// Chooses which of the runs between two layers make chains. A *path* is the numbers of some runs
// that follow one another. The longest paths are chosen, except that each copy gets its own.
import ./chain { Chain, can_follow, follows, gain, gain_in_length, gaps, is_chain }
import ./ruling { Ruling }
import ./search { Run }
import ./span { Side }
import ./thresholds { Thresholds }

// Returns the chains that are long enough to show. No run is in two of them, and the runs that are
// left make none. `ruling` is that of our layer.
pub fn chains(take runs: List<Run>, ruling: Ruling, limits: Thresholds) -> List<Chain> {
  require every run in runs { run.size >= limits.min_match }

  claim every linked in result { is_chain(linked.runs, linked.size, limits) }

  var found = List<Chain>()
  while runs.sum(run => run.size) >= limits.min_passage {
    invariant every run in runs { run.size >= limits.min_match }
    invariant every linked in found { is_chain(linked.runs, linked.size, limits) }

    runs.sort_by(run => (run.ours, run.theirs))
    var left = List<Run>()
    pool = Pool.new(runs, ruling, limits)
    for path in pool.paths() {
      linked = Chain.of(pool.runs_on(path))
      if linked.is_long_enough(ruling, limits) {
        found.push(linked)
      } else {
        left.extend(linked.runs)
      }
    }

    if left.size == runs.size { break }
    runs = left
  }

  found
}

// The numbers of runs, filed by a place on each side. Its cells are so large that all the runs that
// one can follow, or be followed by, are in a square of four.
type Filing { cell: Size, filed: Map<(Int, Int), List<Size>> }

fn Filing.of(runs: [Run], limits: Thresholds, offset: fn(Run) -> Size) -> Filing {
  cell = limits.max_gap + limits.min_passage
  var filed = Map<(Int, Int), List<Size>>()
  for at, run in runs {
    key = ((run.ours + offset(run)) / cell, (run.theirs + offset(run)) / cell)
    filed.get_or_insert(key, []).push(at)
  }

  Filing { cell, filed }
}

// The square whose first cell holds the place that's `offset` from a run's start.
fn Filing.square(self, run: Run, offset: Int) -> [(Int, Int); 4] {
  (column, row) = ((run.ours + offset).floor_div(@cell), (run.theirs + offset).floor_div(@cell))
  [(column, row), (column + 1, row), (column, row + 1), (column + 1, row + 1)]
}

type Pool { runs: [Run], ruling: read Ruling, limits: Thresholds, by_start: Filing, by_end: Filing }

// The runs are sorted, and `ruling` is that of our layer.
fn Pool.new(runs: [Run], ruling: Ruling, limits: Thresholds) -> Pool {
  by_start = Filing.of(runs, limits, _ => 0)
  Pool { runs, ruling, limits, by_start, by_end: Filing.of(runs, limits, run => run.size) }
}

spec fn Pool.is_path(self, path: [Size]) -> Bool {
  path.size > 0
    and (every at in path { at < @runs.size })
    and every step in 1..path.size { follows(@runs[path[step - 1]], @runs[path[step]], @limits) }
}

// Puts each run in one path.
fn Pool.paths(self) -> List<List<Size>> {
  claim every path in result { @is_path(path) }

  // Longer paths choose first, and a later one stops at a run that's been taken.
  links = @best_links()
  var ends = List.filled_by(@runs.size, at => at), is_taken = List.filled(@runs.size, false)
  ends.sort_by(at => (-links[at].length, -links[at].size))
  var found = List<List<Size>>()
  for end in ends {
    if is_taken[end] { continue }
    path = @path_to(end, links, is_taken)
    for at in path { is_taken[at] = true }
    found.append(@parted(path, edit is_taken))
  }

  found
}

// The best path that ends with some run. That's the longest, so that a ruled line can't draw a run
// away from a chain that would be shown.
data Link { length: Size, size: Size, previous: Size? }

spec fn Pool.are_links(self, links: [Link]) -> Bool {
  every at, link in links {
    if link.previous is some(earlier) {
      earlier < at < @runs.size and follows(@runs[earlier], @runs[at], @limits)
    }
  }
}

fn Pool.best_links(self) -> List<Link> {
  claim result.size == @runs.size and @are_links(result)

  var links = List<Link>()
  for at, run in @runs {
    var best = Link { length: @ruling.length(run.ours, run.size), size: run.size, previous: none }
    for key in @by_end.square(run, -@limits.max_gap) {
      candidates = @by_end.filed.get(key) else continue
      for earlier in candidates {
        if earlier >= at { break }
        if not can_follow(@runs[earlier], run, @limits) { continue }
        length = links[earlier].length + gain_in_length(@runs[earlier], run, @ruling)
        size = links[earlier].size + gain(@runs[earlier], run)
        if (length, size) > (best.length, best.size) {
          best = Link { length, size, previous: earlier }
        }
      }
    }

    links.push(best)
  }

  links
}

fn Pool.path_to(self, end: Size, links: [Link], is_taken: [Bool]) -> List<Size> {
  proved require end < links.size == @runs.size and @are_links(links)

  claim @is_path(result)

  var backward: List<Size> = [end], first = end
  while links[first].previous is some(previous) and not is_taken[previous] {
    invariant @is_path(backward.reversed()) and backward.last() == first

    backward.push(previous)
    first = previous
  }

  path = backward.reversed()
  taken = links[first].previous else return path

  // That run may be in the copy before this one, with this one's own start between them.
  for side in widest_first(@runs[taken], @runs[first]) {
    opening = @opening(Skip.between(@runs[taken], @runs[first], side), first, is_taken)
    if opening.size > 1 { return opening + path[1..] }
  }

  path
}

// Where copies stand in a row, the longest path may begin in one and end in another, since each has
// what was edited in the other. This returns a path for each, and takes the runs that it adds.
fn Pool.parted(self, path: [Size], edit is_taken: [Bool]) -> List<List<Size>> {
  proved require @is_path(path)

  claim every part in result { @is_path(part) }

  var parts = List<List<Size>>(), current: List<Size> = [path[0]], ahead = path[1..].reversed()

  // What `current` and `ahead` count for.
  var length = @length_of(current), rest = @length_added(path)
  while ahead.pop() is some(later) {
    invariant @is_path(current) and @is_path([current[current.size - 1]] + ahead.reversed())
    invariant every part in parts { @is_path(part) }

    earlier = current[current.size - 1]
    gained = @length_added([earlier, later])
    rest -= gained
    Parting { ending, opening, .. } = @parting(earlier, later, length, rest, is_taken) else {
      current.push(later)
      length += gained
      continue
    }

    // What's added to either part may lie in yet another copy.
    for at in ending + opening { is_taken[at] = true }
    if ending.size > 1 {
      parts.append(@parted(current + ending[1..], edit is_taken))
    } else {
      parts.push(current)
    }

    current = [opening[0]]
    ahead.append(opening[1..].reversed())
    length = @length_of(current)
    rest += @length_added(opening)
  }

  parts.push(current)
  parts
}

// A way to part a path between two runs. `ending` goes on from the one, and `opening` leads to the
// other. `head` and `tail` are then the lengths of the two parts, or 0 if that's too short to show.
data Parting { ending: List<Size>, opening: List<Size>, head: Size, tail: Size }

// Returns the best, if the runs are in two copies. `length` is the path's as far as `earlier`, and
// `rest` is what comes after `later`.
fn Pool.parting(
  self,
  earlier: Size,
  later: Size,
  length: Size,
  rest: Size,
  is_taken: [Bool],
) -> Parting? {
  claim if result is some(found) {
    @is_path(found.ending)
      and found.ending[0] == earlier
      and @is_path(found.opening)
      and found.opening.last() == later
  }

  joined = length + @length_added([earlier, later]) + rest
  var best: Parting? = none, most = 0
  for side in widest_first(@runs[earlier], @runs[later]) {
    skip = Skip.between(@runs[earlier], @runs[later], side)
    if not skip.has_in_order(skip.after, skip.before, @limits) { continue }

    // The first copy may end at any of these.
    onward = @ending(skip, earlier, is_taken)
    for at, last in onward {
      opening = @opening(Skip { ..skip, after: @runs[last] }, later, is_taken)
      var found = Parting {
        ending: onward[..at + 1],
        opening,
        head: length + @length_added(onward[..at + 1]),
        tail: @length_of(opening) + rest,
      }

      if found.head < @limits.min_passage { (found.ending, found.head) = ([earlier], 0) }
      if found.tail < @limits.min_passage { (found.opening, found.tail) = ([later], 0) }
      if found.head + found.tail > most and @is_of_two_copies(found, joined) {
        most = found.head + found.tail
        best = found
      }
    }
  }

  best
}

// Runs that match by chance are common in code that repeats itself, and mustn't break one copy up.
// `joined` is the length of the path that would be parted.
fn Pool.is_of_two_copies(self, found: Parting, joined: Size) -> Bool {
  // What's gained by parting is text that both parts are copies of.
  shared = found.head + found.tail - joined
  shorter = min(found.head, found.tail)
  if shorter > 0 and (2 * shared > shorter or shared >= @limits.min_passage) { return true }

  // Or the path skipped a copy's own runs. It gets them back, even at the cost of a scrap beside
  // it.
  later = found.opening.last_items(1)
  skipped = @length_added(found.ending) + @length_of(found.opening) - @length_of(later)
  2 * skipped >= @limits.min_match
}

// What a path skips on one side. `edit_size` is that of the step that skips it.
data Skip { after: Run, before: Run, side: Side, edit_size: Size }

fn Skip.between(after: Run, before: Run, side: Side) -> Skip {
  Skip { after, before, side, edit_size: edit_size(after, before) }
}

// Whether one run is over, on the skip's side, when the other begins, but for a ragged end.
fn Skip.has_in_order(self, earlier: Run, later: Run, limits: Thresholds) -> Bool {
  (ours, theirs) = gaps(earlier, later)
  (if @side is :ours { ours } else { theirs }) > -limits.min_match
}

// The copies are likelier to be on the side with the wider gap.
fn widest_first(earlier: Run, later: Run) -> [Side; 2] {
  (ours, theirs) = gaps(earlier, later)
  if ours >= theirs { [:ours, :theirs] } else { [:theirs, :ours] }
}

// How many symbols were added, removed or repeated between two runs.
fn edit_size(earlier: Run, later: Run) -> Size {
  (ours, theirs) = gaps(earlier, later)
  if max(ours, theirs) < 0 { (ours - theirs).abs() } else { ours.abs() + theirs.abs() }
}

// The path that goes on from `first` into what's skipped.
fn Pool.ending(self, skip: Skip, first: Size, is_taken: [Bool]) -> List<Size> {
  require first < @runs.size

  claim @is_path(result) and result[0] == first

  var path: List<Size> = [first]
  while @nearest(skip, @runs[path[path.size - 1]], :later, is_taken) is some(next) {
    path.push(next)
  }

  path
}

// The path that leads out of what's skipped to `last`.
fn Pool.opening(self, skip: Skip, last: Size, is_taken: [Bool]) -> List<Size> {
  require last < @runs.size

  claim @is_path(result) and result.last() == last

  var path: List<Size> = [last]
  while @nearest(skip, @runs[path[0]], :earlier, is_taken) is some(next) { path.insert(0, next) }
  path
}

type Direction = earlier | later

// Returns the free run in what's skipped that's the least edit away from `run`, if that's less than
// the skip's own.
fn Pool.nearest(self, skip: Skip, run: Run, direction: Direction, is_taken: [Bool]) -> Size? {
  claim if result is some(at) {
    at < @runs.size and match direction {
      :earlier => follows(@runs[at], run, @limits)
      :later => follows(run, @runs[at], @limits)
    }
  }

  filing = if direction is :earlier { @by_end } else { @by_start }
  offset = if direction is :earlier { -@limits.max_gap } else { run.size - @limits.min_passage }
  var found: Size? = none, least = skip.edit_size
  for key in filing.square(run, offset) {
    candidates = filing.filed.get(key) else continue
    for at in candidates {
      if is_taken[at] { continue }
      (earlier, later, is_skipped) = match direction {
        :earlier => (@runs[at], run, skip.has_in_order(skip.after, @runs[at], @limits))
        :later => (run, @runs[at], skip.has_in_order(@runs[at], skip.before, @limits))
      }

      if is_skipped and can_follow(earlier, later, @limits) and edit_size(earlier, later) < least {
        (found, least) = (at, edit_size(earlier, later))
      }
    }
  }

  found
}

fn Pool.runs_on(self, path: [Size]) -> List<Run> { path.map(at => @runs[at]) }

fn Pool.length_of(self, path: [Size]) -> Size { chain.length_of(@runs_on(path), @ruling) }

// What a path adds to the length of its first run.
fn Pool.length_added(self, path: [Size]) -> Size { @length_of(path) - @length_of(path[..1]) }
