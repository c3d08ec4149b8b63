// Chooses which of the runs between two layers make chains. A *path* is the numbers of some runs
// that follow one another. The longest paths are chosen, except that each copy gets its own.
import ./chain { Chain, can_follow, follows, gain, gain_in_length, gaps, is_chain }
import ./ruling { Ruling }
import ./search { Run }
import ./span { Side }
import ./thresholds { Thresholds }

// Returns the chains that are long enough to show. No run is in two of them, and the runs that are
// left make none. `ruling` is that of our layer.
pub fn chains(take runs: List<Run>, ruling: Ruling, limits: Thresholds) -> List<Chain> {
  require every run in runs { run.size >= limits.min_match }

  claim every linked in result { is_chain(linked.runs, linked.size, limits) }

  var found = List<Chain>()
  while runs.sum(run => run.size) >= limits.min_passage {
    invariant every run in runs { run.size >= limits.min_match }
    invariant every linked in found { is_chain(linked.runs, linked.size, limits) }

    runs.sort_by(run => (run.ours, run.theirs))
    var left = List<Run>()
    pool = Pool.new(runs, ruling, limits)
    for path in pool.paths() {
      linked = Chain.of(pool.runs_on(path))
      if linked.is_long_enough(ruling, limits) {
        found.push(linked)
      } else {
        left.extend(linked.runs)
      }
    }

    if left.size == runs.size { break }
    runs = left
  }

  found
}

// The numbers of runs, filed by a place on each side. Its cells are so large that all the runs that
// one can follow, or be followed by, are in a square of four.
type Filing { cell: Size, filed: Map<(Int, Int), List<Size>> }

fn Filing.of(runs: [Run], limits: Thresholds, offset: fn(Run) -> Size) -> Filing {
  cell = limits.max_gap + limits.min_passage
  var filed = Map<(Int, Int), List<Size>>()
  for at, run in runs {
    key = ((run.ours + offset(run)) / cell, (run.theirs + offset(run)) / cell)
    filed.get_or_insert(key, []).push(at)
  }

  Filing { cell, filed }
}

// The square whose first cell holds the place that's `offset` from a run's start.
fn Filing.square(self, run: Run, offset: Int) -> [(Int, Int); 4] {
  (column, row) = ((run.ours + offset).floor_div(@cell), (run.theirs + offset).floor_div(@cell))
  [(column, row), (column + 1, row), (column, row + 1), (column + 1, row + 1)]
}

type Pool { runs: [Run], ruling: read Ruling, limits: Thresholds, by_start: Filing, by_end: Filing }

// The runs are sorted, and `ruling` is that of our layer.
fn Pool.new(runs: [Run], ruling: Ruling, limits: Thresholds) -> Pool {
  by_start = Filing.of(runs, limits, _ => 0)
  Pool { runs, ruling, limits, by_start, by_end: Filing.of(runs, limits, run => run.size) }
}

spec fn Pool.is_path(self, path: [Size]) -> Bool {
  path.size > 0
    and (every at in path { at < @runs.size })
    and every step in 1..path.size { follows(@runs[path[step - 1]], @runs[path[step]], @limits) }
}

// Puts each run in one path.
fn Pool.paths(self) -> List<List<Size>> {
  claim every path in result { @is_path(path) }

  // Longer paths choose first, and a later one stops at a run that's been taken.
  links = @best_links()
  var ends = List.filled_by(@runs.size, at => at), is_taken = List.filled(@runs.size, false)
  ends.sort_by(at => (-links[at].length, -links[at].size))
  var found = List<List<Size>>()
  for end in ends {
    if is_taken[end] { continue }
    path = @path_to(end, links, is_taken)
    for at in path { is_taken[at] = true }
    found.append(@parted(path, edit is_taken))
  }

  found
}

// The best path that ends with some run. That's the longest, so that a ruled line can't draw a run
// away from a chain that would be shown.
data Link { length: Size, size: Size, previous: Size? }

spec fn Pool.are_links(self, links: [Link]) -> Bool {
  every at, link in links {
    if link.previous is some(earlier) {
      earlier < at < @runs.size and follows(@runs[earlier], @runs[at], @limits)
    }
  }
}

fn Pool.best_links(self) -> List<Link> {
  claim result.size == @runs.size and @are_links(result)

  var links = List<Link>()
  for at, run in @runs {
    var best = Link { length: @ruling.length(run.ours, run.size), size: run.size, previous: none }
    for key in @by_end.square(run, -@limits.max_gap) {
      candidates = @by_end.filed.get(key) else continue
      for earlier in candidates {
        if earlier >= at { break }
        if not can_follow(@runs[earlier], run, @limits) { continue }
        length = links[earlier].length + gain_in_length(@runs[earlier], run, @ruling)
        size = links[earlier].size + gain(@runs[earlier], run)
        if (length, size) > (best.length, best.size) {
          best = Link { length, size, previous: earlier }
        }
      }
    }

    links.push(best)
  }

  links
}

fn Pool.path_to(self, end: Size, links: [Link], is_taken: [Bool]) -> List<Size> {
  proved require end < links.size == @runs.size and @are_links(links)

  claim @is_path(result)

  var backward: List<Size> = [end], first = end
  while links[first].previous is some(previous) and not is_taken[previous] {
    invariant @is_path(backward.reversed()) and backward.last() == first

    backward.push(previous)
    first = previous
  }

  path = backward.reversed()
  taken = links[first].previous else return path

  // That run may be in the copy before this one, with this one's own start between them.
  for side in widest_first(@runs[taken], @runs[first]) {
    opening = @opening(Skip.between(@runs[taken], @runs[first], side), first, is_taken)
    if opening.size > 1 { return opening + path[1..] }
  }

  path
}

// Where copies stand in a row, the longest path may begin in one and end in another, since each has
// what was edited in the other. This returns a path for each, and takes the runs that it adds.
fn Pool.parted(self, path: [Size], edit is_taken: [Bool]) -> List<List<Size>> {
  proved require @is_path(path)

  claim every part in result { @is_path(part) }

  var parts = List<List<Size>>(), walk = @walk_along(path)
  while not walk.ahead.is_empty() {
    invariant @is_walk(walk)

    found = @best_parting(walk, is_taken) else {
      @step(edit walk)
      continue
    }

    ending: List<Size> = found.head?.path else [walk.earlier()]
    opening: List<Size> = found.tail?.path else [walk.later()]
    for at in ending + opening { is_taken[at] = true }

    // What's added to either part may lie in yet another copy, so it's walked too.
    head = walk.behind + ending[1..]
    if ending.size > 1 { parts.append(@parted(head, edit is_taken)) } else { parts.push(head) }

    @step(edit walk)
    @start_again(edit walk, opening)
  }

  parts.push(walk.behind)
  parts
}

// A place between two runs of a path. It keeps the length on each side of that place, since adding
// them up at every step would take time by the square of the path's size.
data Walk {
  behind: List<Size>,
  ahead: List<Size>,  // backward, so that the next run is its last
  length: Size,       // that of `behind`
  rest: Size,         // what `ahead` adds to it
}

spec fn Pool.is_walk(self, walk: Walk) -> Bool {
  @is_path(walk.behind) and @is_path([walk.behind[walk.behind.size - 1]] + walk.ahead.reversed())
}

fn Walk.earlier(self) -> Size { @behind[@behind.size - 1] }

fn Walk.later(self) -> Size { @ahead[@ahead.size - 1] }

fn Pool.walk_along(self, path: [Size]) -> Walk {
  var walk = Walk { behind: [], ahead: [], length: 0, rest: 0 }
  @start_again(edit walk, path)
  walk
}

fn Pool.step(self, edit walk: Walk) {
  gained = @gain_at(walk)
  walk.behind.push(walk.ahead.pop() else panic("there's a run ahead"))
  walk.length += gained
  walk.rest -= gained
}

// Drops what's behind, and goes back to the start of `opening`, which leads to what's ahead.
fn Pool.start_again(self, edit walk: Walk, opening: [Size]) {
  walk.behind = [opening[0]]
  walk.ahead.append(opening[1..].reversed())
  walk.length = @length_of(walk.behind)
  walk.rest += @length_added(opening)
}

// What the next run adds to the length.
fn Pool.gain_at(self, walk: Walk) -> Size {
  gain_in_length(@runs[walk.earlier()], @runs[walk.later()], @ruling)
}

// A way to part a path between two runs. A part is none if it would be too short to show.
data Parting { head: Part?, tail: Part? }

// `path` is the part's run beside the parting, with the skipped runs that it gets back. `regained`
// is what those add to the part's `length`.
data Part { path: List<Size>, length: Size, regained: Int }

fn Part.if_shown(take self, limits: Thresholds) -> Part? {
  if @length >= limits.min_passage { self } else { none }
}

fn Parting.length(self) -> Size { (@head?.length else 0) + (@tail?.length else 0) }

// Returns the one that shows the most, if the runs on either side of the walk are in two copies.
fn Pool.best_parting(self, walk: Walk, is_taken: [Bool]) -> Parting? {
  claim if result?.head is some(head) { @is_path(head.path) and head.path[0] == walk.earlier() }
  claim if result?.tail is some(tail) { @is_path(tail.path) and tail.path.last() == walk.later() }

  (earlier, later) = (walk.earlier(), walk.later())
  var best: Parting? = none
  for side in widest_first(@runs[earlier], @runs[later]) {
    skip = Skip.between(@runs[earlier], @runs[later], side)
    if not skip.has_in_order(skip.after, skip.before, @limits) { continue }

    // The first copy may end at any of these.
    onward = @ending(skip, earlier, is_taken)
    for at, last in onward {
      opening = @opening(Skip { ..skip, after: @runs[last] }, later, is_taken)
      found = Parting {
        head: @head_with(onward[..at + 1], walk).if_shown(@limits),
        tail: @tail_with(opening, walk).if_shown(@limits),
      }

      if found.length() > (best?.length() else 0) and found.is_of_two_copies(walk, @limits) {
        best = found
      }
    }
  }

  best
}

fn Pool.head_with(self, take ending: List<Size>, walk: Walk) -> Part {
  regained = @length_added(ending)
  Part { path: ending, length: walk.length + regained, regained }
}

fn Pool.tail_with(self, take opening: List<Size>, walk: Walk) -> Part {
  length = @length_of(opening)
  regained = length - @length_of(opening.last_items(1))
  Part { path: opening, length: length + walk.rest - @gain_at(walk), regained }
}

// Runs that match by chance are common in code that repeats itself, and mustn't break one copy up.
// So it takes one of two signs that there's a second copy.
fn Parting.is_of_two_copies(self, walk: Walk, limits: Thresholds) -> Bool {
  @has_parts_of_one_text(walk.length + walk.rest, limits) or @regains_own_runs(limits)
}

// A path counts text once, so what's gained by parting it is text that both parts are copies of.
// That's nearly all of the shorter part if they're two copies, and next to none if they're pieces
// of one, so the line is drawn at half. A passage's worth is a copy, however long the parts are.
fn Parting.has_parts_of_one_text(self, unparted_length: Size, limits: Thresholds) -> Bool {
  (some(head), some(tail)) = (@head, @tail) else return false
  shared = head.length + tail.length - unparted_length
  2 * shared > min(head.length, tail.length) or shared >= limits.min_passage
}

// A copy gets back the runs that the path skipped, even at the cost of a scrap beside it. A run of
// its own adds `min_match` symbols or more, less an overlap, while a chance one mostly repeats its
// neighbor and adds few. Here too the line is drawn halfway.
fn Parting.regains_own_runs(self, limits: Thresholds) -> Bool {
  2 * ((@head?.regained else 0) + (@tail?.regained else 0)) >= limits.min_match
}

// What a path skips on one side. `edit_size` is that of the step that skips it.
data Skip { after: Run, before: Run, side: Side, edit_size: Size }

fn Skip.between(after: Run, before: Run, side: Side) -> Skip {
  Skip { after, before, side, edit_size: edit_size(after, before) }
}

// Whether one run is over, on the skip's side, when the other begins, but for a ragged end.
fn Skip.has_in_order(self, earlier: Run, later: Run, limits: Thresholds) -> Bool {
  (ours, theirs) = gaps(earlier, later)
  (if @side is :ours { ours } else { theirs }) > -limits.min_match
}

// The copies are likelier to be on the side with the wider gap.
fn widest_first(earlier: Run, later: Run) -> [Side; 2] {
  (ours, theirs) = gaps(earlier, later)
  if ours >= theirs { [:ours, :theirs] } else { [:theirs, :ours] }
}

// How many symbols were added, removed or repeated between two runs.
fn edit_size(earlier: Run, later: Run) -> Size {
  (ours, theirs) = gaps(earlier, later)
  if max(ours, theirs) < 0 { (ours - theirs).abs() } else { ours.abs() + theirs.abs() }
}

// The path that goes on from `first` into what's skipped.
fn Pool.ending(self, skip: Skip, first: Size, is_taken: [Bool]) -> List<Size> {
  require first < @runs.size

  claim @is_path(result) and result[0] == first

  var path: List<Size> = [first]
  while @nearest(skip, @runs[path[path.size - 1]], :later, is_taken) is some(next) {
    path.push(next)
  }

  path
}

// The path that leads out of what's skipped to `last`.
fn Pool.opening(self, skip: Skip, last: Size, is_taken: [Bool]) -> List<Size> {
  require last < @runs.size

  claim @is_path(result) and result.last() == last

  var path: List<Size> = [last]
  while @nearest(skip, @runs[path[0]], :earlier, is_taken) is some(next) { path.insert(0, next) }
  path
}

type Direction = earlier | later

// Returns the free run in what's skipped that's the least edit away from `run`, if that's less than
// the skip's own.
fn Pool.nearest(self, skip: Skip, run: Run, direction: Direction, is_taken: [Bool]) -> Size? {
  claim if result is some(at) {
    at < @runs.size and match direction {
      :earlier => follows(@runs[at], run, @limits)
      :later => follows(run, @runs[at], @limits)
    }
  }

  filing = if direction is :earlier { @by_end } else { @by_start }
  offset = if direction is :earlier { -@limits.max_gap } else { run.size - @limits.min_passage }
  var found: Size? = none, least = skip.edit_size
  for key in filing.square(run, offset) {
    candidates = filing.filed.get(key) else continue
    for at in candidates {
      if is_taken[at] { continue }
      (earlier, later, is_skipped) = match direction {
        :earlier => (@runs[at], run, skip.has_in_order(skip.after, @runs[at], @limits))
        :later => (run, @runs[at], skip.has_in_order(@runs[at], skip.before, @limits))
      }

      if is_skipped and can_follow(earlier, later, @limits) and edit_size(earlier, later) < least {
        (found, least) = (at, edit_size(earlier, later))
      }
    }
  }

  found
}

fn Pool.runs_on(self, path: [Size]) -> List<Run> { path.map(at => @runs[at]) }

fn Pool.length_of(self, path: [Size]) -> Size { chain.length_of(@runs_on(path), @ruling) }

// What a path adds to the length of its first run.
fn Pool.length_added(self, path: [Size]) -> Size { @length_of(path) - @length_of(path[..1]) }
