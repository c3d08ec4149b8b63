const limits = Thresholds { min_match: 3, min_passage: 10, max_gap: 5 }
const unruled = Ruling.of([], _ => false)

fn sizes(runs: [(Size, Size, Size)]) -> List<Size> {
  found = chains(runs.map(((ours, theirs, size)) => Run { ours, theirs, size }), unruled, limits)
  found.map(linked => linked.size)
}

test "runs that are too short alone are shown as a chain" {
  expect sizes([(0, 0, 9)]).is_empty()
  expect sizes([(0, 0, 10)]) == [10]
  expect sizes([(20, 13, 4), (0, 0, 4), (9, 4, 6)]) == [14]
}

test "a chain stops at a gap that's too long on either side" {
  expect sizes([(0, 0, 11), (16, 16, 10)]) == [21]
  expect sizes([(0, 0, 11), each((17, 16, 10), (16, 17, 10))]) == [11, 10]
}

test "parts that have traded places aren't chained" {
  expect sizes([(0, 12, 11), (12, 0, 10)]) == [11, 10]
}

test "an overlap counts once" {
  expect sizes([(0, 0, 8), (5, 9, 8)]) == [13]
  expect sizes([(0, 0, 8), (1, 1, 8)]).is_empty()
}

test "of two runs that could come next, the one that leads further does" {
  expect sizes([(0, 0, 10), (10, 15, 12), (12, 10, 4), (20, 14, 9)]) == [23, 12]
}

test "a chain that would span two copies is parted, though each part is shorter" {
  expect sizes([(0, 0, 8), (9, 9, 3), (12, 0, 4), (17, 5, 7)]) == [11, 11]
}

test "a copy keeps its own start, though a scrap before it is a little longer" {
  expect sizes([(0, 0, 4), (4, 0, 3), (8, 4, 7)]) == [10]
}

type Coordinate = u8 where it < 60
type Length = u8 where 3 <= it < 15

// Tries every run after `last`, with no filing.
fn most_after(last: Run, runs: [Run]) -> Int {
  followers = runs.filter(run => can_follow(last, run, limits))
  followers.map(run => gain(last, run) + most_after(run, runs)).max() else 0
}

fn best_size(runs: [Run]) -> Int {
  runs.map(run => run.size + most_after(run, runs)).max() else 0
}

// The size of the longest path, before any is parted.
fn longest(runs: [Run]) -> Size {
  sorted = runs.sorted_by(run => (run.ours, run.theirs))
  Pool.new(sorted, unruled, limits).best_links().map(link => link.size).max() else 0
}

test "the best chain is found before it's parted, and no long run or chain is lost" (
  drawn: List<(Coordinate, Coordinate, Length)>,
) {
  runs =
    Set.of(drawn.first_items(12).map(((ours, theirs, size)) => Run { ours, theirs, size })).keys()
  found = chains(runs, unruled, limits)
  best = best_size(runs)
  expect longest(runs) == best
  expect found.is_empty() == (best < limits.min_passage)
  expect best_size(runs.filter(run => not found.any(linked => linked.runs.has(run))))
    < limits.min_passage
  for run in runs {
    uses = found.sum(linked => linked.runs.count(each => each == run))
    expect if run.size >= limits.min_passage { uses == 1 } else { uses <= 1 }
  }
}
