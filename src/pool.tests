// The size of the longest path, before any is parted.
pub fn longest(runs: [Run], ruling: Ruling, limits: Thresholds) -> Size {
  sorted = runs.sorted_by(run => (run.ours, run.theirs))
  Pool.new(sorted, ruling, limits).best_links().map(link => link.size).max() else 0
}
