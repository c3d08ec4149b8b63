// Decides which parts of a match are too common to be evidence of anything.
import bitset { BitSet }
import ./span { Span }
import ./thresholds { Thresholds }

// Returns the parts of `matched` that are boilerplate, in order. `common` has the start of each
// window of `min_match` symbols that's found in many files.
pub fn parts(matched: Span, common: BitSet, limits: Thresholds) -> List<Span> {
  var stretches = List<Span>()
  for start in matched.start..=matched.end - limits.min_match {
    if not common.has(start) { continue }
    end = start + limits.min_match
    if edit stretches.last() is some(last) and start <= last.end {
      last.end = end
    } else {
      stretches.push(Span { start, end })
    }
  }

  // What stands next to boilerplate often agrees for a few symbols by chance.
  if matched.size() - stretches.sum(stretch => stretch.size()) < limits.min_match {
    return [matched]
  }

  // Any real copy has some everyday lines, such as the head of a loop, and they're a part of it.
  stretches.filter(stretch => stretch.size() >= limits.min_passage)
}
