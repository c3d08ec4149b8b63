import random
import ./drawn

test "the lines that are counted are those of the chosen passages' symbols" (seed: u64) {
  var rng = random.new(seed)
  all = drawn.patchwork(edit rng)
  var chosen = List<Passage>(), ours = Set<u32>(), theirs = Set<u32>()
  for passage in all.passages {
    if rng.chance(0.5) { continue }
    chosen.push(passage)
    for found in passage.matches {
      ours.extend(all.ours.layers[passage.our_layer].lines[found.ours..][..found.size])
      theirs.extend(all.theirs.layers[passage.their_layer].lines[found.theirs..][..found.size])
    }
  }

  expect lines_of(all, chosen, :ours).shared == ours.size
  expect lines_of(all, chosen, :theirs).shared == theirs.size
}
