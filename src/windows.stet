// Brings together the windows of symbols that look alike, by sorting them by their fingerprints.
import parallel
import ./corpus { Corpus }
import ./lexer { LayerKind }
import ./renaming { Symbol }
import ./shape { Shape }

pub data Place { layer: u32, at: u32 }
pub data Window { fingerprint: Int, place: Place }

// Which layers to look at, and what makes two of their windows alike.
pub data Lens { kinds: List<LayerKind>, shape_of: fn([Symbol]) -> Shape }

// Calls `visit` with our windows and theirs, for each fingerprint that both sides have. Each
// side's windows are in the order of their places.
pub fn each_shared(
  our_side: Corpus,
  their_side: Corpus,
  lens: Lens,
  size: Size,
  visit: fn([Window], [Window]),
) {
  (all_ours, all_theirs) = (sorted(our_side, lens, size), sorted(their_side, lens, size))
  var ours = all_ours[..], theirs = all_theirs[..]
  while not ours.is_empty() and not theirs.is_empty() {
    fingerprint = min(ours[0].fingerprint, theirs[0].fingerprint)
    our_count = ours.find_where(window => window.fingerprint != fingerprint) else ours.size
    their_count = theirs.find_where(window => window.fingerprint != fingerprint) else theirs.size
    if our_count > 0 and their_count > 0 { visit(ours[..our_count], theirs[..their_count]) }
    (ours, theirs) = (ours[our_count..], theirs[their_count..])
  }
}

fn sorted(side: Corpus, lens: Lens, size: Size) -> List<Window> {
  by_layer = parallel.map(side.layers, layer => {
    if lens.kinds.has(layer.kind) { lens.shape_of(layer.symbols).fingerprints(size) } else { [] }
  })

  var windows = List<Window>()
  windows.reserve(by_layer.sum(hashes => hashes.size))
  for layer, hashes in take by_layer {
    for at, hash in hashes {
      place = Place { layer: u32(layer), at: u32(at) }
      windows.push(Window { fingerprint: Int(hash >> 1), place })
    }
  }

  parallel.sort_by_int(edit windows, window => window.fingerprint)
  windows
}
