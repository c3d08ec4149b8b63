// Brings together the windows of symbols that look alike, by sorting them by their fingerprints.
import bitset { BitSet }
import parallel
import ./corpus { Corpus, Layer }
import ./lexer { LayerKind }
import ./renaming { Symbol }
import ./shape { Shape }

pub data Place { layer: u32, at: u32 }
pub data Window { fingerprint: Int, place: Place }

// An Int has room for 63 bits. The lowest has to stay, since it tells a name from a fixed symbol.
fn Window.new(hash: u64, layer: Size, at: Size) -> Window {
  place = Place { layer: u32(layer), at: u32(at) }
  Window { fingerprint: Int(hash & 0x7fff_ffff_ffff_ffff), place }
}

// Which windows to look at, and what makes two of them alike.
pub data Lens {
  kinds: List<LayerKind>,
  shape_of: fn([Symbol]) -> Shape,
  holding: BitSet? = none,         // only those that hold one of these symbols
  lacking: BitSet = BitSet.new(),  // and none of these
  // Only those that hold a ruled line, and have the given size if that counts as one symbol.
  by_length: Bool = false,
  // Only code whose keywords can have any case, and without that case.
  ignores_case: Bool = false,
}

// Calls `visit` with our windows and theirs, for each fingerprint that both sides have. Each
// side's windows are in the order of their places.
pub fn each_shared(
  our_side: Corpus,
  their_side: Corpus,
  lens: Lens,
  size: Size,
  visit: fn([Window], [Window]),
) {
  each_in_both(sorted(our_side, lens, size), sorted(their_side, lens, size), visit)
}

// The same, for windows that are already sorted by their fingerprints.
pub fn each_in_both(all_ours: [Window], all_theirs: [Window], visit: fn([Window], [Window])) {
  var ours = all_ours, theirs = all_theirs
  while not ours.is_empty() and not theirs.is_empty() {
    fingerprint = min(ours[0].fingerprint, theirs[0].fingerprint)
    our_count = ours.find_where(window => window.fingerprint != fingerprint) else ours.size
    their_count = theirs.find_where(window => window.fingerprint != fingerprint) else theirs.size
    if our_count > 0 and their_count > 0 { visit(ours[..our_count], theirs[..their_count]) }
    (ours, theirs) = (ours[our_count..], theirs[their_count..])
  }
}

// Returns the windows that begin at `starts`, which has a set for each layer. They're sorted by a
// fingerprint that two of them share only if nothing in them was changed.
pub fn by_identity(side: Corpus, starts: [BitSet], size: Size, ignores_case: Bool) -> List<Window> {
  merged(parallel.filled_by(side.layers.size, layer => {
    symbols = seen_in(side.layers[layer], ignores_case) else return []
    starts[layer].iter()
      .map(at => Window.new(shape.identity_hash(symbols[at..at + size]), layer, at))
  }))
}

fn seen_in(layer: Layer, ignores_case: Bool) -> [Symbol]? {
  if ignores_case and layer.caseless is none { none } else { layer.compared(ignores_case) }
}

// Returns a window for the whole text of each file that has `min_size` symbols, sorted in that way.
pub fn whole_files(side: Corpus, min_size: Size) -> List<Window> {
  merged(parallel.filled_by(side.layers.size, layer => {
    symbols = side.layers[layer].symbols
    if side.layers[layer].kind is not :verbatim or symbols.size < min_size { return [] }
    [Window.new(shape.identity_hash(symbols), layer, 0)]
  }))
}

fn sorted(side: Corpus, lens: Lens, size: Size) -> List<Window> {
  merged(parallel.filled_by(side.layers.size, layer => windows_of(side, layer, lens, size)))
}

fn merged(take by_layer: List<List<Window>>) -> List<Window> {
  var windows = List<Window>()
  windows.reserve(by_layer.sum(found => found.size))
  for found in take by_layer { windows.append(found) }
  parallel.sort_by_int(edit windows, window => window.fingerprint)
  windows
}

fn windows_of(side: Corpus, layer: Size, lens: Lens, size: Size) -> List<Window> {
  var windows = List<Window>()
  ruling = side.layers[layer].ruling
  if not lens.kinds.has(side.layers[layer].kind) or (lens.by_length and ruling.is_empty()) {
    return windows
  }

  symbols = seen_in(side.layers[layer], lens.ignores_case) else return windows
  filter = Filter {
    wanted: lens.holding.map(words => places_of(words, symbols)),
    barred: places_of(lens.lacking, symbols),
  }

  if not lens.by_length {
    for at, hash in lens.shape_of(symbols).fingerprints(size) {
      if filter.admits(at, at + size) { windows.push(Window.new(hash, layer, at)) }
    }

    return windows
  }

  counted = ruling.counted(symbols.size)
  for first, hash in lens.shape_of(counted.map(at => symbols[at])).fingerprints(size) {
    (at, end) = (counted[first], counted.get(first + size) else symbols.size)
    if end - at == size or not filter.admits(at, end) { continue }

    // Ruled lines match only if they're of one size, so that goes into the hash.
    windows.push(Window.new(hash *% u64(2 * (end - at) + 1), layer, at))
  }

  windows
}

// Where a layer has the symbols that a lens asks for, and those that it rules out.
data Filter { wanted: BitSet?, barred: BitSet }

fn Filter.admits(self, start: Size, end: Size) -> Bool {
  if @wanted is some(places) and places.count_in(start, end) == 0 { return false }
  @barred.is_empty() or @barred.count_in(start, end) == 0
}

fn places_of(words: BitSet, symbols: [Symbol]) -> BitSet {
  var places = BitSet.new()
  if words.is_empty() { return places }
  for at, symbol in symbols {
    if words.has(symbol) { places.add(at) }
  }

  places
}
