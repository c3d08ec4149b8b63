// Brings together the windows of symbols that look alike, by sorting them by their fingerprints.
import bitset { BitSet }
import parallel
import ./corpus { Corpus, Layer }
import ./lens { Lens, Words }
import ./shape

pub data Place { layer: u32, at: u32 }
pub data Window { fingerprint: Int, place: Place }

// An Int has room for 63 bits. The lowest has to stay, since it tells a name from a fixed symbol.
fn Window.new(hash: u64, layer: Size, at: Size) -> Window {
  place = Place { layer: u32(layer), at: u32(at) }
  Window { fingerprint: Int(hash & 0x7fff_ffff_ffff_ffff), place }
}

// Each of its `each_` methods calls `visit` with our windows and theirs, for each fingerprint that
// both sets have. Each side's windows are in the order of their places.
pub type Sets { pub readonly ours: read Corpus, pub readonly theirs: read Corpus, words: Words }

pub fn Sets.new(ours: Corpus, theirs: Corpus) -> Sets {
  Sets { ours, theirs, words: Words.of(ours, theirs) }
}

// The windows of this size.
pub fn Sets.each_shared(self, lens: Lens, size: Size, visit: fn([Window], [Window])) {
  each_in_both(
    sorted(@ours, (layer, number) => windows_of(layer, number, lens, @words, size)),
    sorted(@theirs, (layer, number) => windows_of(layer, number, lens, @words, size)),
    visit,
  )
}

// The windows that hold a ruled line, and have this length when that counts as one symbol.
pub fn Sets.each_ruled(self, lens: Lens, length: Size, visit: fn([Window], [Window])) {
  each_in_both(
    sorted(@ours, (layer, number) => ruled_windows_of(layer, number, lens, @words, length)),
    sorted(@theirs, (layer, number) => ruled_windows_of(layer, number, lens, @words, length)),
    visit,
  )
}

// A window for the whole text of each file that has `min_size` symbols.
pub fn Sets.each_whole_file(self, min_size: Size, visit: fn([Window], [Window])) {
  each_in_both(
    sorted(@ours, (layer, number) => whole_file(layer, number, min_size)),
    sorted(@theirs, (layer, number) => whole_file(layer, number, min_size)),
    visit,
  )
}

// The windows of the crowds. Here two are alike only if nothing but a keyword's case was changed.
pub fn Sets.each_unchanged(self, crowds: Crowds, visit: fn([Window], [Window])) {
  size = crowds.size
  for lens in [Lens.as_written, Lens.recased] {
    each_in_both(
      sorted(@ours, (layer, number) => by_identity(layer, number, lens, crowds.ours[number], size)),
      sorted(
        @theirs,
        (layer, number) => by_identity(layer, number, lens, crowds.theirs[number], size),
      ),
      visit,
    )
  }
}

// Where the crowded windows of one size begin, in each layer.
pub type Crowds { size: Size, ours: List<BitSet>, theirs: List<BitSet> }

pub fn Crowds.new(sets: Sets, size: Size) -> Crowds {
  Crowds {
    size,
    ours: List.filled(sets.ours.layers.size, BitSet.new()),
    theirs: List.filled(sets.theirs.layers.size, BitSet.new()),
  }
}

pub fn Crowds.add(edit self, here: [Window], there: [Window]) {
  for window in here { @ours[window.place.layer].add(window.place.at) }
  for window in there { @theirs[window.place.layer].add(window.place.at) }
}

fn each_in_both(all_ours: [Window], all_theirs: [Window], visit: fn([Window], [Window])) {
  var ours = all_ours, theirs = all_theirs
  while not ours.is_empty() and not theirs.is_empty() {
    fingerprint = min(ours[0].fingerprint, theirs[0].fingerprint)
    our_count = ours.find_where(window => window.fingerprint != fingerprint) else ours.size
    their_count = theirs.find_where(window => window.fingerprint != fingerprint) else theirs.size
    if our_count > 0 and their_count > 0 { visit(ours[..our_count], theirs[..their_count]) }
    (ours, theirs) = (ours[our_count..], theirs[their_count..])
  }
}

// `windows_in` is given each layer and its number.
fn sorted(side: Corpus, windows_in: concurrent fn(Layer, Size) -> List<Window>) -> List<Window> {
  by_layer = parallel.filled_by(side.layers.size, number => windows_in(side.layers[number], number))
  var windows = List<Window>()
  windows.reserve(by_layer.sum(found => found.size))
  for found in take by_layer { windows.append(found) }
  parallel.sort_by_int(edit windows, window => window.fingerprint)
  windows
}

fn windows_of(layer: Layer, number: Size, lens: Lens, words: Words, size: Size) -> List<Window> {
  symbols = lens.symbols_in(layer) else return []
  sieve = lens.sieve(symbols, words)
  var windows = List<Window>()
  for at, hash in lens.shape_of(symbols).fingerprints(size) {
    if sieve.admits(at, at + size) { windows.push(Window.new(hash, number, at)) }
  }

  windows
}

fn ruled_windows_of(
  layer: Layer,
  number: Size,
  lens: Lens,
  words: Words,
  length: Size,
) -> List<Window> {
  if layer.ruling.is_empty() { return [] }
  symbols = lens.symbols_in(layer) else return []
  (sieve, counted) = (lens.sieve(symbols, words), layer.ruling.counted(symbols.size))
  var windows = List<Window>()
  for first, hash in lens.shape_of(counted.map(at => symbols[at])).fingerprints(length) {
    (at, end) = (counted[first], counted.get(first + length) else symbols.size)
    if end - at == length or not sieve.admits(at, end) { continue }

    // Ruled lines match only if they're of one size, so that goes into the hash.
    windows.push(Window.new(hash *% u64(2 * (end - at) + 1), number, at))
  }

  windows
}

fn whole_file(layer: Layer, number: Size, min_size: Size) -> List<Window> {
  if layer.kind is not :verbatim or layer.symbols.size < min_size { return [] }
  [Window.new(shape.identity_hash(layer.symbols), number, 0)]
}

fn by_identity(layer: Layer, number: Size, lens: Lens, starts: BitSet, size: Size) -> List<Window> {
  symbols = lens.symbols_in(layer) else return []
  starts.iter().map(at => Window.new(shape.identity_hash(symbols[at..at + size]), number, at))
}
