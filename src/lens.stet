// The ways to look at a layer. Through each, some kind of copy looks just like its original.
import bitset { BitSet }
import ./corpus { Corpus, Layer }
import ./renaming { Symbol }
import ./shape { Shape }

// SQL's keywords keep their case against any other language, so a window of SQL is seen both
// `in_shape` and `in_any_case` if another language reserves all of its keywords. Far more windows
// share an outline than a shape, so `in_outline` sees only those whose shapes can't agree.
pub type Lens =
  | as_written   // any layer, letter for letter
  | recased      // SQL, letter for letter but for the case of its keywords
  | verbatim     // code and comments together, letter for letter
  | in_shape     // code or comments, under any names
  | in_any_case  // SQL, under any names and with its keywords in any case
  | in_outline   // code under any names, with a word that only one set reserves

// Returns none for a layer that it doesn't look at.
pub fn Lens.symbols_in(self, layer: Layer) -> [Symbol]? {
  is_seen = match self {
    :as_written => true
    :verbatim => layer.kind is :verbatim
    :in_shape => layer.kind is not :verbatim
    :in_outline => layer.kind is :code
    :recased | :in_any_case => return try layer.caseless
  }

  if is_seen { layer.symbols } else { none }
}

pub fn Lens.shape_of(self, symbols: [Symbol]) -> Shape {
  match self {
    :as_written | :recased | :verbatim => Shape.exact(symbols)
    :in_shape | :in_any_case => Shape.of(symbols)
    :in_outline => Shape.outline(symbols)
  }
}

// Which windows of these symbols it looks at.
pub fn Lens.sieve(self, symbols: [Symbol], words: Words) -> Sieve {
  match self {
    :as_written | :verbatim => :all
    :recased | :in_any_case => :holding(places_of(words.in_sql, symbols))
    :in_shape => :lacking(places_of(words.only_in_sql, symbols))
    :in_outline => :holding(places_of(words.disputed, symbols))
  }
}

// It admits every window, those that hold one of some places, or those that hold none.
pub type Sieve = all | holding(BitSet) | lacking(BitSet)

pub fn Sieve.admits(self, start: Size, end: Size) -> Bool {
  match self {
    :all => true
    :holding(places) => places.count_in(start, end) > 0
    :lacking(places) => places.is_empty() or places.count_in(start, end) == 0
  }
}

fn places_of(words: BitSet, symbols: [Symbol]) -> BitSet {
  var places = BitSet.new()
  if words.is_empty() { return places }
  for at, symbol in symbols {
    if words.has(symbol) { places.add(at) }
  }

  places
}

// The words of the two sets that decide which lenses see a window.
pub type Words {
  // The keywords that their SQL holds, in lower case.
  in_sql: BitSet,
  // The same as they're written, less those that are keywords in their other code too.
  only_in_sql: BitSet,
  // Both symbols of each word that's a keyword in one set and a name in the other.
  disputed: BitSet,
}

pub fn Words.of(ours: Corpus, theirs: Corpus) -> Words {
  var in_sql = BitSet.new(), only_in_sql = BitSet.new(), elsewhere = BitSet.new()
  for layers in [ours.layers[..], theirs.layers[..]] {
    for layer in layers {
      if layer.kind is not :code { continue }
      for at, symbol in layer.symbols {
        if not renaming.is_keyword(symbol) { continue }
        if layer.caseless is some(lowered) {
          in_sql.add(lowered[at])
          only_in_sql.add(symbol)
        } else {
          elsewhere.add(symbol)
        }
      }
    }
  }

  only_in_sql.remove_all(elsewhere)
  Words { in_sql, only_in_sql, disputed: disputed_words(ours, theirs) }
}

fn disputed_words(ours: Corpus, theirs: Corpus) -> BitSet {
  (here, there) = (symbols_in(ours), symbols_in(theirs))
  var words = BitSet.new()
  for symbol in here.iter() {
    spelling = renaming.spelling(Symbol(symbol))
    (name, keyword) =
      (renaming.symbol_for(spelling, :name), renaming.symbol_for(spelling, :keyword))
    if (symbol == name and there.has(keyword)) or (symbol == keyword and there.has(name)) {
      words.add(name)
      words.add(keyword)
    }
  }

  words
}

fn symbols_in(side: Corpus) -> BitSet {
  var found = BitSet.new()
  for layer in side.layers {
    for symbol in layer.symbols { found.add(symbol) }
  }

  found
}
