// With three names and two fixed symbols, generated runs often match.
type Few = u8 where it < 5

fn symbols_of(choices: [Few]) -> List<Symbol> {
  choices.map(choice => renaming.symbol_for(choice, if choice < 3 { :name } else { :fixed }))
}

// The same, in a language that reserves one of those names.
fn reserving(keyword: Few, choices: [Few]) -> List<Symbol> {
  symbols_of(choices).map(symbol => {
    if symbol == renaming.symbol_for(keyword, :name) {
      renaming.symbol_for(keyword, :keyword)
    } else {
      symbol
    }
  })
}

test "two runs have one fingerprint exactly when they match" (choices: List<Few>) {
  symbols = symbols_of(choices.first_items(40))
  size = each(1, 2, 3, 6)
  hashes = Shape.of(symbols).fingerprints(size)
  expect hashes.size == max(symbols.size - size + 1, 0)
  for i in 0..hashes.size {
    for j in 0..i {
      expect (hashes[i] == hashes[j]) == renaming.verify(symbols[i..i + size], symbols[j..j + size])
    }
  }
}

test "a match grows as far as it can in each direction" (
  left: List<Few>,
  right: List<Few>,
  our_keyword: Few,
  their_keyword: Few,
) {
  ours = reserving(our_keyword, left.first_items(15))
  theirs = reserving(their_keyword, right.first_items(15))
  (our_shape, their_shape) = (Shape.outline(ours), Shape.outline(theirs))
  for i in 0..ours.size {
    for j in 0..theirs.size {
      size = match_ahead(our_shape, i, their_shape, j)
      expect renaming.verify(ours[i..i + size], theirs[j..j + size])
      expect i + size == ours.size
        or j + size == theirs.size
        or not renaming.verify(ours[i..i + size + 1], theirs[j..j + size + 1])

      added = match_behind(our_shape, i, their_shape, j, size, 99)
      expect renaming.verify(ours[i - added..i + size], theirs[j - added..j + size])
      expect added == min(i, j)
        or not renaming.verify(ours[i - added - 1..i + size], theirs[j - added - 1..j + size])
    }
  }
}
