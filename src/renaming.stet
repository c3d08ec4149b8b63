// What it means for two runs of symbols to match, and the check that every match has to pass.

// A number that stands for a token. Two tokens have the same number if they're spelled alike and
// both are names, or neither is.
pub type Symbol = u32

pub fn symbol_for(spelling: Size, is_name: Bool) -> Symbol { u32(spelling * 2 + Int(is_name)) }

pub fn spelling(symbol: Symbol) -> Size { symbol / 2 }

pub fn is_name(symbol: Symbol) -> Bool { symbol % 2 == 1 }

// The runs are the same apart from names, and two places hold one name on our side exactly when
// they do on theirs.
pub spec fn is_renaming(ours: [Symbol], theirs: [Symbol]) -> Bool {
  ours.size == theirs.size
    and (every i in 0..ours.size {
      ours[i] == theirs[i] or (ours[i] % 2 == 1 and theirs[i] % 2 == 1)
    })
    and every i in 0..ours.size {
      every j in 0..ours.size { (ours[i] == ours[j]) == (theirs[i] == theirs[j]) }
    }
}

pub fn verify(ours: [Symbol], theirs: [Symbol]) -> Bool {
  claim result == is_renaming(ours, theirs)

  if ours.size != theirs.size { return false }
  if ours == theirs { return true }

  // Where each symbol was first seen.
  var our_first = Map<Symbol, Size>(), their_first = Map<Symbol, Size>()
  for at in 0..ours.size {
    invariant is_renaming(ours[..at], theirs[..at])
    invariant locates(our_first, ours[..at]) and locates(their_first, theirs[..at])

    if ours[at] != theirs[at] and not (is_name(ours[at]) and is_name(theirs[at])) { return false }

    seen = our_first.get(ours[at])
    if seen != their_first.get(theirs[at]) { return false }
    if seen is none {
      our_first[ours[at]] = at
      their_first[theirs[at]] = at
    }
  }

  true
}

spec fn locates(first: Map<Symbol, Size>, run: [Symbol]) -> Bool {
  (every symbol, at in first { at < run.size and run[at] == symbol })
    and every at in 0..run.size { first.has(run[at]) and first[run[at]] <= at }
}
