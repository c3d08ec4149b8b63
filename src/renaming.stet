// What it means for two runs of symbols to match, and the check that every match has to pass.

// Only a name can change. A keyword can't, but it's the same word as a name that's spelled like it,
// since another language may not reserve it. Anything else is fixed, and is never the same as a
// name.
pub table Class | bits: Int {
  fixed         | 0
  name          | 2
  keyword       | 3
}

// A number that stands for a token's spelling and its class.
pub type Symbol = u32

pub fn symbol_for(spelling: Size, class: Class) -> Symbol { u32(spelling * 4 + class.bits) }

pub fn spelling(symbol: Symbol) -> Size { symbol / 4 }

// Two symbols are the same exactly when they have the same identity.
pub fn identity(symbol: Symbol) -> u32 { symbol / 2 }

pub fn is_name(symbol: Symbol) -> Bool { symbol % 4 == 2 }

pub fn is_keyword(symbol: Symbol) -> Bool { symbol % 4 == 3 }

pub fn is_fixed(symbol: Symbol) -> Bool { symbol % 4 == 0 }

pub fn can_pair(ours: Symbol, theirs: Symbol) -> Bool {
  identity(ours) == identity(theirs) or (is_name(ours) and is_name(theirs))
}

// The runs are the same apart from names, and two places hold one word on our side exactly when
// they do on theirs.
pub spec fn is_renaming(ours: [Symbol], theirs: [Symbol]) -> Bool {
  ours.size == theirs.size
    and (every i in 0..ours.size {
      ours[i] / 2 == theirs[i] / 2 or (ours[i] % 4 == 2 and theirs[i] % 4 == 2)
    })
    and every i in 0..ours.size {
      every j in 0..ours.size {
        (ours[i] / 2 == ours[j] / 2) == (theirs[i] / 2 == theirs[j] / 2)
      }
    }
}

pub fn verify(ours: [Symbol], theirs: [Symbol]) -> Bool {
  claim result == is_renaming(ours, theirs)

  if ours.size != theirs.size { return false }
  if ours == theirs { return true }

  // Where each identity was first seen.
  var our_first = Map<u32, Size>(), their_first = Map<u32, Size>()
  for at in 0..ours.size {
    invariant is_renaming(ours[..at], theirs[..at])
    invariant locates(our_first, ours[..at]) and locates(their_first, theirs[..at])

    if not can_pair(ours[at], theirs[at]) { return false }

    seen = our_first.get(identity(ours[at]))
    if seen != their_first.get(identity(theirs[at])) { return false }
    if seen is none {
      our_first[identity(ours[at])] = at
      their_first[identity(theirs[at])] = at
    }
  }

  true
}

spec fn locates(first: Map<u32, Size>, run: [Symbol]) -> Bool {
  (every key, at in first { at < run.size and identity(run[at]) == key })
    and every at in 0..run.size {
      first.has(identity(run[at])) and first[identity(run[at])] <= at
    }
}
