// A layer with its names taken out, so that a renamed copy looks like its original. Each name is
// replaced by the distance to its last use, as in Baker's parameterized matching.
import ./renaming { Symbol }

// A symbol that's left in is twice its spelling. One that's taken out is `2 * distance + 1`.
type Code = u32

const first_use: Code = 1
const far_away: Code = 0xffff_ffff

// `back` has the distance to each name's last use, and `ahead` the distance to its next.
pub type Shape { symbols: List<Symbol>, back: List<Code>, ahead: List<Code> }

pub fn Shape.of(symbols: [Symbol]) -> Shape { Shape.without(symbols, renaming.is_name) }

// Takes nothing out, so that only runs that are spelled alike have one fingerprint.
pub fn Shape.exact(symbols: [Symbol]) -> Shape { Shape.without(symbols, _ => false) }

// Takes the keywords out too, since one language's keyword may be a name in the other.
pub fn Shape.outline(symbols: [Symbol]) -> Shape {
  Shape.without(symbols, symbol => not renaming.is_fixed(symbol))
}

fn Shape.without(symbols: [Symbol], is_taken_out: fn(Symbol) -> Bool) -> Shape {
  var back = symbols.map(symbol => {
    if is_taken_out(symbol) { far_away } else { Code(2 * renaming.spelling(symbol)) }
  })

  var ahead = copy back, last_use = Map<u32, Size>()
  for at, symbol in symbols {
    if not is_taken_out(symbol) { continue }
    edit last = last_use.get_or_insert(renaming.identity(symbol), at)
    if last < at {
      back[at] = u32(2 * (at - last) + 1)
      ahead[last] = back[at]
      last = at
    }
  }

  Shape { symbols, back, ahead }
}

// A use that's more than `reach` symbols away is outside the run, and so doesn't count.
fn within(code: Code, reach: Int) -> Code {
  if code % 2 == 1 and code / 2 > reach { first_use } else { code }
}

// Whether a match may have other names.
pub type Likeness = renamed | unchanged

fn Likeness.allows(self, ours: Symbol, theirs: Symbol) -> Bool {
  match self {
    :renamed => renaming.can_pair(ours, theirs)
    :unchanged => renaming.identity(ours) == renaming.identity(theirs)
  }
}

// Returns the size of the longest match that begins at these two places in two outlines.
pub fn match_ahead(
  ours: Shape,
  our_start: Size,
  theirs: Shape,
  their_start: Size,
  likeness: Likeness = :renamed,
) -> Size {
  our_codes = ours.back[our_start..]
  their_codes = theirs.back[their_start..]
  limit = min(our_codes.size, their_codes.size)
  var size = 0
  while size < limit
      and within(our_codes[size], size) == within(their_codes[size], size)
      and likeness.allows(ours.symbols[our_start + size], theirs.symbols[their_start + size]) {
    size += 1
  }

  size
}

// Returns how many symbols, up to `limit`, can be added before a match of this size.
pub fn match_behind(
  ours: Shape,
  our_start: Size,
  theirs: Shape,
  their_start: Size,
  size: Size,
  limit: Size,
  likeness: Likeness = :renamed,
) -> Size {
  most = min(limit, min(our_start, their_start))
  for added in 0..most {
    (here, there) = (our_start - added - 1, their_start - added - 1)
    if within(ours.ahead[here], size + added) != within(theirs.ahead[there], size + added)
        or not likeness.allows(ours.symbols[here], theirs.symbols[there]) {
      return added
    }
  }

  most
}

const hash_base: u64 = 0x9e37_79b9_7f4a_7c15

// Runs that match with no renaming have the same hash.
pub fn identity_hash(symbols: [Symbol]) -> u64 {
  var hash = u64(0)
  for symbol in symbols { hash = hash *% hash_base +% u64(renaming.identity(symbol)) }
  hash
}

// Returns a hash of each run of `size` symbols, in order. Runs that match have the same hash.
pub fn Shape.fingerprints(self, size: Size) -> List<u64> {
  require size > 0

  var hashes = List<u64>()
  if size > @back.size { return hashes }

  // The weight of each place in a run.
  var weights = List.filled(size, u64(1))
  for at in reverse 1..size { weights[at - 1] = weights[at] *% hash_base }

  var hash = u64(0)
  for at, code in @back {
    hash = hash *% hash_base +% u64(within(code, min(at, size - 1)))
    if at < size - 1 { continue }
    hashes.push(hash)

    // The run's first symbol leaves it. If that's a name, its next use becomes its first.
    start = at + 1 - size
    hash = hash -% weights[0] *% u64(within(@back[start], 0))
    next = @ahead[start]
    if next % 2 == 1 and next / 2 < size {
      hash = hash -% weights[next / 2] *% u64(next - first_use)
    }
  }

  hashes
}
