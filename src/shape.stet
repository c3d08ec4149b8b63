// A layer with its names taken out, so that a renamed copy looks like its original. Each name is
// replaced by the distance to its last use, as in Baker's parameterized matching.
import ./renaming { Symbol }

// A fixed symbol stands for itself, and so is even. A name is `2 * distance + 1`.
type Code = u32

const first_use: Code = 1
const far_away: Code = 0xffff_ffff

// `back` has the distance to each name's last use, and `ahead` the distance to its next.
pub type Shape { back: List<Code>, ahead: List<Code> }

pub fn Shape.of(symbols: [Symbol]) -> Shape {
  var back = symbols.map(symbol => if renaming.is_name(symbol) { far_away } else { symbol })
  var ahead = copy back, last_use = Map<Symbol, Size>()
  for at, symbol in symbols {
    if not renaming.is_name(symbol) { continue }
    edit last = last_use.get_or_insert(symbol, at)
    if last < at {
      back[at] = u32(2 * (at - last) + 1)
      ahead[last] = back[at]
      last = at
    }
  }

  Shape { back, ahead }
}

// Treats every symbol as fixed, so that only runs that are spelled alike match.
pub fn Shape.exact(symbols: [Symbol]) -> Shape {
  codes = symbols.map(symbol => Code(2 * renaming.spelling(symbol)))
  Shape { back: codes, ahead: codes }
}

// A use that's more than `reach` symbols away is outside the run, and so doesn't count.
fn within(code: Code, reach: Int) -> Code {
  if code % 2 == 1 and code / 2 > reach { first_use } else { code }
}

// Returns the size of the longest match that begins at these two places.
pub fn match_ahead(ours: Shape, our_start: Size, theirs: Shape, their_start: Size) -> Size {
  our_codes = ours.back[our_start..]
  their_codes = theirs.back[their_start..]
  limit = min(our_codes.size, their_codes.size)
  var size = 0
  while size < limit and within(our_codes[size], size) == within(their_codes[size], size) {
    size += 1
  }

  size
}

// Returns how many symbols, up to `limit`, can be added before a match of this size.
pub fn match_behind(
  ours: Shape,
  our_start: Size,
  theirs: Shape,
  their_start: Size,
  size: Size,
  limit: Size,
) -> Size {
  most = min(limit, min(our_start, their_start))
  for added in 0..most {
    our_code = within(ours.ahead[our_start - added - 1], size + added)
    if our_code != within(theirs.ahead[their_start - added - 1], size + added) { return added }
  }

  most
}

const hash_base: u64 = 0x9e37_79b9_7f4a_7c15

// Returns a hash of each run of `size` symbols, in order. Runs that match have the same hash.
pub fn Shape.fingerprints(self, size: Size) -> List<u64> {
  require size > 0

  var hashes = List<u64>()
  if size > @back.size { return hashes }

  // The weight of each place in a run.
  var weights = List.filled(size, u64(1))
  for at in reverse 1..size { weights[at - 1] = weights[at] *% hash_base }

  var hash = u64(0)
  for at, code in @back {
    hash = hash *% hash_base +% u64(within(code, min(at, size - 1)))
    if at < size - 1 { continue }
    hashes.push(hash)

    // The run's first symbol leaves it. If that's a name, its next use becomes its first.
    start = at + 1 - size
    hash = hash -% weights[0] *% u64(within(@back[start], 0))
    next = @ahead[start]
    if next % 2 == 1 and next / 2 < size {
      hash = hash -% weights[next / 2] *% u64(next - first_use)
    }
  }

  hashes
}
