// What a verdict belongs to, in terms that last from one run to the next.
import parallel
import sha256
import ./comparison { Comparison, Passage }
import ./corpus { Corpus, File }
import ./language
import ./lexer
import ./span { Side, Span }
import ./streak

// The SHA-256 of some symbols, each with a space after it.
pub type Digest = [u8; 32]

// One side of a passage. `file` is a path from the review's folder.
pub data Excerpt { file: Text, digest: Digest }

// The sides are sorted, so it doesn't matter which set is ours.
pub data Subject { first: Excerpt, second: Excerpt }

// Where a subject lies in one run. The lines count from 0 in each file.
pub data Place { is_ours_first: Bool, ours: Span, theirs: Span }

pub data Sighting { subject: Subject, place: Place }

// Returns one for each passage. Each list has a path for each file of its set.
pub fn sightings(all: Comparison, our_paths: [Text], their_paths: [Text]) -> List<Sighting> {
  our_digests = digests(all.ours, all.passages, :ours)
  their_digests = digests(all.theirs, all.passages, :theirs)
  List.filled_by(all.passages.size, number => {
    passage = all.passages[number]
    our_file = all.ours.layers[passage.our_layer].file
    their_file = all.theirs.layers[passage.their_layer].file
    ours = Excerpt { file: our_paths[our_file], digest: our_digests[number] }
    theirs = Excerpt { file: their_paths[their_file], digest: their_digests[number] }
    is_ours_first = (ours.file[..], ours.digest[..]) <= (theirs.file[..], theirs.digest[..])
    (first, second) = if is_ours_first { (ours, theirs) } else { (theirs, ours) }

    bounds = streak.bounds(all, passage)
    place = Place {
      is_ours_first,
      ours: all.ours.files[our_file].own_lines(bounds.ours),
      theirs: all.theirs.files[their_file].own_lines(bounds.theirs),
    }

    Sighting { subject: Subject { first, second }, place }
  })
}

// A passage's number, and its part of one file's verbatim layer.
data Extent { passage: Size, symbols: Span }

// Returns the digest of one side of each passage.
fn digests(set: Corpus, passages: [Passage], side: Side) -> List<Digest> {
  var extents = List.filled(set.files.size, List<Extent>())
  for number, passage in passages {
    (first, last) = (passage.matches[0], passage.matches[passage.matches.size - 1])
    (layer, start, end) = match side {
      :ours => (passage.our_layer, first.ours, last.ours + last.size)
      :theirs => (passage.their_layer, first.theirs, last.theirs + last.size)
    }

    positions = set.layers[layer].positions
    symbols = Span { start: positions[start], end: positions[end - 1] + 1 }
    extents[set.layers[layer].file].push(Extent { passage: number, symbols })
  }

  by_file = parallel.filled_by(set.files.size, file => digests_in(set.files[file], extents[file]))
  var found: List<Digest> = List.filled(passages.size, [0; 32])
  for file, held in extents {
    for at, extent in held { found[extent.passage] = by_file[file][at] }
  }

  found
}

// A corpus doesn't keep its symbols' text, so the file is split again.
fn digests_in(file: File, extents: [Extent]) -> List<Digest> {
  if extents.is_empty() { return [] }

  var spaced = Text(), starts: List<Size> = [0]
  for token in lexer.split(file.text, language.of_file(file.name)).verbatim {
    spaced.add(file.text[token.start..token.end])
    spaced.push(' ')
    starts.push(spaced.size)
  }

  extents.map(extent => {
    sha256.sha256(spaced.bytes[starts[extent.symbols.start]..starts[extent.symbols.end]])
  })
}

// The path to `file` from the folder that holds `review`. Both are absolute, and have no links.
pub fn path_from(review: Str, file: Str) -> Text {
  (from, to) = (review.split('/').list(), file.split('/').list())
  var shared = 0
  while shared < min(from.size, to.size) - 1 and from[shared] == to[shared] { shared += 1 }
  "../".repeat(from.size - 1 - shared) + to[shared..].join("/")
}

expect path_from("/w/audit", "/w/db/a.c") == "db/a.c" and path_from("/audit", "/a.c") == "a.c"
expect path_from("/w/db/audit", "/w/db2/a.c") == "../db2/a.c"
expect path_from("/w/x/y/audit", "/a.c") == "../../../a.c"
