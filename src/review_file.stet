// Keeps a review in its file, which several viewers may share. The file is replaced whole, and not
// added to, so that one that's been cut short is known to be damaged.
import bytes
import crc
import io
import system
import ./io_errors
import ./review { Change, Review }

// The review and its checksum follow this. The zero makes the file binary, so neither a backup nor
// a save that was interrupted is ever compared.
const header = "dotplot review\n\0"

// How long to wait for another viewer's save, in case that viewer has been suspended.
const patience = 5s

pub type Problem = not_a_review | damaged | inaccessible(io.Error)

// It leaves out the path, which could fill the screen's one row.
pub fn Problem.reason(self) -> Text {
  match self {
    :not_a_review => "the file isn't a review"
    :damaged => "the file is damaged"
    :inaccessible(error) => io_errors.reason_for(error)
  }
}

pub Problem is Shown {
  fn text(self) -> LogLine { system.unquoted_line(@reason()) }
}

// It goes by a file's first bytes, so a damaged review counts too.
pub fn is_review(opening: [u8]) -> Bool { opening.starts_with(header) }

pub fn read(path: Path) -> Review {
  contents = {
    // A pipe or a device might never end.
    if io.stat(path) is some(stat) and stat.kind is not :file { fail Problem.not_a_review }
    io.read(path)
  } catch io.Error(e) {
    fail Problem.inaccessible(e)
  }

  decode(contents)
}

pub fn create_if_missing(path: Path) {
  {
    if io.exists(path) { return }

    // Another viewer may get there first.
    io.update(path, wait: patience, had => if had is some(contents) {
      copy contents
    } else {
      encode(Review {})
    })
  } catch e {
    fail Problem.inaccessible(e)
  }
}

// Applies the change to what the file holds now, and returns what was saved. If the file has
// disappeared, it goes on from `known`.
pub fn save(path: Path, known: Review, change: Change) -> Review {
  claim if succeeds { io.update returned _ }

  var saved = Review {}
  io.update(path, wait: patience, had => {
    saved = if had is some(contents) { decode(contents) } else { known }
    saved.apply(change)
    encode(saved)
  }) catch io.Error(e) {
    fail Problem.inaccessible(e)
  }

  saved
}

fn encode(held: Review) -> List<u8> {
  var contents = copy header.bytes
  bytes.encode_to(held, edit contents)
  contents.put_be32(crc.crc32c(0, contents))
  contents
}

fn decode(contents: [u8]) -> Review {
  if not is_review(contents) { fail Problem.not_a_review }
  end = contents.size - 4
  if end < header.size or contents.be32(end) != crc.crc32c(0, contents[..end]) {
    fail Problem.damaged
  }

  bytes.try_decode<Review>(contents[header.size..end]) else fail Problem.damaged
}
