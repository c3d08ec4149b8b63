// Saves a report under a name. The file is replaced whole, so it never holds a part of one.
import io
import system
import ./io_errors
import ./report
import ./review_file

pub type Problem { reason: Text }

fn Problem.of(error: io.Error) -> Problem { Problem { reason: io_errors.reason_for(error) } }

pub Problem is Shown {
  fn text(self) -> LogLine { system.unquoted_line(@reason) }
}

// Ends a trial save before it has replaced anything.
type Abandoned {}

// Enough of a file to tell a review or a report by.
const opening_bytes = 256

// Fails if `path` can't be used, and leaves it as it was. `roots` are the operands of both sets.
pub fn check(path: Path, roots: [Path]) {
  {
    if io.stat(path) is some(stat) {
      if stat.kind is :folder { fail io.error(path, :is_folder) }

      // A pipe or a device can't be replaced whole.
      if stat.kind is not :file { fail io.error(path, :not_file) }

      file = io.open(path)
      opening = file.read_exact(0, min(file.size(), opening_bytes)) else fail file.error(:changed)
      if review_file.is_review(opening) { fail Problem { reason: "it's a review" } }
      if not report.is_report(opening) and roots.any(root => io.is_within(path, root)) {
        fail Problem { reason: "it's in OURS or THEIRS, and isn't a report" }
      }
    }

    // The real save begins later, so that its hidden file isn't there while the sets are read.
    io.save_with(path, _ => fail Abandoned {}) catch Abandoned(_) {}
  } catch io.Error(e) {
    fail Problem.of(e)
  }
}

pub fn save(path: Path, fill: fn(fn([u8]) fails io.Error) fails io.Error) {
  claim if succeeds { io.save_with(path) returned _ }
  claim never uses files except [io.save_with]

  io.save_with(path, fill) catch e { fail Problem.of(e) }
}
