// Saves a report under a name. The file is replaced whole, so it never holds a part of one.
import io
import system
import ./load

pub type Problem { reason: Text }

fn Problem.of(error: io.Error) -> Problem { Problem { reason: load.reason_for(error) } }

pub Problem is Shown {
  fn text(self) -> LogLine { system.unquoted_line(@reason) }
}

// Ends a trial save before it has replaced anything.
type Abandoned {}

// Fails if `path` can't be used, and leaves it as it was.
pub fn check(path: Path) {
  {
    if io.stat(path) is some(stat) {
      if stat.kind is :folder { fail io.error(path, :is_folder) }

      // A pipe or a device can't be replaced whole.
      if stat.kind is not :file { fail io.error(path, :not_file) }
    }

    // The real save begins later, so that its hidden file isn't there while the sets are read.
    io.save_with(path, _ => fail Abandoned {}) catch Abandoned(_) {}
  } catch e {
    fail Problem.of(e)
  }
}

pub fn save(path: Path, fill: fn(fn([u8]) fails io.Error) fails io.Error) {
  io.save_with(path, fill) catch e { fail Problem.of(e) }
}
