// Gives 50,000 verdicts in the built program, times the keys, and then prints and saves the report.
import exec
import io
import random
import settings
import ./viewer { Viewer }

const our_files = 250
const their_files = 200

// A line that only these two files share.
fn passage(ours: Size, theirs: Size) -> Text {
  var rng = random.new(u64(ours * their_files + theirs))
  numbers = List.filled_by(50, _ => "{rng.below(1000)}")
  "{ours}a{theirs} {numbers.join(" ")} {ours}z{theirs}\n"
}

fn write_set(root: Path, files: Size, lines: Size, line: fn(Size, Size) -> Text) {
  io.make_folders(root, durable: false)
  for file in 0..files {
    io.save(
      "{root}/file{file}.c",
      List.filled_by(lines, at => line(file, at)).join(""),
      durable: false,
    )
  }
}

fn main() {
  write_set("ours", our_files, their_files, (file, at) => passage(file, at))
  write_set("theirs", their_files, our_files, (file, at) => passage(at, file))

  var open = Viewer.start(has_review: true)
  open.wait_for("50,000 unreviewed")
  began = Clock.monotonic()
  for (key, text) in [
    ("C", "Mark 50,000 passages"),
    ("y", "50,000 passages in view, 0 unreviewed"),
    ("x", "> cleared"),
    ("m", "Note:"),
    ("z\r", "q quit"),
    ("n", "> copied"),
    ("u", "1 unreviewed"),
    ("v", "1 passage in view"),
    ("c", "0 passages in view"),
  ] {
    open.press(key, text)
  }

  // Five of those keys save. They're timed together, since another script shares the disk.
  taken = Clock.monotonic() - began
  if taken >= 5s { panic("five saves took {taken}") }
  open.quit()

  program = settings.text("PROGRAM") else panic("PROGRAM isn't set")
  report = exec.output("{program} ours theirs --review audit --report")
  totals = "Passages: 49,999 copied, 1 cleared, 0 unreviewed\nOurs: 49,999 of 50,000 lines copied"
  if not report.starts_with(totals) or report.count("52 symbols identical") != 50_000 {
    panic("the report is wrong, and begins {report.first_bytes(200)}")
  }

  printed = exec.output("{program} ours theirs --review audit --output report.txt")
  if not printed.is_empty() or io.read_text("report.txt") != report {
    panic("the saved report isn't the printed one")
  }
}
