// Runs the built program, PROGRAM, on a terminal of its own. Each set has a million lines, and one
// edited copy is hidden among them.
import io
import random
import ./viewer { Viewer }

const folders = 20
const files_in_folder = 50
const lines_in_file = 1000

// Returns statements that no other seed's are like. Each name begins with `prefix`.
fn statements(seed: Int, prefix: Str, count: Size) -> Text {
  var rng = random.new(u64(seed)), text = ""
  for _ in 0..count {
    text.add("{prefix}{rng.below(9)} = {prefix}{rng.below(9)} + {rng.below(10_000)};\n")
  }

  text
}

// Every file has this one line as its licence.
fn licence() -> Text {
  "// {List.filled_by(60, number => "term{number}").join(" ")}\n"
}

fn write_set(root: Path, first_seed: Int, planted: Str) {
  for folder in 0..folders {
    io.make_folders("{root}/part{folder}", durable: false)
    for file in 0..files_in_folder {
      seed = first_seed + folder * files_in_folder + file
      extra = if folder == 7 and file == 30 { planted } else { "" }
      text = licence() + extra + statements(seed, "v", lines_in_file - 1 - extra.count("\n"))
      io.save("{root}/part{folder}/file{file}.c", text, durable: false)
    }
  }
}

fn main() {
  write_set("ours", 1000, "{statements(1, "new", 20)}trace()\n{statements(2, "new", 20)}")
  write_set("theirs", 2000, statements(1, "old", 20) + statements(2, "old", 20))

  var open = Viewer.start(has_review: false)

  // By chance, two pairs of files have the same statement after the licence, and it's dimmed too.
  open.wait_for("40 of 1,000,000 lines shared + 1,002 boilerplate")
  for (key, text) in [
    ("b", "1 passage in view"),
    ("\r", "40 of 50,000 lines shared"),
    ("\r", "40 of 1,000 lines shared"),
    ("\r", "40 of 41 lines shared"),
    ("\r", "Ours: ours/part7/file30.c:2-42"),
    ("\t", "22 ! trace()"),
    ("r", "new0 ↔ old0"),
  ] {
    open.press(key, text)
  }

  open.quit()
}
