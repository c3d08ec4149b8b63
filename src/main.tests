// These tests run the real main on a fake terminal. Time is simulated, so waiting takes no time.
import sockets { FakeSignals }
import system { FakeDisk, FakeEnv, FakeLog, FakeStdin, FakeStdout }
import unix { FakeTerminal }
import ./samples

fn disk() -> FakeDisk {
  var fake = FakeDisk.new()
  fake.write_file("db/a.c", samples.renamed())
  fake.write_file("lib/b.c", samples.original)
  fake.write_file("pictures/a.png", "\0")
  fake
}

with Env = FakeEnv { vars: Map(), arguments: ["db", "lib"] },
  Fs, Disk, FileInfo, FileControl = disk(),
  Log = FakeLog.new(),
  Signals = FakeSignals.new(),
  Stdin = FakeStdin { input: [], stays_open: true },
  Stdout, Console = FakeStdout.new(),
  Terminal = FakeTerminal.new()

fn has_logged(text: Str) -> Bool { Log.lines.any(line => line.contains(text)) }

test "q quits, and the terminal is put back" {
  // If the q were lost, the program would rightly keep running.
  run_as_written()
  Stdin.after(1s, "q")
  expect main() == 0 and Terminal.mode is :normal
  expect Stdout.out.contains("12 of 12 lines shared")
}

test "an option changes what's found" {
  run_as_written()
  Env.arguments = ["db", "lib", "--min-passage", "90"]
  Stdin.after(1s, "q")
  expect main() == 0 and Stdout.out.contains("0 of 12 lines shared")
}

test "the plot says that files were left out, and s lists them" {
  run_as_written()
  Env.arguments = ["db", "lib", "pictures"]
  Stdin.after(1s, "s")
  Stdin.after(2s, "q")
  expect main() == 0
  expect Stdout.out.contains("1 left out: press s")

  // Only the cells that change are sent, so the blank between these two may not be.
  expect Stdout.out.contains("pictures/a.png:") and Stdout.out.contains("binary")
}

test "Ctrl-C isn't a success" {
  run_as_written()
  Stdin.after(1s, "\x03")
  expect main() == 130
}

test "the terminal is put back after SIGTERM" {
  run_as_written()  // If the signal were lost, the program would rightly keep running.
  Signals.after(1s, :term)
  _ = main()
  expect Terminal.mode is :normal and Signals.exit_signal == :term
}

test "the viewer says so if there's no terminal" {
  Terminal.attached = false
  expect main() == 1 and has_logged("can't use the terminal")
}

test "a set that's missing, or has no text, is an error" {
  Env.arguments = ["db", "lib", "nowhere"]
  expect main() == 1 and has_logged("nowhere")
  Env.arguments = ["pictures", "lib"]
  expect main() == 1 and has_logged("no text to compare in OURS")
}

test "a command line that makes no sense is refused" {
  Env.arguments =
    each("db", "db lib --min-match 0", "db lib --min-match 51").words().map(word => "{word}")
  expect main() == 2
}

test "the viewer creates a missing review, and doesn't compare it" {
  run_as_written()
  Env.arguments = ["db", "lib", "--review", "db/audit"]
  Stdin.after(1s, "q")
  expect main() == 0 and Stdout.out.contains("1 left out: press s")
  expect review_file.read("db/audit") == Review {}
}

test "a review that can't be used stops the program before it compares anything" {
  (file, reason) =
    each(("db/a.c", "isn't a review"), ("nowhere/audit", "no such file"), ("db", "isn't a review"))
  Env.arguments = ["db", "lib", "--review", file]
  expect main() == 1 and has_logged(reason) and not has_logged("Comparing")
  expect Fs.files == disk().files
}

test "the report needs no terminal and no review" {
  run_as_written()
  Terminal.attached = false
  Env.arguments = ["db", "lib", "--report"]
  expect main() == 0 and Fs.files == disk().files
  expect Stdout.out.starts_with("Passages: 0 copied, 0 cleared, 1 unreviewed\nOurs: 0 of 12 lines")
}
