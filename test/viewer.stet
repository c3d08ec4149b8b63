// Runs the built program, PROGRAM, on a terminal of its own.
import exec
import settings
import tasks
import extra/tui

// `screen` is a terminal emulator.
pub type Viewer { child: exec.Child, screen: tui.Pane }

pub fn Viewer.start(has_review: Bool) -> Viewer {
  program = settings.text("PROGRAM") else panic("PROGRAM isn't set")
  options = exec.Start {
    input: :terminal,
    output: :terminal,
    rows: 30,
    columns: 100,
    input_permit: exec.any_input(),
  }

  outcome = if has_review {
    exec.start("{program} ours theirs --review audit", options)
  } else {
    exec.start("{program} ours theirs", options)
  }

  :started(child) = take outcome else panic("it didn't start")
  Viewer { child, screen: tui.Pane.new(100, 30, 0) }
}

// Plays the program's output on the screen, until that shows `text`.
pub fn Viewer.wait_for(edit self, text: Str) {
  terminal = Exec.stream(@child, :input) else panic("it has no terminal")
  while not @screen.frame(0).text().contains(text) {
    output = tasks.limit_waits(60s, () => terminal.next()) catch _ { none }
    _ = @screen.push(output else panic("it didn't show {text}, but {@screen.frame(0).text()}"))
  }
}

pub fn Viewer.press(edit self, key: Str, expected: Str) {
  terminal = Exec.stream(@child, :input) else panic("it has no terminal")
  terminal.add(key.bytes)
  @wait_for(expected)
}

pub fn Viewer.quit(take self) {
  terminal = Exec.stream(@child, :input) else panic("it has no terminal")
  terminal.add("q".bytes)

  // Read to the end, since it can't end while the terminal's buffer is full.
  while tasks.limit_waits(10s, () => terminal.next()) is not none {}
  if not exec.wait_for_end(@child) is :exited(0) { panic("it didn't end cleanly") }
}
