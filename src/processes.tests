// What the tests that run the program as a process, on a simulated machine, have in common.
import extra/tui
import server/scenarios { HostProcess, becomes_true, run_command, start_command }
import ./main as program
import ./samples { mix }
import ./viewer { squeezed }

pub const reviewed = "ours theirs --review audit"

// ours/a.c is `mix` with `v` for `value`, and each of the `originals` is `mix`.
pub fn with_copies(originals: [Str], story: fn()) {
  renamed = mix.replace("value", "v")
  var files: List<(Str, [u8])> = [("ours/a.c", renamed)]
  for path in originals { files.push((path, mix)) }
  scenarios.run(program.main, autostart: false, files: files, story)
}

pub fn with_three_copies(story: fn()) {
  with_copies(["theirs/b.c", "theirs/c.c", "theirs/d.c"], story)
}

pub fn printed(arguments: Str = reviewed) -> Text {
  outcome = run_command("{arguments} --report")
  expect outcome.exit_code == 0
  outcome.stdout
}

pub fn frame_of(viewer: HostProcess) -> tui.Frame {
  var pane = tui.Pane.new(80, 24, 0)
  _ = pane.push(viewer.terminal_output().bytes)
  pane.frame(0)
}

// With each run of blanks as one space.
pub fn screen(viewer: HostProcess) -> Text { squeezed(frame_of(viewer)) }

// Types the keys, and says whether the screen then shows the text.
pub fn shows(viewer: HostProcess, keys: Str, text: Str) -> Bool {
  viewer.type_text(keys)
  becomes_true(30s, () => screen(viewer).contains(text))
}

pub fn open(arguments: Str = reviewed) -> HostProcess {
  viewer = start_command(arguments, has_terminal: true)
  expect shows(viewer, "", "in view")
  viewer
}

pub fn quit_after(viewer: HostProcess, keys: Str) {
  viewer.type_text("{keys}q")
  expect viewer.wait_for_exit(30s) == 0
}
