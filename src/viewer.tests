// Drives the viewer with no terminal, for the tests of its keys and screens.
import extra/term_ui as ui
import extra/tui { Frame }
import ./app { App }
import ./comparison { Comparison }
import ./samples
import ./view

pub const page_up = "\x1b[5~"
pub const page_down = "\x1b[6~"

pub data Viewer { app: App, session: ui.Session }

pub fn Viewer.new(take all: Comparison, size: (Int, Int) = (80, 24)) -> Viewer {
  Viewer { app: App.new(all), session: ui.Session.new(size) }
}

// The review is the file that `samples.audited` opens.
pub fn Viewer.reviewing(take all: Comparison, size: (Int, Int) = (80, 24)) -> Viewer {
  audit = samples.audited(all)
  Viewer { app: App.new(all, [], audit), session: ui.Session.new(size) }
}

pub fn Viewer.frame(edit self) -> Frame {
  @session.render((edit provider) => with ui.View = edit provider { view.show(edit @app) })
}

pub fn Viewer.frame_after(edit self, keys: Str) -> Frame {
  _ = @frame()
  @session.send_keys(keys, uses_alt: false)
  @frame()
}

// Returns the screen, with each run of blanks as one space.
pub fn Viewer.press(edit self, keys: Str) -> Text { squeezed(@frame_after(keys)) }

// A lone Esc can't be sent as text, since it may begin another key.
pub fn Viewer.press_key(edit self, key: tui.Key) -> Text {
  @session.send_event(:key(key, :plain))
  @press("")
}

// With each run of blanks as one space.
pub fn squeezed(frame: Frame) -> Text { frame.text().words().list().join(" ") }

// The styles of the plot's dots in one row of the screen.
pub fn streaks_in(row: [tui.Run]) -> List<tui.Style> {
  row.filter(run => run.text.chars.any(char => char is '⠁'..='⣿')).map(run => run.style)
}

// The numbers of our first and last lines that are shown side by side.
pub fn lines_shown(frame: Frame) -> (Int, Int) {
  numbers = frame.text().lines().filter_map(row => (try row.words().first()).to_int())
  (numbers[0], numbers[numbers.size - 1])
}

// One of `keys` for each choice.
pub fn chosen_keys(keys: Str, choices: [u8]) -> Text {
  choices.map(choice => "{Char(keys[choice % keys.size])}").join("")
}
