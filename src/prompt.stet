// What the bottom row shows in place of the keys.
import extra/tui { Frame }
import ./drawing

// A notice lasts until the next key.
pub type Prompt = | notice(Text)

pub fn Prompt.draw(self, edit frame: Frame) {
  row = frame.rows - 1
  frame.put(0, row, " ".repeat(frame.columns), drawing.plain)
  match self {
    :notice(text) => frame.put(0, row, tui.truncate(text, frame.columns), drawing.warning)
  }
}
