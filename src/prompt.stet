// What the bottom row shows in place of the keys.
import extra/tui { Frame }
import ./drawing
import ./review { Verdict }
import ./subject { Sighting }

// Each lasts until the next key.
pub type Prompt = notice(Text) | question(List<Sighting>, Verdict)

pub fn Prompt.draw(self, edit frame: Frame) {
  row = frame.rows - 1
  frame.put(0, row, " ".repeat(frame.columns), drawing.plain)
  match self {
    :notice(text) => frame.put(0, row, tui.truncate(text, frame.columns), drawing.warning)
    :question(listed, verdict) => {
      count = listed.size.with_noun("passage", "passages")
      frame.put(0, row, "Mark {count} as {verdict.name}? y/n", drawing.strong)
    }
  }
}
