// What the bottom row shows in place of the keys.
import printf
import extra/tui { Editor, Event, Frame }
import ./drawing
import ./review { Verdict }
import ./subject { Sighting, Subject }

// A note, or the refusal of one, lasts until Enter or Esc, and the others until the next key.
pub type Prompt =
  | notice(Text)
  | question(List<Sighting>, Verdict)
  | note(Subject, Editor)
  | refusal(Text)

// Edits a note, and keeps it to one line. Returns false if the event isn't an edit.
pub fn type_into(edit editor: Editor, event: Event) -> Bool {
  editor.handle_event(match event {
    :key(:enter, _) | :key(:char('j'), :ctrl) => return false
    :paste(text) => :paste(
      printf.replace_control_chars(text.lines().join(" ").replace("\r", " ").replace("\t", " "))
    )
    else => event
  })
}

pub fn Prompt.draw(self, edit frame: Frame) {
  row = frame.rows - 1
  frame.put(0, row, " ".repeat(frame.columns), drawing.plain)
  match self {
    :notice(text) | :refusal(text) => {
      frame.put(0, row, tui.truncate(text, frame.columns), drawing.warning)
    }
    :question(listed, verdict) => {
      count = listed.size.with_noun("passage", "passages")
      frame.put(0, row, "Mark {count} as {verdict.name}? y/n", drawing.strong)
    }
    :note(_, editor) => {
      label = "Note: "
      frame.put(0, row, label, drawing.strong)
      (shown, cursor) = editor.visible_rows(frame.columns - label.size, 1)
      for runs in shown { frame.put_row(label.size, row, runs) }
      frame.cursor = (label.size + cursor.0, row)
    }
  }
}
