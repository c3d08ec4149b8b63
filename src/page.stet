// A screen of plain text that scrolls: the help, the files that were left out, or a renaming.
import extra/tui { Frame }
import ./drawing
import ./load { LeftOut }

pub type Page { title: Text, lines: List<Text>, top: Size = 0, left: Size = 0 }

const help_text = """
  Our files run across the plot and theirs run down it, so a copy is a diagonal.
  A break in one is an edit. The selected chain has a band behind it.

  On the plot
    ↑↓←→ or hjkl   move the cursor, and select the streak under it (HJKL: far)
    n p            select the next or the previous passage, largest first
    Enter          zoom in: folders, files, the passage, and then side by side
    Esc            zoom back out (or Backspace)
    + -            zoom in or out by half
    0              show everything (or Home)
    Space          read the selected passage side by side
    b              hide or show boilerplate
    s              list the files that were left out

  Side by side
    ↑↓←→ or hjkl   scroll (also HJKL, Space, Page Up and Page Down)
    Tab ] [        go to the next or the previous match in the chain
    r              list the names that differ in this match
    n p            go to the next or the previous passage
    Esc            return to the plot

  Verdicts, with --review FILE
    c x            mark the selected passage copied or cleared
    u              remove its verdict and note
    m              edit its note: Enter keeps it, and Esc cancels
    C X            on the plot, mark each listed passage that's unreviewed
    v              on the plot, hide or show the passages that have verdicts

  A match is a run of symbols that's the same on both sides, apart from names
  that were changed one-to-one, and the case of SQL's reserved words. A passage
  is a chain of matches. Code and comments are compared apart, unless both were
  copied unchanged. Boilerplate is text that's in many files, or that only
  repeats itself. The counts are of lines in view that hold a matched symbol,
  and no line is counted twice. A match doesn't say who copied whom.

  Each verdict is saved at once. One that fits no passage of this run is stale,
  and applies again if its passage returns. --report prints them all.
  """

pub fn help() -> Page {
  Page { title: "Help", lines: help_text.lines().map(line => "{line}") }
}

pub fn left_out(entries: [LeftOut]) -> Page {
  Page {
    title: "{entries.size.with_commas()} left out of the comparison",
    lines: entries.map(entry => "{entry.name}: {entry.reason}"),
  }
}

pub fn renaming(names: [(Text, Text)]) -> Page {
  Page {
    title: "{names.size.with_noun("name differs", "names differ")} in this match (ours ↔ theirs)",
    lines: names.map(((ours, theirs)) => "{ours} ↔ {theirs}"),
  }
}

pub fn Page.scroll(edit self, across: Int, down: Int) {
  @top = (@top + down).clamp(0, max(@lines.size - 1, 0))
  @left = max(@left + across, 0)
}

pub fn Page.draw(self, edit frame: Frame) {
  frame.put(0, 0, @title, drawing.strong)
  shown = @lines[@top..].first_items(frame.rows - 3)
  for offset, line in shown { frame.put(-@left, 2 + offset, line, drawing.plain) }

  drawing.put_keys(edit frame, [("q", "quit"), ("Esc", "back"), ("↑↓←→", "scroll")])
  below = @lines.size - @top - shown.size
  if below > 0 {
    drawing.put_right(edit frame, frame.columns, frame.rows - 1, "{below} more", drawing.muted)
  }
}
