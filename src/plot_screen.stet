// The main screen: the counts, the plot with its axes, and a list of the passages in view.
import extra/tui { Frame, Run, Style }
import ./audit { Audit }
import ./axis { Region }
import ./comparison { Comparison }
import ./corpus { Corpus }
import ./drawing { muted, plain, rule, strong }
import ./navigator { Navigator }
import ./picture { Filter, Tone }
import ./review { Verdict }
import ./span { Span }
import ./streak
import ./tally { Tally }
import ./wording

// The counts, our labels and the border are above the plot.
const plot_top = 4

const selection_background: tui.Color = :numbered(237)

const keys: List<(Text, Text)> = [
  ("q", "quit"),
  ("?", "help"),
  ("↑↓←→", "move"),
  ("Enter", "in"),
  ("Esc", "out"),
  ("+-", "zoom"),
  ("n p", "passage"),
  ("Space", "read"),
]

pub data Layout { left: Size, columns: Size, rows: Size, list_rows: Size }

// The screen has to be at least 40 by 12.
pub fn Layout.of(columns: Size, rows: Size) -> Layout {
  (left, list_rows) = (min(columns / 6, 26), rows / 6)

  // Below the plot are its border, the cursor's place, the list and the keys.
  Layout { left, columns: columns - left - 1, rows: rows - plot_top - list_rows - 3, list_rows }
}

pub fn draw(
  edit frame: Frame,
  all: Comparison,
  navigator: Navigator,
  left_out_count: Size,
  audit: Audit?,
) {
  layout = Layout.of(frame.columns, frame.rows)
  area = navigator.area()
  put_counts(edit frame, 0, "Ours →", axis.title(all.ours, area.ours), navigator.picture.ours)
  put_counts(
    edit frame,
    1,
    "Theirs ↓",
    axis.title(all.theirs, area.theirs),
    navigator.picture.theirs,
  )
  put_axes(edit frame, layout, all, navigator)
  put_notices(edit frame, audit?.stale.size else 0, left_out_count)
  put_dots(edit frame, layout, navigator)
  put_legend(edit frame, plot_top + layout.rows, navigator.filter, audit is not none)
  put_cursor_place(edit frame, plot_top + layout.rows + 1, all, navigator, audit)
  put_list(edit frame, plot_top + layout.rows + 2, layout.list_rows, all, navigator, audit)
  drawing.put_keys(edit frame, keys + drawing.review_keys(audit is not none))
}

fn put_counts(edit frame: Frame, row: Size, side: Str, title: Str, tally: Tally) {
  lines = tally.marks.size
  counts = "{tally.shared.with_commas()} of {lines.with_noun("line", "lines")} shared"
    + if tally.boilerplate > 0 { " + {tally.boilerplate.with_commas()} boilerplate" } else { "" }
  frame.put(0, row, side, muted)
  frame.put(9, row, drawing.tail(title, frame.columns - counts.size - 11), strong)
  frame.put(max(9, frame.columns - counts.size), row, counts, plain)
}

// They're set into the plot's upper border.
fn put_notices(edit frame: Frame, stale: Size, left_out: Size) {
  var text = if left_out > 0 { " {left_out.with_commas()} left out: press s " } else { "" }
  if stale > 0 {
    full = " {stale.with_noun("stale verdict", "stale verdicts")} {text}"
    text = if full.size <= frame.columns - 2 { full } else { " {stale.with_commas()} stale{text}" }
  }

  drawing.put_right(edit frame, frame.columns - 2, plot_top - 1, text, plain)
}

// A region's label, and the cells that it takes.
data Band { label: Text, start: Int, end: Int }

// Leaves out the regions that are too thin to show.
fn bands(side: Corpus, lines: Span, cells: Size, min_cells: Size, tick_cells: Size) -> List<Band> {
  every_band = axis.regions(side, lines, cells / tick_cells).map(region => Band {
    label: region.label,
    start: edge(lines, cells, region.lines.start),
    end: edge(lines, cells, region.lines.end),
  })

  every_band.filter(band => band.end - band.start >= min_cells)
}

// The cell in which a line begins, or an end of the axis if the line is out of view.
fn edge(lines: Span, cells: Size, line: Size) -> Int {
  ((line - lines.start) * cells / lines.size()).clamp(0, cells)
}

fn dividers(found: [Band], cells: Size) -> Set<Int> {
  Set.of(found.flat_map(band => [band.start, band.end]).filter(cell => 0 < cell < cells))
}

fn put_axes(edit frame: Frame, layout: Layout, all: Comparison, navigator: Navigator) {
  across = bands(all.ours, navigator.area().ours, layout.columns, 4, 9)
  down = bands(all.theirs, navigator.area().theirs, layout.rows, 1, 3)
  for band in across {
    label = tui.truncate(band.label, band.end - band.start - 1)
    frame.put(layout.left + band.start, plot_top - 2, label, plain)
  }

  for band in down {
    label = drawing.tail(band.label, layout.left - 1)
    drawing.put_right(edit frame, layout.left - 1, plot_top + band.start, label, plain)
  }

  columns = dividers(across, layout.columns)
  rows = dividers(down.filter(band => band.end - band.start > 1), layout.rows)
  for row in -1..=layout.rows {
    (first, fill, crossing, last) = match row {
      -1 => ("┌", "─", "┬", "┐")
      _ if row == layout.rows => ("└", "─", "┴", "┘")
      _ if rows.has(row) => ("├", "─", "┼", "┤")
      else => ("│", " ", "│", "│")
    }

    inside =
      List.filled_by(layout.columns, column => if columns.has(column) { crossing } else { fill })
    frame.put(layout.left - 1, plot_top + row, "{first}{inside.join("")}{last}", rule)
  }
}

fn put_dots(edit frame: Frame, layout: Layout, navigator: Navigator) {
  cursor = navigator.picture.grid.cell_of(navigator.cursor)
  for row in 0..layout.rows {
    for column in 0..layout.columns {
      cell = navigator.picture.cell(column, row)
      (is_cursor, is_selected) = ((column, row) == cursor, navigator.path.has((column, row)))
      if cell is none and not is_cursor and not is_selected { continue }

      var style = Style {
        ..drawing.style_of(cell?.tone else :identical),
        background: if is_selected { selection_background } else { :usual },
        bold: is_selected and cell?.tone != some(Tone.boilerplate),
      }

      if cell?.verdict is some(verdict) { style.color = drawing.color_of(verdict) }
      glyph = "{cell?.glyph() else ' '}"
      frame.put(
        layout.left + column,
        plot_top + row,
        glyph,
        if is_cursor { Style { reverse: true } } else { style },
      )
    }
  }
}

// It's set into the plot's lower border.
fn put_legend(edit frame: Frame, row: Size, filter: Filter, has_review: Bool) {
  var runs = Tone.all.map(tone => Run {
    text: if tone is :boilerplate and not filter.shows_boilerplate {
      " boilerplate hidden "
    } else {
      " ⠑⢄ {tone.name} "
    },
    style: drawing.style_of(tone),
  })

  if not filter.shows_reviewed {
    runs.push(Run { text: " verdicts hidden ", style: muted })
  } else if has_review {
    for verdict in Verdict.all {
      runs.push(Run {
        text: " ⠑⢄ {verdict.name} ",
        style: Style { color: drawing.color_of(verdict) },
      })
    }
  }

  frame.put_row(frame.columns - tui.row_width(runs) - 2, row, runs)
}

// Leaves out the folder that's already in the title.
fn short_place(side: Corpus, lines: Span, in_view: Span) -> Text {
  title = axis.title(side, in_view)
  wording.place(side, lines)[if title.find_last('/') is some(slash) { slash + 1 } else { 0 }..]
}

fn put_cursor_place(
  edit frame: Frame,
  row: Size,
  all: Comparison,
  navigator: Navigator,
  audit: Audit?,
) {
  listed = navigator.picture.passages
  var total = "{listed.size.with_noun("passage", "passages")} in view"
  if audit is some(open) {
    total.add(", {open.unreviewed(listed).size.with_commas()} unreviewed")
  }

  frame.put(0, row, total, strong)

  room = (frame.columns - total.size - 5) / 2
  (cursor, area) = (navigator.cursor, navigator.area())
  ours = short_place(all.ours, Span { start: cursor.ours, end: cursor.ours + 1 }, area.ours)
  theirs =
    short_place(all.theirs, Span { start: cursor.theirs, end: cursor.theirs + 1 }, area.theirs)
  both = "{drawing.tail(ours, room)} × {drawing.tail(theirs, room)}"
  drawing.put_right(edit frame, frame.columns, row, both, muted)
}

// Shows the page of the list that has the selected passage.
fn put_list(
  edit frame: Frame,
  top: Size,
  rows: Size,
  all: Comparison,
  navigator: Navigator,
  audit: Audit?,
) {
  first = (navigator.position() else 0) / rows * rows
  shown = navigator.picture.passages[first..].first_items(rows)
  kind_width =
    shown.map(number => wording.kind_of(all, all.passages[number]).size).max() else return
  for offset, number in shown {
    passage = all.passages[number]
    is_selected = navigator.selected == number
    style = Style { dim: passage.is_boilerplate(), reverse: is_selected }
    mark = if is_selected { ">" } else { " " }
    size = passage.size.with_noun("symbol", "symbols").pad_start(15)
    verdict = if audit is some(open) {
      " {open.verdicts.get(number)?.name else ""}".pad_end(9)
    } else {
      ""
    }

    summary = "{mark}{verdict}{size} {wording.kind_of(all, passage).pad_end(kind_width)}  "
    frame.put(0, top + offset, summary.pad_end(frame.columns), style)

    bounds = streak.bounds(all, passage)
    room = (frame.columns - summary.size) / 2
    ours = drawing.tail(short_place(all.ours, bounds.ours, navigator.area().ours), room - 1)
    theirs = drawing.tail(short_place(all.theirs, bounds.theirs, navigator.area().theirs), room)
    frame.put(summary.size, top + offset, ours, style)
    frame.put(summary.size + room, top + offset, theirs, style)
  }
}
