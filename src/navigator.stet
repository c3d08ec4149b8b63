// Where the user is on the plot: the area in view, the cursor and the selected passage.
import ./audit { Verdicts }
import ./axis
import ./comparison { Comparison }
import ./picture { Filter, Grid, Picture }
import ./span { Area, Point, Span }
import ./streak { Hit }

// Zooming in stops at this many lines.
const min_lines = 4

pub type Navigator {
  pub readonly picture: Picture,
  // It's always in view.
  pub readonly cursor: Point = Point { ours: 0, theirs: 0 },
  // One of the picture's passages, and the cells that it runs through.
  pub readonly selected: Size? = none,
  pub readonly path: Set<(Int, Int)> = Set(),
  pub readonly filter: Filter,
}

// Begins with the whole plot in view, and its first passage selected. Neither side may be empty.
pub fn Navigator.new(all: Comparison, filter: Filter = Filter {}) -> Navigator {
  grid = Grid { area: streak.whole_plot(all), columns: 1, rows: 1 }
  var navigator = Navigator { picture: Picture.new(all, grid, filter), filter }
  navigator.select(all, navigator.picture.passages.first())
  navigator
}

pub fn Navigator.area(self) -> Area { @picture.grid.area }

// The selected passage's place among those in view.
pub fn Navigator.position(self) -> Size? { @picture.passages.find(try @selected) }

pub fn Navigator.resize(edit self, all: Comparison, columns: Size, rows: Size) {
  grid = Grid { area: @area(), columns, rows }
  if grid != @picture.grid { @redraw(all, grid) }
}

pub fn Navigator.toggle_boilerplate(edit self, all: Comparison) {
  @filter.shows_boilerplate = not @filter.shows_boilerplate
  @redraw(all, @picture.grid)
}

pub fn Navigator.toggle_reviewed(edit self, all: Comparison) {
  @filter.shows_reviewed = not @filter.shows_reviewed
  @refilter(all, may_zoom_out: false)
}

pub fn Navigator.set_verdicts(edit self, all: Comparison, verdicts: Verdicts) {
  @filter.verdicts = verdicts
  @refilter(all, may_zoom_out: true)
}

// If the selected passage is now hidden, this selects the next, and goes round after the last.
fn Navigator.refilter(edit self, all: Comparison, may_zoom_out: Bool) {
  @picture.paint(@filter.verdicts, @filter.shows_reviewed)
  current = @selected else return @mark(all, @passage_near_cursor())
  if @position() is not none { return }

  last = if may_zoom_out {
    @last_shown(all, streak.whole_plot(all))
  } else {
    @picture.passages.last()
  }

  if (last else return @mark(all, none)) < current { @mark(all, none) }
  @step(all, true)
}

// The last passage that isn't hidden and whose bounds reach into the area. It's far quicker to ask
// this than to draw the area.
fn Navigator.last_shown(self, all: Comparison, area: Area) -> Size? {
  for number, passage in reverse all.passages {
    if not @filter.shows_reviewed and @filter.verdicts.has(number) { continue }
    if not @filter.shows_boilerplate and passage.is_boilerplate() { continue }
    if streak.bounds(all, passage).overlaps(area) { return number }
  }

  none
}

pub fn Navigator.show(edit self, all: Comparison, area: Area) {
  if area != @area() { @redraw(all, Grid { ..@picture.grid, area }) }
}

fn Navigator.redraw(edit self, all: Comparison, grid: Grid) {
  @picture = Picture.new(all, grid, @filter)
  @mark(all, if @position() is none { @passage_near_cursor() } else { @selected })
}

fn Navigator.mark(edit self, all: Comparison, number: Size?) {
  @selected = number
  @path = if number is some(at) { @picture.grid.path(all, all.passages[at]) } else { Set() }
}

// Selects a passage that's in view, and puts the cursor on its middle.
fn Navigator.select(edit self, all: Comparison, number: Size?) {
  @mark(all, number)
  bounds = streak.bounds(all, all.passages[number else return])
  @cursor = Point { ours: bounds.ours.middle(), theirs: bounds.theirs.middle() }
  @snap_cursor(all)
}

// Moves the cursor to the nearest point of the selected passage, away from any boilerplate.
fn Navigator.snap_cursor(edit self, all: Comparison) {
  passage = all.passages[@selected else return]
  (area, from) = (@area(), @cursor)
  var nearest = (true, Int.max_value())
  for found in passage.matches {
    for Hit { point, is_boilerplate } in streak.hits(all, passage, found) {
      distance =
        (is_boilerplate, (point.ours - from.ours).abs() + (point.theirs - from.theirs).abs())
      if area.has(point) and distance < nearest { (nearest, @cursor) = (distance, point) }
    }
  }
}

// A streak is thin, so the cursor only has to be next to it.
fn Navigator.passage_near_cursor(self) -> Size? {
  (column, row) = @picture.grid.cell_of(@cursor)
  for (across, down) in [(0, 0), (-1, 0), (1, 0), (0, -1), (0, 1), (-2, 0), (2, 0)] {
    if @picture.cell(column + across, row + down) is some(cell) { return cell.passage }
  }

  none
}

// Moves the cursor by some cells. The view follows if it reaches an edge.
pub fn Navigator.move(edit self, all: Comparison, across: Int, down: Int) {
  (grid, whole) = (@picture.grid, streak.whole_plot(all))
  @cursor = Point {
    ours: moved(@cursor.ours, across, grid.area.ours, grid.columns, whole.ours),
    theirs: moved(@cursor.theirs, down, grid.area.theirs, grid.rows, whole.theirs),
  }

  ours = following(@cursor.ours, grid.area.ours, whole.ours)
  @show(all, Area { ours, theirs: following(@cursor.theirs, grid.area.theirs, whole.theirs) })
  @mark(all, @passage_near_cursor())
}

// Where a line is larger than a cell, it moves by lines.
fn moved(line: Size, steps: Int, span: Span, cells: Size, whole: Span) -> Size {
  if steps == 0 { return line }
  by_cells = picture.line_at(span, cells, picture.part_of(span, cells, line) + steps)
  (if span.size() <= cells { line + steps } else { by_cells }).clamp(0, whole.end - 1)
}

fn following(line: Size, span: Span, whole: Span) -> Span {
  if span.has(line) { span } else { centered(line, span.size(), whole) }
}

// As near as the ends of the axis allow.
fn centered(line: Size, size: Size, whole: Span) -> Span {
  if size >= whole.size() { return whole }
  start = (line - size / 2).clamp(0, whole.end - size)
  Span { start, end: start + size }
}

pub fn Navigator.zoom_in(edit self, all: Comparison) {
  @snap_cursor(all)
  @scale(all, halved(@area().ours.size()), halved(@area().theirs.size()))
}

fn halved(size: Size) -> Size { max(size / 2, min(size, min_lines)) }

pub fn Navigator.zoom_out(edit self, all: Comparison) {
  @scale(all, 2 * @area().ours.size(), 2 * @area().theirs.size())
}

fn Navigator.scale(edit self, all: Comparison, our_size: Size, their_size: Size) {
  whole = streak.whole_plot(all)
  ours = centered(@cursor.ours, our_size, whole.ours)
  @show(all, Area { ours, theirs: centered(@cursor.theirs, their_size, whole.theirs) })
}

// Zooms to the next folders, files or passage at the cursor. Returns false if there's none smaller.
pub fn Navigator.go_in(edit self, all: Comparison) -> Bool {
  @snap_cursor(all)
  @show(all, @levels(all).first_where(level => is_smaller(level, @area())) else return false)
  true
}

pub fn Navigator.go_out(edit self, all: Comparison) {
  @show(all, @levels(all).last_where(level => is_smaller(@area(), level)) else return)
}

// The areas around the cursor, from the whole plot down to the selected passage.
fn Navigator.levels(self, all: Comparison) -> List<Area> {
  ours = axis.enclosing(all.ours, @cursor.ours)
  theirs = axis.enclosing(all.theirs, @cursor.theirs)
  var levels = List.filled_by(max(ours.size, theirs.size), depth => {
    Area { ours: ours[min(depth, ours.size - 1)], theirs: theirs[min(depth, theirs.size - 1)] }
  })

  if @selected is some(number) { levels.push(streak.bounds(all, all.passages[number])) }
  levels.filter(level => level.has(@cursor))
}

fn is_smaller(inner: Area, outer: Area) -> Bool {
  (narrower, shorter) =
    (outer.ours.size() - inner.ours.size(), outer.theirs.size() - inner.theirs.size())
  narrower >= 0 and shorter >= 0 and narrower + shorter > 0
}

// Selects the next passage in view, or the previous one. If there's none, it zooms out as far as
// it takes to find one.
pub fn Navigator.step(edit self, all: Comparison, is_forward: Bool) {
  if @neighbor(@picture, is_forward) is some(number) { return @select(all, number) }
  for area in reverse @levels(all) {
    if not is_smaller(@area(), area) { continue }
    last = @last_shown(all, area) else continue
    if is_forward and @selected is some(current) and last <= current { continue }

    wider = Picture.new(all, Grid { ..@picture.grid, area }, @filter)
    number = @neighbor(wider, is_forward) else continue
    @picture = wider
    return @select(all, number)
  }
}

fn Navigator.neighbor(self, among: Picture, is_forward: Bool) -> Size? {
  current = @selected else return among.passages.first()
  if is_forward {
    among.passages.first_where(number => number > current)
  } else {
    among.passages.last_where(number => number < current)
  }
}
