import random
import ./drawn
import ./samples

fn started(all: Comparison) -> Navigator {
  var navigator = Navigator.new(all)
  navigator.resize(all, 40, 12)
  navigator
}

fn Navigator.titles(self, all: Comparison) -> Text {
  "{axis.title(all.ours, @area().ours)} {axis.title(all.theirs, @area().theirs)}"
}

test "the plot zooms from folders to files to the passage, and back out the same way" {
  all = samples.projects()
  var navigator = started(all), areas = List<Area>(), titles = List<Text>()
  loop {
    areas.push(navigator.area())
    titles.push(navigator.titles(all))
    if not navigator.go_in(all) { break }
  }

  files = "db/index/search.c lib/btree/find.c"
  expect titles == ["db/ lib/", "db/index/ lib/btree/", files, files]
  expect navigator.area() == streak.bounds(all, all.passages[0])
  for area in reverse areas {
    expect navigator.area() == area and navigator.selected == 0
    navigator.go_out(all)
  }
}

test "stepping past the last passage in view zooms out to the next, if there is one" {
  all = samples.projects()
  var navigator = started(all)
  while navigator.go_in(all) {}
  navigator.step(all, true)
  expect navigator.selected == 1 and navigator.titles(all) == "db/ lib/"
  _ = navigator.go_in(all)
  navigator.step(all, true)
  expect navigator.selected == 1 and navigator.titles(all) == "db/log/write.c lib/wal.c"
}

fn Navigator.clear_selected(edit self, all: Comparison) {
  var verdicts = copy @filter.verdicts
  verdicts[@selected else return] = :cleared
  @set_verdicts(all, verdicts)
}

test "from anywhere, hiding each passage in turn leads through all that the plot lists" (
  seed: u64,
) {
  var rng = random.new(seed)
  all = drawn.patchwork(edit rng)
  var navigator = started(all)
  if rng.chance(0.5) { navigator.toggle_boilerplate(all) }
  navigator.toggle_reviewed(all)
  listed = copy navigator.picture.passages
  for _ in 0..rng.below(5) { navigator.step(all, true) }
  for _ in 0..rng.below(3) { _ = navigator.go_in(all) }

  for _ in listed { navigator.clear_selected(all) }
  expect navigator.selected is none and navigator.filter.verdicts.keys().sorted() == listed
}

test "the cursor selects the streak that it's on" {
  all = samples.projects()
  var navigator = started(all)
  navigator.move(all, 0, 5)
  expect navigator.selected is none
  navigator.move(all, 0, -5)
  expect navigator.selected == 0
}

test "zooming by halves stays on the selected passage" {
  all = samples.projects()
  var navigator = started(all)
  for _ in 0..9 { navigator.zoom_in(all) }
  expect navigator.area().ours.size() == min_lines and navigator.selected == 0
  for _ in 0..9 { navigator.zoom_out(all) }
  expect navigator.area() == streak.whole_plot(all)
}

type Action =
  | move(i8, i8)
  | zoom_in
  | zoom_out
  | go_in
  | go_out
  | step(Bool)
  | toggle
  | resize(u8)
  | toggle_reviewed
  | clear

test "the cursor and the selection are always in view" (
  actions: List<Action>,
  has_boilerplate: Bool,
) {
  all = if has_boilerplate { samples.with_boilerplate(4, 4) } else { samples.projects() }
  var navigator = started(all)
  for action in actions.first_items(40) {
    match action {
      :move(across, down) => navigator.move(all, across, down)
      :zoom_in => navigator.zoom_in(all)
      :zoom_out => navigator.zoom_out(all)
      :go_in => _ = navigator.go_in(all)
      :go_out => navigator.go_out(all)
      :step(is_forward) => navigator.step(all, is_forward)
      :toggle_reviewed => navigator.toggle_reviewed(all)
      :clear => navigator.clear_selected(all)
      :toggle => navigator.toggle_boilerplate(all)
      :resize(size) => navigator.resize(all, Int(size) + 1, Int(size) / 8 + 1)
    }

    area = navigator.area()
    expect area.has(navigator.cursor)
    expect area.ours.end <= all.ours.line_count and area.theirs.end <= all.theirs.line_count
    expect (navigator.selected is none) == (navigator.position() is none)
  }
}
