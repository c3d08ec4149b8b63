// The keys that give verdicts, and what the screens then show.
import io
import system { FakeDisk }
import extra/tui
import ./audit { Verdicts }
import ./comparison { Comparison }
import ./samples
import ./viewer { Viewer, chosen_keys, lines_shown, page_down, streaks_in }

with Fs, Disk, FileInfo, FileControl = FakeDisk.new()

fn Viewer.saved_verdicts(self) -> Verdicts { samples.audited(@app.all).verdicts }

fn three_passages() -> Comparison {
  samples.compare(
    [("a.c", samples.mix.replace("value", "v")), ("j.h", samples.journal)],
    [("b.c", samples.mix), ("c.c", samples.mix), ("k.h", samples.journal)],
  )
}

fn three_copies() -> Comparison {
  samples.compare(
    [("a.c", samples.mix.replace("value", "v"))],
    [("b.c", samples.mix), ("c.c", samples.mix), ("d.c", samples.mix)],
  )
}

test "the list shows each verdict and counts the unreviewed, and the counts of lines stay" {
  var viewer = Viewer.reviewing(three_passages())
  expect viewer.press("").contains("3 passages in view, 3 unreviewed")
  screen = viewer.press("xnc")
  expect screen.contains("3 passages in view, 1 unreviewed") and not screen.contains("stale")
  expect screen.contains("cleared 108 symbols identical j.h:1-9 k.h:1-9 > copied 58 symbols")
  expect screen.contains("17 of 18 lines shared") and screen.contains("26 of 27 lines shared")
  expect viewer.press("u").contains("k.h:1-9 > 58 symbols")
}

test "a verdict can be given side by side, and to boilerplate" {
  var viewer = Viewer.reviewing(samples.with_boilerplate(4, 4))
  expect viewer.press("n ").contains("Verdict: unreviewed")
  screen = viewer.press("c")
  expect screen.contains("Passage: boilerplate") and screen.contains("Verdict: copied")
  expect viewer.press("x").contains("Verdict: cleared")
  expect viewer.press("u").contains("Verdict: unreviewed")
}

// The styles of the plot's dots.
fn Viewer.streaks(edit self) -> List<tui.Style> {
  @frame().runs()[4..17].flat_map(streaks_in).filter(style => not style.reverse)
}

test "copied, cleared and unreviewed streaks each have a color" {
  var viewer = Viewer.reviewing(three_passages())
  _ = viewer.press("xnc")
  expect Set.of(viewer.streaks().map(style => style.color)).keys() == [:magenta, :yellow, :green]
}

test "boilerplate with a verdict stays dim" {
  var viewer = Viewer.reviewing(samples.with_boilerplate(4, 4))
  _ = viewer.press("nc")
  marked = viewer.streaks().filter(style => style.color is :magenta)
  expect not marked.is_empty() and marked.all(style => style.dim)
}

test "v and b combine" {
  var viewer = Viewer.reviewing(samples.with_boilerplate(4, 4))
  expect viewer.press("x").contains("16 passages in view, 15 unreviewed")
  expect viewer.press("v").contains("15 passages in view, 15 unreviewed")
  expect viewer.press("b").contains(" 0 passages in view")
  expect viewer.press("v").contains("1 passage in view, 0 unreviewed")
}

test "when the selected passage is hidden the next is selected, or the first after the last" {
  var viewer = Viewer.reviewing(three_passages())
  (keys, next) = each(
    ("vnx", "58 symbols renamed a.c:1-9 c.c"),
    ("nxv", "58 symbols renamed a.c:1-9 c.c"),
    ("vnnx", "108"),
    ("v\rx", "58 symbols renamed a.c:1-9 b.c"),
    ("vnn\rx", "108"),
  )
  expect viewer.press(keys).contains("> {next}")
}

test "side by side, a verdict that hides a passage opens the next, until none is left" {
  var viewer = Viewer.reviewing(three_passages())
  expect viewer.press("v x").contains("Ours: a.c:1-9 │ Theirs: b.c:1-9")
  screen = viewer.press("xx")
  expect screen.contains("0 passages in view") and screen.contains("17 of 18 lines shared")
  shown = viewer.press("v")
  expect shown.contains("cleared 108 symbols") and shown.count("cleared 58 symbols") == 2
}

test "C and X mark the unreviewed passages, but only after y" {
  var viewer = Viewer.reviewing(three_passages())
  before = viewer.press("c")
  expect viewer.press("X").ends_with("Mark 2 passages as cleared? y/n")
  expect viewer.press(each("n", "x", "\r", "ny")) == before
  expect viewer.press("Xy").contains("3 passages in view, 0 unreviewed")
  expect viewer.app.audit?.verdicts.values() == [:copied, :cleared, :cleared]
  expect viewer.press("C").ends_with("No listed passage is unreviewed")
}

test "marking all leaves alone what's hidden or out of view" {
  var viewer = Viewer.reviewing(samples.with_boilerplate(4, 4))
  (narrow, widen) = each(("b", "b"), ("\r", "0"))
  expect viewer.press("{narrow}C").ends_with("Mark 1 passage as copied? y/n")
  expect viewer.press("y{widen}").contains("16 passages in view, 15 unreviewed")
}

test "a note takes any letters, is shown side by side, and lasts as long as a verdict" {
  var viewer = Viewer.reviewing(three_passages())
  expect viewer.press("m").ends_with("A note needs a verdict. Press Enter or Esc, then c or x")
  expect viewer.press("\rcmquite sure, é?").ends_with("Note: quite sure, é?")
  expect viewer.press("\r x").contains("Verdict: cleared quite sure, é? q quit")
  expect viewer.press("m\x7f\x7f!\r").contains("Verdict: cleared quite sure, ! q quit")
  expect viewer.press("uc").contains("Verdict: copied q quit")
  expect not viewer.session.has_quit()
}

test "a refused m says how to go on, until Enter or Esc, which only dismiss it" {
  var viewer = Viewer.reviewing(three_passages(), (each(40, 80), 24))
  before = viewer.press(each("\r", " ", "?", "vXy"))
  refused = viewer.press("m")
  expect refused.contains("Press Enter") and viewer.press("nq?b+\t\x7f\x1b[B") == refused
  expect viewer.press_key(each(tui.Key.enter, tui.Key.escape)) == before
}

test "m is refused at the question of C, and on the help, which stays open" {
  var viewer = Viewer.reviewing(three_copies())
  plot = viewer.press("")
  expect viewer.frame_after("Cm").text().lines().last() == "Nothing was marked. Press Enter or Esc"
  expect viewer.press("y\r").contains("3 unreviewed") and viewer.saved_verdicts().is_empty()

  help = viewer.press("?")
  expect viewer.frame_after("m").text().lines().last()
    == "No note here. Press Enter or Esc, then Esc to go back"
  expect viewer.press_key(:escape) == help and viewer.press_key(:escape) == plot
}

test "a note outlasts a window that's too small, and takes no keys there" {
  var viewer = Viewer.reviewing(three_copies())
  _ = viewer.press("cmke")
  for size in [(39, 24), (80, 11)] {
    viewer.session.resize(size)
    expect viewer.press("x").starts_with("The window has to be at least 40 by 12.")
  }

  viewer.session.resize((40, 12))
  expect viewer.frame().text().lines().last() == "Note: ke"
  expect viewer.press("pt\r").contains("2 unreviewed")
  saved = samples.audited(viewer.app.all)
  expect saved.verdicts.values() == [:copied] and saved.note_on(0) == "kept"
}

test "Esc cancels a note's edit, and nothing else" {
  var viewer = Viewer.reviewing(three_passages())
  before = viewer.press(" cmold\r")
  _ = viewer.press("m and new")
  expect viewer.press_key(:escape) == before
}

test "a note stays on one line" {
  var viewer = Viewer.reviewing(three_passages())
  _ = viewer.press("cma\n")
  viewer.session.send_event(:paste("b\r\nc\rd\te\x1b"))
  _ = viewer.press("\r")
  expect viewer.app.audit?.note_on(0) == "ab c d e\u{fffd}"
}

test "a note doesn't undo what another viewer did to its verdict" {
  var first = Viewer.reviewing(three_passages())
  _ = first.press(" cmlate")
  var second = Viewer.reviewing(three_passages())
  (key, outcome) =
    each(("x", "cleared late"), ("u", "unreviewed Not saved: the verdict has been removed"))
  _ = second.press(key)
  expect first.press("\r").contains("Verdict: {outcome}")
}

test "side by side, a page is a line shorter with a review, to leave room for the verdict" {
  var viewer = Viewer.reviewing(samples.hundred_lines())
  expect lines_shown(viewer.frame_after(" ")) == (1, 17)
  expect lines_shown(viewer.frame_after(page_down)) == (18, 34)
}

test "the help covers the keys for verdicts" {
  var viewer = Viewer.reviewing(three_passages(), (120, 40))
  expect viewer.press(each("", " ")).ends_with("c copied x cleared m note")
  help = viewer.press("?")
  expect ["c x mark", "u remove", "m edit", "C X on", "v on"].all(line => help.contains(line))
}

const some_keys = "ccxxumCXyyvnpb+-0l? \r\x7f"

test "after any keys, on a screen of any size, what's shown is what's saved" (
  choices: List<u8>,
  columns: u8,
  rows: u8,
) {
  var viewer = Viewer.reviewing(samples.with_boilerplate(4, 4), (Int(columns), Int(rows) / 4))
  for key in chosen_keys(some_keys, choices.first_items(20)).chars {
    _ = viewer.press("{key}")
    (all, navigator) = (viewer.app.all, viewer.app.navigator)
    expect (navigator.selected is none) == (navigator.position() is none)
    if viewer.app.reader is some(open) {
      expect navigator.selected.map(number => all.passages[number]) == open.passage
      expect navigator.selected == open.number
    }
  }

  expect viewer.app.navigator.filter.verdicts == samples.audited(viewer.app.all).verdicts
}

const printable: List<Text> = List.filled_by(95, at => "{Char(u8(32 + at))}")

test "wherever m is pressed, what's typed up to Enter or Esc changes no verdict" (
  before: List<u8>,
  typed: List<u8>,
) {
  var viewer = Viewer.reviewing(three_passages())
  _ = viewer.press(chosen_keys(some_keys, before.first_items(8)))

  // These lead to each screen, to a question, and to a plot with no passage.
  _ = viewer.press(each("", "\r", "\r ", "\r r", "\r?", "\rs", "\rC", "\rvXy"))
  verdicts = viewer.saved_verdicts()
  _ = viewer.press("m")
  for key in typed.first_items(8).map(at => printable[at % printable.size])
      + ["\n", "\t", "rcuxq"] {
    _ = viewer.press(key)
    expect viewer.saved_verdicts() == verdicts
  }

  expect viewer.press_key(each(tui.Key.enter, tui.Key.escape)).contains("q quit")
    and not viewer.session.has_quit()
  expect viewer.saved_verdicts() == verdicts
}

test "the plot says how many verdicts are stale" {
  var first = Viewer.reviewing(three_passages())
  _ = first.press("xncnc")
  var later =
    Viewer.reviewing(samples.compare([("j.h", samples.journal)], [("k.h", samples.journal)]))
  expect later.press("").contains("2 stale verdicts")
}

test "if a save fails the screen says so, and nothing else changes" {
  var viewer = Viewer.reviewing(three_passages())
  before = viewer.press(each("x", " x"))
  Fs.free_bytes = 0
  (above, reason) = viewer.press(each("c", "u")).cut_text("Not saved: ")
  expect reason is not none and before.starts_with(above)
  expect viewer.press("z") == before
}

test "without a review, m does nothing on the help" {
  var viewer = Viewer.new(three_passages())
  help = viewer.press("?")
  expect viewer.press("m") == help
}

test "without a review, its keys only say that it's needed" {
  var viewer = Viewer.new(three_passages())
  key = each("c", "x", "u", "m", "C", "X", "v")
  before = viewer.press(if "CXv".contains(key) { "" } else { each("", " ") })
  expect viewer.press(key).ends_with("Verdicts need --review FILE")
  expect viewer.press("z") == before and not io.exists("audit")
}
