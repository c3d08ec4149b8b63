// What the screens show without a review.
import random { Rng }
import ./comparison { Comparison }
import ./drawn
import ./samples
import ./viewer { Viewer, chosen_keys, lines_shown, page_down, page_up, squeezed, streaks_in }

fn frame_after(take all: Comparison, keys: Str, size: (Int, Int) = (80, 24)) -> Frame {
  var opened = Viewer.new(all, size)
  opened.frame_after(keys)
}

fn screen_after(keys: Str) -> Text { frame_after(samples.projects(), keys).text() }

test "the viewer opens on both whole sets, with the largest passage selected" {
  screen = squeezed(frame_after(samples.projects(), ""))

  // The copies have 22 lines. The line that we added has a semicolon that matches, so it counts
  // too.
  expect screen.contains("Ours → db/ 23 of 173 lines shared")
  expect screen.contains("Theirs ↓ lib/ 22 of 157 lines shared")
  expect screen.contains("2 passages in view")
  expect screen.contains("> 89 symbols edited")
}

test "the titles and counts follow the zoom" {
  screen = squeezed(frame_after(samples.projects(), "n\r"))
  expect screen.contains("Ours → db/log/write.c 10 of 60 lines shared")
  expect screen.contains("1 passage in view")
  expect screen_after("n\r0p") == screen_after("")
}

test "= zooms in by half, and Home shows everything" {
  var opened = Viewer.new(samples.hundred_lines())
  expect opened.press("=").count(" 50 of 50 lines shared") == 2
  expect opened.press_key(:home).count(" 100 of 100 lines shared") == 2
}

test "side by side, Page Down and Page Up scroll by all the lines that are shown" {
  var opened = Viewer.new(samples.hundred_lines())
  expect lines_shown(opened.frame_after(" ")) == (1, 18)
  expect lines_shown(opened.frame_after(page_down)) == (19, 36)
  expect lines_shown(opened.frame_after(page_up)) == (1, 18)
}

test "boilerplate is dim, and b hides it" {
  frame = frame_after(samples.with_boilerplate(4, 4), "")
  expect frame.text().contains("12 of 92 lines shared + 80 boilerplate")

  // These rows of the plot have only the last two of their files.
  for row in frame.runs()[11..16] {
    streaks = streaks_in(row)
    expect not streaks.is_empty() and streaks.all(style => style.dim)
  }

  hidden = frame_after(samples.with_boilerplate(4, 4), "b").text()
  expect hidden.contains("1 passage in view") and hidden.contains("boilerplate hidden")
}

test "sets that share nothing can be explored too" {
  all = samples.compare([("a.c", "a")], [("b.c", "1")])
  expect frame_after(all, "n\r+jl-p").text().contains("0 passages in view")
}

test "Enter goes from the folders down to the two passages side by side" {
  screen = squeezed(frame_after(samples.projects(), "\r\r\r\r"))
  expect screen.contains("Ours: db/index/search.c:31-43 │ Theirs: lib/btree/find.c:6-17")
  expect screen.contains("33 ~ while (lo < high) \{ │ 8 ~ while (low < high) \{")
  expect screen.contains("35 ! trace(mid); │ 36 ~")
  expect screen.contains("seek ↔ find_key, lo ↔ low, mid ↔ middle")
  expect screen_after(" ") == screen_after("\r\r\r\r")
}

test "in a passage, Tab goes round its matches, n goes to the next, and Backspace returns" {
  expect screen_after(" \t").contains("Match 2 of 2")
  expect screen_after(each(" \t\t", " ][", " np", " jk")) == screen_after(" ")
  expect screen_after(" n").contains("60 symbols verified, identical")
  expect screen_after(" \x7f") == screen_after("")
}

test "a chain says so if its matches don't agree on one renaming" {
  ours = samples.renamed().replace("? lo :", "? high :")
  all = samples.compare(
    [("a.c", ours + samples.filler(1, 5))],
    [("b.c", samples.original + samples.filler(1, 5))],
  )
  expect frame_after(all, " ").text().contains("matches, whose renamings disagree")
  expect not screen_after(" ").contains("disagree")
}

test "a copy under another file name is drawn and opened like any other" {
  all = samples.compare([("mix.hpp", samples.mix)], [("mix.txt", samples.mix)])
  same_name = samples.compare([("mix.hpp", samples.mix)], [("mix.hpp", samples.mix)])
  keys = each("", " ")
  expect frame_after(all, keys).text().replace("txt", "hpp") == frame_after(same_name, keys).text()
  expect frame_after(all, " ").text().contains("58 symbols verified, identical")
}

test "recased SQL is marked as renamed, and r lists both spellings" {
  ours = samples.query.replace("GROUP BY", "GROUP by").replace("ORDER BY", "ORDER By")
  all = samples.compare([("a.sql", ours)], [("b.sql", samples.query)])
  screen = squeezed(frame_after(all, " "))
  expect screen.contains("5 ~ GROUP by c.name │ 5 ~ GROUP BY c.name")
  expect screen.contains("67 symbols verified, 2 words recased or renamed")
  expect squeezed(frame_after(all, " r")).contains("by ↔ BY By ↔ BY")
}

test "a match far along a line is scrolled into view" {
  minified = (samples.filler(1, 999) + samples.original).replace("\n", "")
  all = samples.compare([("a.c", minified)], [("b.c", samples.renamed())])
  expect frame_after(all, " ").text().contains("! ‹)int find_key(struct page *page›│")
}

// What the two sides show, without the headings and the rows below them.
fn panes(frame: Frame) -> (Text, Text) {
  rows = frame.text().lines()[2..].map(row => "{row}").filter(row => row.contains("│"))
  (
    rows.map(row => row.split_text("│").list()[0]).join("\n"),
    rows.map(row => row.split_text("│").list()[1]).join("\n"),
  )
}

test "a minified copy opens beside the start of its original" {
  spread = samples.filler(1, 40) + samples.original
  minified = spread.replace("\n", " ")
  (ours, theirs) = each((minified, spread), (spread, minified))
  (left, right) = panes(frame_after(samples.compare([("a.c", ours)], [("b.c", theirs)]), " "))
  expect left.contains("put(1, 0)") and right.contains("put(1, 0)")
}

// Three runs of 60 numbers, from 1000, 2000 and 3000, with numbers from `own` around them.
fn laid_out(edit rng: Rng, own: Int) -> Text {
  breaks = [0.0, 0.02, 0.2, 1.0][rng.below(4)]
  var text = ""
  for part in 1..=3 {
    added = List.filled_by(rng.between(1, 40), at => own + 100 * part + at)
    for number in added + List.filled_by(60, at => 1000 * part + at) {
      text.add("{number}{if rng.chance(breaks) { "\n" } else { " " }}")
    }
  }

  text
}

test "both sides show where a match begins, however their lines are broken" (seed: u64) {
  var rng = random.new(seed)
  all = samples.compare([("a.c", laid_out(edit rng, 5000))], [("b.c", laid_out(edit rng, 7000))])
  size = (rng.between(40, 120), rng.between(12, 40))
  (keys, first) = each((" ", 1000), (" \t", 2000), (" [", 3000))
  (left, right) = panes(frame_after(all, keys, size))

  // Up to 19 symbols may be trimmed, and as many passed over on the way to a line break.
  start = List.filled_by(39, at => "{first + at}")
  expect start.any(number => left.contains(number) and right.contains(number))
}

test "a file can't send commands to the terminal" {
  text = "// \x1b[2J\n{samples.original}"
  all = samples.compare([("\x1b[2J.c", text)], [("b.c", text)])
  expect not frame_after(all, each("", " ")).text().contains("\x1b")
}

test "the help and the list of names open over a screen, and close back to it" {
  expect screen_after("?").contains("zoom in: folders")
  expect screen_after("? ").contains("who copied whom")
  expect screen_after(" r").contains("3 names differ")
  expect screen_after(" r\x7f?\x7f") == screen_after(" ")
}

const some_keys = "hjklHJKL+-0npbrs? []\t\r\x7f"

test "any keys work on a screen of any size" (choices: List<u8>, columns: u8, rows: u8) {
  keys = chosen_keys(some_keys, choices.first_items(20))
  _ = frame_after(samples.projects(), keys, (Int(columns), Int(rows) / 4))
}

const odd_pieces = [
  "a",
  "7",
  "語",
  "é",
  "e\u{301}",
  "👩\u{200d}💻",
  "“",
  "\u{a0}",
  "\u{202e}",
  "\t",
  "\r\n",
  "\n",
  "\x1b",
  `"`,
  "`",
  "$\{",
  "}",
  `\`,
  "/",
  "/*",
  "*/",
  "#",
  `r#"`,
  `f"`,
  "$",
  "[=[",
  "=begin",
]

test "any keys work on any text" (text: List<u8>, choices: List<u8>) {
  body = text.first_items(60).map(choice => odd_pieces[choice % odd_pieces.size]).join("")
  name = "語.{each("js", "rs", "py", "sh")}"
  all = samples.compare([(name, "{body}a")], [(name, "7{body}\n{body}")], drawn.small)
  keys = chosen_keys(some_keys, choices.first_items(12))
  screen = frame_after(all, " {keys}", (40, 12)).text()
  expect not screen.contains("\x1b") and not screen.contains("\u{202e}")
}
