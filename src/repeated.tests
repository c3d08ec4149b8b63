// Edited copies of one text that stand in a row. Each is listed as it is when it's alone.
import random { Rng }
import ./comparison { Comparison }
import ./drawn
import ./samples { compare, counted, filler, listed, mix }
import ./span { Side }
import ./thresholds { Thresholds }

// `mix` under another name, and with another shift in its fifth line.
fn shifted(name: Str, shift: Int) -> Text { mix.replace("mix", name).replace("13", "{shift}") }

test "of two or three edited copies in a row, each is a passage, in either set" {
  (count, lines) = each((2, "18+0/19"), (3, "27+0/29"))
  row = [shifted("mix", 15), shifted("mix2", 17), shifted("mix3", 11)][..count].join("\n\n")
  places = ["a.c:1-9", "a.c:11-19", "a.c:21-29"][..count]

  all = compare([("a.c", row)], [("b.c", mix)])
  expect listed(all).sorted() == places.map(place => "57 edited {place} b.c:1-9").sorted()
  expect counted(all) == "{lines} 9+0/9"

  swapped = compare([("b.c", mix)], [("a.c", row)])
  expect listed(swapped).sorted() == places.map(place => "57 edited b.c:1-9 {place}").sorted()
  expect counted(swapped) == "9+0/9 {lines}"
}

// The lines with up to three edits, and a last that no match can cross. A line that's added matches
// no other.
fn draw_copy(edit rng: Rng, original: Str) -> Text {
  var lines = original.lines().map(line => "{line}\n")
  for _ in 0..rng.below(4) {
    at = rng.below(lines.size)
    match rng.below(4) {
      0 => _ = lines.remove(at)
      1 => lines.insert(at, "{rng.below(1000)};\n".repeat(rng.between(1, 5)))
      2 => lines[at] = lines[at].replace("put", "add")
      else => lines[at] = lines[at].replace(")", "000)")
    }
  }

  "{lines.join("")}~\n"
}

fn compare_on(side: Side, copies: Str, original: Str, limits: Thresholds) -> Comparison {
  match side {
    :ours => compare([("a.c", copies)], [("b.c", original)], limits)
    :theirs => compare([("b.c", original)], [("a.c", copies)], limits)
  }
}

// The places of one side's matched symbols.
fn matched_on(side: Side, all: Comparison) -> Set<Size> {
  Set.of(drawn.matched_pairs(all)
    .map(((ours, theirs)) => if side is :ours { ours.at } else { theirs.at }))
}

// The lines of one side that are matched whole. A ragged end is only kept where it's needed.
fn lines_on(side: Side, all: Comparison) -> Set<u32> {
  lines = (if side is :ours { all.ours } else { all.theirs }).layer(0, :verbatim).lines
  matched = matched_on(side, all)
  var whole = Set.of(lines)
  for at, line in lines {
    if not matched.has(at) { _ = whole.swap_remove(line) }
  }

  whole
}

test "whatever their edits, copies in a row keep the lines and passages that they have alone" (
  seed: u64,
  side: Side,
) {
  var rng = random.new(seed)
  limits = Thresholds { max_gap: each(60, 200) }
  original = filler(1, rng.between(9, 20))
  copies = List.filled_by(rng.between(2, 4), _ => draw_copy(edit rng, original))
  alone = List.filled_by(copies.size, at => {
    blank_lines = "\n".repeat(copies[..at].join("").count("\n"))
    compare_on(side, blank_lines + copies[at], original, limits)
  })

  row = compare_on(side, copies.join(""), original, limits)
  for one in alone {
    expect lines_on(side, one).difference(lines_on(side, row)).keys() == []
  }

  // A scrap, or a copy of another part of the original, can't be told from more of its neighbor.
  parts = alone.map(one => matched_on(if side is :ours { :theirs } else { :ours }, one))
  are_of_one_text = parts.all(one => parts.all(other => {
    3 * one.intersection(other).size > 2 * min(one.size, other.size)
  }))

  if are_of_one_text {
    expect listed(row).sorted() == alone.flat_map(one => listed(one)).sorted()
  }
}
