// Edited copies of one text that stand in a row. Each is listed as it is when it's alone.
import random { Rng }
import ./comparison { Comparison }
import ./drawn
import ./samples { compare, counted, filler, listed, mix }
import ./span { Side }
import ./thresholds { Thresholds }

// `mix` under another name, and with another shift in its fifth line.
fn shifted(name: Str, shift: Int) -> Text { mix.replace("mix", name).replace("13", "{shift}") }

test "of two or three edited copies in a row, each is a passage, in either set" {
  (count, lines) = each((2, "18+0/19"), (3, "27+0/29"))
  row = [shifted("mix", 15), shifted("mix2", 17), shifted("mix3", 11)][..count].join("\n\n")
  places = ["a.c:1-9", "a.c:11-19", "a.c:21-29"][..count]

  all = compare([("a.c", row)], [("b.c", mix)])
  expect listed(all).sorted() == places.map(place => "57 edited {place} b.c:1-9").sorted()
  expect counted(all) == "{lines} 9+0/9"

  swapped = compare([("b.c", mix)], [("a.c", row)])
  expect listed(swapped).sorted() == places.map(place => "57 edited b.c:1-9 {place}").sorted()
  expect counted(swapped) == "9+0/9 {lines}"
}

// The lines with up to three edits. A line that's added matches no other.
fn draw_copy(edit rng: Rng, original: Str) -> Text {
  var lines = original.lines().map(line => "{line}\n")
  for _ in 0..rng.below(4) {
    at = rng.below(lines.size)
    match rng.below(4) {
      0 => _ = lines.remove(at)
      1 => lines.insert(at, "{rng.below(1000)};\n".repeat(rng.between(1, 5)))
      2 => lines[at] = lines[at].replace("put", "add")
      else => lines[at] = lines[at].replace(")", "000)")
    }
  }

  lines.join("")
}

fn compare_on(side: Side, copies: Str, original: Str, limits: Thresholds) -> Comparison {
  match side {
    :ours => compare([("a.c", copies)], [("b.c", original)], limits)
    :theirs => compare([("b.c", original)], [("a.c", copies)], limits)
  }
}

// The lines of one side that hold a matched symbol.
fn lines_on(side: Side, all: Comparison) -> Set<u32> {
  lines = (if side is :ours { all.ours } else { all.theirs }).layers_of(0)[2].lines
  Set.of(drawn.matched_pairs(all).map(((ours, theirs)) => {
    lines[if side is :ours { ours.at } else { theirs.at }]
  }))
}

test "whatever their edits, copies in a row keep the lines and passages that they have alone" (
  seed: u64,
  side: Side,
) {
  var rng = random.new(seed)
  limits = Thresholds { max_gap: each(60, 200) }
  original = filler(1, rng.between(9, 20))
  copies = List.filled_by(rng.between(2, 4), _ => draw_copy(edit rng, original))
  alone = List.filled_by(copies.size, at => {
    blank_lines = "\n".repeat(copies[..at].join("").count("\n"))
    compare_on(side, blank_lines + copies[at], original, limits)
  })

  row = compare_on(side, copies.join(""), original, limits)
  for one in alone {
    expect lines_on(side, one).difference(lines_on(side, row)).keys() == []
  }

  // A copy that's too short to be found may pass for a part of its neighbor.
  if alone.all(one => not one.passages.is_empty()) {
    expect listed(row).sorted() == alone.flat_map(one => listed(one)).sorted()
  }
}
