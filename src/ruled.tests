// A ruled line is no evidence of copying, so it can't make a passage long enough.
import random { Rng }
import ./comparison { Comparison }
import ./corpus { Source }
import ./drawn { one_of }
import ./samples { compare, counted, filler, listed, mix }
import ./thresholds { Thresholds }

const ruled_comment = "/* {"-".repeat(70)} */\n"

test "two files that share only a ruled line and an include have no passage" {
  head = "{ruled_comment}#include <stdio.h>\n"
  all = compare([("a.c", "{head}int a;\n")], [("b.c", "{head}void f(void);\n")])
  expect listed(all) == [] and counted(all) == "0+0/3 0+0/3"
}

test "a passage that's long enough keeps its ruled line, and its size" {
  text = ruled_comment + mix
  all = compare([("a.c", text)], [("b.c", text)])
  expect listed(all) == ["132 identical a.c:1-10 b.c:1-10"] and counted(all) == "10+0/10 10+0/10"
}

test "nine marks in a row count as nine symbols, and ten as one" {
  (marks, lines, found) = each((9, 7, true), (10, 7, false), (10, 8, false), (10, 9, true))
  text = "{filler(1, lines)}{"=".repeat(marks)}"
  name = each("a.c", "a.txt")
  expect listed(compare([(name, text)], [(name, text)])).size == Int(found)
}

test "a passage's ragged ends stay if it would be too short with only its ruled line" {
  rest = "+ 2\n{"=".repeat(15)}\n{filler(1, 7)}3 4 5 6 7"
  name = each("a.c", "a.txt")
  expect listed(compare([(name, "1 {rest} 8")], [(name, "0 {rest} 9")]))
    == ["64 identical {name}:1-10 {name}:1-10"]
}

test "short pieces of ruled lines aren't chained into a passage" {
  ours = List.filled_by(12, at => "{"=".repeat(12)}\n{at}\n").join("")
  theirs = List.filled_by(12, at => "{"=".repeat(12)}\n{at + 100}\n").join("")
  expect listed(compare([("a.txt", ours)], [("b.txt", theirs)], Thresholds {
    min_match: 5,
    max_copies: 1000,
  })) == []
}

test "a ruled line doesn't draw a match away from an edited copy" {
  (head, tail, rule) = (filler(1, 5), filler(2, 5), "=".repeat(40))
  all = compare([("a.txt", "{head}1\n{rule}\n2\n{tail}")], [("b.txt", "{head}3\n{tail}4\n{rule}")])
  expect listed(all) == ["60 edited a.txt:1-13 b.txt:1-11"]
}

test "a renamed copy with a ruled line is whole, though a false match overlaps its first half" {
  text = "{filler(1, 5)}{"=".repeat(70)}\nx {filler(2, 5)}"
  all = compare([("a.c", "x\n{text}")], [("b.c", "y\n{text.replace("put", "add")}")])
  expect listed(all) == ["131 renamed a.c:2-12 b.c:2-12"]
}

// The copy is in `name`, and each of the others has one of its halves.
fn among_halves(name: Str, first_line: Int, head: Str, tail: Str, rule: Str) -> List<Source> {
  halves = List.filled_by(34, number => Source {
    name: "near{number}.c",
    text: if number % 2 == 0 { head + rule } else { rule + tail },
  })

  halves + [Source { name: "{name}.c", text: "{first_line}\n{head}{rule}{tail}" }]
}

test "a copy with a ruled line in it is found, though each of its halves is in a crowd" {
  (rule, name, end) = each((ruled_comment, "put", ""), ("{"=".repeat(70)}\n", "add", "end"))
  (head, tail) = (filler(1, 4), filler(2, 4).trim() + end)
  all = Comparison.new(
    among_halves("a", 1, head.replace("put", name), tail.replace("put", name), rule),
    among_halves("z", 2, head, tail, rule),
    Thresholds {},
  )
  expect listed(all).any(passage => passage.ends_with(" a.c:2-10 z.c:2-10"))
}

const limits = Thresholds { min_match: 4, min_passage: 14, max_gap: 3 }

// Words, and rows of marks or of words that are about as long as a ruled line.
fn draw_text(edit rng: Rng) -> Text {
  pieces = List.filled_by(rng.between(1, 18), _ => {
    if rng.chance(0.75) {
      return one_of(edit rng, ["a", "b", "if", "7", ";", "+", "\n"])
    }

    one_of(edit rng, ["=", "+", "═", "= ", "~\n", "7 "]).repeat(rng.between(8, 20))
  })

  "b {pieces.join(" ")} ;"
}

test "unchanged text is a passage exactly when it's long enough, in code, comments or prose" (
  seed: u64,
) {
  var rng = random.new(seed)
  body = draw_text(edit rng)
  (name, text) = each(("a.c", body), ("a.c", "/* {body} */"), ("a.txt", body))
  symbols = drawn.symbols_of(text)
  passages = compare([(name, text)], [(name, text)], limits).passages
  expect passages.any(passage => passage.size == symbols.size)
    == (drawn.length_of(symbols) >= limits.min_passage)
}

test "no passage is too short without its ruled lines, even if it's renamed or edited" (seed: u64) {
  var rng = random.new(seed)
  parts = List.filled_by(3, _ => draw_text(edit rng))
  (name, joint) = each(("a.c", "1"), ("a.c", "/* 1 */"), ("a.c", "// 1"), ("a.txt", "1"))
  ours = parts.join(joint).replace("a", each("a", "c"))
  all = compare([(name, ours)], [(name, parts.join(joint.replace("1", "2 3")))], limits)
  symbols = drawn.symbols_of(ours)
  for passage in all.passages {
    positions = all.ours.layers[passage.our_layer].positions
    expect limits.min_passage <= passage.matches.sum(found => {
      drawn.length_of(positions[found.ours..][..found.size].map(position => symbols[position]))
    })
  }
}
