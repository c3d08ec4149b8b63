// Edited copies of one text that stand in a row. Each is listed as it is when it's alone.
import ./samples { compare, counted, listed, mix }

// `mix` under another name, and with another shift in its fifth line.
fn shifted(name: Str, shift: Int) -> Text { mix.replace("mix", name).replace("13", "{shift}") }

test "of two or three edited copies in a row, each is a passage, in either set" {
  (count, lines) = each((2, "18+0/19"), (3, "27+0/29"))
  row = [shifted("mix", 15), shifted("mix2", 17), shifted("mix3", 11)][..count].join("\n\n")
  places = ["a.c:1-9", "a.c:11-19", "a.c:21-29"][..count]

  all = compare([("a.c", row)], [("b.c", mix)])
  expect listed(all).sorted() == places.map(place => "57 edited {place} b.c:1-9").sorted()
  expect counted(all) == "{lines} 9+0/9"

  swapped = compare([("b.c", mix)], [("a.c", row)])
  expect listed(swapped).sorted() == places.map(place => "57 edited b.c:1-9 {place}").sorted()
  expect counted(swapped) == "9+0/9 {lines}"
}
