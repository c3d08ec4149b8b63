// Text that was copied unchanged is one passage, with its code and its comments together.
import ./evidence { Evidence }
import ./samples { compare, counted, journal, listed, mix }

test "a header that was copied whole has its declarations counted and marked" {
  all = compare([("a.h", journal)], [("b.h", journal)])
  expect listed(all) == ["108 identical a.h:1-9 b.h:1-9"] and counted(all) == "8+0/9 8+0/9"
  evidence = Evidence.of(all, all.passages[0])
  for line in [3, 8] {
    expect evidence.ours.fate_of_line(line) == :same and evidence.theirs.fate_of_line(line) == :same
  }
}

test "long code and long comments that were copied together are one passage" {
  text = "{journal}\n{mix}"
  all = compare([("a.c", text)], [("b.c", text)])
  expect listed(all) == ["166 identical a.c:1-18 b.c:1-18"] and counted(all) == "17+0/18 17+0/18"
}

test "they're listed apart if the code goes on, renamed, past what's unchanged" {
  text = "{journal}\n{mix}"
  all = compare([("a.c", text.replace("value", "v"))], [("b.c", text)])
  expect listed(all) == ["79 renamed a.c:4-18 b.c:4-18", "68 identical comments a.c:1-8 b.c:1-8"]
  expect counted(all) == "17+0/18 17+0/18"
}
