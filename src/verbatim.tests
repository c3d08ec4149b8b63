// Text that was copied unchanged is found whatever its files are called.
import ./samples { compare, counted, listed, mix }

// This has 52 symbols of code, and 15 in its comments.
const totals = """
  def totals(rows, start):
      sums = []  # one for each row
      for row in rows:
          total = start  # carried over, so it's never zero
          for cell in row:
              total += cell * 2 + 1
          sums.append(total)
      return sorted(sums, reverse=True)[:10]
  """

test "code is found in a file that's read as prose" {
  prose = each("mix", "mix.txt")
  (ours, theirs) = each(("mix.hpp", prose), (prose, "mix.hpp"))
  all = compare([(ours, mix)], [(theirs, mix)])
  expect listed(all) == ["58 identical {ours}:1-9 {theirs}:1-9"]
  expect counted(all) == "9+0/9 9+0/9"
}

test "code is found in a file whose language has other comments" {
  name = each("totals", "totals.py.in")
  all = compare([(name, totals)], [("totals.py", totals)])
  expect listed(all) == ["67 identical {name}:1-8 totals.py:1-8"]
  expect counted(all) == "8+0/8 8+0/8"
}

test "code is found in a part of a document" {
  all = compare(
    [("mix.c", mix)],
    [("notes.md", "Found on a forum:\n\n{mix}\n\nIt seems to work.\n")],
  )
  expect listed(all) == ["58 identical mix.c:1-9 notes.md:3-11"]
  expect counted(all) == "9+0/9 9+0/13"
}

test "each file that holds a copy has one passage" {
  all = compare([("mix.c", mix)], [("mix.c", mix), ("mix.java", mix), ("mix.txt", mix)])
  expect listed(all) == ["c", "java", "txt"].map(kind => "58 identical mix.c:1-9 mix.{kind}:1-9")
  expect counted(all) == "9+0/9 27+0/27"
}
