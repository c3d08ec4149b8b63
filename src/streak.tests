import ./samples { compare, filler }

test "a streak passes through the lines that hold its symbols, and no others" {
  ours = filler(1, 9).replace("put(1, 2)\n", "\n// why\nput(1,\n2)\n")
  all = compare([("a.c", "x\n"), ("b.c", ours)], [("c.c", filler(1, 9))])
  passage = all.passages[0]
  points = hits(all, passage, passage.matches[0]).map(hit => (hit.point.ours, hit.point.theirs))
  expect points[..5] == [(1, 0), (2, 1), (5, 2), (6, 2), (7, 3)] and points.size == 10
  expect bounds(all, passage)
    == Area { ours: Span { start: 1, end: 13 }, theirs: Span { start: 0, end: 9 } }
}
