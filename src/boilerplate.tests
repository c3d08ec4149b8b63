const limits = Thresholds { min_match: 5, min_passage: 10 }
const matched = Span { start: 100, end: 130 }

// The windows that begin in `first..=last` are common.
fn dimmed(first: Size, last: Size) -> List<Span> {
  var common = BitSet.new()
  _ = common.add_range(first, last + 1)
  parts(matched, common, limits)
}

test "a match is all boilerplate if too little else is left to be a match" {
  expect dimmed(100, 121) == [matched]
  expect dimmed(100, 120) == [Span { start: 100, end: 125 }]
}

test "a short common stretch stays a part of the copy around it" {
  expect dimmed(110, 114).is_empty()
  expect dimmed(110, 115) == [Span { start: 110, end: 120 }]
}

test "a common window that's partly outside the match says nothing about it" {
  expect dimmed(0, 99).is_empty() and dimmed(126, 200).is_empty()
}
