const limits = Thresholds { min_match: 5, min_passage: 10 }

// The match covers 100..130 of our layer, and the windows that begin in `first..=last` are common.
fn dimmed(first: Size, last: Size) -> List<Span> {
  var common = Common {}
  _ = common.as_written.add_range(first, last + 1)
  symbols = List.filled(30, Symbol(0))
  parts(100, symbols, symbols, common, limits)
}

test "a match is all boilerplate if too little else is left to be a match" {
  expect dimmed(100, 121) == [Span { start: 0, end: 30 }]
  expect dimmed(100, 120) == [Span { start: 0, end: 25 }]
}

test "a short common stretch stays a part of the copy around it" {
  expect dimmed(110, 114).is_empty()
  expect dimmed(110, 115) == [Span { start: 10, end: 20 }]
}

test "a common window that's partly outside the match says nothing about it" {
  expect dimmed(0, 99).is_empty() and dimmed(126, 200).is_empty()
}
