fn spans_of(ends: [(Int, Int)]) -> List<Span> { ends.map(((first, last)) => Span { first, last }) }

test "spans that overlap or share an end are joined" {
  expect merge(spans_of([(5, 9), (0, 5), (6, 7), (9, 9)])) == spans_of([(0, 9)])
}

test "spans that are a minute apart stay apart" {
  expect merge(spans_of([(6, 9), (0, 4), (5, 5)])) == spans_of([(0, 4), (5, 5), (6, 9)])
}

test "an instant splits a gap in two" {
  whole = Span { first: 0, last: 9 }
  expect gaps([], whole) == [whole]
  expect gaps([whole], whole).is_empty()
  expect gaps(spans_of([(0, 2), (5, 5)]), whole) == spans_of([(2, 5), (5, 9)])
}
