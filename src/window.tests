// The minutes in which none of the quantities is negative, on a leg from `first` to `last`.
fn rounded(first: Int, last: Int, quantities: [(Int, Int)]) -> (Int, Int)? {
  var window = Window.whole_leg()
  for (start, end) in quantities {
    window = try window.while_not_negative(Integer.from_int(start), Integer.from_int(end))
  }

  span = window.rounded_out(Span { first, last })
  (span.first, span.last)
}

test "an opening rounds down and a closing rounds up, before minute 0 too" {
  expect rounded(0, 10, [(-1, 2), (2, -1)]) == (3, 7)
  expect rounded(-10, 0, [(-1, 2), (2, -1)]) == (-7, -3)
}

test "whole minutes aren't rounded" {
  expect rounded(0, 9, [(-1, 2), (2, -1)]) == (3, 6)
  expect rounded(0, 10, [(-1, 1), (1, -1)]) == (5, 5)
  expect rounded(0, 10, [(-1, 0)]) == (10, 10)
}

test "a miss is a miss, even by less than a float could show" {
  huge = 4_000_000_000_000_000_000
  expect rounded(0, 1, [(-huge, huge), (huge, -huge)]) == (0, 1)
  expect rounded(0, 1, [(-huge - 1, huge), (huge, -huge)]) is none
  expect rounded(0, 1, [(-1, -1)]) is none
}
