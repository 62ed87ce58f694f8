import ./changes { visits_of }
import ./visits { Time }

// The smallest tolerance that leaves a place out, if any does. The new track is from 10 to 60.
fn least_tolerance(previous: Str, current: Str) -> Int? {
  (was, now) = (visits_of(previous), visits_of(current))
  for tolerance in 0..=60 {
    if is_left_out(was, now, Span { first: 10, last: 60 }, tolerance) { return tolerance }
  }

  none
}

test "a move of exactly the tolerance is within it, either way" {
  expect least_tolerance("20-30", each("17-30", "23-30", "20-27", "20-33", "17-33", "23-31")) == 3
}

test "the tolerance covers the times between visits too" {
  current = each("20-26 40-50", "20-34 40-50", "20-30 36-50", "21-31 44-51")
  expect least_tolerance("20-30 40-50", current) == 4
}

test "a place with no changes isn't counted as left out" {
  expect least_tolerance(each("", "2-9"), "") is none
  expect least_tolerance(each("20-30", "2-9 20-30"), "20-30") is none
  expect least_tolerance("5-30", "..10-30") is none
}

test "a place that has gained or lost a visit is never left out" {
  expect least_tolerance(each("", "20-24 26-30", "20-30 60-60"), "20-30") is none
  expect least_tolerance("20-30", each("", "20-24 26-30")) is none
}

test "a place that's now clear is never left out" {
  expect least_tolerance("5-11", "") is none
  expect least_tolerance("5-11 20-30", each("20-30", "21-31")) is none
}

test "the tolerance skips past visits, unless the storm is late" {
  expect least_tolerance("2-9 20-30", "21-31") == 1
  expect least_tolerance("0-1 7-9", each("11-13", "..10-13")) == 4
}

test "an open time is within any tolerance if it gives no change" {
  expect least_tolerance(each("0-30", "10-30", "..0-30", "..10-30"), "..10-31") == 1
  expect least_tolerance("20-60..", "21-60..") == 1
}

test "an open time is within no tolerance if it gives a change" {
  expect least_tolerance(each("11-30", "..11-30"), "..10-30") is none
  expect least_tolerance(each("..10-30", "..11-30", "..12-30"), "11-30") is none
  expect least_tolerance(each("20-59", "20-60", "20-61", "20-59..", "20-61.."), "20-60..") is none
  expect least_tolerance(each("20-58..", "20-59..", "20-60.."), "20-59") is none
}

test "no tolerance hides that the track ends too soon" {
  expect least_tolerance("50-60", "48-58") == 2
  expect least_tolerance("51-61", each("49-59", "51-60")) is none
  expect least_tolerance("60-61", "58-59") is none
}

test "the widest move is beyond any tolerance" {
  (early, late) = (Time { minute: Int.min_value() }, Time { minute: Int.max_value() })
  (first, last) = (Visit { arrives: early, clears: early }, Visit { arrives: late, clears: late })
  expect not has_barely_moved(first, last, 60) and not has_barely_moved(last, first, 60)
}
