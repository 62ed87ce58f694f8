import random

// Reads visits such as "3-7 ..9-12..", where ".." is beside a time that's open.
pub fn visits_of(text: Str) -> List<Visit> {
  text.words().map(word => {
    (arrives, some(clears)) = word.cut('-') else panic("a visit has two times")
    Visit { arrives: time_of(arrives), clears: time_of(clears) }
  })
}

fn time_of(text: Str) -> Time {
  minute = text.trim_chars(".").to_int() else panic("a time is a number")
  Time { minute, is_open: text.contains("..") }
}

// The new track runs from minute 10 to minute 60.
fn compare(previous: Str, current: Str) -> List<Change> {
  changes(visits_of(previous), visits_of(current), Span { first: 10, last: 60 })
}

test "the same timetable has no changes" {
  timetable = each("", "20-30", "..10-10", "60-60..", "..10-15 20-20 50-60..")
  expect compare(timetable, timetable).is_empty()
}

test "a place comes into the path, or leaves it" {
  expect compare("", "20-30") == [:added]
  expect compare("20-30", "") == [:dropped]
}

test "the first arrival and the last clearing move" {
  expect compare("20-30", "25-28") == [:arrival(:by(5)), :clearing(:by(-2))]
  expect compare("20-30 40-50", "19-30 40-50") == [:arrival(:by(-1))]
}

test "a visit that splits in two doesn't clear earlier" {
  expect compare("20-50", "20-30 40-50") == [:visit_count(1, 2)]
  expect compare("20-30 40-50", "20-30 39-50") == [:breaks_moved, :returns_earlier(2, -1)]
  expect compare("20-30 40-50", "20-31 40-50") == [:breaks_moved, :clears_later(1, 1)]
}

test "a break that only grows, or that can't be paired, gives no minutes" {
  expect compare("20-30 40-50", "20-29 41-50") == [:breaks_moved]
  expect compare("20-30 40-50", "20-32 35-42 45-50") == [:visit_count(2, 3)]
}

test "a break is measured between the visits that are compared" {
  expect compare("5-12 20-30 40-50 70-80", "20-33 36-50")
    == [:now_clear, :breaks_moved, :clears_later(1, 3), :returns_earlier(2, -4), :beyond_track(70)]
}

test "the passing of time isn't a change" {
  expect compare("2-9 20-30", "20-30").is_empty()
  expect compare("2-10", each("", "..10-10")).is_empty()
  expect compare(each("5-30", "..0-30"), "..10-30").is_empty()
}

test "a storm that's late is compared with the last old visits" {
  expect compare("2-9", "12-19") == [:arrival(:by(10)), :clearing(:by(10))]
  expect compare("2-10", "12-19") == [:arrival(:by(10)), :clearing(:by(9))]
  expect compare("2-9", "..10-10") == [:clearing(:by(1))]
  expect compare("0-1 3-4 7-9", "13-14 17-19")
    == [:arrival(:by(10)), :clearing(:by(10)), :breaks_moved, :clears_later(1, 10)]
  expect compare("2-9", "12-14 17-19")
    == [:arrival(:by(10)), :clearing(:by(10)), :visit_count(1, 2)]
}

test "a visit stays past if a later one isn't" {
  expect compare("2-9 20-30", "12-19 22-30") == [:arrival(:by(-8)), :visit_count(1, 2)]
}

test "an open time only gives a bound" {
  expect compare("15-50", "..10-60..") == [:arrival(:at_least(-5)), :clearing(:at_least(10))]
  expect compare("..0-50..", "15-40") == [:arrival(:at_least(15)), :clearing(:at_least(-10))]
  expect compare("..15-50..", "12-55") == [:arrival(:now_known), :clearing(:now_known)]
  expect compare("..15-70", "..10-60..") == [:arrival(:unknown), :clearing(:unknown)]
  expect compare("20-50..", "20-60..") == [:clearing(:unknown)]
  expect compare("2-5..", "..10-20") == [:clearing(:now_known)]
}

test "a shorter track doesn't call off a later visit" {
  expect compare("70-80", "") == [:beyond_track(70)]
  expect compare("20-30 60-80 90-95", "20-30") == [:beyond_track(60)]
  expect compare("20-30 70-80", "") == [:dropped, :beyond_track(70)]
  expect compare("70-80", "45-55") == [:arrival(:by(-25)), :clearing(:by(-25)), :not_ruled_out]
}

test "a visit isn't ruled out if the storm was due after the track's last minute" {
  expect compare("20-61", "20-60") == [:clearing(:by(-1)), :not_ruled_out]
  expect compare("20-61..", "20-60") == [:clearing(:at_least(-1)), :not_ruled_out]
  expect compare("20-60", "20-59") == [:clearing(:by(-1))]
  expect compare("20-60..", "20-59") == [:clearing(:at_least(-1))]
}

test "a place that's warned of the track's end isn't warned again" {
  expect compare("20-65 70-80", "20-30") == [:clearing(:by(-35)), :beyond_track(70)]
  expect compare("5-12 50-70", "") == [:now_clear, :dropped]
  expect compare(each("20-70", "20-70.."), "20-60..") == [:clearing(:unknown)]
}

test "a visit has only ended early if it had arrived" {
  expect compare(each("9-20", "..0-11", "..10-20", "2-5.."), "") == [:now_clear]
  expect compare("9-70..", "") == [:now_clear, :not_ruled_out]
  expect compare(each("10-20", "11-20", "..11-20"), "") == [:dropped]
}

test "a visit hasn't ended early if the storm is there at the start" {
  expect compare("5-12 20-30", "..10-30") == [:visit_count(2, 1)]

  // This one arrives after the start, and is rounded down to it.
  expect compare("5-12 20-30", "10-30") == [:now_clear, :arrival(:by(-10))]
}

test "a visit has only ended early if the new track is a visit short" {
  expect compare(each("5-12 20-30", "0-2 5-12 20-30"), "20-30") == [:now_clear]
  expect compare(each("5-30", "0-2 5-30"), "20-30") == [:arrival(:by(15))]
  expect compare("5-30 60-70", "20-30") == [:arrival(:by(15)), :beyond_track(60)]
  expect compare("5-30 59-70", "20-30")
    == [:now_clear, :arrival(:by(-39)), :clearing(:by(-40)), :not_ruled_out]
}

test "only one visit ends early, and the rest are compared" {
  expect compare("5-12 20-30", "") == [:now_clear, :dropped]
  expect compare("5-12 20-30 40-50", "20-50") == [:now_clear, :visit_count(2, 1)]
}

// One to four visits after minute 0. Each of them, and each break, is longer than `margin`.
fn random_timetable(edit rng: random.Rng, margin: Int) -> List<Visit> {
  var timetable = List<Visit>(), minute = 0
  for _ in 0..1 + rng.below(4) {
    arrives = Time { minute: minute + margin + 1 + rng.below(4) }
    minute = arrives.minute + margin + 1 + rng.below(4)
    timetable.push(Visit { arrives, clears: Time { minute } })
  }

  timetable
}

// The same visits, `delay` minutes later, as a track from minute `start` shows them.
fn reissued(timetable: [Visit], delay: Int, start: Int) -> List<Visit> {
  timetable.filter(visit => visit.clears.minute + delay >= start).map(visit => {
    arrives = visit.arrives.minute + delay
    Visit {
      arrives: Time { minute: max(arrives, start), is_open: arrives <= start },
      clears: Time { minute: visit.clears.minute + delay },
    }
  })
}

test "a storm that's a little early is reported so, whenever it's reissued" (seed: u64) {
  var rng = random.new(seed)
  lead = 1 + rng.below(5)
  previous = random_timetable(edit rng, lead)
  for start in 0..100 {
    current = reissued(previous, -lead, start)
    var expected = List<Change>()
    if previous.any(visit => visit.clears.minute - lead < start < visit.clears.minute) {
      expected.push(:now_clear)
    }

    if current.first() is some(next) {
      was_due = previous[previous.size - current.size].arrives.minute
      if not next.arrives.is_open {
        expected.push(:arrival(:by(-lead)))
      } else if start < was_due {
        expected.push(:arrival(:at_least(start - was_due)))
      }

      expected.push(:clearing(:by(-lead)))
    }

    if current.size > 1 { expected.push(:breaks_moved) }
    for number in 2..=current.size { expected.push(:returns_earlier(number, -lead)) }
    found = changes(previous, current, Span { first: start, last: 200 })
    expect (start, found) == (start, expected)
  }
}

test "a storm that was due to have gone is reported as late, by its delay" (seed: u64) {
  var rng = random.new(seed)
  delay = 1 + rng.below(50)
  previous = random_timetable(edit rng, 0)
  due_clear = previous[previous.size - 1].clears.minute
  for start in due_clear + 1..=due_clear + delay {
    current = reissued(previous, delay, start)
    var expected = List<Change>()
    if not current[0].arrives.is_open { expected.push(:arrival(:by(delay))) }
    expected.push(:clearing(:by(delay)))
    if current.size > 1 { expected.push(:breaks_moved) }
    for number in 1..current.size { expected.push(:clears_later(number, delay)) }

    minutes = Span { first: start, last: 200 }
    expect (start, changes(previous, current, minutes)) == (start, expected)
    expect Past.of(previous, current, minutes).count
      == previous.count(visit => visit.clears.minute + delay < start)
  }
}
