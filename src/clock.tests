import ./model_clock { WallClock, first_of_month }

test parse_time_of_day {
  "00:00" => 0
  "14:30" => 870
  "23:59" => 1439
}

test "a time of day has exactly the digits of HH:MM, and has to exist" {
  text = each(
    "24:00",
    "12:60",
    "9:30",
    "09:3",
    "009:30",
    "+9:30",
    "09:-3",
    "09.30",
    "09:30:00",
    "",
    "é:30",
  )
  expect parse_time_of_day(text) is none
}

test "zones run from UTC-12:00 to UTC+14:00" {
  expect Zone.read(each("UTC", "UTC+00:00", "UTC-00:00")) == Zone { ahead: 0 }
  expect Zone.read("UTC-00:30") == Zone { ahead: -30 }
  expect Zone.read("UTC+05:59") == Zone { ahead: 359 }
  expect Zone.read("UTC-12:00") == Zone { ahead: -720 }
  expect Zone.read("UTC+14:00") == Zone { ahead: 840 }
}

test "nothing else is a zone" {
  text = each(
    "UTC-12:01",
    "UTC+14:01",
    "UTC+05:60",
    "UTC+5:00",
    "UTC+05",
    "UTC+0500",
    "UTC05:00",
    "UTC-+05:00",
    "UTC+",
    "UTC ",
    "utc",
    "Z",
    "+05:00",
    "UTC\u{2212}05:00",
    "",
  )
  expect Zone.read(text) is none
}

fn minute_of(text: Str) -> Int { ClockTime.parse(text).minute }

// These answers are from Python's datetime.
test minute_of {
  "1970-01-01 00:00 UTC"       => 0
  "2027-06-14 23:30 UTC-05:00" => 30_217_230
  "2027-06-15 04:30 UTC"       => 30_217_230
  "2000-02-29 12:00 UTC+05:45" => 15_863_415
  "1900-01-01 00:00 UTC+14:00" => -36_817_320
  "2999-12-31 23:59 UTC-12:00" => 541_728_719
}

test "a date has to exist, in the years 1900 to 2999" {
  date = each(
    "1899-12-31",
    "3000-01-01",
    "1900-02-29",
    "2027-02-29",
    "2100-02-29",
    "2028-02-30",
    "2027-04-31",
    "2027-13-01",
    "2027-00-10",
    "2027-06-00",
    "2027-6-14",
    "27-06-14",
    "2027/06/14",
  )
  expect minute_of("{date} 12:00 UTC") fails Fault.date
}

test "a full time has a date, a time and a zone, and nothing more" {
  expect minute_of("2027-06-14 24:00 UTC") fails Fault.time
  expect minute_of("2027-06-14 23:30 CDT") fails Fault.zone
  text = each(
    "23:30",
    "23:30 UTC",
    "2027-06-14 23:30",
    "2027-06-14T23:30 UTC",
    "2027-06-14 23:30 UTC -05:00",
  )
  expect minute_of(text) fails Fault.form
}

// How many minutes after a full time a short one is.
fn wait(full: Str, short: Str) -> Int? {
  before = ClockTime.parse(full)
  after = try before.next(try parse_time_of_day(short))
  after.minute - before.minute
}

test wait {
  "2027-06-14 14:30 UTC", "14:31"       => 1
  "2027-06-14 14:30 UTC", "02:29"       => 719
  "2027-06-14 14:30 UTC", "02:30"       => none
  "2027-06-14 14:30 UTC", "14:20"       => none
  "2027-06-14 14:30 UTC", "14:30"       => none
  "2027-06-14 23:30 UTC-05:00", "00:10" => 40
  "1900-01-01 00:00 UTC+14:00", "00:10" => 10
  "2999-12-31 23:59 UTC-12:00", "00:00" => 1
}

fn told(full: Str) -> Text {
  ClockTime.parse(full).text_from(ClockTime.parse("2027-06-14 23:30 UTC-05:00").day())
}

test told {
  "2027-06-13 23:59 UTC-05:00" => "23:59-1d"
  "2027-06-14 00:00 UTC-05:00" => "00:00"
  "2027-06-14 23:59 UTC-05:00" => "23:59"
  "2027-06-15 00:00 UTC-05:00" => "00:00+1d"
  "2028-06-14 06:05 UTC-05:00" => "06:05+366d"
}

test "every zone is printed as the model's is, and reads back" {
  for ahead in -720..=840 {
    zone = Zone { ahead }
    expect zone.text() == WallClock { zero: 0, ahead }.zone()
    expect Zone.read(zone.text()) == zone
  }
}

test "each month begins and ends as the model's does, even in years that can't be written" {
  year = each(1900, 1969, 1970, 2000, 2027, 2028, 2100, 2369, 2370, 2400, 3000, 10_000, 12_345)
  for month in 1..=12 {
    wall = WallClock { zero: 1440 * first_of_month(year, month) - 60, ahead: 60 }
    for minute in -1..=0 {
      time = ClockTime { minute: wall.zero + minute, zone: Zone { ahead: 60 } }
      expect time.dated_text() == wall.dated(minute)
    }
  }
}
