// Clock times as README.md describes them. It uses none of the program's code, nor Stet's calendar.
//
// It finds a date by counting off whole years and months. Day 0 is 1970-01-01.

fn is_leap(year: Int) -> Bool { year % 4 == 0 and (year % 100 != 0 or year % 400 == 0) }

fn year_size(year: Int) -> Int {
  if is_leap(year) { 366 } else { 365 }
}

pub fn month_size(year: Int, month: Int) -> Int {
  [31, if is_leap(year) { 29 } else { 28 }, 31, 30, 31, 30, 31, 31, 30, 31, 30, 31][month - 1]
}

pub fn first_of_month(year: Int, month: Int) -> Int {
  var day = 0
  for between in year..1970 { day -= year_size(between) }
  for between in 1970..year { day += year_size(between) }
  for earlier in 1..month { day += month_size(year, earlier) }
  day
}

fn date_of(day: Int) -> Text {
  var year = 1899, month = 1, left = day - first_of_month(1899, 1)
  while left >= year_size(year) {
    left -= year_size(year)
    year += 1
  }

  while left >= month_size(year, month) {
    left -= month_size(year, month)
    month += 1
  }

  "{year}-{two_digits(month)}-{two_digits(left + 1)}"
}

fn two_digits(number: Int) -> Text { "{number / 10}{number % 10}" }

fn hours_and_minutes(minutes: Int) -> Text {
  "{two_digits(minutes / 60)}:{two_digits(minutes % 60)}"
}

// A clock that's `ahead` of UTC, for a scene whose minute 0 is `zero` minutes into 1970 in UTC.
pub data WallClock { zero: Int, ahead: Int }

pub fn WallClock.day(self, minute: Int) -> Int { (@zero + @ahead + minute).floor_div(1440) }

pub fn WallClock.short(self, minute: Int) -> Text {
  hours_and_minutes(@zero + @ahead + minute - 1440 * @day(minute))
}

pub fn WallClock.dated(self, minute: Int) -> Text { "{date_of(@day(minute))} {@short(minute)}" }

pub fn WallClock.zone(self) -> Text {
  sign = if @ahead < 0 { "-" } else { "+" }
  if @ahead == 0 { "UTC" } else { "UTC{sign}{hours_and_minutes(@ahead.abs())}" }
}
