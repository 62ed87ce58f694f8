// Clock times as README.md describes them. It uses none of the program's code, nor Stet's calendar.
//
// It finds a date by counting off whole years and months. Day 0 is 1970-01-01.

fn is_leap(year: Int) -> Bool { year % 4 == 0 and (year % 100 != 0 or year % 400 == 0) }

fn year_size(year: Int) -> Int {
  if is_leap(year) { 366 } else { 365 }
}

pub fn month_size(year: Int, month: Int) -> Int {
  [31, if is_leap(year) { 29 } else { 28 }, 31, 30, 31, 30, 31, 31, 30, 31, 30, 31][month - 1]
}

pub fn first_of_month(year: Int, month: Int) -> Int {
  var day = 0
  for between in year..1970 { day -= year_size(between) }
  for between in 1970..year { day += year_size(between) }
  for earlier in 1..month { day += month_size(year, earlier) }
  day
}

fn date_of(day: Int) -> Text {
  var year = 1899, month = 1, left = day - first_of_month(1899, 1)
  while left >= year_size(year) {
    left -= year_size(year)
    year += 1
  }

  while left >= month_size(year, month) {
    left -= month_size(year, month)
    month += 1
  }

  "{year}-{two_digits(month)}-{two_digits(left + 1)}"
}

fn two_digits(number: Int) -> Text { "{number / 10}{number % 10}" }

fn hours_and_minutes(minutes: Int) -> Text {
  "{two_digits(minutes / 60)}:{two_digits(minutes % 60)}"
}

// A clock that's `ahead` of UTC, for a scene whose minute 0 is `zero` minutes into 1970 in UTC.
pub data WallClock { zero: Int, ahead: Int }

pub fn WallClock.day(self, minute: Int) -> Int { (@zero + @ahead + minute).floor_div(1440) }

pub fn WallClock.short(self, minute: Int) -> Text {
  hours_and_minutes(@zero + @ahead + minute - 1440 * @day(minute))
}

pub fn WallClock.dated(self, minute: Int) -> Text { "{date_of(@day(minute))} {@short(minute)}" }

pub fn WallClock.zone(self) -> Text {
  sign = if @ahead < 0 { "-" } else { "+" }
  if @ahead == 0 { "UTC" } else { "UTC{sign}{hours_and_minutes(@ahead.abs())}" }
}

// The runs of digits in a text that has exactly this form, in which 9 stands for any digit.
fn numbers_in(text: Str, form: Str) -> List<Int> {
  if text.bytes.map(byte => if byte.is_digit() { '9' } else { byte }) != form.bytes { return [] }
  text.split_in(ascii_set("+-:")).filter_map(part => part.to_int())
}

fn ahead_of(zone: Str) -> Int? {
  if zone == "UTC" { return 0 }
  [hours, minutes] = numbers_in(zone.replace("-", "+"), "UTC+99:99") else return none
  (size, is_behind) = (60 * hours + minutes, zone.has('-'))
  if minutes > 59 or size > (if is_behind { 720 } else { 840 }) { return none }
  if is_behind { -size } else { size }
}

// Gives a full time's minute and zone.
pub fn full_time(text: Str) -> (Int, Int)? {
  [date, time, zone] = text.words().list() else return none
  [year, month, day] = numbers_in(date, "9999-99-99") else return none
  [hour, minute] = numbers_in(time, "99:99") else return none
  ahead = try ahead_of(zone)
  exists = 1900 <= year <= 2999 and 1 <= month <= 12 and 1 <= day <= month_size(year, month)
  if not exists or hour > 23 or minute > 59 { return none }
  (1440 * (first_of_month(year, month) + day - 1) + 60 * hour + minute - ahead, ahead)
}

// Watches the clock for just under 12 hours after minute `before`.
pub fn short_time(text: Str, before: Int, ahead: Int) -> Int? {
  [hour, minute] = numbers_in(text, "99:99") else return none
  for now in before + 1..before + 720 {
    shown = (now + ahead).floor_mod(1440)
    if shown / 60 == hour and shown % 60 == minute { return now }
  }

  none
}
