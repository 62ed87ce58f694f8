// Dates, times of day and zones, as they're written and printed.
import time { Date }

const day_minutes = 24 * 60
const days_in_400_years = 146_097

const zone_forms = "UTC, UTC+HH:MM or UTC-HH:MM, from UTC-12:00 to UTC+14:00"

// How many minutes a zone's clocks are ahead of UTC.
pub type Ahead = Int where -12 * 60 <= it <= 14 * 60

pub data Zone { ahead: Ahead }

pub Zone is Shown, FromText {
  misfit = "has to be {zone_forms}"

  fn text(self) -> Text {
    if @ahead == 0 { return "UTC" }
    if @ahead < 0 { "UTC-{time_of_day_text(-@ahead)}" } else { "UTC+{time_of_day_text(@ahead)}" }
  }

  fn read(text: Str) -> Zone? {
    offset = try text.strip_prefix("UTC")
    if offset.is_empty() { return Zone { ahead: 0 } }
    ahead = if offset.strip_prefix("-") is some(behind) {
      -(try parse_time_of_day(behind))
    } else {
      try parse_time_of_day(try offset.strip_prefix("+"))
    }

    Zone { ahead: try Ahead.of(ahead) }
  }
}

// An instant, in minutes since 1970-01-01 00:00 UTC, and the zone that it's told in.
pub data ClockTime { minute: Int, zone: Zone }

// The part of a full time that's wrong.
pub table Fault | expected: Str {
  form          | "a date, a time and a zone, such as 2027-06-14 23:30 UTC-05:00"
  date          | "a real date from 1900-01-01 to 2999-12-31"
  time          | "a time from 00:00 to 23:59"
  zone          | zone_forms
}

// Reads HH:MM, as minutes since midnight.
pub fn parse_time_of_day(text: Str) -> Int? {
  if text.size != 5 or text[2] != ':' { return none }
  hours = try text.bytes[..2].parse_digits(10)
  minutes = try text.bytes[3..].parse_digits(10)
  if hours < 24 and minutes < 60 { 60 * hours + minutes } else { none }
}

// Reads a full time, such as 2027-06-14 23:30 UTC-05:00.
pub fn ClockTime.parse(text: Str) -> ClockTime {
  [date_word, time_word, zone_word] = text.words().list() else fail Fault.form
  date = Date.parse(date_word) else fail Fault.date
  if not 1900 <= date.year <= 2999 { fail Fault.date }
  time_of_day = parse_time_of_day(time_word) else fail Fault.time
  zone = Zone.read(zone_word) else fail Fault.zone
  ClockTime { minute: date.day_number() * day_minutes + time_of_day - zone.ahead, zone }
}

// Days since 1970-01-01, in this time's zone.
pub fn ClockTime.day(self) -> Int { (@minute + @zone.ahead).floor_div(day_minutes) }

// Minutes since midnight, in this time's zone.
fn ClockTime.time_of_day(self) -> Int { (@minute + @zone.ahead).floor_mod(day_minutes) }

// Returns when this zone's clocks next show `time_of_day`, if that's less than 12 hours later.
pub fn ClockTime.next(self, time_of_day: Int) -> ClockTime? {
  require 0 <= time_of_day < day_minutes

  wait = (time_of_day - @time_of_day()).floor_mod(day_minutes)
  if 0 < wait < 12 * 60 { ClockTime { ..self, minute: @minute + wait } } else { none }
}

fn time_of_day_text(minutes: Int) -> Text {
  require 0 <= minutes < day_minutes

  "{(minutes / 60).zero_pad(2)}:{(minutes % 60).zero_pad(2)}"
}

// Enough short times take a track past 9999, where Date stops. The calendar repeats every 400
// years.
fn date_text(day: Int) -> Text {
  date = Date.from_day_number(day.floor_mod(days_in_400_years))
  year = date.year + 400 * day.floor_div(days_in_400_years)
  "{year}-{date.month.zero_pad(2)}-{date.day.zero_pad(2)}"
}

// Gives the date and the time of day, as in 2027-06-14 23:30.
pub fn ClockTime.dated_text(self) -> Text {
  "{date_text(@day())} {time_of_day_text(@time_of_day())}"
}

// Gives the time of day and any difference in days from `first_day`, as in 00:10+1d.
pub fn ClockTime.text_from(self, first_day: Int) -> Text {
  (shown, days) = (time_of_day_text(@time_of_day()), @day() - first_day)
  if days == 0 { shown } else if days < 0 { "{shown}{days}d" } else { "{shown}+{days}d" }
}
