// Dates, times of day and zones, as they're written and printed.
part proofs/clock

import time { Date }

const day_minutes = 24 * 60
const days_in_400_years = 146_097
const last_day_of_9999 = 2_932_896

const zone_forms = "UTC, UTC+HH:MM or UTC-HH:MM, from UTC-12:00 to UTC+14:00"

// How many minutes a zone's clocks are ahead of UTC.
pub type Ahead = Int where -12 * 60 <= it <= 14 * 60

pub data Zone { ahead: Ahead }

pub Zone is Shown, FromText {
  misfit = "has to be {zone_forms}"

  fn text(self) -> Text {
    claim means_ahead(result) == @ahead

    if @ahead == 0 { return "UTC" }
    if @ahead < 0 { "UTC-{time_of_day_text(-@ahead)}" } else { "UTC+{time_of_day_text(@ahead)}" }
  }

  fn read(text: Str) -> Zone? {
    claim result?.ahead == means_ahead(text)

    offset = try text.strip_prefix("UTC")
    if offset.is_empty() { return Zone { ahead: 0 } }
    ahead = if offset.strip_prefix("-") is some(behind) {
      -(try parse_time_of_day(behind))
    } else {
      try parse_time_of_day(try offset.strip_prefix("+"))
    }

    Zone { ahead: try Ahead.of(ahead) }
  }
}

// An instant, in minutes since 1970-01-01 00:00 UTC, and the zone that it's told in.
pub data ClockTime { minute: Int, zone: Zone }

// The part of a full time that's wrong.
pub table Fault | expected: Str {
  form          | "a date, a time and a zone, such as 2027-06-14 23:30 UTC-05:00"
  date          | "a real date from 1900-01-01 to 2999-12-31"
  time          | "a time from 00:00 to 23:59"
  zone          | zone_forms
}

// Reads HH:MM, as minutes since midnight.
pub fn parse_time_of_day(text: Str) -> Int? {
  claim result == means_time_of_day(text)

  if text.size != 5 or text[2] != ':' { return none }
  hours = try text.bytes[..2].parse_digits(10)
  minutes = try text.bytes[3..].parse_digits(10)
  if hours < 24 and minutes < 60 { 60 * hours + minutes } else { none }
}

// Reads a full time, such as 2027-06-14 23:30 UTC-05:00.
pub fn ClockTime.parse(text: Str) -> ClockTime {
  // It's refused just when it doesn't exist.
  claim fails == (means_instant(text) is none)
  claim if succeeds {
    means_instant(text) == result.minute
      and means_ahead(text.bytes.word_list()[2]) == result.zone.ahead
  }

  [date_word, time_word, zone_word] = text.words().list() else fail Fault.form
  date = Date.parse(date_word) else fail Fault.date
  if not 1900 <= date.year <= 2999 { fail Fault.date }
  time_of_day = parse_time_of_day(time_word) else fail Fault.time
  zone = Zone.read(zone_word) else fail Fault.zone
  ClockTime { minute: date.day_number() * day_minutes + time_of_day - zone.ahead, zone }
}

// Days since 1970-01-01, in this time's zone.
pub fn ClockTime.day(self) -> Int { (@minute + @zone.ahead).floor_div(day_minutes) }

// Minutes since midnight, in this time's zone.
fn ClockTime.time_of_day(self) -> Int { (@minute + @zone.ahead).floor_mod(day_minutes) }

// Returns when this zone's clocks next show `time_of_day`, if that's less than 12 hours later.
pub fn ClockTime.next(self, time_of_day: Int) -> ClockTime? {
  require 0 <= time_of_day < day_minutes
  claim (result is none) == every minute in @minute + 1..@minute + 720 {
    (minute + @zone.ahead).floor_mod(1440) != time_of_day
  }

  claim if result is some(found) {
    found.zone == @zone
      and @minute < found.minute < @minute + 720
      and (found.minute + @zone.ahead).floor_mod(1440) == time_of_day
  }

  wait = (time_of_day - @time_of_day()).floor_mod(day_minutes)
  prove (@minute + wait + @zone.ahead).floor_mod(1440) == time_of_day
  if 0 < wait < 12 * 60 { ClockTime { ..self, minute: @minute + wait } } else { none }
}

fn time_of_day_text(minutes: Int) -> Text {
  require 0 <= minutes < day_minutes
  claim means_time_of_day(result) == minutes

  "{(minutes / 60).zero_pad(2)}:{(minutes % 60).zero_pad(2)}"
}

// Enough short times take a track past 9999, where Date stops. The calendar repeats every 400
// years.
fn date_text(day: Int) -> Text {
  claim if day <= last_day_of_9999 { result == time.date_text(time.date_of_epoch_day(day)) }

  cycles = if day <= last_day_of_9999 { 0 } else { day / days_in_400_years }
  date = Date.from_day_number(day - cycles * days_in_400_years)
  year = date.year + 400 * cycles
  "{year.zero_pad(4)}-{date.month.zero_pad(2)}-{date.day.zero_pad(2)}"
}

// Gives the date and the time of day, as in 2027-06-14 23:30.
pub fn ClockTime.dated_text(self) -> Text {
  // Its date is day(), from which a report counts its differences in days.
  claim if @day() <= last_day_of_9999 {
    means_dated(result) is some((day, minutes))
      and day == @day()
      and 1440 * day + minutes - @zone.ahead == @minute
  }

  proof time.date_text_round_trip(time.date_of_epoch_day(@day()), [])
  proof time.date_round_trip_from_day(@day())
  "{date_text(@day())} {time_of_day_text(@time_of_day())}"
}

// Gives the time of day and any difference in days from `first_day`, as in 00:10+1d.
pub fn ClockTime.text_from(self, first_day: Int) -> Text {
  claim means_in_report(result, first_day, @zone) == @minute

  (shown, days) = (time_of_day_text(@time_of_day()), @day() - first_day)
  if days == 0 { shown } else if days < 0 { "{shown}{days}d" } else { "{shown}+{days}d" }
}
