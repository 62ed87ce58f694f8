// What a written or printed time means to its reader, apart from the code that reads and prints it.
part of clock

// The minutes since midnight, if the text is an HH:MM that exists.
pub spec fn means_time_of_day(text: [u8]) -> Int? {
  if text.size != 5 or text[2] != ':' { return none }
  hours = try text[..2].parse_digits(10)
  minutes = try text[3..].parse_digits(10)
  if hours <= 23 and minutes <= 59 { 60 * hours + minutes } else { none }
}

// The minutes ahead of UTC, if the text is a zone.
spec fn means_ahead(text: [u8]) -> Int? {
  if text == "UTC" { return 0 }
  if text.size != 9 or text[..3] != "UTC" { return none }
  size = try means_time_of_day(text[4..])
  if text[3] == '+' and size <= 840 { return size }
  if text[3] == '-' and size <= 720 { -size } else { none }
}

// The instant, if the text is a full time that exists.
pub spec fn means_instant(text: [u8]) -> Int? {
  words = text.word_list()
  if words.size != 3 { return none }
  date = try time.parsed_date(words[0])
  if date.year < 1900 or date.year > 2999 { return none }
  1440 * time.epoch_day(date) + (try means_time_of_day(words[1])) - (try means_ahead(words[2]))
}

// The day and the minutes since its midnight, if the text is a date and a time as a heading has
// them.
spec fn means_dated(text: [u8]) -> (Int, Int)? {
  if text.size != 16 or text[10] != ' ' { return none }
  (time.epoch_day(try time.parsed_date(text[..10])), try means_time_of_day(text[11..]))
}

// The difference in days that follows a printed time: nothing, or the likes of +1d and -1d.
spec fn means_days(text: [u8]) -> Int? {
  if text.size == 0 { return 0 }
  if text[0] is not '+' | '-' or text[text.size - 1] != 'd' { return none }
  parsed_int(text[..text.size - 1])
}

// The instant that a report's time means, given the first date and the zone in its heading.
spec fn means_in_report(text: [u8], first_day: Int, zone: Zone) -> Int? {
  if text.size < 5 { return none }
  1440 * (first_day + (try means_days(text[5..]))) + (try means_time_of_day(text[..5])) - zone.ahead
}
