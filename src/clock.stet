// Times of day that stay in order past midnight. A time is the number of minutes since the
// timetable's day began, so half past midnight that night is 1470, and is written 00:30+1.

const day = 24 * 60

// A time on the timetable's day or the one after.
pub type Time = Int where 0 <= it < 2 * day

// What a clock shows, in minutes.
type Reading = Int where 0 <= it < day

// The time that a route's first entry is taken to be near, which puts 00:00 to 05:59 after
// midnight.
pub const evening: Time = 18 * 60

// Writes a time, with the days that have passed since the timetable's, as in 00:30+1.
pub fn label(time: Int) -> Text {
  if time < day { clock_face(time) } else { "{clock_face(time)}+{time / day}" }
}

fn clock_face(time: Int) -> Text { "{(time % day / 60).zero_pad(2)}:{(time % 60).zero_pad(2)}" }

// Reads what `label` writes.
pub fn from_label(text: Str) -> Time? {
  (face, days) = text.cut('+')
  reading = try parse_reading(face)
  match days else "0" {
    "0" => reading
    "1" => reading + day
    else => none
  }
}

// Reads a time as a person types it. Unless it ends in +0 or +1, it's on whichever day puts it
// closer to `near`.
pub fn from_typed(text: Str, near: Time) -> Time? {
  if text.contains("+") { from_label(text) } else { nearest(try parse_reading(text), near) }
}

// Returns the shortest text that `from_typed` reads as this time.
pub fn to_typed(time: Time, near: Time) -> Text {
  if nearest(time % day, near) == time {
    clock_face(time)
  } else {
    "{clock_face(time)}+{time / day}"
  }
}

fn nearest(reading: Reading, near: Time) -> Time {
  claim result % day == reading

  // A time that's less than twelve hours from `near` is read as itself, on either side of midnight.
  claim every meant: Time {
    if meant % day == reading and near - 12 * 60 < meant < near + 12 * 60 { result == meant }
  }

  if reading < near - day / 2 { reading + day } else { reading }
}

// Accepts 21:05, 21.05, 2105 and 9:05.
fn parse_reading(text: Str) -> Reading? {
  match text.bytes {
    [_, ':' | '.', _, _] => reading_of(text.bytes[..1], text.bytes[2..])
    [_, _, ':' | '.', _, _] => reading_of(text.bytes[..2], text.bytes[3..])
    [_, _, _, _] => reading_of(text.bytes[..2], text.bytes[2..])
    else => none
  }
}

fn reading_of(hour_digits: [u8], minute_digits: [u8]) -> Reading? {
  hours = try hour_digits.parse_digits(10)
  minutes = try minute_digits.parse_digits(10)
  if hours < 24 and minutes < 60 { Int(hours) * 60 + Int(minutes) } else { none }
}
