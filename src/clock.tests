fn typed_after(previous: Str, text: Str) -> Text {
  near = from_label(previous) else panic("the test's time is malformed")
  label(from_typed(text, near) else return "refused")
}

test "a time after midnight belongs to the evening before" {
  expect typed_after("23:50", "00:10") == "00:10+1"
  expect typed_after("23:59", "00:00") == "00:00+1"
  expect typed_after("00:10+1", "01:00") == "01:00+1"
}

test "a procession that leaves at night can come home the next afternoon" {
  expect typed_after("05:30+1", "06:30") == "06:30+1"
  expect typed_after("12:30+1", "13:30") == "13:30+1"
}

test "a slip to an earlier time isn't taken for the next day" {
  expect typed_after("21:30", "21:15") == "21:15"
  expect typed_after("00:05+1", "23:55") == "23:55"
}

test "a departure before six is after midnight, unless the day is given" {
  expect typed_after(label(evening), "05:59") == "05:59+1"
  expect typed_after(label(evening), "06:00") == "06:00"
  expect typed_after(label(evening), "05:00+0") == "05:00"
  expect typed_after(label(evening), "07:00+1") == "07:00+1"
}

test "a time can be typed in several ways" {
  expect typed_after("08:00", each("9:05", "09:05", "9.05", "0905")) == "09:05"
}

test "what isn't a time is refused" {
  text = each("", "9", "9:5", "24:00", "12:60", "-1:00", "12:00+2", "12:00+", "ñ:00", "12:00:00")
  expect typed_after("08:00", text) == "refused"
}

test "every time reads back from its label" {
  for time in 0..2 * day { expect from_label(label(time)) == time }
}

test "a time that's put in a form reads back as itself" (time: Time, near: Time) {
  expect from_typed(to_typed(time, near), near) == time
}

expect label(2 * day + 5) == "00:05+2"
