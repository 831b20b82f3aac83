import ./driver { Driver, down, left, right }
import ./file_format
import ./timetable { Timetable }

test "a route shows head and tail, and marks its conflicts" {
  var driver = Driver.example()
  screen = driver.press(left + left + down)
  expect screen.contains("[La Amargura]!") and screen.contains("3 conflicts")
  expect screen.contains("Encarnación 450 3 12 21:05 22:01 ! waits 7 min")
  expect screen.contains("It waits 7 min for La Hiniesta.")
  expect screen.contains("Encarnación 450 3 10 00:30+1")
}

test "the selected brotherhood stays in sight on a narrow screen" {
  var driver = Driver.new(file_format.example(), (40, 24))
  expect driver.press(left).contains("[El Amor]")
  expect driver.press(right).contains("[La Cena]")
}

test "an empty timetable says so" {
  var driver = Driver.new(Timetable.new())
  expect driver.press(right + down).contains("There are no brotherhoods yet.")
}
