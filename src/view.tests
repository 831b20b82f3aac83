import ./driver { Driver }
import ./file_format
import ./timetable { Timetable }

test "a new file has no itineraries, and nothing to redo" {
  var driver = Driver.new(Timetable.new())
  expect driver.press("4").contains("There are no itineraries yet.")
  expect driver.press("r").contains("There's nothing to redo.")
}

test "a screen of any size can be drawn" (columns: u8, rows: u8) {
  var driver = Driver.new(file_format.example(), (Int(columns), Int(rows % 64)))
  expect driver.press(each("", "a", "D", "2", "2\r", "2s", "3", "4")).lines().size <= rows % 64 + 1
}
