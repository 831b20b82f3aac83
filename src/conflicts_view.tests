import ./driver { Driver, down }
import ./timetable { Timetable }

test "conflicts are listed in order, with a picture of the selected one" {
  var driver = Driver.example()
  screen = driver.press("2" + down)
  expect screen.contains("""
    21:05 Encarnación La Amargura La Hiniesta 7 min
    22:00 Orfila El Amor La Amargura 13 min
    23:50 Catedral El Amor La Amargura 2 min
    """)
  expect screen.contains("La Amargura 21:30–22:13 +━━") and screen.contains("━▓▓")
}

test "a conflict can be solved by hand" {
  var driver = Driver.example()
  expect driver.press("2\r\r\r\rb").contains("Catedral: takes 67 min")
  expect driver.press(down + "---2").contains("No procession keeps another waiting.")
}

test "an empty timetable has no conflicts" {
  var driver = Driver.new(Timetable.new())
  expect driver.press("2\rwb").contains("No procession keeps another waiting.")
}

test "s does nothing on the other screens" {
  var driver = Driver.example()
  _ = driver.press(each("1", "3", "4") + "s")
  expect driver.app.dialog is none
}
