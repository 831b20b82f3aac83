import ./builders { heads, in_pairs, timetable_of }
import ./driver { Driver, down, escape, left, right }
import ./timetable { Timetable }

test "a route shows head and tail, and marks its conflicts" {
  var driver = Driver.example()
  screen = driver.press(left + left + down)
  expect screen.contains("[La Amargura]!") and screen.contains("3 conflicts")
  expect screen.contains("Encarnación 450 3 12 21:05 22:01 ! waits 7 min")
  expect screen.contains("It waits 7 min for La Hiniesta.")
  expect screen.contains("Encarnación 450 3 10 00:30+1")
}

test "a landmark with two conflicts is marked with the longer, and both are described" {
  var driver = Driver.new(timetable_of([
    in_pairs("El Amor", "Cuna 22:00", 1200),
    in_pairs("La Paz", "Cuna 22:25", 1200),
    in_pairs("La Cena", "Cuna 22:45", 1200),
  ]))
  screen = driver.press(right)
  expect screen.lines().has("Cuna 2 22:25 22:55 ! blocks 10 min")
  expect screen.contains("""
    Cuna: takes 30 min to pass.
    It waits 5 min for El Amor, and holds up La Cena 10 min.
    """)
}

test "the selected brotherhood stays in sight on a narrow screen" {
  var driver = Driver.new(file_format.example(), (40, 24))
  expect driver.press(left).contains("[El Amor]")
  expect driver.press(right).contains("[La Cena]")
}

test "an empty timetable says so" {
  var driver = Driver.new(Timetable.new())
  expect driver.press(right + down).contains("There are no brotherhoods yet.")
}

test "+ and - move times up to the next fixed one, as far as the pace allows" {
  var driver = Driver.example()
  _ = driver.press(down + "+++-")
  expect heads(driver.app.processions()[0]).starts_with("16:30 16:52 17:07 17:27 17:45 18:30")
  expect driver.press("+".repeat(10)).contains("the cross can't reach Campana before 17:46")
  expect not driver.press(down).contains("can't reach")
}

test "- doesn't move a time off the two days" {
  var driver = Driver.new(timetable_of([in_pairs("La Paz", "Church 00:00, Cuna 00:20", 1200)]))
  expect driver.press("-").contains("Times have to be on this day or the next.")
  expect heads(driver.app.processions()[0]) == "00:00 00:20"
}

test "a fixed time has to be freed before it moves" {
  var driver = Driver.example()
  expect driver.press(down.repeat(4) + "+").contains("That time is fixed.")
  expect driver.press("f+f").contains("Campana 350 3 17 17:46*")
}

test "a landmark that's deleted by mistake comes back" {
  var driver = Driver.example()
  screen = driver.press(down.repeat(3) + "d")
  expect screen.contains("Removed Orfila") and screen.contains("Campana 700 2")
  expect driver.press(right + "u").contains("Orfila: takes")
  expect driver.app.schedule.timetable == file_format.example()
  expect driver.press(right + "r").contains("Campana 700 2")
}

test "a brotherhood is removed only after y" {
  var driver = Driver.example()
  expect driver.press(left + "D" + escape).contains("[El Amor]")
  expect not driver.press("Dy").contains("El Amor")
  expect driver.press("Dy".repeat(5)).contains("There are no brotherhoods yet.")
}

test "n keeps a brotherhood that was to be removed, and doesn't start a new one" {
  day = timetable_of([in_pairs("La Paz", "Church 00:00, Cuna 00:20", 1200)])
  var driver = Driver.new(day)
  route = driver.press("")
  expect driver.press("D").contains("Remove La Paz and its whole route?")
  expect driver.press("n") == route and driver.app.schedule.timetable == day
}
