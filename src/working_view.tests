import ./builders { a_long_search }
import ./driver { Driver, alt, escape }

test "a long search says that it's working, and takes no key for an answer" {
  var driver = Driver.new(a_long_search())
  (key, result) = each(("\r", "La Cena leaves 10 min later: no wait"), ("s", "Conflicts 1 → 0"))
  expect driver.press("2" + key).contains("Working")
  expect driver.press("\ru1+").contains("Esc give up")
  expect driver.press(alt("x")).contains("Esc give up")
  expect driver.wait().contains(result)
  expect driver.app.schedule.timetable == a_long_search()
}

test "Esc gives up a long search" {
  var driver = Driver.new(a_long_search())
  expect driver.press("2" + each("\r", "s")).contains("Working")
  expect not driver.press(escape).contains("Working") and not driver.is_working()
  expect driver.press("u").contains("There's nothing to undo.")
}
