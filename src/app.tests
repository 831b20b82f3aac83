// Rules that have to hold whichever keys are pressed.
import ./builders { Sketch, sketched }
import ./driver { Driver, down, escape, right }
import ./file_format

test "no other key changes the timetable while offers or a plan are open" {
  var driver = Driver.example()
  _ = driver.press(down + "++u2" + each("\r", "s"))
  before = driver.app.schedule.timetable
  expect driver.press(each("u", "r", "1+", "w-", "1d", "1Dy", "s")).contains("Enter apply")
  expect driver.app.schedule.timetable == before
}

table Action | keys: Text {
  later      | "1+"
  earlier    | "1-"
  next_stop  | "1{down}"
  next_route | "1{right}"
  next_wait  | "2{down}"
  take_offer | "2\r\r{escape}"
  take_plan  | "2s\r{escape}"
}

type Actions = List<Action> where it.size <= 16

fn fixed_times(timetable: Timetable) -> List<List<procession.Stop>> {
  timetable.processions.map(procession => procession.stops.filter(stop => stop.is_fixed))
}

test "no run of +, -, offers and plans moves a fixed time" (
  a: Sketch,
  b: Sketch,
  actions: Actions,
) {
  timetable = sketched([a, b])
  var driver = Driver.new(timetable)
  for action in actions { _ = driver.press(action.keys) }
  expect fixed_times(driver.app.schedule.timetable) == fixed_times(timetable)
}

test "a wrong key after looking back with undo doesn't lose what was undone" {
  var driver = Driver.new(Timetable.new())
  _ = driver.press("nEl Silencio\r1200\r40\raSan Antonio\r23:40\r2\raCampana\r00:10\r450\r2\r")
  entered = driver.app.schedule.timetable
  _ = driver.press(each("uf", "u+", "uuux") + "uu")
  expect driver.app.schedule.timetable == entered
}

test "whatever keys are pressed, undo leads back to the start and redo to the end" (
  choices: List<u8>,
) {
  var driver = Driver.example()
  _ = driver.render()
  for choice in choices.first_items(40) {
    events = driver.session.active_events().filter(event => event is not :key(:char('q'), _))
    driver.session.send_event(events[choice % events.size])
    _ = driver.render()
  }

  last = driver.app.schedule.timetable
  steps = driver.app.undo_stack.size
  _ = driver.press(escape)
  _ = driver.press("u".repeat(steps))
  expect driver.app.schedule.timetable == file_format.example()
  _ = driver.press("r".repeat(steps))
  expect driver.app.schedule.timetable == last
}
