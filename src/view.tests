import ./builders { Sketch, corners, heads, in_pairs, sketched, timetable_of, walking }
import ./clock
import ./driver { Driver, down, erase, escape, left, right, up }
import ./file_format
import ./itinerary
import ./procession { Name }
import ./timetable { Timetable }

test "a route shows head and tail, and marks its conflicts" {
  var driver = Driver.example()
  screen = driver.press(left + left + down)
  expect screen.contains("[La Amargura]!") and screen.contains("3 conflicts")
  expect screen.contains("Encarnación 450 3 12 21:05 22:01 ! waits 7 min")
  expect screen.contains("It waits 7 min for La Hiniesta.")
  expect screen.contains("Encarnación 450 3 10 00:30+1")
}

test "a landmark with two conflicts is marked with the longer, and both are described" {
  var driver = Driver.new(timetable_of([
    in_pairs("El Amor", "Cuna 22:00", 1200),
    in_pairs("La Paz", "Cuna 22:25", 1200),
    in_pairs("La Cena", "Cuna 22:45", 1200),
  ]))
  screen = driver.press(right)
  expect screen.lines().has("Cuna 2 22:25 22:55 ! blocks 10 min")
  expect screen.contains("""
    Cuna: takes 30 min to pass.
    It waits 5 min for El Amor, and holds up La Cena 10 min.
    """)
}

test "the selected brotherhood stays in sight on a narrow screen" {
  var driver = Driver.new(file_format.example(), (40, 24))
  expect driver.press(left).contains("[El Amor]")
  expect driver.press(right).contains("[La Cena]")
}

test "an empty timetable says so" {
  var driver = Driver.new(Timetable.new())
  expect driver.press(right + down).contains("There are no brotherhoods yet.")
}

test "a new file has no itineraries, and nothing to redo" {
  var driver = Driver.new(Timetable.new())
  expect driver.press("4").contains("There are no itineraries yet.")
  expect driver.press("r").contains("There's nothing to redo.")
}

test "+ and - move times up to the next fixed one, as far as the pace allows" {
  var driver = Driver.example()
  _ = driver.press(down + "+++-")
  expect heads(driver.app.processions()[0]).starts_with("16:30 16:52 17:07 17:27 17:45 18:30")
  expect driver.press("+".repeat(10)).contains("the cross can't reach Campana before 17:46")
  expect not driver.press(down).contains("can't reach")
}

test "- doesn't move a time off the two days" {
  var driver = Driver.new(timetable_of([in_pairs("La Paz", "Church 00:00, Cuna 00:20", 1200)]))
  expect driver.press("-").contains("Times have to be on this day or the next.")
  expect heads(driver.app.processions()[0]) == "00:00 00:20"
}

test "a fixed time has to be freed before it moves" {
  var driver = Driver.example()
  expect driver.press(down.repeat(4) + "+").contains("That time is fixed.")
  expect driver.press("f+f").contains("Campana 350 3 17 17:46*")
}

test "a landmark that's deleted by mistake comes back" {
  var driver = Driver.example()
  screen = driver.press(down.repeat(3) + "d")
  expect screen.contains("Removed Orfila") and screen.contains("Campana 700 2")
  expect driver.press(right + "u").contains("Orfila: takes")
  expect driver.app.schedule.timetable == file_format.example()
  expect driver.press(right + "r").contains("Campana 700 2")
}

test "a wrong key after looking back with undo doesn't lose what was undone" {
  var driver = Driver.new(Timetable.new())
  _ = driver.press("nEl Silencio\r1200\r40\raSan Antonio\r23:40\r2\raCampana\r00:10\r450\r2\r")
  entered = driver.app.schedule.timetable
  _ = driver.press(each("uf", "u+", "uuux") + "uu")
  expect driver.app.schedule.timetable == entered
}

test "a brotherhood is removed only after y" {
  var driver = Driver.example()
  expect driver.press(left + "D" + escape).contains("[El Amor]")
  expect not driver.press("Dy").contains("El Amor")
  expect driver.press("Dy".repeat(5)).contains("There are no brotherhoods yet.")
}

test "n keeps a brotherhood that was to be removed, and doesn't start a new one" {
  day = timetable_of([in_pairs("La Paz", "Church 00:00, Cuna 00:20", 1200)])
  var driver = Driver.new(day)
  route = driver.press("")
  expect driver.press("D").contains("Remove La Paz and its whole route?")
  expect driver.press("n") == route and driver.app.schedule.timetable == day
}

test "whatever keys are pressed, undo leads back to the start and redo to the end" (
  choices: List<u8>,
) {
  var driver = Driver.example()
  _ = driver.render()
  for choice in choices.first_items(40) {
    events = driver.session.active_events().filter(event => event is not :key(:char('q'), _))
    driver.session.send_event(events[choice % events.size])
    _ = driver.render()
  }

  last = driver.app.schedule.timetable
  steps = driver.app.undo_stack.size
  _ = driver.press(escape)
  _ = driver.press("u".repeat(steps))
  expect driver.app.schedule.timetable == file_format.example()
  _ = driver.press("r".repeat(steps))
  expect driver.app.schedule.timetable == last
}

test "a screen of any size can be drawn" (columns: u8, rows: u8) {
  var driver = Driver.new(file_format.example(), (Int(columns), Int(rows % 64)))
  expect driver.press(each("", "a", "D", "2", "2\r", "2s", "3", "4")).lines().size <= rows % 64 + 1
}

// What the screen says about the days, if anything.
fn day_warning(screen: Str) -> Text? {
  copy try screen.lines().first_where(line => line.contains("Check the days"))
}

test "a departure that's corrected onto the wrong day is pointed out, until +0 puts it right" {
  var driver = Driver.new(timetable_of([in_pairs("El Amor", "Cuna 17:10", 1200)]))
  screen = driver.press("nLa Paz\r1200\r30\raCuna\r5:30\r2\r")
  expect screen.contains("05:30+1") and day_warning(screen) is none

  warning = "Check the days: El Amor leaves at 17:10, La Paz at 17:00+1."
  expect day_warning(driver.press("\r{down}{erase}17:00\r")) == warning
  expect day_warning(driver.press("2")) == warning

  expect day_warning(driver.press("1\r{down}{erase}17:00+0\r")) is none
  conflicts = driver.press("2")
  expect conflicts.contains("17:10 Cuna El Amor La Paz 20 min") and day_warning(conflicts) is none
}

test "departures are pointed out from 18 hours apart" {
  (early, late, is_warned) = each(
    ("01:00", "01:00+1", true),
    ("01:00", "19:00", true),
    ("01:00", "18:59", false),
    ("15:00", "02:30+1", false),
  )

  var driver = Driver.new(timetable_of([
    in_pairs("El Silencio", "Cuna {early}", 1200),
    in_pairs("La Paz", "Cuna {late}", 1200),
    walking("La Cena", 1200, []),
  ]))
  warning = "Check the days: El Silencio leaves at {early}, La Paz at {late}."
  for keys in ["1", left, "2"] {
    expect day_warning(driver.press(keys)) == if is_warned { warning } else { none }
  }
}

// Departures fall on a few times, so that ties and gaps of just 18 hours are common.
data Departure { quarter_days: QuarterDays, is_a_minute_late: Bool }
type QuarterDays = Int where 0 <= it < 8

test "however the routes got their days, the first and last to leave are named if they're far apart" (
  departures: List<Departure?>,
) {
  var routes = List<procession.Procession>(), leaving = List<(Int, Text)>()
  for index, departure in departures.first_items(6) {
    name = Name("B{index}")
    if departure is some(drawn) {
      time = drawn.quarter_days * 6 * 60 + Int(drawn.is_a_minute_late)
      routes.push(
        in_pairs(name, "Cuna {clock.label(time)}, Home {clock.label(time + 300 - index)}")
      )
      leaving.push((time, name))
    } else {
      routes.push(walking(name, 400, []))
    }
  }

  var expected: Text? = none
  if leaving.sorted().first() is some((early, first)) {
    (late, last) = leaving.sorted_by(((time, _)) => -time)[0]
    if late - early >= 18 * 60 {
      expected =
        "Check the days: {first} leaves at {clock.label(early)}, {last} at {clock.label(late)}."
    }
  }

  var driver = Driver.new(timetable_of(routes))
  for _ in routes { expect day_warning(driver.press(right)) == expected }
  expect day_warning(driver.press("2")) == expected
  expect day_warning(driver.press("3")) is none and day_warning(driver.press("4")) is none
}

test "a whole route changes its day as README.md says, a landmark at a time" {
  var driver = Driver.new(timetable_of([in_pairs("La Paz", "Church 17:00+1, Cuna 17:30+1")]))
  _ = driver.press("\r{down}{erase}17:00+0\r{down}\r{down}{erase}17:30+0\r")
  expect heads(driver.app.processions()[0]) == "17:00 17:30"
  _ = driver.press("\r{down}{erase}17:30+1\r{up}\r{down}{erase}17:00+1\r")
  expect heads(driver.app.processions()[0]) == "17:00+1 17:30+1"
}

const la_paz_is_slow = "La Paz's last street is slow, and everyone goes in at that speed."

test "a slow last street is pointed out, on its route and where it blocks, and keeps its tails" {
  var driver = Driver.new(timetable_of([
    in_pairs("La Paz", "Church 22:00, Cuna 22:45 900, Plaza 23:00 300", 2400),
    in_pairs("El Silencio", "Cuna 03:00+1", 1200),
  ]))
  expect not driver.press("").contains("is slow")

  route = driver.press("{down}{down}aDoor\r23:05\r10\r2\r")
  expect route.contains("22:45 11:30+1") and route.contains(la_paz_is_slow)
  conflicts = driver.press("2")
  expect conflicts.contains("El Silencio La Paz 510 min") and conflicts.contains(la_paz_is_slow)

  expect driver.press("1\r{down}{down}{erase}50\r").contains(la_paz_is_slow)
  expect not driver.press("\r{down}{down}{erase}51\r").contains("is slow")
  joined = driver.press("\r{down}{down}{erase}10\r{up}d")
  expect joined.contains("22:45 00:42+1") and not joined.contains("is slow")
}

test "a route of one street, or none, has no slow last street" {
  route = each("Church 22:00", "Church 22:00, Door 23:00 1")
  var driver = Driver.new(timetable_of([in_pairs("La Paz", route)]))
  expect not driver.press("").contains("is slow")
}

// What should be said of this route's last street, if anything.
fn slow_street(route: procession.Procession) -> Text? {
  var streets = List<(Int, Int)>()
  for i in 1..route.stops.size {
    streets.push((route.stops[i].metres, route.stops[i].head - route.stops[i - 1].head))
  }

  (metres, minutes) = try streets.pop()
  if streets.is_empty() { return none }

  usual_speed = F64(streets.sum(street => street.0)) / F64(streets.sum(street => street.1))
  if F64(metres) / F64(minutes) > usual_speed / 2.0 { return none }
  "{route.brotherhood.name}'s last street is slow, and everyone goes in at that speed."
}

fn street_warning(screen: Str) -> Text? {
  copy try screen.lines().first_where(line => line.contains("last street"))
}

test "any slow last street is named for its route and the conflicts where it blocks, and no other" (
  a: Sketch,
  b: Sketch,
  c: Sketch,
) {
  var driver = Driver.new(sketched([a, b, c]))
  schedule = driver.app.schedule
  expected = schedule.timetable.processions.map(route => slow_street(route))
  for warning in expected {
    expect street_warning(driver.press("1")) == warning
    _ = driver.press(right)
  }

  for conflict in schedule.conflicts {
    expect street_warning(driver.press("2")) == expected[conflict.holder.procession]
    _ = driver.press(down)
  }

  expect street_warning(driver.press("4")) is none
}

test "both warnings can be read in full at 80 by 24, and neither is on the itineraries" {
  // The routes have more landmarks than the screen has rows.
  name = Name(each("La Paz", "Hermandad de Nuestro Padre Jesús del Gran Poder"))
  var driver = Driver.new(timetable_of([
    in_pairs(name, "{corners(30, "20:00")}, Door 01:00+1 10", 2400),
    in_pairs("El Silencio", corners(30, "20:05")),
    in_pairs("Hermandad de la Esperanza de Triana", "Cuna 01:00"),
  ]))
  driver.save_failure = "someone else changed the file. Press L to load their version"

  screen = driver.press(each("1", "2")).lines().join(" ")
  expect screen.contains("{name}'s last street is slow, and everyone goes in at that speed.")
  expect screen.contains(
    "Check the days: Hermandad de la Esperanza de Triana leaves at 01:00, El Silencio at 20:05."
  )
  expect screen.contains("Corner3") and screen.contains("quit")

  sheets = itinerary.for_all(driver.app.schedule)
  expect not sheets.contains("is slow") and not sheets.contains("Check the days")
}
