import ./builders { Sketch, corners, heads, in_pairs, sketched, timetable_of, walking }
import ./driver { Driver, down, erase, left, right, up }
import ./itinerary
import ./procession { Name }

// What the screen says about the days, if anything.
fn day_warning(screen: Str) -> Text? {
  copy try screen.lines().first_where(line => line.contains("Check the days"))
}

test "a departure that's corrected onto the wrong day is pointed out, until +0 puts it right" {
  var driver = Driver.new(timetable_of([in_pairs("El Amor", "Cuna 17:10", 1200)]))
  screen = driver.press("nLa Paz\r1200\r30\raCuna\r5:30\r2\r")
  expect screen.contains("05:30+1") and day_warning(screen) is none

  warning = "Check the days: El Amor leaves at 17:10, La Paz at 17:00+1."
  expect day_warning(driver.press("\r{down}{erase}17:00\r")) == warning
  expect day_warning(driver.press("2")) == warning

  expect day_warning(driver.press("1\r{down}{erase}17:00+0\r")) is none
  conflicts = driver.press("2")
  expect conflicts.contains("17:10 Cuna El Amor La Paz 20 min") and day_warning(conflicts) is none
}

test "departures are pointed out from 18 hours apart" {
  (early, late, is_warned) = each(
    ("01:00", "01:00+1", true),
    ("01:00", "19:00", true),
    ("01:00", "18:59", false),
    ("15:00", "02:30+1", false),
  )

  var driver = Driver.new(timetable_of([
    in_pairs("El Silencio", "Cuna {early}", 1200),
    in_pairs("La Paz", "Cuna {late}", 1200),
    walking("La Cena", 1200, []),
  ]))
  warning = "Check the days: El Silencio leaves at {early}, La Paz at {late}."
  for keys in ["1", left, "2"] {
    expect day_warning(driver.press(keys)) == if is_warned { warning } else { none }
  }
}

// Departures fall on a few times, so that ties and gaps of just 18 hours are common.
data DrawnDeparture { quarter_days: QuarterDays, is_a_minute_late: Bool }

type QuarterDays = Int where 0 <= it < 8

test "however the routes got their days, the first and last to leave are named if they're far apart" (
  departures: List<DrawnDeparture?>,
) {
  var routes = List<procession.Procession>(), leaving = List<(Int, Text)>()
  for index, departure in departures.first_items(6) {
    name = Name("B{index}")
    if departure is some(drawn) {
      time = drawn.quarter_days * 6 * 60 + Int(drawn.is_a_minute_late)
      routes.push(
        in_pairs(name, "Cuna {clock.label(time)}, Home {clock.label(time + 300 - index)}")
      )
      leaving.push((time, name))
    } else {
      routes.push(walking(name, 400, []))
    }
  }

  var expected: Text? = none
  if leaving.sorted().first() is some((early, first)) {
    (late, last) = leaving.sorted_by(((time, _)) => -time)[0]
    if late - early >= 18 * 60 {
      expected =
        "Check the days: {first} leaves at {clock.label(early)}, {last} at {clock.label(late)}."
    }
  }

  var driver = Driver.new(timetable_of(routes))
  for _ in routes { expect day_warning(driver.press(right)) == expected }
  expect day_warning(driver.press("2")) == expected
  expect day_warning(driver.press("3")) is none and day_warning(driver.press("4")) is none
}

test "a whole route changes its day as README.md says, a landmark at a time" {
  var driver = Driver.new(timetable_of([in_pairs("La Paz", "Church 17:00+1, Cuna 17:30+1")]))
  _ = driver.press("\r{down}{erase}17:00+0\r{down}\r{down}{erase}17:30+0\r")
  expect heads(driver.app.processions()[0]) == "17:00 17:30"
  _ = driver.press("\r{down}{erase}17:30+1\r{up}\r{down}{erase}17:00+1\r")
  expect heads(driver.app.processions()[0]) == "17:00+1 17:30+1"
}

const la_paz_is_slow = "La Paz's last street is slow, and everyone goes in at that speed."

test "a slow last street is pointed out, on its route and where it blocks, and keeps its tails" {
  var driver = Driver.new(timetable_of([
    in_pairs("La Paz", "Church 22:00, Cuna 22:45 900, Plaza 23:00 300", 2400),
    in_pairs("El Silencio", "Cuna 03:00+1", 1200),
  ]))
  expect not driver.press("").contains("is slow")

  route = driver.press("{down}{down}aDoor\r23:05\r10\r2\r")
  expect route.contains("22:45 11:30+1") and route.contains(la_paz_is_slow)
  conflicts = driver.press("2")
  expect conflicts.contains("El Silencio La Paz 510 min") and conflicts.contains(la_paz_is_slow)

  expect driver.press("1\r{down}{down}{erase}50\r").contains(la_paz_is_slow)
  expect not driver.press("\r{down}{down}{erase}51\r").contains("is slow")
  joined = driver.press("\r{down}{down}{erase}10\r{up}d")
  expect joined.contains("22:45 00:42+1") and not joined.contains("is slow")
}

test "a route of one street, or none, has no slow last street" {
  route = each("Church 22:00", "Church 22:00, Door 23:00 1")
  var driver = Driver.new(timetable_of([in_pairs("La Paz", route)]))
  expect not driver.press("").contains("is slow")
}

// What should be said of this route's last street, if anything.
fn slow_street(route: procession.Procession) -> Text? {
  var streets = List<(Int, Int)>()
  for i in 1..route.stops.size {
    streets.push((route.stops[i].metres, route.stops[i].head - route.stops[i - 1].head))
  }

  (metres, minutes) = try streets.pop()
  if streets.is_empty() { return none }

  usual_speed = F64(streets.sum(street => street.0)) / F64(streets.sum(street => street.1))
  if F64(metres) / F64(minutes) > usual_speed / 2.0 { return none }
  "{route.brotherhood.name}'s last street is slow, and everyone goes in at that speed."
}

fn street_warning(screen: Str) -> Text? {
  copy try screen.lines().first_where(line => line.contains("last street"))
}

test "any slow last street is named for its route and the conflicts where it blocks, and no other" (
  a: Sketch,
  b: Sketch,
  c: Sketch,
) {
  var driver = Driver.new(sketched([a, b, c]))
  schedule = driver.app.schedule
  expected = schedule.timetable.processions.map(route => slow_street(route))
  for warning in expected {
    expect street_warning(driver.press("1")) == warning
    _ = driver.press(right)
  }

  for conflict in schedule.conflicts {
    expect street_warning(driver.press("2")) == expected[conflict.holder.procession]
    _ = driver.press(down)
  }

  expect street_warning(driver.press("4")) is none
}

test "both warnings can be read in full at 80 by 24, and neither is on the itineraries" {
  // The routes have more landmarks than the screen has rows.
  name = Name(each("La Paz", "Hermandad de Nuestro Padre Jesús del Gran Poder"))
  var driver = Driver.new(timetable_of([
    in_pairs(name, "{corners(30, "20:00")}, Door 01:00+1 10", 2400),
    in_pairs("El Silencio", corners(30, "20:05")),
    in_pairs("Hermandad de la Esperanza de Triana", "Cuna 01:00"),
  ]))
  driver.save_failure = "someone else changed the file. Press L to load their version"

  screen = driver.press(each("1", "2")).lines().join(" ")
  expect screen.contains("{name}'s last street is slow, and everyone goes in at that speed.")
  expect screen.contains(
    "Check the days: Hermandad de la Esperanza de Triana leaves at 01:00, El Silencio at 20:05."
  )
  expect screen.contains("Corner3") and screen.contains("quit")

  sheets = itinerary.for_all(driver.app.schedule)
  expect not sheets.contains("is slow") and not sheets.contains("Check the days")
}
