import ./builders {
  Pair, Sketch, fixed, heads, in_pairs, on_the_way_home, pair, sketched, stop, timetable_of, waits,
  walking,
}
import ./clock
import ./departure
import ./driver { Driver, down, escape, offers_on }
import ./file_format
import ./procession { Procession }

test "an offer shows its new times, and changes nothing until it's applied" {
  var driver = Driver.example()
  screen = driver.press("2\r")
  expect screen.contains("La Amargura leaves 7 min later: no wait")
  expect screen.contains("21:05 → 21:12 Encarnación")
  _ = driver.press(escape)
  expect driver.app.schedule.timetable == file_format.example()

  expect driver.press("\r\r").contains("2 conflicts")
  expect heads(driver.app.processions()[4]).starts_with("20:32 21:12 21:34 22:00 22:45")
  expect driver.press("u").contains("3 conflicts")
}

test "a conflict that no departure can change is offered a change beyond the crossing" {
  var driver = Driver.example()
  expect offers_on(driver.press("2" + down + down + "\r"))
    == ["La Amargura reaches Salvador 2 min earlier: no wait"]
  expect driver.press("\r").contains("La Amargura reaches Salvador 2 min earlier. Press u to undo.")
  expect driver.press("1").contains("Salvador: takes")
}

// Each offer for the first conflict, with the times that its route has once it's applied.
fn offers_for(processions: List<Procession>) -> List<(Text, Text)> {
  var driver = Driver.new(timetable_of(processions))
  var found = List<(Text, Text)>()
  for i, offer in offers_on(driver.press("2\r")) {
    _ = driver.press(down.repeat(i) + "\r")
    found.push((offer, heads(driver.app.processions()[driver.app.procession])))
    _ = driver.press("u\r")
  }

  found
}

test "on the way home, the waiter can be later or the holder can hurry" {
  expect offers_for(on_the_way_home()) == [
    ("La Cena reaches Arenal 10 min later: no wait", "20:20 21:00 21:10"),
    ("La Paz reaches Porvenir 10 min earlier: no wait", "20:00 20:20 20:40 20:50"),
  ]
}

test "a stretch pushes a free time after it, and stops short of a fixed one" {
  expect offers_for(on_the_way_home(terceros: "21:05"))[0]
    == ("La Cena reaches Arenal 10 min later: no wait", "20:20 21:00 21:10")
  expect offers_for(on_the_way_home(terceros: "21:05*")) == [
    ("La Paz reaches Porvenir 10 min earlier: no wait", "20:00 20:20 20:40 20:50"),
    ("La Cena reaches Arenal 5 min later: the wait falls to 5 min", "20:20 20:55 21:05"),
  ]
}

test "a stretch isn't offered if it would hold a crossing behind it for longer" {
  expect offers_for(on_the_way_home() + [in_pairs("La Estrella", "Catedral 20:40*")])
    == [("La Paz reaches Porvenir 10 min earlier: no wait", "20:00 20:20 20:40 20:50")]
}

test "a departure change wins a tie with a stretch" {
  expect offers_for([
    in_pairs("La Paz", "Porvenir 20:00, Cuna 20:20, Salvador 20:40"),
    in_pairs("La Cena", "Terceros 20:10, Cuna 20:30, Alfalfa 20:50"),
  ])
    == [
      ("La Cena leaves 10 min later: no wait", "20:20 20:40 21:00"),
      ("La Paz leaves 10 min earlier: no wait", "19:50 20:10 20:30"),
    ]
}

test "a stretch that starts at the church leaves, and needn't move the whole route" {
  // La Cena has to pass Salvador between the other two.
  expect offers_for([
    walking("La Paz", 400, [fixed(stop("Alfalfa", "20:00"))]),
    walking("La Cena", 100, [stop("Alfalfa", "20:02"), stop("Salvador", "20:32", 600)]),
    walking("San Roque", 4000, [fixed(stop("Salvador", "19:52"))]),
    walking("El Amor", 4000, [fixed(stop("Salvador", "20:35"))]),
  ])[0] == ("La Cena leaves 2 min later: no wait", "20:04 20:32")
}

test "of two stretches that give the same times, the one that starts first is named" {
  expect offers_for([
    in_pairs("La Paz", "Catedral 20:00*, Postigo 20:20, Arenal 20:30"),
    in_pairs("La Cena", "Arenal 20:35*"),
  ])[0] == ("La Paz reaches Postigo 5 min earlier: no wait", "20:00 20:15 20:25")
}

test "when nothing is offered, the dialog doesn't deny a change that would help" {
  // La Cena would have to be 21 minutes later to pass after El Amor.
  var driver = Driver.new(timetable_of([
    in_pairs("La Paz", "Cuna 20:00*"),
    in_pairs("La Cena", "Cuna 20:09"),
    in_pairs("El Amor", "Cuna 20:19*", 440),
    in_pairs("San Roque", "Cuna 19:40*", 800),
  ]))
  dialog = driver.press("2\r")
  _ = driver.press(escape)
  expect driver.press("w{"+".repeat(21)}").contains("No conflicts")
  expect dialog.contains("None of the changes that were tried") and not dialog.contains("departure")
  expect dialog.contains("may still help")
}

// The waits that moving a route's first few times by hand can shorten, while lengthening none.
fn eased_by_hand(before: Schedule) -> Set<Pair> {
  var eased = Set<Pair>()
  was = waits(before)
  for index, route in before.timetable.processions {
    for minutes in -20..=20 {
      var stops = route.stops
      for at in 0..departure.movable_stops(route) {
        stops[at].head = clock.Time(stops[at].head + minutes)
        changed = Procession.new(route.brotherhood, stops) catch _ { continue }
        var timetable = before.timetable
        timetable.put(index, changed)
        now = waits(Schedule.new(timetable))
        if now.any((between, wait) => wait > (was.get(between) else 0)) { continue }

        for between, wait in was {
          if (now.get(between) else 0) < wait { eased.add(between) }
        }
      }
    }
  }

  eased
}

// Each such change is a stretch from the church, so it is among those that the search tries.
test "if moving a route's first few times by hand would help, something is offered" (
  a: Sketch,
  b: Sketch,
) {
  var driver = Driver.new(sketched([a, b]))
  schedule = driver.app.schedule
  eased = eased_by_hand(schedule)
  for conflict in schedule.conflicts {
    dialog = driver.press("2\r")
    has_offer = dialog.contains("Enter apply")
    expect has_offer != dialog.contains("may still help")
    if eased.has(pair(conflict)) { expect has_offer }

    _ = driver.press(escape)
    _ = driver.press(down)
  }
}

test "an offer for a long route fits on the screen" {
  route =
    List.filled_by(30, i => stop(procession.Name("Corner {i}"), "20:{(2 * i).zero_pad(2)}", 50))
  var driver = Driver.new(timetable_of([
    walking("La Paz", 100, route),
    walking("La Cena", 100, [stop("Corner 0", "20:01")]),
  ]))
  screen = driver.press("2\r" + down)
  expect screen.contains("La Paz leaves 1 min earlier: no wait")
  expect screen.contains("and 21 more landmarks") and screen.contains("Enter apply")
}

test "a long name doesn't push the wait that's left out of an offer" {
  var driver = Driver.new(timetable_of([
    walking("El Gran Poder", 4000, [fixed(stop("Campana", "20:00"))]),
    walking("El Cristo de la Buena Muerte", 3000, [stop("Campana", "20:05")]),
  ]))
  screen = driver.press("2\r")
  expect screen.contains("leaves 20 min later: the wait falls to 15 min")
  expect screen.contains("│ El Cristo de la Buena Muerte │")
}

test "every offer's minutes and effect can be read, whatever the names" (
  name: procession.Name,
  length: u8,
  crowd: u16,
) {
  long = procession.Name(name + "a".repeat(length))
  var driver = Driver.new(timetable_of([
    walking(procession.Name("1 {long}"), Int(crowd) + 2000, [stop("Campana", "20:00")]),
    walking(procession.Name("2 {long}"), 100, [stop("Campana", "20:05")]),
  ]))
  screen = driver.press("2\r")
  some(:offers(found, _)) = driver.app.dialog else panic("the dialog isn't open")
  offers = found.changes else panic("the offers aren't ready")
  expect offers.size == 4
  for offer in offers {
    way = if offer.minutes < 0 { "earlier" } else { "later" }
    effect = if offer.wait_left == 0 {
      "no wait"
    } else {
      "the wait falls to {offer.wait_left} min"
    }

    expect screen.contains("leaves {offer.minutes.abs()} min {way}: {effect}")
  }

  expect screen.contains("Enter apply")
}

test "a long landmark doesn't push the minutes or the effect out of an offer" (
  landmark: procession.Name,
  length: u8,
  name_length: u8,
) {
  long = procession.Name("Plaza {landmark}" + "ñ".repeat(length))
  var driver = Driver.new(timetable_of([
    walking("La Paz", 4000, [fixed(stop(long, "20:00"))]),
    walking(procession.Name("La Cena" + "a".repeat(name_length)), 3000, [
      fixed(stop("Catedral", "19:50")),
      stop(long, "20:05", 600),
    ]),
  ]))
  offer = offers_on(driver.press("2\r"))[0]
  expect offer.starts_with("La Cena") and offer.contains(" reaches Plaza")
  expect offer.ends_with(" 20 min later: the wait falls to 15 min")
}

test "the offer that's applied is the one that was chosen" {
  var driver = Driver.new(timetable_of([
    walking("La Paz", 1000, [stop("Alfalfa", "20:00")]),
    walking("La Cena", 100, [stop("Alfalfa", "20:07")]),
  ]))
  (choice, expected) = each(("", "20:00 20:10"), (down, "19:57 20:07"))
  _ = driver.press("2\r{choice}\r")
  expect driver.app.processions().map(procession => heads(procession)).join(" ") == expected
}
