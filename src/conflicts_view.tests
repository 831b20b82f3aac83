import ./builders {
  Pair, Sketch, a_long_search, a_long_wait, corners, fixed, heads, in_pairs, on_the_way_home, pair,
  sketched, stop, timetable_of, two_waits, waits, walking,
}
import ./departure
import ./driver { Driver, alt, down, erase, escape, left, right, up }
import ./file_format
import ./procession { Procession }
import ./schedule { Schedule }
import ./timetable { Timetable }

test "conflicts are listed in order, with a picture of the selected one" {
  var driver = Driver.example()
  screen = driver.press("2" + down)
  expect screen.contains("""
    21:05 Encarnación La Amargura La Hiniesta 7 min
    22:00 Orfila El Amor La Amargura 13 min
    23:50 Catedral El Amor La Amargura 2 min
    """)
  expect screen.contains("La Amargura 21:30–22:13 +━━") and screen.contains("━▓▓")
}

test "an offer shows its new times, and changes nothing until it's applied" {
  var driver = Driver.example()
  screen = driver.press("2\r")
  expect screen.contains("La Amargura leaves 7 min later: no wait")
  expect screen.contains("21:05 → 21:12 Encarnación")
  _ = driver.press(escape)
  expect driver.app.schedule.timetable == file_format.example()

  expect driver.press("\r\r").contains("2 conflicts")
  expect heads(driver.app.processions()[4]).starts_with("20:32 21:12 21:34 22:00 22:45")
  expect driver.press("u").contains("3 conflicts")
}

test "a conflict that no departure can change is offered a change beyond the crossing" {
  var driver = Driver.example()
  expect offers_on(driver.press("2" + down + down + "\r"))
    == ["La Amargura reaches Salvador 2 min earlier: no wait"]
  expect driver.press("\r").contains("La Amargura reaches Salvador 2 min earlier. Press u to undo.")
  expect driver.press("1").contains("Salvador: takes")
}

test "a conflict can be solved by hand" {
  var driver = Driver.example()
  expect driver.press("2\r\r\r\rb").contains("Catedral: takes 67 min")
  expect driver.press(down + "---2").contains("No procession keeps another waiting.")
}

// The rows of the dialog that are offers, without its border or its scroll bar.
fn offers_on(screen: Str) -> List<Text> {
  screen.lines()
    .filter(line => line.starts_with("│ "))
    .filter(line => line.contains("min earlier:") or line.contains("min later:"))
    .map(line => line.trim_prefix("│ ").trim_suffix(" │").trim_suffix(" ┃"))
}

// Each offer for the first conflict, with the times that its route has once it's applied.
fn offers_for(processions: List<Procession>) -> List<(Text, Text)> {
  var driver = Driver.new(timetable_of(processions))
  var found = List<(Text, Text)>()
  for i, offer in offers_on(driver.press("2\r")) {
    _ = driver.press(down.repeat(i) + "\r")
    found.push((offer, heads(driver.app.processions()[driver.app.procession])))
    _ = driver.press("u\r")
  }

  found
}

test "on the way home, the waiter can be later or the holder can hurry" {
  expect offers_for(on_the_way_home()) == [
    ("La Cena reaches Arenal 10 min later: no wait", "20:20 21:00 21:10"),
    ("La Paz reaches Porvenir 10 min earlier: no wait", "20:00 20:20 20:40 20:50"),
  ]
}

test "a stretch pushes a free time after it, and stops short of a fixed one" {
  expect offers_for(on_the_way_home(terceros: "21:05"))[0]
    == ("La Cena reaches Arenal 10 min later: no wait", "20:20 21:00 21:10")
  expect offers_for(on_the_way_home(terceros: "21:05*")) == [
    ("La Paz reaches Porvenir 10 min earlier: no wait", "20:00 20:20 20:40 20:50"),
    ("La Cena reaches Arenal 5 min later: the wait falls to 5 min", "20:20 20:55 21:05"),
  ]
}

test "a stretch isn't offered if it would hold a crossing behind it for longer" {
  expect offers_for(on_the_way_home() + [in_pairs("La Estrella", "Catedral 20:40*")])
    == [("La Paz reaches Porvenir 10 min earlier: no wait", "20:00 20:20 20:40 20:50")]
}

test "a departure change wins a tie with a stretch" {
  expect offers_for([
    in_pairs("La Paz", "Porvenir 20:00, Cuna 20:20, Salvador 20:40"),
    in_pairs("La Cena", "Terceros 20:10, Cuna 20:30, Alfalfa 20:50"),
  ])
    == [
      ("La Cena leaves 10 min later: no wait", "20:20 20:40 21:00"),
      ("La Paz leaves 10 min earlier: no wait", "19:50 20:10 20:30"),
    ]
}

test "a stretch that starts at the church leaves, and needn't move the whole route" {
  // La Cena has to pass Salvador between the other two.
  expect offers_for([
    walking("La Paz", 400, [fixed(stop("Alfalfa", "20:00"))]),
    walking("La Cena", 100, [stop("Alfalfa", "20:02"), stop("Salvador", "20:32", 600)]),
    walking("San Roque", 4000, [fixed(stop("Salvador", "19:52"))]),
    walking("El Amor", 4000, [fixed(stop("Salvador", "20:35"))]),
  ])[0] == ("La Cena leaves 2 min later: no wait", "20:04 20:32")
}

test "of two stretches that give the same times, the one that starts first is named" {
  expect offers_for([
    in_pairs("La Paz", "Catedral 20:00*, Postigo 20:20, Arenal 20:30"),
    in_pairs("La Cena", "Arenal 20:35*"),
  ])[0] == ("La Paz reaches Postigo 5 min earlier: no wait", "20:00 20:15 20:25")
}

test "when nothing is offered, the dialog doesn't deny a change that would help" {
  // La Cena would have to be 21 minutes later to pass after El Amor.
  var driver = Driver.new(timetable_of([
    in_pairs("La Paz", "Cuna 20:00*"),
    in_pairs("La Cena", "Cuna 20:09"),
    in_pairs("El Amor", "Cuna 20:19*", 440),
    in_pairs("San Roque", "Cuna 19:40*", 800),
  ]))
  dialog = driver.press("2\r")
  _ = driver.press(escape)
  expect driver.press("w{"+".repeat(21)}").contains("No conflicts")
  expect dialog.contains("None of the changes that were tried") and not dialog.contains("departure")
  expect dialog.contains("may still help")
}

// The waits that moving a route's first few times by hand can shorten, while lengthening none.
fn eased_by_hand(before: Schedule) -> Set<Pair> {
  var eased = Set<Pair>()
  was = waits(before)
  for index, route in before.timetable.processions {
    for minutes in -20..=20 {
      var stops = route.stops
      for at in 0..departure.movable_stops(route) {
        stops[at].head = clock.Time(stops[at].head + minutes)
        changed = Procession.new(route.brotherhood, stops) catch _ { continue }
        var timetable = before.timetable
        timetable.put(index, changed)
        now = waits(Schedule.new(timetable))
        if now.any((between, wait) => wait > (was.get(between) else 0)) { continue }

        for between, wait in was {
          if (now.get(between) else 0) < wait { eased.add(between) }
        }
      }
    }
  }

  eased
}

// Each such change is a stretch from the church, so it is among those that the search tries.
test "if moving a route's first few times by hand would help, something is offered" (
  a: Sketch,
  b: Sketch,
) {
  var driver = Driver.new(sketched([a, b]))
  schedule = driver.app.schedule
  eased = eased_by_hand(schedule)
  for conflict in schedule.conflicts {
    dialog = driver.press("2\r")
    has_offer = dialog.contains("Enter apply")
    expect has_offer != dialog.contains("may still help")
    if eased.has(pair(conflict)) { expect has_offer }

    _ = driver.press(escape)
    _ = driver.press(down)
  }
}

test "an empty timetable has no conflicts" {
  var driver = Driver.new(Timetable.new())
  expect driver.press("2\rwb").contains("No procession keeps another waiting.")
}

test "an offer for a long route fits on the screen" {
  route =
    List.filled_by(30, i => stop(procession.Name("Corner {i}"), "20:{(2 * i).zero_pad(2)}", 50))
  var driver = Driver.new(timetable_of([
    walking("La Paz", 100, route),
    walking("La Cena", 100, [stop("Corner 0", "20:01")]),
  ]))
  screen = driver.press("2\r" + down)
  expect screen.contains("La Paz leaves 1 min earlier: no wait")
  expect screen.contains("and 21 more landmarks") and screen.contains("Enter apply")
}

test "a long name doesn't push the wait that's left out of an offer" {
  var driver = Driver.new(timetable_of([
    walking("El Gran Poder", 4000, [fixed(stop("Campana", "20:00"))]),
    walking("El Cristo de la Buena Muerte", 3000, [stop("Campana", "20:05")]),
  ]))
  screen = driver.press("2\r")
  expect screen.contains("leaves 20 min later: the wait falls to 15 min")
  expect screen.contains("│ El Cristo de la Buena Muerte │")
}

test "every offer's minutes and effect can be read, whatever the names" (
  name: procession.Name,
  length: u8,
  crowd: u16,
) {
  long = procession.Name(name + "a".repeat(length))
  var driver = Driver.new(timetable_of([
    walking(procession.Name("1 {long}"), Int(crowd) + 2000, [stop("Campana", "20:00")]),
    walking(procession.Name("2 {long}"), 100, [stop("Campana", "20:05")]),
  ]))
  screen = driver.press("2\r")
  some(:offers(found, _)) = driver.app.dialog else panic("the dialog isn't open")
  offers = found.changes else panic("the offers aren't ready")
  expect offers.size == 4
  for offer in offers {
    way = if offer.minutes < 0 { "earlier" } else { "later" }
    effect = if offer.wait_left == 0 {
      "no wait"
    } else {
      "the wait falls to {offer.wait_left} min"
    }

    expect screen.contains("leaves {offer.minutes.abs()} min {way}: {effect}")
  }

  expect screen.contains("Enter apply")
}

test "a long landmark doesn't push the minutes or the effect out of an offer" (
  landmark: procession.Name,
  length: u8,
  name_length: u8,
) {
  long = procession.Name("Plaza {landmark}" + "ñ".repeat(length))
  var driver = Driver.new(timetable_of([
    walking("La Paz", 4000, [fixed(stop(long, "20:00"))]),
    walking(procession.Name("La Cena" + "a".repeat(name_length)), 3000, [
      fixed(stop("Catedral", "19:50")),
      stop(long, "20:05", 600),
    ]),
  ]))
  offer = offers_on(driver.press("2\r"))[0]
  expect offer.starts_with("La Cena") and offer.contains(" reaches Plaza")
  expect offer.ends_with(" 20 min later: the wait falls to 15 min")
}

test "the offer that's applied is the one that was chosen" {
  var driver = Driver.new(timetable_of([
    walking("La Paz", 1000, [stop("Alfalfa", "20:00")]),
    walking("La Cena", 100, [stop("Alfalfa", "20:07")]),
  ]))
  (choice, expected) = each(("", "20:00 20:10"), (down, "19:57 20:07"))
  _ = driver.press("2\r{choice}\r")
  expect driver.app.processions().map(procession => heads(procession)).join(" ") == expected
}

test "no other key changes the timetable while offers or a plan are open" {
  var driver = Driver.example()
  _ = driver.press(down + "++u2" + each("\r", "s"))
  before = driver.app.schedule.timetable
  expect driver.press(each("u", "r", "1+", "w-", "1d", "1Dy", "s")).contains("Enter apply")
  expect driver.app.schedule.timetable == before
}

test "a long search says that it's working, and takes no key for an answer" {
  var driver = Driver.new(a_long_search())
  (key, result) = each(("\r", "La Cena leaves 10 min later: no wait"), ("s", "Conflicts 1 → 0"))
  expect driver.press("2" + key).contains("Working")
  expect driver.press("\ru1+").contains("Esc give up")
  expect driver.press(alt("x")).contains("Esc give up")
  expect driver.wait().contains(result)
  expect driver.app.schedule.timetable == a_long_search()
}

test "Esc gives up a long search" {
  var driver = Driver.new(a_long_search())
  expect driver.press("2" + each("\r", "s")).contains("Working")
  expect not driver.press(escape).contains("Working") and not driver.is_working()
  expect driver.press("u").contains("There's nothing to undo.")
}

table Action | keys: Text {
  later      | "1+"
  earlier    | "1-"
  next_stop  | "1{down}"
  next_route | "1{right}"
  next_wait  | "2{down}"
  take_offer | "2\r\r{escape}"
  take_plan  | "2s\r{escape}"
}

type Actions = List<Action> where it.size <= 16

fn fixed_times(timetable: Timetable) -> List<List<procession.Stop>> {
  timetable.processions.map(procession => procession.stops.filter(stop => stop.is_fixed))
}

test "no run of +, -, offers and plans moves a fixed time" (
  a: Sketch,
  b: Sketch,
  actions: Actions,
) {
  timetable = sketched([a, b])
  var driver = Driver.new(timetable)
  for action in actions { _ = driver.press(action.keys) }
  expect fixed_times(driver.app.schedule.timetable) == fixed_times(timetable)
}

// A file that was written by hand. `fixed` is what each of its two stops ends with.
fn at_the_cathedral(fixed: Str) -> Driver {
  entries = [("La Paz", "21:00"), ("La Cena", "21:20")].map(((name, head)) => """
    \{"name": "{name}", "participants": 800, "row_spacing_cm": 150, "metres_per_minute": 20,
     "stops": [\{"landmark": "Catedral", "head": "{head}", "metres": 0, "abreast": 2{fixed}\}]\}
    """)
  Driver.new(file_format.decode(`{"processions": [` + entries.join(",") + "]\}"))
}

test "a cathedral time that a file doesn't mark is fixed, and no offer moves it" {
  var driver = at_the_cathedral("")
  expect driver.press("").contains("21:00*") and driver.press(right).contains("21:20*")
  expect driver.press("2").contains("21:20 Catedral La Cena La Paz 10 min")
  _ = driver.press("\r")
  expect driver.app.dialog is some(:offers(offers, _)) and offers.changes is some([])
}

test "a cathedral time that a file says is free can be moved" {
  var driver = at_the_cathedral(`, "fixed": false`)
  expect not driver.press("").contains("*") and not driver.press(right).contains("*")
  expect driver.press("2\r").contains("La Cena leaves 10 min later: no wait")
}

// The rows of the dialog that have anything on them.
fn dialog_rows(screen: Str) -> List<Text> {
  screen.lines()
    .filter(line => line.starts_with("│"))
    .map(line => line.replace("│", "").replace("┃", ""))
    .filter_map(row => if row.is_blank() { none } else { copy row.trim() })
}

const plan_keys = "Enter apply ←→ choose x leave out or put back ↑↓ scroll Esc close"

fn all_heads(driver: Driver) -> List<Text> { driver.app.processions().map(route => heads(route)) }

test "a plan moves each time 20 minutes at most, and s again starts afresh" {
  var driver = Driver.new(a_long_wait())
  expect driver.press("2").contains("s\u{a0}plan")
  expect dialog_rows(driver.press("s")) == [
    "Conflicts 1 → 1, waiting 50 → 10 min",
    "[La Paz]",
    "23:40 → 23:20 Cuna",
    "La Cena",
    "23:50 → 00:10+1 Cuna",
    plan_keys,
  ]

  for (typed, expected) in [
    (escape, ["23:40", "23:50"]),
    ("s\r", ["23:20", "00:10+1"]),
    ("u", ["23:40", "23:50"]),
    ("r", ["23:20", "00:10+1"]),
  ] {
    expect dialog_rows(driver.press(typed)) == []
      and all_heads(driver).join(" ") == expected.join(" ")
  }

  expect driver.press("s").contains("Conflicts 1 → 0, waiting 10 → 0 min")
}

test "a plan settles every conflict that it can, and lists only those who move" {
  var driver = Driver.new(
    timetable_of(
      on_the_way_home() + [
        in_pairs("El Amor", "Cuna 22:00*", 1200),
        in_pairs("La Hiniesta", "Cuna 22:25", 1200),
        in_pairs("La Estrella", "Triana 18:00"),
      ]
    )
  )
  expect dialog_rows(driver.press("2s")) == [
    "Conflicts 2 → 0, waiting 15 → 0 min",
    "[La Cena]",
    "20:50 → 21:00 Arenal",
    "La Hiniesta",
    "22:25 → 22:30 Cuna",
    plan_keys,
  ]
  expect driver.press("\rs").contains("There's nothing to settle.")
}

test "if nothing helps, s says so and leaves nothing to undo" {
  var driver = Driver.new(timetable_of([
    in_pairs("La Paz", "Catedral 21:00*", 1200),
    in_pairs("La Cena", "Catedral 21:20*", 1200),
  ]))
  expect driver.press("2").contains("21:20 Catedral La Cena La Paz 10 min")
  expect driver.press("\r").contains("None of the changes that were tried")
  _ = driver.press(escape)
  expect driver.press("s").contains("No change that was tried shortens any wait.")
  expect driver.press("u").contains("There's nothing to undo.")
}

test "s does nothing on the other screens" {
  var driver = Driver.example()
  _ = driver.press(each("1", "3", "4") + "s")
  expect driver.app.dialog is none
}

// La Cena has to start 5 minutes later. It has no time to spare, so that moves all its landmarks.
fn a_late_start(landmarks: Size) -> Timetable {
  timetable_of([
    in_pairs("La Paz", "Corner0 19:35*", 1200),
    in_pairs("La Cena", corners(landmarks, "20:00")),
  ])
}

test "every time of a long plan can be scrolled to" {
  var driver = Driver.new(a_late_start(landmarks: 40))
  _ = driver.press("2s")
  var seen = Set.of(dialog_rows(driver.wait()))
  for _ in 0..40 {
    rows = dialog_rows(driver.press(down))
    expect rows.first() == "Conflicts 1 → 0, waiting 5 → 0 min" and rows.last() == plan_keys
    seen.extend(rows)
  }

  for i in 0..40 {
    expect seen.has("{clock.label(1200 + 10 * i)} → {clock.label(1205 + 10 * i)} Corner{i}")
  }
}

// The rows that a plan should have shown if it led from `before` to `after`, with no name chosen.
fn rows_for(before: Schedule, after: Schedule, left_out: Set<Text> = Set()) -> List<Text> {
  (was, now) = (waits(before).values(), waits(after).values())
  var rows: List<Text> = [
    "Conflicts {was.size} → {now.size}, waiting {was.sum()} → {now.sum()} min",
  ]
  for index, route in before.timetable.processions {
    changed = after.timetable.processions[index]
    name = route.brotherhood.name
    if left_out.has(name) { rows.push("{name} left out") }
    if changed != route { rows.push(name) }
    for i, stop in route.stops {
      if changed.stops[i] == stop { continue }
      rows.push("{clock.label(stop.head)} → {clock.label(changed.stops[i].head)} {stop.landmark}")
    }
  }

  rows + [plan_keys]
}

test "applying a plan does exactly what it showed" (a: Sketch, b: Sketch, c: Sketch) {
  var driver = Driver.new(sketched([a, b, c]), (80, 40))
  before = driver.app.schedule
  _ = driver.press("2s")
  shown = dialog_rows(driver.wait())
  if shown.is_empty() { return }

  _ = driver.press("\r")
  var expected = rows_for(before, driver.app.schedule)
  expected[1] = "[{expected[1]}]"
  expect shown == expected
  _ = driver.press("u")
  expect driver.app.schedule.timetable == before.timetable
}

// The row of the plan that has a name in brackets, if it's in sight.
fn chosen_on(screen: Str) -> Text? { dialog_rows(screen).first_where(row => row.starts_with("[")) }

// At each landmark, one brotherhood waits 5 minutes for another whose time is fixed.
fn waiting_pairs(count: Size) -> List<Procession> {
  var processions = List<Procession>()
  for i in 1..=count {
    processions.push(in_pairs(procession.Name("El Amor {i}"), "Corner{i} 22:00*", 1200))
    processions.push(in_pairs(procession.Name("La Hiniesta {i}"), "Corner{i} 22:25", 1200))
  }

  processions
}

test "← and → go round the brotherhoods that a plan lists, and keep the chosen one in sight" {
  var driver = Driver.new(timetable_of(waiting_pairs(12)))
  expect chosen_on(driver.press("2s")) == "[La Hiniesta 1]"
  for i in reverse 1..=12 { expect chosen_on(driver.press(left)) == "[La Hiniesta {i}]" }
  for i in 1..=13 {
    expect chosen_on(driver.press(right)) == "[La Hiniesta {i % 12 + 1}]"
  }

  _ = driver.press(escape)
  expect chosen_on(driver.press("s")) == "[La Hiniesta 1]"
}

test "↑ and ↓ scroll a plan without choosing, even past the chosen name" {
  var driver = Driver.new(timetable_of(waiting_pairs(12)))
  expect dialog_rows(driver.press("2s" + down + down))[1] == "La Hiniesta 2"
  expect chosen_on(driver.press("")) is none
  expect chosen_on(driver.press(up + up)) == "[La Hiniesta 1]"
}

test "← or → scrolls back to the only brotherhood that a plan lists" {
  var driver = Driver.new(a_late_start(landmarks: 20))
  expect chosen_on(driver.press("2s" + down)) is none
  expect chosen_on(driver.press(each(left, right))) == "[La Cena]"
}

test "x leaves the chosen brotherhood out, and Enter applies the rest as one change" {
  var driver = Driver.new(two_waits())
  expect dialog_rows(driver.press("2s")).first_items(2).join("|")
    == "Conflicts 2 → 0, waiting 15 → 0 min|[La Hiniesta]"
  expect dialog_rows(driver.press("x")) == [
    "Conflicts 2 → 1, waiting 15 → 5 min",
    "[La Hiniesta] left out",
    "La Cena",
    "23:55 → 00:05+1 Arenal",
    plan_keys,
  ]
  expect driver.app.schedule.timetable == two_waits()
  expect driver.press("\r").contains("The plan is applied.")
  expect all_heads(driver) == ["22:00", "22:25", "23:35", "00:05+1"]
  _ = driver.press("u")
  expect driver.app.schedule.timetable == two_waits()
}

test "x again puts a brotherhood back" {
  var driver = Driver.new(two_waits())
  expect dialog_rows(driver.press("2s" + right + "x")) == [
    "Conflicts 2 → 1, waiting 15 → 10 min",
    "La Hiniesta",
    "22:25 → 22:30 Cuna",
    "[La Cena] left out",
    plan_keys,
  ]
  expect dialog_rows(driver.press("x")) == [
    "Conflicts 2 → 0, waiting 15 → 0 min",
    "La Hiniesta",
    "22:25 → 22:30 Cuna",
    "[La Cena]",
    "23:55 → 00:05+1 Arenal",
    plan_keys,
  ]
  expect chosen_on(driver.press(right)) == "[La Hiniesta]"
}

test "with everyone left out the plan stays open, and Enter changes nothing" {
  var driver = Driver.new(two_waits())
  expect dialog_rows(driver.press("2sx" + right + "x")) == [
    "Conflicts 2 → 2, waiting 15 → 15 min",
    "La Hiniesta left out",
    "[La Cena] left out",
    plan_keys,
  ]
  screen = driver.press("\r")
  expect screen.contains("Nothing was changed.") and dialog_rows(screen) == []
  expect driver.app.schedule.timetable == two_waits()
  expect driver.press("u").contains("There's nothing to undo.")
}

test "a plan that changes nothing leaves what was undone to be redone" {
  var driver = Driver.new(two_waits())
  expect driver.press("2s\rusx" + right + "x\r").contains("Nothing was changed.")
  expect driver.press("r").contains("No conflicts")
}

test "being left out ends with the plan, and has no effect on offers" {
  var driver = Driver.new(two_waits())
  _ = driver.press("2sx" + escape)
  expect driver.app.schedule.timetable == two_waits()
  expect driver.press("s").contains("Conflicts 2 → 0, waiting 15 → 0 min")
  expect offers_on(driver.press("x\r\r")).has("La Hiniesta leaves 5 min later: no wait")
  _ = driver.press(escape)
  expect driver.press("s").contains("Conflicts 1 → 0, waiting 5 → 0 min")
}

test "the others still move by no more than 20 minutes" {
  var driver = Driver.new(a_long_wait())
  expect driver.press("2sx").contains("Conflicts 1 → 1, waiting 50 → 30 min")
  _ = driver.press("\r")
  expect all_heads(driver) == ["23:40", "00:10+1"]
}

test "the brotherhood that's left out stays in sight" {
  var driver = Driver.new(timetable_of(waiting_pairs(12)))
  expect driver.press("2s").contains("Conflicts 12 → 0, waiting 60 → 0 min")
  expect chosen_on(driver.press(left)) == "[La Hiniesta 12]"
  screen = driver.press(up.repeat(each(0, 8)) + "x")
  expect screen.contains("Conflicts 12 → 1, waiting 60 → 5 min")
  expect chosen_on(screen) == "[La Hiniesta 12] left out"
  expect dialog_rows(screen).last() == plan_keys
}

test "a long search after x takes no key for an answer, and ends with the chosen one in sight" {
  day = timetable_of(waiting_pairs(12) + a_long_search().processions)
  var driver = Driver.new(day)
  _ = driver.press("2s")
  _ = driver.wait()
  expect chosen_on(driver.press(left + left)) == "[La Hiniesta 12]"
  expect driver.press("x").contains("Working")
  expect driver.press("\rx" + right).contains("Esc give up")
  expect chosen_on(driver.wait()) == "[La Hiniesta 12] left out"

  expect driver.press("x").contains("Working")
  expect dialog_rows(driver.press(escape)) == []
  expect driver.app.schedule.timetable == day
}

test "one that makes up for another is listed only while it moves or is left out" {
  var driver = Driver.new(timetable_of([
    in_pairs("La Paz", "Cuna 20:20*, Salvador 21:00 600"),
    in_pairs("La Cena", "Cuna 20:35"),
  ]))
  at_first = driver.press("2s")
  expect dialog_rows(driver.press("x")) == [
    "Conflicts 1 → 0, waiting 5 → 0 min",
    "La Paz",
    "21:00 → 20:50 Salvador",
    "[La Cena] left out",
    plan_keys,
  ]
  expect dialog_rows(driver.press(left + "x" + right + "x")) == [
    "Conflicts 1 → 0, waiting 5 → 0 min",
    "La Paz left out",
    "[La Cena]",
    "20:35 → 20:40 Cuna",
    plan_keys,
  ]
  expect driver.press(left + "x") == at_first
}

table PlanKey | keys: Text {
  previous    | left
  next        | right
  cross_out   | "x"
  cross_next  | "{right}x"
}

type PlanKeys = List<PlanKey> where it.size <= 8

// The rows of a plan, whichever name is chosen.
fn without_brackets(screen: Str) -> List<Text> {
  dialog_rows(screen).map(row => row.replace("[", "").replace("]", ""))
}

test "whoever is left out keeps their times, and Enter does exactly what's shown" (
  a: Sketch,
  b: Sketch,
  c: Sketch,
  typed: PlanKeys,
) {
  var driver = Driver.new(sketched([a, b, c]), (80, 50))
  before = driver.app.schedule
  _ = driver.press("2s")
  if dialog_rows(driver.wait()).is_empty() { return }

  var crossed_out = Set<Text>()
  for key in typed {
    row = chosen_on(driver.press(key.keys.trim_suffix("x"))) else panic("nobody is chosen")
    if not key.keys.ends_with("x") { continue }

    name = row.cut(']').0.trim_prefix("[")
    if crossed_out.has(name) { _ = crossed_out.swap_remove(name) } else { crossed_out.add(name) }
    _ = driver.press("x")
    now = chosen_on(driver.wait())
    if crossed_out.has(name) { expect now == "[{name}] left out" }
  }

  shown = without_brackets(driver.press(""))
  expect driver.app.schedule.timetable == before.timetable and driver.app.undo_stack.is_empty()

  _ = driver.press("\r")
  expect shown == rows_for(before, driver.app.schedule, crossed_out)
  for index, route in before.timetable.processions {
    if crossed_out.has(route.brotherhood.name) { expect driver.app.processions()[index] == route }
  }

  _ = driver.press("u")
  expect driver.app.schedule.timetable == before.timetable
}

test "the same ones left out give the same plan, however they came to be" {
  var driver = Driver.new(timetable_of(waiting_pairs(3)))
  expected = without_brackets(driver.press("2sx" + left + "x"))
  keys = each("{left}x{right}x", "x{right}x{right}x{left}x", "xxx{left}xxx")
  _ = driver.press(escape)
  expect without_brackets(driver.press("s{keys}")) == expected
}

test "a name that's wider than the plan doesn't hide that it's left out" {
  var processions = waiting_pairs(12)
  long = procession.Name("La Hiniesta" + "a".repeat(each(55..=70)))
  processions[23] = in_pairs(long, "Corner12 22:25", 1200)
  var driver = Driver.new(timetable_of(processions))
  rows = dialog_rows(driver.press("2s" + left + "x"))
  expect rows.join(" ").contains("a] left out {plan_keys}")
}

test "a plan's keys wrap on a narrow screen, so that none is cut off" {
  var driver = Driver.new(two_waits(), (each(50, 60, 72), 24))
  expect dialog_rows(driver.press("2s")).join(" ").ends_with(plan_keys)
}
