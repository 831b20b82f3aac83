import ./builders { Sketch, fixed, heads, pair, sketched, stop, timetable_of, waits, walking }
import ./model
import ./procession { Procession }

fn for_conflict(schedule: Schedule, conflict: Conflict, effort: Int = 1 << 40) -> List<Suggestion> {
  var sought = Offers.new(Frozen.of(schedule), conflict)
  loop {
    sought.advance(effort)
    if sought.changes is some(changes) { return changes }
  }
}

// Holds Alfalfa from 20:00 to 20:30, and can't be moved.
fn la_paz() -> Procession {
  walking("La Paz", 1200, [fixed(stop("Porvenir", "19:30")), fixed(stop("Alfalfa", "20:00", 600))])
}

// Reaches Alfalfa at 20:22, takes 5 minutes to pass, and has 18 to spare before the cathedral.
fn la_cena(pace: procession.Pace = 50) -> Procession {
  walking(
    "La Cena",
    200,
    [
      stop("Terceros", "19:52"),
      stop("Alfalfa", "20:22", 600),
      fixed(stop("Catedral", "20:52", 600)),
    ],
    pace,
  )
}

// Returns who moves, by how much and the wait that's left, for the first conflict.
fn offers(processions: List<Procession>) -> List<(Text, Int, Int)> {
  schedule = Schedule.new(timetable_of(processions))
  for_conflict(schedule, schedule.conflicts[0])
    .map(offer => ("{offer.changed.brotherhood.name}", Int(offer.minutes), offer.wait_left))
}

test "the smallest change that clears the conflict is offered" {
  schedule = Schedule.new(timetable_of([la_paz(), la_cena()]))
  expect offers([la_paz(), la_cena()]) == [("La Cena", 8, 0)]
  expect heads(for_conflict(schedule, schedule.conflicts[0])[0].changed) == "20:00 20:30 20:52"
}

test "either procession may be the one to move" {
  free = walking("La Paz", 1200, [stop("Porvenir", "19:30"), stop("Alfalfa", "20:00", 600)])

  // La Paz goes in as fast as it walked its last street, so it helps to shorten either end of that.
  expect offers([free, la_cena()]) == [("La Paz", -4, 0), ("La Cena", 8, 0), ("La Paz", 8, 0)]
}

test "a slow procession is offered only what its pace allows" {
  expect offers([la_paz(), la_cena(pace: 24)]) == [("La Cena", 5, 3)]
  expect offers([la_paz(), la_cena(pace: 20)]) == []
}

test "a change stops short of a new conflict, or goes past it" {
  // La Cena's tail leaves Feria at 20:33, and another cross passes there at 20:36.
  hurried = walking("La Cena", 200, [stop("Alfalfa", "20:22"), stop("Feria", "20:31", 450)])
  long = walking("El Amor", 2000, [fixed(stop("Feria", "20:36"))])
  expect offers([la_paz(), hurried, long]) == [("La Cena", 3, 5)]
  short = walking("El Amor", 400, [fixed(stop("Feria", "20:36"))])
  expect offers([la_paz(), hurried, short]) == [("La Cena", 9, 0)]
}

test "a change is of 20 minutes at most" {
  // La Paz holds its door until 20:40.
  long = walking("La Paz", 4000, [fixed(stop("Porvenir", "20:00"))])
  for (head, expected) in [("20:20", ("La Cena", 20, 0)), ("20:19", ("La Cena", 20, 1))] {
    expect offers([long, walking("La Cena", 400, [stop("Porvenir", head)])])[0] == expected
  }
}

test "a change is offered even once both are past a fixed time" {
  other = walking("La Cena", 200, [
    stop("Terceros", "19:00"),
    fixed(stop("Catedral", "19:52", 600)),
    stop("Alfalfa", "20:22", 600),
  ])
  expect offers([la_paz(), other]) == [("La Cena", 8, 0)]
}

test "an offer doesn't hand the wait to the other brotherhood" {
  // Leaving 20 minutes earlier would take La Cena to the cathedral first, and hold up La Paz there.
  on_time = walking("La Paz", 4000, [fixed(stop("Catedral", "20:00"))])
  late = walking("La Cena", 2500, [stop("Terceros", "19:35"), stop("Catedral", "20:05", 600)])
  expect offers([on_time, late]) == [("La Cena", 20, 15)]
}

test "an offer doesn't turn another conflict round" {
  // Leaving 4 minutes earlier would clear Terceros. But at Alfalfa, where La Cena waits for El
  // Amor, El Amor would then wait for La Cena, which takes 7 minutes to pass. So it keeps its time
  // there, and since that slows it down, it has to leave 6 minutes earlier.
  first = walking("La Paz", 4000, [fixed(stop("Terceros", "19:55"))])
  second = walking("El Amor", 1000, [fixed(stop("Alfalfa", "20:20"))])
  moving = walking("La Cena", 280, [stop("Terceros", "19:52"), stop("Alfalfa", "20:22", 600)])
  expect offers([first, second, moving]) == [("La Cena", -6, 0)]
}

test "in a dead heat, the one that's listed second waits, and offers keep it that way" {
  twins = [
    walking("La Paz", 3000, [stop("Alfalfa", "20:00")]),
    walking("La Cena", 3000, [stop("Alfalfa", "20:00")]),
  ]
  expect offers(twins) == [("La Cena", 20, 10), ("La Paz", -20, 10)]
}

test "taking an offer shortens its wait as promised, and lengthens no other" (
  a: Sketch,
  b: Sketch,
  c: Sketch,
  choice: u8,
) {
  before = Schedule.new(sketched([a, b, c]))
  if before.conflicts.is_empty() { return }

  conflict = before.conflicts[choice % before.conflicts.size]
  for offer in for_conflict(before, conflict) {
    var timetable = before.timetable
    timetable.put(offer.index, offer.changed)
    after = waits(Schedule.new(timetable))
    expect (after.get(pair(conflict)) else 0) == offer.wait_left
    expect offer.wait_left < conflict.wait()
    for stops, wait in after { expect wait <= (waits(before).get(stops) else 0) }
    first = offer.way.first()
    expect offer.changed.stops[first].head
      == before.timetable.processions[offer.index].stops[first].head + offer.minutes
  }
}

test "the offers are those that trying every change by hand would find, however often it pauses" (
  a: Sketch,
  b: Sketch,
  c: Sketch,
  choice: u8,
  effort: u8,
) {
  before = Schedule.new(sketched([a, b, c]))
  if before.conflicts.is_empty() { return }

  conflict = before.conflicts[choice % before.conflicts.size]
  expect for_conflict(before, conflict, Int(effort) + 1)
      .map(offer => (Int(offer.minutes), offer.way.first(), offer.changed, offer.wait_left))
    == model.offers(before, conflict)
      .map(trial => (trial.minutes, trial.first, trial.changed, trial.wait_at(pair(conflict))))
}
