import ./builders {
  Sketch, a_long_search, a_long_wait, corners, heads, in_pairs, on_the_way_home, sketched,
  timetable_of, two_waits, waits,
}
import ./clock
import ./driver { Driver, dialog_rows, down, escape, left, offers_on, right, up }
import ./procession { Procession }
import ./schedule { Schedule }
import ./timetable { Timetable }

const plan_keys = "Enter apply ←→ choose x leave out or put back ↑↓ scroll Esc close"

fn all_heads(driver: Driver) -> List<Text> { driver.app.processions().map(route => heads(route)) }

test "a plan moves each time 20 minutes at most, and s again starts afresh" {
  var driver = Driver.new(a_long_wait())
  expect driver.press("2").contains("s\u{a0}plan")
  expect dialog_rows(driver.press("s")) == [
    "Conflicts 1 → 1, waiting 50 → 10 min",
    "[La Paz]",
    "23:40 → 23:20 Cuna",
    "La Cena",
    "23:50 → 00:10+1 Cuna",
    plan_keys,
  ]

  for (typed, expected) in [
    (escape, ["23:40", "23:50"]),
    ("s\r", ["23:20", "00:10+1"]),
    ("u", ["23:40", "23:50"]),
    ("r", ["23:20", "00:10+1"]),
  ] {
    expect dialog_rows(driver.press(typed)) == []
      and all_heads(driver).join(" ") == expected.join(" ")
  }

  expect driver.press("s").contains("Conflicts 1 → 0, waiting 10 → 0 min")
}

test "a plan settles every conflict that it can, and lists only those who move" {
  var driver = Driver.new(
    timetable_of(
      on_the_way_home() + [
        in_pairs("El Amor", "Cuna 22:00*", 1200),
        in_pairs("La Hiniesta", "Cuna 22:25", 1200),
        in_pairs("La Estrella", "Triana 18:00"),
      ]
    )
  )
  expect dialog_rows(driver.press("2s")) == [
    "Conflicts 2 → 0, waiting 15 → 0 min",
    "[La Cena]",
    "20:50 → 21:00 Arenal",
    "La Hiniesta",
    "22:25 → 22:30 Cuna",
    plan_keys,
  ]
  expect driver.press("\rs").contains("There's nothing to settle.")
}

test "if nothing helps, s says so and leaves nothing to undo" {
  var driver = Driver.new(timetable_of([
    in_pairs("La Paz", "Catedral 21:00*", 1200),
    in_pairs("La Cena", "Catedral 21:20*", 1200),
  ]))
  expect driver.press("2").contains("21:20 Catedral La Cena La Paz 10 min")
  expect driver.press("\r").contains("None of the changes that were tried")
  _ = driver.press(escape)
  expect driver.press("s").contains("No change that was tried shortens any wait.")
  expect driver.press("u").contains("There's nothing to undo.")
}

// La Cena has to start 5 minutes later. It has no time to spare, so that moves all its landmarks.
fn a_late_start(landmarks: Size) -> Timetable {
  timetable_of([
    in_pairs("La Paz", "Corner0 19:35*", 1200),
    in_pairs("La Cena", corners(landmarks, "20:00")),
  ])
}

test "every time of a long plan can be scrolled to" {
  var driver = Driver.new(a_late_start(landmarks: 40))
  _ = driver.press("2s")
  var seen = Set.of(dialog_rows(driver.wait()))
  for _ in 0..40 {
    rows = dialog_rows(driver.press(down))
    expect rows.first() == "Conflicts 1 → 0, waiting 5 → 0 min" and rows.last() == plan_keys
    seen.extend(rows)
  }

  for i in 0..40 {
    expect seen.has("{clock.label(1200 + 10 * i)} → {clock.label(1205 + 10 * i)} Corner{i}")
  }
}

// The rows that a plan should have shown if it led from `before` to `after`, with no name chosen.
fn rows_for(before: Schedule, after: Schedule, left_out: Set<Text> = Set()) -> List<Text> {
  (was, now) = (waits(before).values(), waits(after).values())
  var rows: List<Text> = [
    "Conflicts {was.size} → {now.size}, waiting {was.sum()} → {now.sum()} min",
  ]
  for index, route in before.timetable.processions {
    changed = after.timetable.processions[index]
    name = route.brotherhood.name
    if left_out.has(name) { rows.push("{name} left out") }
    if changed != route { rows.push(name) }
    for i, stop in route.stops {
      if changed.stops[i] == stop { continue }
      rows.push("{clock.label(stop.head)} → {clock.label(changed.stops[i].head)} {stop.landmark}")
    }
  }

  rows + [plan_keys]
}

test "applying a plan does exactly what it showed" (a: Sketch, b: Sketch, c: Sketch) {
  var driver = Driver.new(sketched([a, b, c]), (80, 40))
  before = driver.app.schedule
  _ = driver.press("2s")
  shown = dialog_rows(driver.wait())
  if shown.is_empty() { return }

  _ = driver.press("\r")
  var expected = rows_for(before, driver.app.schedule)
  expected[1] = "[{expected[1]}]"
  expect shown == expected
  _ = driver.press("u")
  expect driver.app.schedule.timetable == before.timetable
}

// The row of the plan that has a name in brackets, if it's in sight.
fn chosen_on(screen: Str) -> Text? { dialog_rows(screen).first_where(row => row.starts_with("[")) }

// At each landmark, one brotherhood waits 5 minutes for another whose time is fixed.
fn waiting_pairs(count: Size) -> List<Procession> {
  var processions = List<Procession>()
  for i in 1..=count {
    processions.push(in_pairs(procession.Name("El Amor {i}"), "Corner{i} 22:00*", 1200))
    processions.push(in_pairs(procession.Name("La Hiniesta {i}"), "Corner{i} 22:25", 1200))
  }

  processions
}

test "← and → go round the brotherhoods that a plan lists, and keep the chosen one in sight" {
  var driver = Driver.new(timetable_of(waiting_pairs(12)))
  expect chosen_on(driver.press("2s")) == "[La Hiniesta 1]"
  for i in reverse 1..=12 { expect chosen_on(driver.press(left)) == "[La Hiniesta {i}]" }
  for i in 1..=13 {
    expect chosen_on(driver.press(right)) == "[La Hiniesta {i % 12 + 1}]"
  }

  _ = driver.press(escape)
  expect chosen_on(driver.press("s")) == "[La Hiniesta 1]"
}

test "↑ and ↓ scroll a plan without choosing, even past the chosen name" {
  var driver = Driver.new(timetable_of(waiting_pairs(12)))
  expect dialog_rows(driver.press("2s" + down + down))[1] == "La Hiniesta 2"
  expect chosen_on(driver.press("")) is none
  expect chosen_on(driver.press(up + up)) == "[La Hiniesta 1]"
}

test "← or → scrolls back to the only brotherhood that a plan lists" {
  var driver = Driver.new(a_late_start(landmarks: 20))
  expect chosen_on(driver.press("2s" + down)) is none
  expect chosen_on(driver.press(each(left, right))) == "[La Cena]"
}

test "x leaves the chosen brotherhood out, and Enter applies the rest as one change" {
  var driver = Driver.new(two_waits())
  expect dialog_rows(driver.press("2s")).first_items(2).join("|")
    == "Conflicts 2 → 0, waiting 15 → 0 min|[La Hiniesta]"
  expect dialog_rows(driver.press("x")) == [
    "Conflicts 2 → 1, waiting 15 → 5 min",
    "[La Hiniesta] left out",
    "La Cena",
    "23:55 → 00:05+1 Arenal",
    plan_keys,
  ]
  expect driver.app.schedule.timetable == two_waits()
  expect driver.press("\r").contains("The plan is applied.")
  expect all_heads(driver) == ["22:00", "22:25", "23:35", "00:05+1"]
  _ = driver.press("u")
  expect driver.app.schedule.timetable == two_waits()
}

test "x again puts a brotherhood back" {
  var driver = Driver.new(two_waits())
  expect dialog_rows(driver.press("2s" + right + "x")) == [
    "Conflicts 2 → 1, waiting 15 → 10 min",
    "La Hiniesta",
    "22:25 → 22:30 Cuna",
    "[La Cena] left out",
    plan_keys,
  ]
  expect dialog_rows(driver.press("x")) == [
    "Conflicts 2 → 0, waiting 15 → 0 min",
    "La Hiniesta",
    "22:25 → 22:30 Cuna",
    "[La Cena]",
    "23:55 → 00:05+1 Arenal",
    plan_keys,
  ]
  expect chosen_on(driver.press(right)) == "[La Hiniesta]"
}

test "with everyone left out the plan stays open, and Enter changes nothing" {
  var driver = Driver.new(two_waits())
  expect dialog_rows(driver.press("2sx" + right + "x")) == [
    "Conflicts 2 → 2, waiting 15 → 15 min",
    "La Hiniesta left out",
    "[La Cena] left out",
    plan_keys,
  ]
  screen = driver.press("\r")
  expect screen.contains("Nothing was changed.") and dialog_rows(screen) == []
  expect driver.app.schedule.timetable == two_waits()
  expect driver.press("u").contains("There's nothing to undo.")
}

test "a plan that changes nothing leaves what was undone to be redone" {
  var driver = Driver.new(two_waits())
  expect driver.press("2s\rusx" + right + "x\r").contains("Nothing was changed.")
  expect driver.press("r").contains("No conflicts")
}

test "being left out ends with the plan, and has no effect on offers" {
  var driver = Driver.new(two_waits())
  _ = driver.press("2sx" + escape)
  expect driver.app.schedule.timetable == two_waits()
  expect driver.press("s").contains("Conflicts 2 → 0, waiting 15 → 0 min")
  expect offers_on(driver.press("x\r\r")).has("La Hiniesta leaves 5 min later: no wait")
  _ = driver.press(escape)
  expect driver.press("s").contains("Conflicts 1 → 0, waiting 5 → 0 min")
}

test "the others still move by no more than 20 minutes" {
  var driver = Driver.new(a_long_wait())
  expect driver.press("2sx").contains("Conflicts 1 → 1, waiting 50 → 30 min")
  _ = driver.press("\r")
  expect all_heads(driver) == ["23:40", "00:10+1"]
}

test "the brotherhood that's left out stays in sight" {
  var driver = Driver.new(timetable_of(waiting_pairs(12)))
  expect driver.press("2s").contains("Conflicts 12 → 0, waiting 60 → 0 min")
  expect chosen_on(driver.press(left)) == "[La Hiniesta 12]"
  screen = driver.press(up.repeat(each(0, 8)) + "x")
  expect screen.contains("Conflicts 12 → 1, waiting 60 → 5 min")
  expect chosen_on(screen) == "[La Hiniesta 12] left out"
  expect dialog_rows(screen).last() == plan_keys
}

test "a long search after x takes no key for an answer, and ends with the chosen one in sight" {
  day = timetable_of(waiting_pairs(12) + a_long_search().processions)
  var driver = Driver.new(day)
  _ = driver.press("2s")
  _ = driver.wait()
  expect chosen_on(driver.press(left + left)) == "[La Hiniesta 12]"
  expect driver.press("x").contains("Working")
  expect driver.press("\rx" + right).contains("Esc give up")
  expect chosen_on(driver.wait()) == "[La Hiniesta 12] left out"

  expect driver.press("x").contains("Working")
  expect dialog_rows(driver.press(escape)) == []
  expect driver.app.schedule.timetable == day
}

test "one that makes up for another is listed only while it moves or is left out" {
  var driver = Driver.new(timetable_of([
    in_pairs("La Paz", "Cuna 20:20*, Salvador 21:00 600"),
    in_pairs("La Cena", "Cuna 20:35"),
  ]))
  at_first = driver.press("2s")
  expect dialog_rows(driver.press("x")) == [
    "Conflicts 1 → 0, waiting 5 → 0 min",
    "La Paz",
    "21:00 → 20:50 Salvador",
    "[La Cena] left out",
    plan_keys,
  ]
  expect dialog_rows(driver.press(left + "x" + right + "x")) == [
    "Conflicts 1 → 0, waiting 5 → 0 min",
    "La Paz left out",
    "[La Cena]",
    "20:35 → 20:40 Cuna",
    plan_keys,
  ]
  expect driver.press(left + "x") == at_first
}

table PlanKey | keys: Text {
  previous    | left
  next        | right
  cross_out   | "x"
  cross_next  | "{right}x"
}

type PlanKeys = List<PlanKey> where it.size <= 8

// The rows of a plan, whichever name is chosen.
fn without_brackets(screen: Str) -> List<Text> {
  dialog_rows(screen).map(row => row.replace("[", "").replace("]", ""))
}

test "whoever is left out keeps their times, and Enter does exactly what's shown" (
  a: Sketch,
  b: Sketch,
  c: Sketch,
  typed: PlanKeys,
) {
  var driver = Driver.new(sketched([a, b, c]), (80, 50))
  before = driver.app.schedule
  _ = driver.press("2s")
  if dialog_rows(driver.wait()).is_empty() { return }

  var crossed_out = Set<Text>()
  for key in typed {
    row = chosen_on(driver.press(key.keys.trim_suffix("x"))) else panic("nobody is chosen")
    if not key.keys.ends_with("x") { continue }

    name = row.cut(']').0.trim_prefix("[")
    if crossed_out.has(name) { _ = crossed_out.swap_remove(name) } else { crossed_out.add(name) }
    _ = driver.press("x")
    now = chosen_on(driver.wait())
    if crossed_out.has(name) { expect now == "[{name}] left out" }
  }

  shown = without_brackets(driver.press(""))
  expect driver.app.schedule.timetable == before.timetable and driver.app.undo_stack.is_empty()

  _ = driver.press("\r")
  expect shown == rows_for(before, driver.app.schedule, crossed_out)
  for index, route in before.timetable.processions {
    if crossed_out.has(route.brotherhood.name) { expect driver.app.processions()[index] == route }
  }

  _ = driver.press("u")
  expect driver.app.schedule.timetable == before.timetable
}

test "the same ones left out give the same plan, however they came to be" {
  var driver = Driver.new(timetable_of(waiting_pairs(3)))
  expected = without_brackets(driver.press("2sx" + left + "x"))
  keys = each("{left}x{right}x", "x{right}x{right}x{left}x", "xxx{left}xxx")
  _ = driver.press(escape)
  expect without_brackets(driver.press("s{keys}")) == expected
}

test "a name that's wider than the plan doesn't hide that it's left out" {
  var processions = waiting_pairs(12)
  long = procession.Name("La Hiniesta" + "a".repeat(each(55..=70)))
  processions[23] = in_pairs(long, "Corner12 22:25", 1200)
  var driver = Driver.new(timetable_of(processions))
  rows = dialog_rows(driver.press("2s" + left + "x"))
  expect rows.join(" ").contains("a] left out {plan_keys}")
}

test "a plan's keys wrap on a narrow screen, so that none is cut off" {
  var driver = Driver.new(two_waits(), (each(50, 60, 72), 24))
  expect dialog_rows(driver.press("2s")).join(" ").ends_with(plan_keys)
}
