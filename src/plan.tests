import ./builders { Sketch, heads, in_pairs, sketched, timetable_of, waits }
import ./conflicts { waiting }
import ./model { distances, helpful_changes }
import ./procession { Procession }
import ./timetable { Timetable }

fn planned(timetable: Timetable, effort: Int = 1 << 40, left_out: List<Size> = []) -> Plan {
  var plan = Plan.new(Frozen.of(Schedule.new(timetable)), Set.of(left_out))
  while not plan.is_done() { plan.advance(effort) }
  plan
}

fn times(processions: List<Procession>, left_out: List<Size> = []) -> List<Text> {
  plan = planned(timetable_of(processions), left_out: left_out)
  plan.after.timetable.processions.map(route => heads(route))
}

test "a day with no routes, or no conflicts, stays as it is" {
  expect times([]) == []
  nowhere = builders.walking("La Cena", 400, [])
  expect times([in_pairs("La Paz", "Cuna 20:00"), nowhere]) == ["20:00", ""]
}

test "a plan doesn't move a whole route where one landmark would do" {
  expect times([
    in_pairs("La Cena", "Terceros 20:10, Cuna 20:30, Alfalfa 20:50"),
    in_pairs("La Paz", "Porvenir 20:00, Cuna 20:20*, Salvador 20:40*"),
  ]) == ["20:10 20:40 20:50", "20:00 20:20 20:40"]
}

test "the smaller change is taken, whichever brotherhood is listed first" {
  // La Paz would have to reach Salvador 10 minutes earlier to clear Cuna 5 minutes sooner.
  paz = in_pairs("La Paz", "Cuna 20:20*, Salvador 21:00 600")
  cena = in_pairs("La Cena", "Cuna 20:35")
  expect times([paz, cena]) == ["20:20 21:00", "20:40"]
  expect times([cena, paz]) == ["20:40", "20:20 21:00"]
}

test "a change that makes room for another is followed by it" {
  // La Cena can't be later until El Amor is, and El Amor's turn comes after.
  expect times([
    in_pairs("La Cena", "Cuna 20:05"),
    in_pairs("El Amor", "Feria 20:05, Cuna 20:15", 800),
    in_pairs("La Paz", "Cuna 19:40*", 1200),
    in_pairs("San Roque", "Feria 19:40*", 1200),
  ]) == ["20:10", "20:10 20:20", "19:40", "19:40"]
}

test "a brotherhood that's in no conflict doesn't make room for others" {
  expect times([
    in_pairs("La Cena", "Cuna 20:05"),
    in_pairs("El Amor", "Cuna 20:15", 800),
    in_pairs("La Paz", "Cuna 19:40*", 1200),
  ]) == ["20:05", "20:15", "19:40"]
}

test "changes that add up stop at 20 minutes" {
  // La Cena is later by 5 minutes, and could be later by 20 more once El Amor has made room.
  expect times([
    in_pairs("La Cena", "Cuna 20:00"),
    in_pairs("El Amor", "Cuna 20:15", 1200),
    in_pairs("La Paz", "Cuna 19:30*", 4000),
  ]) == ["20:20", "20:35", "19:30"]
}

test "a brotherhood that's left out stays, even if its change would be the smaller" {
  paz = in_pairs("La Paz", "Cuna 20:20*, Salvador 21:00 600")
  cena = in_pairs("La Cena", "Cuna 20:35")
  expect times([paz, cena], left_out: [1]) == ["20:20 20:50", "20:35"]
  expect times([cena, paz], left_out: [0]) == ["20:35", "20:20 20:50"]
  expect times([cena, paz], left_out: [0, 1]) == ["20:35", "20:20 21:00"]
}

test "nobody moves into the room that a brotherhood that's left out would have made" {
  // La Cena can't be later unless El Amor is.
  day: List<Procession> = [
    in_pairs("La Cena", "Cuna 20:05"),
    in_pairs("El Amor", "Feria 20:05, Cuna 20:15", 800),
    in_pairs("La Paz", "Cuna 19:40*", 1200),
    in_pairs("San Roque", "Feria 19:40*", 1200),
  ]
  expect times(day, left_out: [1]) == ["20:05", "20:05 20:15", "19:40", "19:40"]
  expect times(day, left_out: [0]) == ["20:05", "20:10 20:20", "19:40", "19:40"]
}

// One of three processions.
type Place = Int where 0 <= it < 3

test "a plan does no harm, keeps its limit, and leaves nothing that would help" (
  a: Sketch,
  b: Sketch,
  c: Sketch,
  places: List<Place>,
) {
  left_out = each(List<Size>(), places.first_items(2).map(place => Size(place)))
  Plan { before, after, .. } = planned(sketched([a, b, c]), left_out: left_out)
  for between, wait in waits(after) { expect wait <= (waits(before).get(between) else 0) }

  for index, agreed in before.timetable.processions {
    route = after.timetable.processions[index]
    if left_out.has(index) {
      expect route == agreed
      continue
    }

    for at, distance in distances(agreed, route) {
      is_free = before.has_conflict(index) and not agreed.stops[at].is_fixed
      expect distance <= if is_free { 20 } else { 0 }
    }

    for trial in helpful_changes(after, index) {
      expect distances(agreed, trial.changed).any(distance => distance > 20)
    }
  }
}

test "each step is one change, and no smaller one gains as much" (
  a: Sketch,
  b: Sketch,
  c: Sketch,
  place: Place,
) {
  left_out = each(Set<Size>(), Set.of([Size(place)]))
  var plan = Plan.new(Frozen.of(Schedule.new(sketched([a, b, c]))), left_out)
  agreed = plan.before.timetable.processions
  while not plan.is_done() {
    before = plan.after
    plan.advance(1)
    if plan.after.timetable == before.timetable { continue }

    now = waits(plan.after)
    as_good = [0, 1, 2]
      .filter(index => not left_out.has(index))
      .flat_map(index => helpful_changes(before, index))
      .filter(
        trial => distances(agreed[trial.index], trial.changed).all(distance => distance <= 20)
          and trial.waits.all((between, wait) => wait <= (now.get(between) else 0))
      )
    smallest = as_good.map(trial => (trial.minutes.abs(), trial.minutes_in_all)).min()
    expect as_good.any(
      trial => (trial.minutes.abs(), trial.minutes_in_all) == smallest
        and before.timetable.processions[trial.index] != trial.changed
        and plan.after.timetable.processions[trial.index] == trial.changed
    )
    expect waiting(plan.after.conflicts) < waiting(before.conflicts)
  }
}

test "a timetable always gets the same plan, however often it pauses" (
  sketches: List<Sketch>,
  effort: u16,
) {
  timetable = sketched(sketches)
  expect planned(timetable, Int(effort) + 1).after.timetable == planned(timetable).after.timetable
}

test "the order in which brotherhoods are left out makes no difference" (
  a: Sketch,
  b: Sketch,
  c: Sketch,
  d: Sketch,
  first: Place,
  second: Place,
) {
  timetable = sketched([a, b, c, d])
  expect planned(timetable, left_out: [first, second]).after.timetable
    == planned(timetable, left_out: [second, first]).after.timetable
}
