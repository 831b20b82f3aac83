// A slow and plain version of the changes that may be offered. It makes each one by hand, and works
// the whole day out again to see what it does.
import ./builders { Pair, pair, waits }
import ./clock { Time }
import ./conflicts { Conflict }
import ./departure
import ./procession { Procession }
import ./schedule { Schedule }

// A change that shortens a wait and lengthens none.
pub data Trial {
  index: Size,
  minutes: Int,
  is_departure: Bool,
  first: Size,
  changed: Procession,
  minutes_in_all: Int,
  waits: Map<Pair, Int>,
}

pub fn Trial.wait_at(self, between: Pair) -> Int { @waits.get(between) else 0 }

// How far each of a route's times has moved, either way.
pub fn distances(before: Procession, after: Procession) -> List<Int> {
  List.filled_by(before.stops.size, i => (after.stops[i].head - before.stops[i].head).abs())
}

// Moves the stretch, and then other times the same way, a minute at a time, until the pace is kept.
fn with_stretch_moved(route: Procession, minutes: Int, first: Size, last: Size) -> Procession? {
  var heads = route.stops.map(stop => Int(stop.head))
  for i in first..=last { heads[i] += minutes }

  var street = 1
  while street < heads.size {
    if (heads[street] - heads[street - 1]) * route.brotherhood.pace >= route.stops[street].metres {
      street += 1
    } else {
      if minutes > 0 { heads[street] += 1 } else { heads[street - 1] -= 1 }
      street = 1
    }
  }

  var stops = route.stops
  for i, head in heads {
    if stops[i].is_fixed and head != stops[i].head { return none }
    stops[i].head = try Time.of(head)
  }

  Procession.new(route.brotherhood, stops)
}

// Every change to this procession that shortens a wait and lengthens none.
pub fn helpful_changes(before: Schedule, index: Size) -> List<Trial> {
  route = before.timetable.processions[index]
  was = waits(before)
  var trials = List<Trial>()
  for minutes in -20..=20 {
    var changes = List<(Bool, Size, Procession?)>()
    for through in 0..departure.movable_stops(route) {
      changes.push((true, 0, departure.shifted(route, minutes, through)))
    }

    for first in 0..route.stops.size {
      for last in first..route.stops.size {
        changes.push((false, first, with_stretch_moved(route, minutes, first, last)))
      }
    }

    for (is_departure, first, possible) in changes {
      changed = possible else continue
      var timetable = before.timetable
      timetable.put(index, changed)
      now = waits(Schedule.new(timetable))
      if now == was or now.any((between, wait) => wait > (was.get(between) else 0)) { continue }

      minutes_in_all = distances(route, changed).sum()
      trials.push(Trial {
        index,
        minutes,
        is_departure,
        first,
        changed,
        minutes_in_all,
        waits: now,
      })
    }
  }

  trials
}

pub fn offers(before: Schedule, conflict: Conflict) -> List<Trial> {
  between = pair(conflict)
  var involved = [conflict.waiter, conflict.holder].map(passage => passage.procession)
  involved.dedup()

  var best = List<Trial>()
  for index in involved {
    trials =
      helpful_changes(before, index).filter(trial => trial.wait_at(between) < conflict.wait())
    for sign in [-1, 1] {
      ranked = trials
        .filter(trial => trial.minutes.sign() == sign)
        .sorted_by(
          trial => (
            trial.wait_at(between),
            trial.minutes.abs(),
            not trial.is_departure,
            // Departure changes that tie stay in the order that they were tried in.
            if trial.is_departure { 0 } else { trial.minutes_in_all },
            trial.first,
          )
        )
      best.extend(ranked.first_items(1))
    }
  }

  best.sorted_by(trial => (trial.wait_at(between), trial.minutes.abs()))
}
