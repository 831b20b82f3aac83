part of suggestions

// `route` is the one at `index`, with the times that `changed` would give it.
spec fn is_retimed(schedule: Schedule, index: Int, changed: Procession, route: [Passage]) -> Bool {
  0 <= index < schedule.routes.size
    and is_route_of(route, index, changed)
    and route.size == schedule.routes[index].size
    and every stop in 0..route.size {
      route[stop].crossing == schedule.routes[index][stop].crossing
    }
}

proof fn moved_waits(schedule: Schedule, index: Int, changed: Procession, route: List<Passage>) {
  require is_retimed(schedule, index, changed, route)
  claim every a: Passage {
    every b: Passage {
      if is_on(schedule.routes, a) and is_on(schedule.routes, b) {
        wait_between(moved(a, route), moved(b, route)) == wait_if(index, changed, a, b)
      }
    }
  }

  prove every a: Passage {
    if is_on(schedule.routes, a) {
      moved(a, route).crossing == a.crossing
        and moved(a, route).span() == span_if(index, changed, a)
    }
  }
}

// What `lengthens_a_wait` looks for at each of a route's new passages.
spec fn is_worse_off(schedule: Schedule, route: List<Passage>, new: Passage) -> Bool {
  old_route = schedule.routes.get(new.procession) else return false
  before = old_route.get(new.stop) else return false
  crossing = schedule.crossings.get(new.crossing) else return false
  any other in crossing.passages {
    other != before and wait_between(new, moved(other, route)) > wait_between(before, other)
  }
}

// Only a wait on the changed route can grow, and only with another passage at the same crossing.
proof fn one_route_decides(
  schedule: Schedule,
  index: Int,
  changed: Procession,
  route: List<Passage>,
) {
  require is_retimed(schedule, index, changed, route)

  spec is_worse = any new in route { is_worse_off(schedule, route, new) }
  claim is_harmless(schedule, index, changed) == not is_worse

  if is_worse {
    prove every stop in 0..route.size {
      if is_harmless(schedule, index, changed) { not is_worse_off(schedule, route, route[stop]) }
    } by {
      moved_waits(schedule, index, changed, route)
      prove is_on(schedule.routes, schedule.routes[index][stop])
      prove moved(schedule.routes[index][stop], route) == route[stop]
    }
  } else {
    prove every a: Passage {
      every b: Passage {
        if is_on(schedule.routes, a) and is_on(schedule.routes, b) and a != b {
          wait_if(index, changed, a, b) <= wait_between(a, b)
        }
      }
    } by {
      if a.crossing == b.crossing and a.procession == index {
        no_worse(schedule, index, changed, route, a, b)
      }

      if a.crossing == b.crossing and b.procession == index {
        no_worse(schedule, index, changed, route, b, a)
      }
    }
  }
}

proof fn no_worse(
  schedule: Schedule,
  index: Int,
  changed: Procession,
  route: List<Passage>,
  ours: Passage,
  other: Passage,
) {
  require is_retimed(schedule, index, changed, route)
  require is_on(schedule.routes, ours), is_on(schedule.routes, other), ours != other
  require ours.procession == index, ours.crossing == other.crossing
  require not is_worse_off(schedule, route, route[ours.stop])
  claim wait_if(index, changed, ours, other) <= wait_between(ours, other)

  moved_waits(schedule, index, changed, route)
  prove moved(ours, route) == route[ours.stop]
  prove schedule.crossings[ours.crossing].passages.has(other)
}

spec fn is_best_so_far(
  schedule: Schedule,
  conflict: Conflict,
  best: Suggestion?,
  shortest: Int,
) -> Bool {
  offer = best else return shortest == conflict.wait()
  offer.wait_left == shortest
    and offer.is_safe(schedule.timetable.processions)
    and offer.eases(schedule, conflict)
}

spec fn signed(direction: Direction, minutes: Int) -> Int {
  if direction is :earlier { -minutes } else { minutes }
}

spec fn beats(
  schedule: Schedule,
  conflict: Conflict,
  best: Suggestion?,
  index: Size,
  minutes: Shift,
  through: Size,
) -> Bool {
  wait = outcome(schedule, conflict, index, minutes, through) else return true
  best is some(offer) and offer.goes_like(index, minutes) and offer.is_as_good_as(wait, minutes)
}

// `best` is as good as any change in this direction, of up to `size` minutes.
spec fn beats_all(
  schedule: Schedule,
  conflict: Conflict,
  best: Suggestion?,
  index: Size,
  direction: Direction,
  size: Int,
) -> Bool {
  every minutes: Shift {
    every through: Size {
      if 0 < signed(direction, minutes) <= size {
        beats(schedule, conflict, best, index, minutes, through)
      }
    }
  }
}

spec fn has_best(
  schedule: Schedule,
  conflict: Conflict,
  offers: [Suggestion],
  index: Size,
  direction: Direction,
) -> Bool {
  beats_all(schedule, conflict, none, index, direction, max_minutes) or any offer in offers {
    beats_all(schedule, conflict, offer, index, direction, max_minutes)
  }
}

// Only a conflict's own two processions can shorten its wait.
proof fn both_ways_are_enough(schedule: Schedule, conflict: Conflict, offers: [Suggestion]) {
  require schedule.conflicts.has(conflict)
  require every way: Direction {
    has_best(schedule, conflict, offers, conflict.holder.procession, way)
      and has_best(schedule, conflict, offers, conflict.waiter.procession, way)
  }

  claim every index: Size {
    every minutes: Shift {
      every through: Size {
        if outcome(schedule, conflict, index, minutes, through) is some(wait) {
          any offer in offers {
            offer.goes_like(index, minutes) and offer.is_as_good_as(wait, minutes)
          }
        }
      }
    }
  } by {
    prove index == conflict.holder.procession or index == conflict.waiter.procession
    prove has_best(schedule, conflict, offers, index, if minutes < 0 { :earlier } else { :later })
  }
}
