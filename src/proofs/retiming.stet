part of retiming

// `route` is the one at `index`, with the times that `changed` would give it.
spec fn is_retimed(schedule: Schedule, index: Int, changed: Procession, route: [Passage]) -> Bool {
  0 <= index < schedule.routes.size
    and is_route_of(route, index, changed)
    and route.size == schedule.routes[index].size
    and every stop in 0..route.size {
      route[stop].crossing == schedule.routes[index][stop].crossing
    }
}

pub proof fn retimed_waits_agree(
  schedule: Schedule,
  index: Int,
  changed: Procession,
  route: List<Passage>,
) {
  require is_retimed(schedule, index, changed, route)
  claim every a: Passage {
    every b: Passage {
      if is_on(schedule.routes, a) and is_on(schedule.routes, b) {
        retimed_passage(a, route).wait_for(retimed_passage(b, route))
          == wait_if(index, changed, a, b)
      }
    }
  }
}

// What `lengthens_a_wait` looks for at each of a route's new passages.
spec fn is_worse_off(schedule: Schedule, route: List<Passage>, new: Passage) -> Bool {
  old_route = schedule.routes.get(new.procession) else return false
  before = old_route.get(new.stop) else return false
  crossing = schedule.crossings.get(new.crossing) else return false
  any other in crossing.passages {
    other != before
      and (new.wait_for(retimed_passage(other, route)) > before.wait_for(other)
        or retimed_passage(other, route).wait_for(new) > other.wait_for(before))
  }
}

// Only a wait on the changed route can grow, and only with another passage at the same crossing.
pub proof fn one_route_decides(
  schedule: Schedule,
  index: Int,
  changed: Procession,
  route: List<Passage>,
) {
  require is_retimed(schedule, index, changed, route)

  spec is_worse = any new in route { is_worse_off(schedule, route, new) }
  claim is_harmless(schedule, index, changed) == not is_worse

  if is_worse {
    prove every stop in 0..route.size {
      if is_harmless(schedule, index, changed) { not is_worse_off(schedule, route, route[stop]) }
    } by {
      retimed_waits_agree(schedule, index, changed, route)
      prove is_on(schedule.routes, schedule.routes[index][stop])
      prove retimed_passage(schedule.routes[index][stop], route) == route[stop]
    }
  } else {
    prove every a: Passage {
      every b: Passage {
        if is_on(schedule.routes, a) and is_on(schedule.routes, b) and a != b {
          wait_if(index, changed, a, b) <= a.wait_for(b)
        }
      }
    } by {
      if a.crossing == b.crossing and a.procession == index {
        neither_waits_longer(schedule, index, changed, route, a, b)
      }

      if a.crossing == b.crossing and b.procession == index {
        neither_waits_longer(schedule, index, changed, route, b, a)
      }
    }
  }
}

proof fn neither_waits_longer(
  schedule: Schedule,
  index: Int,
  changed: Procession,
  route: List<Passage>,
  ours: Passage,
  other: Passage,
) {
  require is_retimed(schedule, index, changed, route)
  require is_on(schedule.routes, ours), is_on(schedule.routes, other), ours != other
  require ours.procession == index, ours.crossing == other.crossing
  require not is_worse_off(schedule, route, route[ours.stop])
  claim wait_if(index, changed, ours, other) <= ours.wait_for(other)
  claim wait_if(index, changed, other, ours) <= other.wait_for(ours)

  retimed_waits_agree(schedule, index, changed, route)
  prove schedule.crossings[ours.crossing].passages.has(other)
}

// `after` was worked out afresh, once the procession at `index` had been replaced by `changed`.
pub spec fn is_applied(before: Schedule, after: Schedule, index: Int, changed: Procession) -> Bool {
  processions = before.timetable.processions
  0 <= index < processions.size
    and is_safe_change(processions[index], changed)
    and after.timetable.processions == processions.with_item_at(index, changed)
}

// The passage that a schedule has for the same stop.
pub spec fn counterpart(schedule: Schedule, passage: Passage) -> Passage {
  route = schedule.routes.get(passage.procession) else return passage
  route.get(passage.stop) else passage
}

proof fn times_are_as_foreseen(
  before: Schedule,
  after: Schedule,
  index: Int,
  changed: Procession,
  was: Passage,
  now: Passage,
) {
  require is_applied(before, after, index, changed)
  require is_on(before.routes, was), is_on(after.routes, now), was.has_stop_of(now)
  claim now.span() == span_if(index, changed, was)
  claim landmark_key(after.crossings[now.crossing].name)
    == landmark_key(before.crossings[was.crossing].name)
}

pub proof fn wait_is_as_foreseen(
  before: Schedule,
  after: Schedule,
  index: Int,
  changed: Procession,
  a: Passage,
  b: Passage,
) {
  require is_applied(before, after, index, changed),
    is_on(before.routes, a),
    is_on(before.routes, b)

  spec new_a = counterpart(after, a)
  spec new_b = counterpart(after, b)
  claim is_on(after.routes, new_a)
    and is_on(after.routes, new_b)
    and a.has_stop_of(new_a)
    and b.has_stop_of(new_b)
  claim new_a.wait_for(new_b) == wait_if(index, changed, a, b)

  times_are_as_foreseen(before, after, index, changed, a, new_a)
  times_are_as_foreseen(before, after, index, changed, b, new_b)
  prove (new_a.crossing == new_b.crossing) == (a.crossing == b.crossing)
}

pub proof fn was_there_before(
  before: Schedule,
  after: Schedule,
  index: Int,
  changed: Procession,
  now: Conflict,
) {
  require is_applied(before, after, index, changed), is_harmless(before, index, changed)
  require after.conflicts.has(now)
  claim any was in before.conflicts { now.has_stops_of(was) and now.wait() <= was.wait() }
  claim every was in before.conflicts {
    if now.has_stops_of(was) {
      now.wait() == wait_if(index, changed, was.waiter, was.holder)
    }
  }

  a = counterpart(before, now.waiter)
  b = counterpart(before, now.holder)
  prove is_on(before.routes, a)
    and a.has_stop_of(now.waiter)
    and is_on(before.routes, b)
    and b.has_stop_of(now.holder)
    and a != b
  wait_is_as_foreseen(before, after, index, changed, a, b)
  prove now.wait() == wait_if(index, changed, a, b)
  prove 0 < now.wait() <= a.wait_for(b)
  prove is_listed(before.conflicts, a, b)
}

pub proof fn does_no_harm(before: Schedule, after: Schedule, index: Int, changed: Procession) {
  require is_applied(before, after, index, changed), is_harmless(before, index, changed)
  claim has_no_longer_wait(before.conflicts, after.conflicts)

  prove every now in after.conflicts {
    any was in before.conflicts { now.has_stops_of(was) and now.wait() <= was.wait() }
  } by {
    was_there_before(before, after, index, changed, now)
  }
}
