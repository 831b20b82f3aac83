// Looks for small departure changes that would ease a conflict.
import ./conflicts { Conflict, Passage, Span, is_listed, waiting_time }
import ./departure { Shift, max_minutes }
import ./procession { Procession, is_safe_change }
import ./schedule { Schedule, is_on, is_route_of, passages_of }
import ./tail
import ./timetable { landmark_key }

part proofs/suggestions

pub data Suggestion {
  index: Size,  // the procession's place in the timetable
  minutes: Shift,
  changed: Procession,
  wait_left: Int,
}

pub fn Suggestion.summary(self) -> Text { "{@changed.brotherhood.name} {@action()}" }

pub fn Suggestion.action(self) -> Text {
  direction: Direction = if @minutes < 0 { :earlier } else { :later }
  "leaves {@minutes.abs()} min {direction.name}"
}

type Direction = earlier | later

pub spec fn Suggestion.is_safe(self, processions: [Procession]) -> Bool {
  @index < processions.size
    and is_safe_change(processions[@index], @changed)
    and not @changed.stops.is_empty()
    and @changed.stops[0].head == processions[@index].stops[0].head + @minutes
    and departure.is_shift(processions[@index], @changed, @minutes, through: 0)
}

// How long `a` would wait for `b`, if the procession at `index` were replaced by `changed`.
pub spec fn wait_if(index: Int, changed: Procession, a: Passage, b: Passage) -> Int {
  if a.crossing != b.crossing { return 0 }
  waiting_time(span_if(index, changed, a), span_if(index, changed, b))
}

spec fn span_if(index: Int, changed: Procession, passage: Passage) -> Span {
  if passage.procession != index or passage.stop >= changed.stops.size { return passage.span() }
  Span {
    ..passage.span(),
    head: changed.stops[passage.stop].head,
    tail: tail.clearing_times(changed)[passage.stop],
  }
}

// Nobody's wait for anyone would grow, even from nothing.
pub spec fn is_harmless(schedule: Schedule, index: Int, changed: Procession) -> Bool {
  every a: Passage {
    every b: Passage {
      if is_on(schedule.routes, a) and is_on(schedule.routes, b) and a != b {
        wait_if(index, changed, a, b) <= a.wait_for(b)
      }
    }
  }
}

// It would shorten this wait to just what it says, and lengthen no other.
pub spec fn Suggestion.eases(self, schedule: Schedule, conflict: Conflict) -> Bool {
  @wait_left == wait_if(@index, @changed, conflict.waiter, conflict.holder)
    and @wait_left < conflict.wait()
    and is_harmless(schedule, @index, @changed)
}

// What the coordinator sees once the offer is applied. The departure has moved as it said, its
// conflict is gone or is down to the wait that it said, and whoever is kept waiting was already
// kept waiting there, by the same procession, for at least as long.
pub spec fn Suggestion.is_carried_out(
  self,
  before: Schedule,
  after: Schedule,
  conflict: Conflict,
) -> Bool {
  @is_safe(before.timetable.processions)
    and after.timetable.processions.get(@index) == @changed
    and @wait_left < conflict.wait()
    and (@wait_left == 0 or any now in after.conflicts { now.has_stops_of(conflict) })
    and every now in after.conflicts {
      (not now.has_stops_of(conflict) or now.wait() == @wait_left)
        and any was in before.conflicts { now.has_stops_of(was) and now.wait() <= was.wait() }
    }
}

// The wait that this change of departure would leave, or none if it's impossible, doesn't shorten
// the wait or lengthens another.
spec fn outcome(
  schedule: Schedule,
  conflict: Conflict,
  index: Size,
  minutes: Shift,
  through: Size,
) -> Int? {
  procession = try schedule.timetable.processions.get(index)
  if minutes == 0 or through >= departure.movable_stops(procession) { return none }

  changed = try departure.shifted(procession, minutes, through)
  wait = wait_if(index, changed, conflict.waiter, conflict.holder)
  if wait < conflict.wait() and is_harmless(schedule, index, changed) { wait } else { none }
}

spec fn Suggestion.goes_like(self, index: Int, minutes: Int) -> Bool {
  @index == index and (@minutes < 0) == (minutes < 0)
}

// It leaves a shorter wait, or the same wait by a change that's no larger.
spec fn Suggestion.is_as_good_as(self, wait: Int, minutes: Int) -> Bool {
  @wait_left < wait or (@wait_left == wait and @minutes.abs() <= minutes.abs())
}

// Returns the best way for each of the two processions to leave earlier, and to leave later. Those
// that leave the shortest wait come first, and then the smallest.
pub fn for_conflict(schedule: Schedule, conflict: Conflict) -> List<Suggestion> {
  proved require schedule.conflicts.has(conflict)
  claim every offer in result { offer.is_safe(schedule.timetable.processions) }
  claim every offer in result { offer.eases(schedule, conflict) }

  // Whichever change of departure would help, one that's as good is offered, for the same
  // procession and in the same direction.
  claim every index: Size {
    every minutes: Shift {
      every through: Size {
        if outcome(schedule, conflict, index, minutes, through) is some(wait) {
          any offer in result {
            offer.goes_like(index, minutes) and offer.is_as_good_as(wait, minutes)
          }
        }
      }
    }
  }

  // The best come first.
  claim every i in 1..result.size {
    result[i - 1].is_as_good_as(result[i].wait_left, result[i].minutes)
  }

  var involved: List<Size> = [conflict.waiter.procession]
  involved.push_unique(conflict.holder.procession)

  var offers = List<Suggestion>()
  for done, index in involved {
    // Each procession that's done has its best offer in both directions.
    invariant every earlier in involved[..done] {
      every direction: Direction { has_best(schedule, conflict, offers, earlier, direction) }
    }

    for tried, direction in Direction.all {
      invariant every way in Direction.all[..tried] {
        has_best(schedule, conflict, offers, index, way)
      }

      if best_change(schedule, conflict, index, direction) is some(offer) { offers.push(offer) }
    }
  }

  offers.sort_by(offer => (offer.wait_left, offer.minutes.abs()))
  prove every index in involved {
    every way: Direction { has_best(schedule, conflict, offers, index, way) }
  }

  proof both_ways_are_enough(schedule, conflict, offers)
  offers
}

fn best_change(
  schedule: Schedule,
  conflict: Conflict,
  index: Size,
  direction: Direction,
) -> Suggestion? {
  proved require schedule.conflicts.has(conflict)
  claim if result is some(offer) { offer.is_safe(schedule.timetable.processions) }
  claim if result is some(offer) { offer.eases(schedule, conflict) }
  claim beats_all(schedule, conflict, result, index, direction, max_minutes)

  procession = schedule.timetable.processions[index]
  crossings = schedule.routes[index].map(passage => passage.crossing)
  var best: Suggestion? = none, shortest = conflict.wait()
  for size in 1..max_minutes + 1 {
    minutes = if direction is :earlier { -size } else { size }
    for through in 0..departure.movable_stops(procession) {
      invariant is_best_so_far(schedule, conflict, best, shortest)
      invariant if best is some(offer) {
        offer.index == index and 0 < signed(direction, offer.minutes) <= size
      }

      invariant beats_all(schedule, conflict, best, index, direction, size - 1)
      invariant every tried in 0..through { beats(schedule, conflict, best, index, minutes, tried) }

      changed = departure.shifted(procession, minutes, through) else continue
      route = passages_of(index, changed, crossings)
      wait_left = moved(conflict.waiter, route).wait_for(moved(conflict.holder, route))
      proof moved_waits(schedule, index, changed, route)
      proof one_route_decides(schedule, index, changed, route)
      prove wait_left == wait_if(index, changed, conflict.waiter, conflict.holder)
      if wait_left < shortest and not lengthens_a_wait(schedule, route) {
        best = Suggestion { index, minutes, changed, wait_left }
        shortest = wait_left
        if shortest == 0 { return best }
      }
    }
  }

  best
}

// What becomes of a passage if one procession takes the times in `route`.
fn moved(passage: Passage, route: [Passage]) -> Passage {
  if route.get(passage.stop) is some(new) and new.procession == passage.procession {
    new
  } else {
    passage
  }
}

// A wait that's new counts too, even if it was the other one that waited before.
fn lengthens_a_wait(schedule: Schedule, route: [Passage]) -> Bool {
  claim result == any new in route { is_worse_off(schedule, route, new) }

  route.any(new => {
    before = schedule.routes[new.procession][new.stop]
    schedule.crossings[new.crossing].passages.any(other => {
      other_now = moved(other, route)
      other != before
        and (new.wait_for(other_now) > before.wait_for(other)
          or other_now.wait_for(new) > other.wait_for(before))
    })
  })
}
