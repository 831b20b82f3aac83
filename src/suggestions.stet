// Looks for small departure changes that would ease a conflict.
import ./conflicts { Conflict, Passage, Span, wait_between, waiting_time }
import ./departure { Shift, max_minutes }
import ./procession { Procession, is_safe_change }
import ./schedule { Schedule, is_on, is_route_of, passages_of }
import ./tail

part proofs/suggestions

pub data Suggestion {
  index: Size,  // the procession's place in the timetable
  minutes: Shift,
  changed: Procession,
  wait_left: Int,
}

pub fn Suggestion.summary(self) -> Text {
  direction: Direction = if @minutes < 0 { :earlier } else { :later }
  "{@changed.brotherhood.name} leaves {@minutes.abs()} min {direction.name}"
}

type Direction = earlier | later

pub spec fn Suggestion.is_safe(self, processions: [Procession]) -> Bool {
  @index < processions.size
    and is_safe_change(processions[@index], @changed)
    and not @changed.stops.is_empty()
    and @changed.stops[0].head == processions[@index].stops[0].head + @minutes
}

// The wait between two passages, if the procession at `index` were replaced by `changed`.
pub spec fn wait_if(index: Int, changed: Procession, a: Passage, b: Passage) -> Int {
  if a.crossing != b.crossing { return 0 }
  waiting_time(span_if(index, changed, a), span_if(index, changed, b))
}

spec fn span_if(index: Int, changed: Procession, passage: Passage) -> Span {
  if passage.procession != index or passage.stop >= changed.stops.size { return passage.span() }
  Span { head: changed.stops[passage.stop].head, tail: tail.clearing_times(changed)[passage.stop] }
}

// No wait anywhere in the timetable would grow, even from nothing.
pub spec fn is_harmless(schedule: Schedule, index: Int, changed: Procession) -> Bool {
  every a: Passage {
    every b: Passage {
      if is_on(schedule.routes, a) and is_on(schedule.routes, b) and a != b {
        wait_if(index, changed, a, b) <= wait_between(a, b)
      }
    }
  }
}

// It would shorten this wait to just what it says, and lengthen no other.
pub spec fn Suggestion.eases(self, schedule: Schedule, conflict: Conflict) -> Bool {
  @wait_left == wait_if(@index, @changed, conflict.holder, conflict.waiter)
    and @wait_left < conflict.wait()
    and is_harmless(schedule, @index, @changed)
}

// Returns the best way for each of the two processions to leave earlier, and to leave later. Those
// that leave the shortest wait come first, and then the smallest.
pub fn for_conflict(schedule: Schedule, conflict: Conflict) -> List<Suggestion> {
  proved require schedule.conflicts.has(conflict)
  claim every offer in result { offer.is_safe(schedule.timetable.processions) }
  claim every offer in result { offer.eases(schedule, conflict) }

  var involved: List<Size> = [conflict.waiter.procession]
  involved.push_unique(conflict.holder.procession)

  var offers = List<Suggestion>()
  for index in involved {
    for direction in Direction.all {
      if best_change(schedule, conflict, index, direction) is some(offer) { offers.push(offer) }
    }
  }

  offers.sort_by(offer => (offer.wait_left, offer.minutes.abs()))
  offers
}

fn best_change(
  schedule: Schedule,
  conflict: Conflict,
  index: Size,
  direction: Direction,
) -> Suggestion? {
  proved require schedule.conflicts.has(conflict)
  claim if result is some(offer) { offer.is_safe(schedule.timetable.processions) }
  claim if result is some(offer) { offer.eases(schedule, conflict) }

  procession = schedule.timetable.processions[index]
  crossings = schedule.routes[index].map(passage => passage.crossing)
  var best: Suggestion? = none, shortest = conflict.wait()
  for size in 1..=max_minutes {
    invariant is_best_so_far(schedule, conflict, best, shortest)

    minutes = if direction is :earlier { -size } else { size }
    for through in 0..departure.movable_stops(procession) {
      invariant is_best_so_far(schedule, conflict, best, shortest)

      changed = departure.shifted(procession, minutes, through) else continue
      route = passages_of(index, changed, crossings)
      wait_left = wait_between(moved(conflict.holder, route), moved(conflict.waiter, route))
      proof moved_waits(schedule, index, changed, route)
      proof one_route_decides(schedule, index, changed, route)
      prove wait_left == wait_if(index, changed, conflict.holder, conflict.waiter)
      if wait_left < shortest and not lengthens_a_wait(schedule, route) {
        best = Suggestion { index, minutes, changed, wait_left }
        shortest = wait_left
        if shortest == 0 { return best }
      }
    }
  }

  best
}

// What becomes of a passage if one procession takes the times in `route`.
fn moved(passage: Passage, route: [Passage]) -> Passage {
  if route.get(passage.stop) is some(new) and new.procession == passage.procession {
    new
  } else {
    passage
  }
}

// A conflict that wasn't there before counts too, as a wait that has grown from 0.
fn lengthens_a_wait(schedule: Schedule, route: [Passage]) -> Bool {
  claim result == any new in route { is_worse_off(schedule, route, new) }

  route.any(new => {
    before = schedule.routes[new.procession][new.stop]
    schedule.crossings[new.crossing].passages.any(
      other => other != before
        and wait_between(new, moved(other, route)) > wait_between(before, other)
    )
  })
}
