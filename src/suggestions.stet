// Looks for small departure changes that would ease a conflict.
import ./conflicts { Conflict, Passage, wait_between }
import ./departure { Shift, max_minutes }
import ./procession { Procession, is_safe_change }
import ./schedule { Schedule, passages_of }

pub data Suggestion {
  index: Size,  // the procession's place in the timetable
  minutes: Shift,
  changed: Procession,
  wait_left: Int,
}

pub fn Suggestion.summary(self) -> Text {
  direction: Direction = if @minutes < 0 { :earlier } else { :later }
  "{@changed.brotherhood.name} leaves {@minutes.abs()} min {direction.name}"
}

type Direction = earlier | later

spec fn Suggestion.is_safe(self, processions: [Procession]) -> Bool {
  @index < processions.size
    and is_safe_change(processions[@index], @changed)
    and not @changed.stops.is_empty()
    and @changed.stops[0].head == processions[@index].stops[0].head + @minutes
}

// Returns the best way for each of the two processions to leave earlier, and to leave later. Those
// that leave the shortest wait come first, and then the smallest.
pub fn for_conflict(schedule: Schedule, conflict: Conflict) -> List<Suggestion> {
  claim every offer in result { offer.is_safe(schedule.timetable.processions) }

  var involved: List<Size> = [conflict.waiter.procession]
  involved.push_unique(conflict.holder.procession)

  var offers = List<Suggestion>()
  for index in involved {
    for direction in Direction.all {
      if best_change(schedule, conflict, index, direction) is some(offer) { offers.push(offer) }
    }
  }

  offers.sort_by(offer => (offer.wait_left, offer.minutes.abs()))
  offers
}

fn best_change(
  schedule: Schedule,
  conflict: Conflict,
  index: Size,
  direction: Direction,
) -> Suggestion? {
  claim if result is some(offer) { offer.is_safe(schedule.timetable.processions) }

  procession = schedule.timetable.processions[index]
  crossings = schedule.routes[index].map(passage => passage.crossing)
  var best: Suggestion? = none, shortest = conflict.wait()
  for size in 1..=max_minutes {
    minutes = if direction is :earlier { -size } else { size }
    for through in 0..departure.movable_stops(procession) {
      changed = departure.shifted(procession, minutes, through) else continue
      route = passages_of(index, changed, crossings)
      wait_left = wait_between(moved(conflict.holder, route), moved(conflict.waiter, route))
      if wait_left < shortest and not lengthens_a_wait(schedule, route) {
        best = Suggestion { index, minutes, changed, wait_left }
        shortest = wait_left
        if shortest == 0 { return best }
      }
    }
  }

  best
}

// What becomes of a passage if one procession takes the times in `route`.
fn moved(passage: Passage, route: [Passage]) -> Passage {
  if route.get(passage.stop) is some(new) and new.procession == passage.procession {
    new
  } else {
    passage
  }
}

// A conflict that wasn't there before counts too, as a wait that has grown from 0.
fn lengthens_a_wait(schedule: Schedule, route: [Passage]) -> Bool {
  route.any(new => {
    before = schedule.routes[new.procession][new.stop]
    schedule.crossings[new.crossing].passages.any(
      other => other != before
        and wait_between(new, moved(other, route)) > wait_between(before, other)
    )
  })
}
