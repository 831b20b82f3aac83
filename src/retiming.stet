// Works out what new times for one route would do to the waits, without working out the whole day.
import ./conflicts { Conflict, Passage, Span, has_no_longer_wait, is_listed, waiting_time }
import ./procession { Procession, is_safe_change }
import ./schedule { Schedule, is_on, is_route_of, passages_of }
import ./tail
import ./timetable { landmark_key }

part terms/retiming, proofs/retiming

// The passages that the route at `index` would have, with the times of `changed`.
pub fn retimed_route(schedule: Schedule, index: Size, changed: Procession) -> List<Passage> {
  passages_of(index, changed, schedule.routes[index].map(passage => passage.crossing))
}

// What a conflict's wait would be if one procession took the times in `route`.
pub fn wait_with(route: [Passage], conflict: Conflict) -> Int {
  retimed_passage(conflict.waiter, route).wait_for(retimed_passage(conflict.holder, route))
}

// What becomes of a passage if one procession takes the times in `route`.
fn retimed_passage(passage: Passage, route: [Passage]) -> Passage {
  if route.get(passage.stop) is some(new) and new.procession == passage.procession {
    new
  } else {
    passage
  }
}

// A wait that's new counts too, even if it was the other one that waited before.
pub fn lengthens_a_wait(schedule: Schedule, route: [Passage]) -> Bool {
  claim result == any new in route { is_worse_off(schedule, route, new) }

  route.any(new => {
    before = schedule.routes[new.procession][new.stop]
    schedule.crossings[new.crossing].passages.any(other => {
      other_now = retimed_passage(other, route)
      other != before
        and (new.wait_for(other_now) > before.wait_for(other)
          or other_now.wait_for(new) > other.wait_for(before))
    })
  })
}
