part of suggestions

pub spec fn Way.last(self) -> Size {
  match self {
    :departure(through) => through
    :stretch(_, last) => last
  }
}

pub spec fn Suggestion.is_safe(self, processions: [Procession]) -> Bool {
  before = processions.get(@index) else return false
  first = @way.first()
  is_safe_change(before, @changed)
    and @way.apply(before, @minutes) == @changed
    and first < before.stops.size
    and @changed.stops[first].head == before.stops[first].head + @minutes
    and match @way {
      :departure(_) => departure.is_shift(before, @changed, @minutes, through: 0)
      :stretch(_, last) => stretch.is_move(before, @changed, @minutes, first, last)
    }
}

// It would shorten this wait to just what it says, and lengthen no other.
pub spec fn Suggestion.eases(self, schedule: Schedule, conflict: Conflict) -> Bool {
  @wait_left == wait_if(@index, @changed, conflict.waiter, conflict.holder)
    and @wait_left < conflict.wait()
    and is_harmless(schedule, @index, @changed)
}

// What the coordinator sees once the offer is applied. The times have moved as it said, its
// conflict is gone or is down to the wait that it said, and nobody has a new or a longer wait.
pub spec fn Suggestion.is_carried_out(
  self,
  before: Schedule,
  after: Schedule,
  conflict: Conflict,
) -> Bool {
  @is_safe(before.timetable.processions)
    and after.timetable.processions.get(@index) == @changed
    and @wait_left < conflict.wait()
    and (@wait_left == 0 or any now in after.conflicts { now.has_stops_of(conflict) })
    and (every now in after.conflicts {
      not now.has_stops_of(conflict) or now.wait() == @wait_left
    })
    and has_no_longer_wait(before.conflicts, after.conflicts)
}

// The wait that this change would leave, or none if it's impossible, doesn't shorten the wait or
// lengthens another.
pub spec fn outcome(
  schedule: Schedule,
  conflict: Conflict,
  index: Size,
  minutes: Shift,
  way: Way,
) -> Int? {
  procession = try schedule.timetable.processions.get(index)
  if minutes == 0 { return none }

  changed = try way.apply(procession, minutes)
  wait = wait_if(index, changed, conflict.waiter, conflict.holder)
  if wait < conflict.wait() and is_harmless(schedule, index, changed) { wait } else { none }
}

pub spec fn Suggestion.goes_like(self, index: Int, minutes: Int) -> Bool {
  @index == index and (@minutes < 0) == (minutes < 0)
}

// It leaves a shorter wait, or the same wait by a change that's no larger.
pub spec fn Suggestion.is_as_good_as(self, wait: Int, minutes: Int) -> Bool {
  @wait_left < wait or (@wait_left == wait and @minutes.abs() <= minutes.abs())
}
