// Looks for small changes to a route's times that would ease a conflict.
import ./conflicts { Conflict, Passage, Span, is_listed, waiting_time }
import ./departure { Shift, max_minutes }
import ./procession { Procession, is_safe_change }
import ./schedule { Schedule, is_on, is_route_of, passages_of }
import ./stretch
import ./tail
import ./timetable { landmark_key }

part proofs/suggestions

// Which of a route's times move by a change's full minutes. The others follow as its module says.
pub type Way = departure(through: Size) | stretch(first: Size, last: Size)

pub fn Way.first(self) -> Size {
  if self is :stretch(first, _) { first } else { 0 }
}

// Returns none if the procession can't be changed in this way.
fn Way.apply(self, procession: Procession, minutes: Shift) -> Procession? {
  match self {
    :departure(through) if through < departure.movable_stops(procession) =>
      departure.shifted(procession, minutes, through)
    :stretch(first, last) if first <= last < procession.stops.size =>
      stretch.moved(procession, minutes, first, last)
    else => none
  }
}

pub data Suggestion {
  index: Size,  // the procession's place in the timetable
  minutes: Shift,
  way: Way,
  changed: Procession,
  minutes_in_all: Int,  // added up over all the times that move
  wait_left: Int,
}

pub fn Suggestion.summary(self) -> Text {
  action = if @landmark() is some(landmark) { "reaches {landmark}" } else { "leaves" }
  "{@changed.brotherhood.name} {action} {@amount()}"
}

// Where the change starts, unless that's where the route does.
pub fn Suggestion.landmark(self) -> Str? {
  if @way.first() == 0 { none } else { @changed.stops[@way.first()].landmark }
}

pub fn Suggestion.amount(self) -> Text {
  direction: Direction = if @minutes < 0 { :earlier } else { :later }
  "{@minutes.abs()} min {direction.name}"
}

// Of one procession's changes in one direction, the lowest is offered.
fn Suggestion.rank(self) -> (Int, Int, Bool, Int, Size) {
  (@wait_left, @minutes.abs(), @way is not :departure(_), @minutes_in_all, @way.first())
}

type Direction = earlier | later

pub spec fn Suggestion.is_safe(self, processions: [Procession]) -> Bool {
  before = processions.get(@index) else return false
  first = @way.first()
  is_safe_change(before, @changed)
    and first < before.stops.size
    and @changed.stops[first].head == before.stops[first].head + @minutes
    and match @way {
      :departure(_) => departure.is_shift(before, @changed, @minutes, through: 0)
      :stretch(_, last) => stretch.is_move(before, @changed, @minutes, first, last)
    }
}

// How long `a` would wait for `b`, if the procession at `index` were replaced by `changed`.
pub spec fn wait_if(index: Int, changed: Procession, a: Passage, b: Passage) -> Int {
  if a.crossing != b.crossing { return 0 }
  waiting_time(span_if(index, changed, a), span_if(index, changed, b))
}

spec fn span_if(index: Int, changed: Procession, passage: Passage) -> Span {
  if passage.procession != index or passage.stop >= changed.stops.size { return passage.span() }
  Span {
    ..passage.span(),
    head: changed.stops[passage.stop].head,
    tail: tail.clearing_times(changed)[passage.stop],
  }
}

// Nobody's wait for anyone would grow, even from nothing.
pub spec fn is_harmless(schedule: Schedule, index: Int, changed: Procession) -> Bool {
  every a: Passage {
    every b: Passage {
      if is_on(schedule.routes, a) and is_on(schedule.routes, b) and a != b {
        wait_if(index, changed, a, b) <= a.wait_for(b)
      }
    }
  }
}

// It would shorten this wait to just what it says, and lengthen no other.
pub spec fn Suggestion.eases(self, schedule: Schedule, conflict: Conflict) -> Bool {
  @wait_left == wait_if(@index, @changed, conflict.waiter, conflict.holder)
    and @wait_left < conflict.wait()
    and is_harmless(schedule, @index, @changed)
}

// What the coordinator sees once the offer is applied. The times have moved as it said, its
// conflict is gone or is down to the wait that it said, and whoever is kept waiting was already
// kept waiting there, by the same procession, for at least as long.
pub spec fn Suggestion.is_carried_out(
  self,
  before: Schedule,
  after: Schedule,
  conflict: Conflict,
) -> Bool {
  @is_safe(before.timetable.processions)
    and after.timetable.processions.get(@index) == @changed
    and @wait_left < conflict.wait()
    and (@wait_left == 0 or any now in after.conflicts { now.has_stops_of(conflict) })
    and every now in after.conflicts {
      (not now.has_stops_of(conflict) or now.wait() == @wait_left)
        and any was in before.conflicts { now.has_stops_of(was) and now.wait() <= was.wait() }
    }
}

// The wait that this change would leave, or none if it's impossible, doesn't shorten
// the wait or lengthens another.
spec fn outcome(
  schedule: Schedule,
  conflict: Conflict,
  index: Size,
  minutes: Shift,
  way: Way,
) -> Int? {
  procession = try schedule.timetable.processions.get(index)
  if minutes == 0 { return none }

  changed = try way.apply(procession, minutes)
  wait = wait_if(index, changed, conflict.waiter, conflict.holder)
  if wait < conflict.wait() and is_harmless(schedule, index, changed) { wait } else { none }
}

spec fn Suggestion.goes_like(self, index: Int, minutes: Int) -> Bool {
  @index == index and (@minutes < 0) == (minutes < 0)
}

// It leaves a shorter wait, or the same wait by a change that's no larger.
spec fn Suggestion.is_as_good_as(self, wait: Int, minutes: Int) -> Bool {
  @wait_left < wait or (@wait_left == wait and @minutes.abs() <= minutes.abs())
}

// Returns the best way for each of the two processions to be earlier, and to be later. Those
// that leave the shortest wait come first, and then the smallest.
pub fn for_conflict(schedule: Schedule, conflict: Conflict) -> List<Suggestion> {
  proved require schedule.conflicts.has(conflict)
  claim every offer in result { offer.is_safe(schedule.timetable.processions) }
  claim every offer in result { offer.eases(schedule, conflict) }

  // Whichever change would help, one that's as good is offered, for the same
  // procession and in the same direction.
  claim every index: Size {
    every minutes: Shift {
      every way: Way {
        if outcome(schedule, conflict, index, minutes, way) is some(wait) {
          any offer in result {
            offer.goes_like(index, minutes) and offer.is_as_good_as(wait, minutes)
          }
        }
      }
    }
  }

  // The best come first.
  claim every i in 1..result.size {
    result[i - 1].is_as_good_as(result[i].wait_left, result[i].minutes)
  }

  var involved: List<Size> = [conflict.waiter.procession]
  involved.push_unique(conflict.holder.procession)

  var offers = List<Suggestion>()
  for done, index in involved {
    // Each procession that's done has its best offer in both directions.
    invariant every earlier in involved[..done] {
      every direction: Direction { has_best(schedule, conflict, offers, earlier, direction) }
    }

    for tried, direction in Direction.all {
      invariant every way in Direction.all[..tried] {
        has_best(schedule, conflict, offers, index, way)
      }

      if best_change(schedule, conflict, index, direction) is some(offer) { offers.push(offer) }
    }
  }

  offers.sort_by(offer => (offer.wait_left, offer.minutes.abs()))
  prove every index in involved {
    every way: Direction { has_best(schedule, conflict, offers, index, way) }
  }

  proof both_ways_are_enough(schedule, conflict, offers)
  offers
}

fn best_change(
  schedule: Schedule,
  conflict: Conflict,
  index: Size,
  direction: Direction,
) -> Suggestion? {
  proved require schedule.conflicts.has(conflict)
  claim if result is some(offer) { offer.is_safe(schedule.timetable.processions) }
  claim if result is some(offer) { offer.eases(schedule, conflict) }
  claim beats_all(schedule, conflict, result, index, direction, max_minutes)

  stops = schedule.routes[index].size
  var best: Suggestion? = none
  for size in 1..max_minutes + 1 {
    minutes = if direction is :earlier { -size } else { size }
    for first in 0..stops {
      for last in first..stops {
        if first == 0 {
          keep_better(edit best, suggestion(schedule, conflict, index, minutes, :departure(last)))
        }

        keep_better(
          edit best,
          suggestion(schedule, conflict, index, minutes, :stretch(first, last)),
        )
      }
    }

    if best is some(offer) and offer.wait_left == 0 { break }
  }

  best
}

fn keep_better(edit best: Suggestion?, take other: Suggestion?) {
  if other is some(new) and not (best is some(kept) and kept.rank() <= new.rank()) { best = other }
}

// Returns none unless this change is possible, shortens the wait and lengthens no other.
fn suggestion(
  schedule: Schedule,
  conflict: Conflict,
  index: Size,
  minutes: Shift,
  way: Way,
) -> Suggestion? {
  before = schedule.routes[index]
  changed = try way.apply(schedule.timetable.processions[index], minutes)
  route = passages_of(index, changed, before.map(passage => passage.crossing))
  wait_left = moved(conflict.waiter, route).wait_for(moved(conflict.holder, route))
  proof moved_waits(schedule, index, changed, route)
  proof one_route_decides(schedule, index, changed, route)
  if wait_left >= conflict.wait() or lengthens_a_wait(schedule, route) { return none }

  minutes_in_all = route.sum(passage => (passage.head - before[passage.stop].head).abs())
  Suggestion { index, minutes, way, changed, minutes_in_all, wait_left }
}

// What becomes of a passage if one procession takes the times in `route`.
fn moved(passage: Passage, route: [Passage]) -> Passage {
  if route.get(passage.stop) is some(new) and new.procession == passage.procession {
    new
  } else {
    passage
  }
}

// A wait that's new counts too, even if it was the other one that waited before.
fn lengthens_a_wait(schedule: Schedule, route: [Passage]) -> Bool {
  claim result == any new in route { is_worse_off(schedule, route, new) }

  route.any(new => {
    before = schedule.routes[new.procession][new.stop]
    schedule.crossings[new.crossing].passages.any(other => {
      other_now = moved(other, route)
      other != before
        and (new.wait_for(other_now) > before.wait_for(other)
          or other_now.wait_for(new) > other.wait_for(before))
    })
  })
}
