// Looks for small changes to a route's times that would ease conflicts, for offers and plans.
import ./conflicts { Conflict, Passage, waiting }
import ./procession { Procession, is_safe_change }
import ./retiming { is_harmless, lengthens_a_wait, retimed_route, wait_if, wait_with }
import ./schedule { Schedule }
import ./shift { Shift, max_minutes }
import ./suggestions { Suggestion, Way }
import ./tail

part terms/search, proofs/search

type Direction = earlier | later

// A step of a plan has to stay near the times that the brotherhood agreed.
pub type Purpose = offer | plan(agreed: Procession)

// What a search is for: to ease some conflicts by moving one procession in one direction.
pub data Aim {
  schedule: Frozen<Schedule>,
  conflicts: List<Conflict>,
  index: Size,
  direction: Direction,
  purpose: Purpose,
}

// The lowest is the best. A plan has no liking for departures, which often move more times.
pub fn Aim.rank(self, change: Suggestion) -> (Int, Int, Bool, Int, Size) {
  gives_way = @purpose is :offer and change.way is not :departure(_)
  (change.wait_left, change.minutes.abs(), gives_way, change.minutes_in_all, change.way.first())
}

// The conflicts whose waits this change would shorten.
pub fn Aim.eased_by(self, change: Suggestion) -> List<Conflict> {
  route = retimed_route(@schedule, change.index, change.changed)
  @conflicts.filter(conflict => wait_with(route, conflict) < conflict.wait())
}

// No time is more than a small change from where it was.
pub fn is_near(agreed: Procession, changed: Procession) -> Bool {
  changed.stops.size == agreed.stops.size and every i in 0..agreed.stops.size {
    (changed.stops[i].head - agreed.stops[i].head).abs() <= max_minutes
  }
}

// A large day takes a while, so a search goes a step at a time and can be dropped between steps.
pub type Search {
  pub readonly aim: Aim,
  pub readonly best: Suggestion? = none,
  // The next step tries the changes of this many minutes that start at this stop.
  size: Size = 1,
  first: Size = 0,
}
  claim @aim.is_valid() and @size > 0
  claim if @best is some(change) { @aim.is_met_by(change) }
  claim every minutes: Shift {
    every way: Way {
      if 0 < @aim.signed(minutes) < @size
          or (@aim.signed(minutes) == @size and way.first() < @first) {
        @aim.beats(@best, minutes, way)
      }
    }
  }

// Starts a search for an earlier change to this procession, and one for a later.
pub fn both_ways(
  schedule: Frozen<Schedule>,
  conflicts: [Conflict],
  index: Size,
  purpose: Purpose,
) -> List<Search> {
  proved require index < schedule.routes.size
  proved require every conflict in conflicts { schedule.conflicts.has(conflict) }
  claim cover(result, index)
  claim every search in result {
    identical(search.aim, Aim {
      schedule,
      conflicts,
      index,
      direction: search.aim.direction,
      purpose,
    })
  }

  Direction.all.map(direction => Search {
    aim: Aim { schedule, conflicts, index, direction, purpose },
  })
}

// Goes on with the searches until they're done, which makes the result true, or until they've used
// up `effort`. Each stretch that they consider costs as much as its route has stops, even one
// that's barred before any tail is worked out.
pub fn advance(edit searches: List<Search>, edit effort: Int) -> Bool {
  claim searches.size == old searches.size
  claim every i in 0..searches.size { identical(searches[i].aim, (old searches)[i].aim) }
  claim if result {
    every search in searches { search.aim.beats_all(search.best) }
  }

  for edit search in searches {
    while effort > 0 and not search.is_done() { search.step(edit effort) }
  }

  searches.all(search => search.is_done())
}

// Once there's no wait left, no larger change can be better.
fn Search.is_done(self) -> Bool {
  claim if result { @aim.beats_all(@best) }

  proof no_wait_is_negative(@aim)
  @aim.conflicts.is_empty()
    or @size > max_minutes
    or (@best is some(offer) and offer.wait_left == 0 and offer.minutes.abs() < @size)
}

fn Search.step(edit self, edit effort: Int) {
  claim identical(@aim, old @aim)

  stops = @aim.schedule.routes[@aim.index].size
  minutes: Shift = if @aim.direction is :earlier { -@size } else { @size }
  for last in @first..stops {
    invariant if @best is some(change) { @aim.is_met_by(change) }
    invariant best_only_improves(old @best, @best)
    invariant every way: Way {
      if way.first() == @first and way.last() < last { @aim.beats(@best, minutes, way) }
    }

    effort -= stops
    if @aim.is_barred(minutes, last) { break }

    if @first == 0 { @aim.try_change(minutes, :departure(last), edit @best) }
    @aim.try_change(minutes, :stretch(@first, last), edit @best)
  }

  (@size, @first) = if @first + 1 < stops { (@size, @first + 1) } else { (@size + 1, 0) }
}

// Whether it's plain, without working out any tail, that this stop can't move by these minutes. On
// a busy day that rules out most changes.
fn Aim.is_barred(self, minutes: Shift, stop: Size) -> Bool {
  proved require @is_valid() and stop < @schedule.routes[@index].size and minutes != 0
  claim if result {
    every way: Way {
      if way.first() <= stop <= way.last() { @outcome(minutes, way) is none }
    }
  } by {
    barred_is_harmful(self, minutes, stop)
  }

  procession = @schedule.timetable.processions[@index]
  before = @schedule.routes[@index][stop]
  head = before.head + minutes
  soonest_tail =
    head + tail.least_time_to_pass(procession.brotherhood, procession.stops[stop].abreast)
  procession.stops[stop].is_fixed
    or (@purpose is :plan(agreed) and (head - agreed.stops[stop].head).abs() > max_minutes)
    or @schedule.crossings[before.crossing].passages.any(
      other => other.procession != @index and must_wait_longer(before, other, head, soonest_tail)
    )
}

// Whether one of the two would wait longer if ours arrived at `head`, and cleared no sooner than
// `soonest_tail`. In a tie only the tails say which one waits, so it has to be worse either way.
fn must_wait_longer(ours: Passage, other: Passage, head: Int, soonest_tail: Int) -> Bool {
  (head < other.head or other.tail - head > ours.wait_for(other))
    and (other.head < head or soonest_tail - other.head > other.wait_for(ours))
}

fn Aim.try_change(self, minutes: Shift, way: Way, edit best: Suggestion?) {
  proved require @is_valid() and @signed(minutes) > 0
  claim identical(best, old best) or (best is some(change) and @is_met_by(change))
  claim best_only_improves(old best, best) and @beats(best, minutes, way)

  new = @suggestion(minutes, way) else return
  if not (best is some(kept) and @rank(kept) <= @rank(new)) { best = new }
}

// Returns none unless this change is possible, shortens a wait that it's for and lengthens none.
fn Aim.suggestion(self, minutes: Shift, way: Way) -> Suggestion? {
  proved require @is_valid() and @signed(minutes) > 0
  claim result?.wait_left == @outcome(minutes, way)
  claim if result is some(change) { change.minutes == minutes and @is_met_by(change) }

  changed = try way.apply(@schedule.timetable.processions[@index], minutes)
  if @purpose is :plan(agreed) and not is_near(agreed, changed) { return none }

  route = retimed_route(@schedule, @index, changed)
  proof retiming.retimed_waits_agree(@schedule, @index, changed, route)
  proof retiming.one_route_decides(@schedule, @index, changed, route)
  if lengthens_a_wait(@schedule, route) { return none }

  wait_left = @conflicts.sum(conflict => wait_with(route, conflict))
  prove every conflict in @conflicts {
    wait_with(route, conflict) == wait_if(@index, changed, conflict.waiter, conflict.holder)
  }

  prove wait_left == @waiting_if(changed)
  if wait_left >= waiting(@conflicts) { return none }

  before = @schedule.routes[@index]
  minutes_in_all = route.sum(passage => (passage.head - before[passage.stop].head).abs())
  Suggestion { index: @index, minutes, way, changed, minutes_in_all, wait_left }
}
