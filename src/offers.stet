// The changes that are offered for one conflict.
import ./conflicts { Conflict }
import ./schedule { Schedule }
import ./search { Aim, Search, both_ways, cover }
import ./shift { Shift }
import ./suggestions { Suggestion, Way, outcome }

part proofs/offers

pub type Offers {
  pub readonly schedule: Frozen<Schedule>,
  pub readonly conflict: Conflict,
  // The best way for each of the two processions to be earlier, and to be later. This is none until
  // the searches are done.
  pub readonly changes: List<Suggestion>? = none,
  searches: List<Search>,
}
  claim @schedule.conflicts.has(@conflict)
  claim every search in @searches { is_for(search.aim, @schedule, @conflict) }
  claim cover(@searches, @conflict.waiter.procession)
    and cover(@searches, @conflict.holder.procession)
  claim if @changes is some(offers) {
    every offer in offers {
      offer.is_safe(@schedule.timetable.processions) and offer.eases(@schedule, @conflict)
    }
  }
  claim if @changes is some(offers) { miss_nothing(offers, @schedule, @conflict) }
  // The best come first.
  claim if @changes is some(offers) {
    every i in 1..offers.size {
      offers[i - 1].is_as_good_as(offers[i].wait_left, offers[i].minutes)
    }
  }

spec fn miss_nothing(offers: [Suggestion], schedule: Schedule, conflict: Conflict) -> Bool {
  every index: Size {
    every minutes: Shift {
      every way: Way { is_matched(offers, schedule, conflict, index, minutes, way) }
    }
  }
}

// If this change would help, one that's as good is offered, for the same procession and in the same
// direction.
spec fn is_matched(
  offers: [Suggestion],
  schedule: Schedule,
  conflict: Conflict,
  index: Size,
  minutes: Shift,
  way: Way,
) -> Bool {
  wait = outcome(schedule, conflict, index, minutes, way) else return true
  any offer in offers {
    offer.goes_like(index, minutes) and offer.is_as_good_as(wait, minutes)
  }
}

pub fn Offers.new(schedule: Frozen<Schedule>, conflict: Conflict) -> Offers {
  proved require schedule.conflicts.has(conflict)

  (waiter, holder) = (conflict.waiter.procession, conflict.holder.procession)
  var searches = both_ways(schedule, [conflict], waiter, :offer)
  if holder != waiter {
    searches.append(both_ways(schedule, [conflict], holder, :offer))
  }

  Offers { schedule, conflict, searches }
}

// Searches on, with about this much effort.
pub fn Offers.advance(edit self, effort: Int) {
  claim identical(@schedule, old @schedule) and @conflict == old @conflict

  var left = effort
  if not search.advance(edit @searches, edit left) { return }

  var changes = @searches.filter_map(search => search.best)
  changes.sort_by(offer => (offer.wait_left, offer.minutes.abs()))
  proof both_ways_are_enough(@schedule, @conflict, @searches, changes)
  @changes = changes
}
