// The changes that are offered for one conflict.
import ./conflicts { Conflict }
import ./departure { Shift }
import ./schedule { Schedule }
import ./suggestions { Search, Suggestion, Way, both_ways, outcome }

pub type Offers {
  pub readonly schedule: Frozen<Schedule>,
  pub readonly conflict: Conflict,
  // The best way for each of the two processions to be earlier, and to be later. This is none until
  // the searches are done.
  pub readonly changes: List<Suggestion>? = none,
  searches: List<Search>,
}
  claim @schedule.conflicts.has(@conflict)
  claim if @changes is some(offers) {
    every offer in offers {
      offer.is_safe(@schedule.timetable.processions) and offer.eases(@schedule, @conflict)
    }
  }
  claim if @changes is some(offers) { miss_nothing(offers, @schedule, @conflict) }
  // The best come first.
  claim if @changes is some(offers) {
    every i in 1..offers.size {
      offers[i - 1].is_as_good_as(offers[i].wait_left, offers[i].minutes)
    }
  }

// Whichever change would help, one that's as good is offered, for the same procession and in the
// same direction.
spec fn miss_nothing(offers: [Suggestion], schedule: Schedule, conflict: Conflict) -> Bool {
  every index: Size {
    every minutes: Shift {
      every way: Way {
        if outcome(schedule, conflict, index, minutes, way) is some(wait) {
          any offer in offers {
            offer.goes_like(index, minutes) and offer.is_as_good_as(wait, minutes)
          }
        }
      }
    }
  }
}

pub fn Offers.new(schedule: Frozen<Schedule>, conflict: Conflict) -> Offers {
  proved require schedule.conflicts.has(conflict)

  var involved: List<Size> = [conflict.waiter.procession]
  involved.push_unique(conflict.holder.procession)
  searches = involved.flat_map(index => both_ways(schedule, [conflict], index, :offer))
  Offers { schedule, conflict, searches }
}

// Searches on, with about this much effort.
pub fn Offers.advance(edit self, effort: Int) {
  var left = effort
  for edit search in @searches { search.advance(edit left) }
  if not @searches.all(search => search.is_done()) { return }

  var changes = @searches.filter_map(search => search.best)
  changes.sort_by(offer => (offer.wait_left, offer.minutes.abs()))
  @changes = changes
}
