// A small change to one route's times, as an offer or as a step of a plan.
import ./conflicts { Conflict, has_no_longer_wait, is_listed }
import ./departure
import ./procession { Procession, is_safe_change }
import ./retiming { is_harmless, wait_if }
import ./schedule { Schedule }
import ./shift { Shift }
import ./stretch

part terms/suggestions, proofs/suggestions

// Which of a route's times move by a change's full minutes. The others follow as its module says.
pub type Way = departure(through: Size) | stretch(first: Size, last: Size)

pub fn Way.first(self) -> Size {
  if self is :stretch(first, _) { first } else { 0 }
}

// Returns none if the procession can't be changed in this way.
pub fn Way.apply(self, procession: Procession, minutes: Shift) -> Procession? {
  // The claims about what's found rest on this, so it can't leave a change out.
  claim every through in 0..departure.movable_stops(procession) {
    if self == :departure(through) { result == departure.shifted(procession, minutes, through) }
  }

  claim if self is :stretch(first, last) and first <= last < procession.stops.size {
    result == stretch.moved(procession, minutes, first, last)
  }

  match self {
    :departure(through) if through < departure.movable_stops(procession) =>
      departure.shifted(procession, minutes, through)
    :stretch(first, last) if first <= last < procession.stops.size =>
      stretch.moved(procession, minutes, first, last)
    else => none
  }
}

pub data Suggestion {
  index: Size,  // the procession's place in the timetable
  minutes: Shift,
  way: Way,
  changed: Procession,
  minutes_in_all: Int,  // added up over all the times that move
  wait_left: Int,       // added up over the conflicts that it was sought for
}
