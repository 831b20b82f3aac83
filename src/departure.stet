// Changes when a procession leaves its church, without moving a fixed time.
import ./clock { Time }
import ./procession { Procession, is_safe_change, walking_time }
import ./shift { Shift }

part proofs/departure

// The number of stops before the first fixed one. Only these follow the departure.
pub fn movable_stops(procession: Procession) -> Size {
  claim result <= procession.stops.size
  claim every i in 0..result { not procession.stops[i].is_fixed }
  claim result == procession.stops.size or procession.stops[result].is_fixed

  procession.stops.find_where(stop => stop.is_fixed) else procession.stops.size
}

// Nothing moves from the first fixed time on, and the times up to `through` are off by `minutes`.
// With no fixed time, they all are.
pub spec fn is_shift(before: Procession, after: Procession, minutes: Int, through: Int) -> Bool {
  movable = movable_stops(before)
  after.stops.size == before.stops.size and every i in 0..before.stops.size {
    if i >= movable {
      after.stops[i].head == before.stops[i].head
    } else if i <= through or movable == before.stops.size {
      after.stops[i].head == before.stops[i].head + minutes
    }
  }
}

// Leaves `minutes` later, or earlier if that's negative, and stays that far off the old times up to
// the stop `through`. From there it eases back, to reach its first fixed time as before. With no
// fixed time, the whole route moves. Returns none if that can't be done at the stated pace.
pub fn shifted(procession: Procession, minutes: Shift, through: Size) -> Procession? {
  require through < movable_stops(procession)
  claim never panics
  claim terminates
  claim if result is some(after) { is_safe_change(procession, after) }
  claim if result is some(after) { after.stops[0].head == procession.stops[0].head + minutes }
  claim if result is some(after) { is_shift(procession, after, minutes, through) }

  // It gives up only if there's no way at all to do that.
  claim every after: Procession {
    if is_safe_change(procession, after) and is_shift(procession, after, minutes, through) {
      result is not none
    }
  }

  prove every after: Procession {
    if is_safe_change(procession, after) and is_shift(procession, after, minutes, through) {
      can_ease(procession, minutes, through)
    }
  } by {
    easing_is_enough(procession, after, minutes, through)
  }

  movable = movable_stops(procession)
  var stops = procession.stops
  for i in 0..movable {
    shift = if i <= through or movable == stops.size {
      minutes
    } else {
      try eased(procession, minutes, through, i)
    }

    stops[i].head = try Time.of(stops[i].head + shift)
  }

  prove every k in 0..stops.size { stops[k].head == eased_head(procession, minutes, through, k) }

  // The only problem that's possible here is a street that would have to be walked too fast.
  Procession.new(procession.brotherhood, stops) catch _ { none }
}

// What's left of a shift at the stop `at`. Lost time is made up in proportion to the minutes that
// each street has to spare, and gained time is spent in proportion to the minutes that each takes.
fn eased(procession: Procession, minutes: Shift, through: Size, at: Size) -> Int? {
  proved require through < at < movable_stops(procession) < procession.stops.size
  claim if result is some(shift) { shift.abs() <= minutes.abs() }
  claim (result is none) == (shares_after(procession, minutes, through) == 0)
  claim if result is some(shift) {
    procession.stops[at].head + shift == eased_head(procession, minutes, through, at)
  }

  var whole = 0, ahead = 0
  for i in through + 1..movable_stops(procession) + 1 {
    invariant 0 <= ahead <= whole <= procession.stops[i - 1].head
    invariant whole
      == shares_up_to(procession, minutes, i - 1) - shares_up_to(procession, minutes, through)
    invariant ahead
      == shares_up_to(procession, minutes, max(i - 1, at)) - shares_up_to(procession, minutes, at)

    street = procession.stops[i]
    var share = street.head - procession.stops[i - 1].head
    if minutes > 0 {
      share -= walking_time(street.metres, procession.brotherhood.pace)
    }

    whole += share
    if i > at { ahead += share }
  }

  if whole == 0 { none } else { minutes * ahead / whole }
}
