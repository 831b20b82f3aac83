// Changes when a procession leaves its church, without moving a fixed time.
import ./clock { Time }
import ./procession { Procession, is_safe_change, walking_time }

// A change counts as small up to this many minutes, either way.
pub const max_minutes = 20

pub type Shift = Int where -max_minutes <= it <= max_minutes

// The number of stops before the first fixed one. Only these follow the departure.
pub fn movable_stops(procession: Procession) -> Size {
  procession.stops.find_where(stop => stop.is_fixed) else procession.stops.size
}

// Leaves `minutes` later, or earlier if that's negative, and stays that far off the old times up to
// the stop `through`. From there it eases back, to reach its first fixed time as before. With no
// fixed time, the whole route moves. Returns none if that can't be done at the stated pace.
pub fn shifted(procession: Procession, minutes: Shift, through: Size) -> Procession? {
  require through < movable_stops(procession)
  claim if result is some(after) { is_safe_change(procession, after) }
  claim if result is some(after) { after.stops[0].head == procession.stops[0].head + minutes }

  movable = movable_stops(procession)
  var stops = procession.stops
  for i in 0..movable {
    shift = if i <= through or movable == stops.size {
      minutes
    } else {
      try eased(procession, minutes, through, i)
    }

    stops[i].head = try Time.of(stops[i].head + shift)
  }

  // The only problem that's possible here is a street that would have to be walked too fast.
  Procession.new(procession.brotherhood, stops) catch _ { none }
}

// What's left of a shift at the stop `at`. Lost time is made up in proportion to the minutes that
// each street has to spare, and gained time is spent in proportion to the minutes that each takes.
fn eased(procession: Procession, minutes: Shift, through: Size, at: Size) -> Int? {
  var whole = 0, ahead = 0
  for i in through + 1..=movable_stops(procession) {
    street = procession.stops[i]
    var share = street.head - procession.stops[i - 1].head
    if minutes > 0 {
      share -= walking_time(street.metres, procession.brotherhood.pace)
    }

    whole += share
    if i > at { ahead += share }
  }

  if whole == 0 { none } else { minutes * ahead / whole }
}
