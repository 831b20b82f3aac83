// Moves a stretch of a route: one or more landmarks in a row, all by the same minutes.
import ./clock { Time }
import ./procession { Procession, Stop, is_safe_change, walking_time }
import ./shift { Shift }

// How much later a stop's time has become, which is negative if it's earlier.
spec fn shift_at(before: Procession, after: Procession, at: Int) -> Int {
  was = before.stops.get(at) else return 0
  now = after.stops.get(at) else return 0
  now.head - was.head
}

// The stretch has moved by `minutes`, and no other time has moved further, or the other way.
pub spec fn is_move(
  before: Procession,
  after: Procession,
  minutes: Int,
  first: Int,
  last: Int,
) -> Bool {
  after.stops.size == before.stops.size and every i in 0..before.stops.size {
    if first <= i <= last {
      shift_at(before, after, i) == minutes
    } else {
      min(minutes, 0) <= shift_at(before, after, i) <= max(minutes, 0)
    }
  }
}

// Moves the stops from `first` to `last` by `minutes`, and the others by as little as the pace
// needs. Returns none if that would move a fixed time, or go outside the two days.
pub fn moved(procession: Procession, minutes: Shift, first: Size, last: Size) -> Procession? {
  require first <= last < procession.stops.size
  claim never panics
  claim terminates
  claim if result is some(after) {
    is_safe_change(procession, after) and is_move(procession, after, minutes, first, last)
  }

  // If there's any safe way to move the stretch, it finds one that moves no time further.
  claim every other: Procession {
    if is_safe_change(procession, other) and is_move(procession, other, minutes, first, last) {
      result is some(after) and every i in 0..procession.stops.size {
        shift_at(procession, after, i).abs() <= shift_at(procession, other, i).abs()
      }
    }
  }

  pace = procession.brotherhood.pace
  var stops = procession.stops
  for i in first..last + 1 {
    stops[i].head = try new_time(stops[i], stops[i].head + minutes)
  }

  for i in last + 1..stops.size {
    invariant every k in 1..stops.size { k == first or k == i or has_time(stops, k, pace) }

    earliest = stops[i - 1].head + walking_time(stops[i].metres, pace)
    if earliest <= stops[i].head { break }
    stops[i].head = try new_time(stops[i], earliest)
  }

  for i in reverse 0..first {
    invariant every k in 1..stops.size { k == i or has_time(stops, k, pace) }

    latest = stops[i + 1].head - walking_time(stops[i + 1].metres, pace)
    if stops[i].head <= latest { break }
    stops[i].head = try new_time(stops[i], latest)
  }

  Procession.new(procession.brotherhood, stops) catch _ { panic("every street was given its time") }
}

// The street to this stop can be walked at this pace.
spec fn has_time(stops: [Stop], at: Int, pace: Int) -> Bool {
  0 < at < stops.size
    and stops[at - 1].head < stops[at].head
    and 0 < stops[at].metres <= pace * (stops[at].head - stops[at - 1].head)
}

fn new_time(stop: Stop, head: Int) -> Time? {
  if stop.is_fixed and head != stop.head { none } else { Time.of(head) }
}
