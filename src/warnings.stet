// Points out entries that are allowed, but are likely to be mistakes. Nothing that's worked out
// depends on these.
import ./clock { Time }
import ./procession { Procession }
import ./timetable { Timetable }

// A route that's on the wrong day meets nobody, so nothing else would show it.
pub fn about_days(timetable: Timetable) -> Text? {
  (first, last) = try far_apart(timetable.processions.filter_map(route => departure_of(route)))
  "Check the days: {first.name} leaves at {clock.label(first.time)}, "
    + "{last.name} at {clock.label(last.time)}."
}

data Departure { name: Text, time: Time }

fn departure_of(procession: Procession) -> Departure? {
  Departure { name: procession.brotherhood.name, time: (try procession.stops.first()).head }
}

// The departures of one day are closer together than this.
const too_far_apart = 18 * 60

// Returns the earliest and the latest. In a tie, each is the one that's listed first.
fn far_apart(departures: [Departure]) -> (Departure, Departure)? {
  claim (result is none) == every a in departures {
    every b in departures { b.time - a.time < 18 * 60 }
  }

  claim if result is some((earliest, latest)) {
    departures.has(earliest)
      and departures.has(latest)
      and every other in departures { earliest.time <= other.time <= latest.time }
  }

  first = try departures.min_by(departure => departure.time)
  last = try departures.min_by(departure => -departure.time)
  if last.time - first.time < too_far_apart { none } else { (first, last) }
}

// Everyone goes in at the speed of the last street, so a slow one can make the tails hours later.
pub fn about_last_street(procession: Procession) -> Text? {
  stops = procession.stops
  if stops.size < 3 { return none }

  (corner, home) = (stops[stops.size - 2], stops[stops.size - 1])
  other_metres = stops[1..stops.size - 1].sum(stop => stop.metres)
  other_minutes = corner.head - stops[0].head

  // It's slow at half the other streets' speed, or less. Multiplying out leaves nothing to round.
  if 2 * home.metres * other_minutes > other_metres * (home.head - corner.head) { return none }
  "{procession.brotherhood.name}'s last street is slow, and everyone goes in at that speed."
}
