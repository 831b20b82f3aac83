// One brotherhood's procession: who walks, along which route, and when its cross is due.
import unicode
import ./clock { Time }

pub type Name = Text where is_name(it), "can't be blank, or have control characters"

fn is_name(text: Str) -> Bool {
  not unicode.trim(text).is_empty() and not text.chars.any(char => char.is_unsafe_to_print())
}

// These ranges are far beyond any real procession, and keep the arithmetic from overflowing.
pub type Participants = Int where 1 <= it <= 1_000_000
pub type Spacing = Int where 1 <= it <= 10_000
pub type Pace = Int where 1 <= it <= 1000
pub type Metres = Int where 0 <= it <= 1_000_000
pub type Abreast = Int where 1 <= it <= 100

pub data Brotherhood {
  name: Name,
  participants: Participants,
  spacing: Spacing,  // centimetres from one row to the next
  pace: Pace,        // the fastest that it walks, in metres a minute
}

// A landmark on a route, with the street that leads to it. The first stop is the church, so it has
// no street, and its `abreast` is the door's.
pub data Stop {
  landmark: Name,
  head: Time,  // when the leading cross arrives
  metres: Metres,
  abreast: Abreast,
  is_fixed: Bool = false,
}

pub type Procession { pub readonly brotherhood: Brotherhood, pub readonly stops: List<Stop> }
  claim is_walkable(@stops, @brotherhood.pace)

// Each stop comes later than the one before, and leaves time to get there at this pace.
pub spec fn is_walkable(stops: [Stop], pace: Int) -> Bool {
  every i in 1..stops.size {
    stops[i - 1].head < stops[i].head
      and 0 < stops[i].metres <= pace * (stops[i].head - stops[i - 1].head)
  }
}

// `after` is the same procession on the same route, with its fixed times and its pace respected.
pub spec fn is_safe_change(before: Procession, after: Procession) -> Bool {
  after.brotherhood == before.brotherhood
    and after.stops.size == before.stops.size
    and is_walkable(after.stops, before.brotherhood.pace)
    and every i in 0..before.stops.size {
      Stop { ..after.stops[i], head: before.stops[i].head } == before.stops[i]
        and if before.stops[i].is_fixed { after.stops[i].head == before.stops[i].head }
    }
}

pub type Problem =
  | no_distance(landmark: Text)
  | out_of_order(landmark: Text, previous: Text, previous_head: Time)
  | too_fast(landmark: Text, pace: Pace, earliest: Int)
  | beyond_next(next: Text, metres: Metres)
  | too_far
  | off_the_clock

pub fn Problem.message(self) -> Text {
  match self {
    :no_distance(landmark) => "{landmark} has to be at least a metre from the landmark before it."
    :out_of_order(landmark, previous, head) =>
      "{landmark} has to come later than {previous}, which is at {clock.label(head)}."
    :too_fast(landmark, pace, earliest) =>
      "At {pace} m/min, the cross can't reach {landmark} before {clock.label(earliest)}."
    :beyond_next(next, metres) =>
      "{next} is only {metres} m on. For a detour, lengthen the street to it first."
    :too_far => "That would leave a street of more than 1,000 km."
    :off_the_clock => "Times have to be on this day or the next."
  }
}

// The whole minutes that it takes to walk this far.
pub fn walking_time(metres: Metres, pace: Pace) -> Int { metres.ceil_div(pace) }

pub fn Procession.new(take brotherhood: Brotherhood, take stops: List<Stop>) -> Procession {
  claim succeeds == is_walkable(old stops, (old brotherhood).pace)
  claim if succeeds {
    result.brotherhood == old brotherhood and result.stops == old stops
  }

  for i in 1..stops.size {
    previous = stops[i - 1]
    stop = stops[i]
    if stop.metres == 0 { fail Problem.no_distance(stop.landmark) }
    if stop.head <= previous.head {
      fail Problem.out_of_order(stop.landmark, previous.landmark, previous.head)
    }

    earliest = previous.head + walking_time(stop.metres, brotherhood.pace)
    if stop.head < earliest {
      fail Problem.too_fast(stop.landmark, brotherhood.pace, earliest)
    }
  }

  Procession { brotherhood, stops }
}

pub fn Procession.with_stop_replaced(self, index: Size, take stop: Stop) -> Procession {
  require index < @stops.size

  var stops = @stops
  stops[index] = stop
  Procession.new(@brotherhood, stops)
}

// A landmark that goes between two others divides the street that joined them.
pub fn Procession.with_stop_inserted(self, index: Size, take stop: Stop) -> Procession {
  require index == @stops.size or 0 < index < @stops.size

  var stops = @stops
  if edit stops.get(index) is some(next) {
    if stop.metres >= next.metres { fail Problem.beyond_next(next.landmark, next.metres) }
    next.metres -= stop.metres
  }

  stops.insert(index, stop)
  Procession.new(@brotherhood, stops)
}

// The streets on either side become one, which is as narrow as the narrower of them.
pub fn Procession.with_stop_removed(self, index: Size) -> Procession {
  require index < @stops.size

  removed = @stops[index]
  var stops = @stops
  stops.remove(index)
  if edit stops.get(index) is some(next) {
    if index == 0 {
      next.metres = 0
    } else {
      next.metres = Metres.of(next.metres + removed.metres) else fail Problem.too_far
      next.abreast = min(next.abreast, removed.abreast)
    }
  }

  Procession.new(@brotherhood, stops)
}

// The times from `index` up to the next fixed one differ by these minutes, and the rest don't
// differ.
spec fn has_moved(before: Procession, after: Procession, index: Int, minutes: Int) -> Bool {
  after.stops.size == before.stops.size and every i in 0..before.stops.size {
    if index <= i and every k in 0..=i { k < index or not before.stops[k].is_fixed } {
      after.stops[i].head == before.stops[i].head + minutes
    } else {
      after.stops[i].head == before.stops[i].head
    }
  }
}

// Moves a stop's time along with those after it, up to the next fixed one.
pub fn Procession.with_times_moved(self, index: Size, minutes: i32) -> Procession {
  claim if succeeds {
    is_safe_change(self, result) and has_moved(self, result, index, minutes)
  }

  // It's refused only if no procession could have those times.
  claim every after: Procession {
    if is_safe_change(self, after) and has_moved(self, after, index, minutes) { succeeds }
  }

  var stops = @stops
  for i in index..stops.size {
    if stops[i].is_fixed { break }
    stops[i].head = Time.of(stops[i].head + minutes) else fail Problem.off_the_clock
  }

  Procession.new(@brotherhood, stops)
}
