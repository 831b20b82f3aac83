// Works out when the last participant leaves each landmark.
//
// The cross keeps to its times, and everyone else follows as closely as two things allow: nobody
// walks faster than the stated pace, and no street holds more rows than fit in it. So a narrow
// street delays the tail both behind it, where people queue, and ahead of it.
//
// A crowd is measured by how long it would be in single file, in centimetres. A street takes in its
// own length of that for each person who can walk abreast.
import ./procession { Abreast, Pace, Procession, Stop, walking_time }

part proofs/tail

// No passage takes this many minutes, which shows that the arithmetic can't overflow.
const longest_passage = 1 << 50

// Returns a time for each stop, rounded up to the minute.
pub fn clearing_times(procession: Procession) -> List<Int> {
  spec stops = procession.stops
  claim never panics
  claim terminates
  claim result.size == stops.size
  claim every i in 0..stops.size { result[i] > stops[i].head }
  claim every i in 0..stops.size { has_had_time_to_pass(procession, i, result[i]) }
  claim every i in 0..stops.size { has_room_ahead(procession, i, result[i]) }
  claim every i in 0..stops.size { is_way_clear(procession, i, result[i]) }

  // The tail doesn't have to run to keep up.
  claim every i in 1..stops.size {
    stops[i].metres <= procession.brotherhood.pace * (result[i] - result[i - 1])
  }

  // It's no later than it has to be. A minute sooner, it would be held up, or would have to run.
  claim every i in 0..stops.size {
    not is_way_clear(procession, i, result[i] - 1)
      or (i > 0 and stops[i].metres > procession.brotherhood.pace * (result[i] - 1 - result[i - 1]))
  }

  var tails = List<Int>()
  for index, stop in procession.stops {
    invariant every i in 0..index { tails[i] <= stops[i].head + longest_passage }

    var tail = when_way_is_clear(procession, index)
    if tails.last() is some(previous) {
      tail = max(tail, previous + walking_time(stop.metres, procession.brotherhood.pace))
    }

    tails.push(tail)
  }

  tails
}

// By this time, everyone could have walked up to the stop, as many abreast as its street allows.
spec fn has_had_time_to_pass(procession: Procession, index: Int, time: Int) -> Bool {
  stop = procession.stops.get(index) else return false
  who = procession.brotherhood
  who.participants * who.spacing <= (time - stop.head) * (who.pace * 100 * stop.abreast)
}

// If the streets from this stop to a later one can't hold everyone, the cross is past that one.
spec fn has_room_ahead(procession: Procession, index: Int, time: Int) -> Bool {
  who = procession.brotherhood
  every later in 0..procession.stops.size {
    if index < later
        and room_between(procession.stops, index, later) < who.participants * who.spacing {
      procession.stops[later].head < time
    }
  }
}

// By this time, neither a narrow street nor the cross can still be holding anyone at the stop.
spec fn is_way_clear(procession: Procession, index: Int, time: Int) -> Bool {
  every reached in 0..procession.stops.size {
    if index <= reached and left_behind(procession, index, reached) > 0 {
      has_caught_up(procession, index, reached, time)
    }
  }
}

// The crowd that was left behind when the cross reached a later stop has had time to follow it.
spec fn has_caught_up(procession: Procession, index: Int, reached: Int, time: Int) -> Bool {
  has_filed_through(procession, index, reached, time)
    and has_cross_made_room(procession, index, reached, time)
}

// The crowd that can't have passed a stop yet, at the moment when the cross reaches a later one.
spec fn left_behind(procession: Procession, index: Int, reached: Int) -> Int {
  who = procession.brotherhood
  who.participants * who.spacing - room_between(procession.stops, index, reached)
}

// Each street, from the stop's own to the one that the cross went into next, has had time to let
// that crowd through at full pace.
spec fn has_filed_through(procession: Procession, index: Int, reached: Int, time: Int) -> Bool {
  stops = procession.stops
  since = stops.get(reached) else return false
  every gap in 0..stops.size {
    if index <= gap <= reached + 1 {
      left_behind(procession, index, reached)
        <= (time - since.head) * (procession.brotherhood.pace * 100 * stops[gap].abreast)
    }
  }
}

// If that crowd ends in the next street, the cross has gone far enough along it for all to fit. The
// church takes any number, at the speed and width of the last street.
spec fn has_cross_made_room(procession: Procession, index: Int, reached: Int, time: Int) -> Bool {
  stops = procession.stops
  if not (0 <= reached < stops.size) or stops.size == 1 { return true }

  crowd = left_behind(procession, index, reached)
  street = min(reached + 1, stops.size - 1)
  room = stops[street].metres * 100 * stops[street].abreast
  (crowd > room and reached < street)
    or crowd * (stops[street].head - stops[street - 1].head) <= (time - stops[reached].head) * room
}

spec fn room_between(stops: [Stop], from: Int, to: Int) -> Int {
  if not (0 <= from < to < stops.size) { return 0 }
  room_between(stops, from, to - 1) + stops[to].metres * 100 * stops[to].abreast
}

// Returns when the streets from this stop onward let the last participant past it.
fn when_way_is_clear(procession: Procession, index: Size) -> Int {
  require index < procession.stops.size
  claim procession.stops[index].head < result <= longest_passage
  claim has_had_time_to_pass(procession, index, result)
  claim has_room_ahead(procession, index, result)
  claim every time: Int { is_way_clear(procession, index, time) == (time >= result) }

  stops = procession.stops
  pace = procession.brotherhood.pace
  var yet_to_pass = procession.brotherhood.participants * procession.brotherhood.spacing
  var narrowest = stops[index].abreast
  var clear = stops[index].head + filing_time(yet_to_pass, narrowest, pace)

  // Follow the cross until the streets behind it hold everyone.
  spec everyone = yet_to_pass
  for next in index + 1..stops.size {
    invariant 0 < yet_to_pass == everyone - room_between(stops, index, next - 1)
    invariant every passed in 0..next { stops[passed].head <= stops[next - 1].head }

    // `narrowest` is the least width so far, and `clear` the first minute that's late enough.
    invariant every gap in index..next { narrowest <= stops[gap].abreast }
    invariant any gap in index..next { narrowest == stops[gap].abreast }
    invariant every time: Int {
      if time >= clear {
        every reached in index..next - 1 { has_caught_up(procession, index, reached, time) }
      }
    }

    invariant every time: Int {
      if time < clear { not is_way_clear(procession, index, time) }
    }

    street = stops[next]
    entered = stops[next - 1].head
    narrowest = min(narrowest, street.abreast)
    proof narrowest_decides(procession, index, next - 1, yet_to_pass, narrowest)
    proof cross_decides(procession, index, next - 1, yet_to_pass, street, entered)
    clear = max(clear, entered + filing_time(yet_to_pass, narrowest, pace))
    if yet_to_pass <= room_in(street) {
      prove every later in next..stops.size { room_between(stops, index, later) >= everyone }

      return max(clear, entered + filling_time(yet_to_pass, street, entered))
    }

    yet_to_pass -= room_in(street)
  }

  // Once the cross is home, the rest go in at the speed that it kept in the last street.
  proof narrowest_decides(procession, index, stops.size - 1, yet_to_pass, narrowest)
  [.., before, home] = stops else return clear
  proof cross_decides(procession, index, stops.size - 1, yet_to_pass, home, before.head)
  max(
    clear,
    home.head + max(
      filing_time(yet_to_pass, narrowest, pace),
      filling_time(yet_to_pass, home, before.head),
    ),
  )
}

fn room_in(street: Stop) -> Int { street.metres * 100 * street.abreast }

// The minutes that a crowd takes to get through a gap at full pace.
fn filing_time(crowd: Int, abreast: Abreast, pace: Pace) -> Int {
  crowd.ceil_div(pace * 100 * abreast)
}

// The minutes that a crowd takes to enter a street behind the cross, which set off at `entered`.
fn filling_time(crowd: Int, street: Stop, entered: Int) -> Int {
  (crowd * (street.head - entered)).ceil_div(room_in(street))
}
