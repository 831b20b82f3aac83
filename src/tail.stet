// Works out when the last participant leaves each landmark.
//
// The cross keeps to its times, and everyone else follows as closely as two things allow: nobody
// walks faster than the stated pace, and no street holds more rows than fit in it. So a narrow
// street delays the tail both behind it, where people queue, and ahead of it.
//
// A crowd is measured by how long it would be in single file, in centimetres. A street takes in its
// own length of that for each person who can walk abreast.
//
// A moment is counted in ticks, and a tick is the time that a metre takes at the stated pace. So a
// walk of any length is a whole number of them, and no rounding builds up along a route.
import ./procession { Abreast, Brotherhood, Procession, Stop }

part proofs/tail

// No passage takes this many ticks, which shows that the arithmetic can't overflow.
const longest_passage = 1 << 50

// Returns a time for each stop, rounded up to the minute.
pub fn clearing_times(procession: Procession) -> List<Int> {
  spec stops = procession.stops
  claim never panics
  claim terminates
  claim result.size == stops.size
  claim every i in 0..stops.size { result[i] > stops[i].head }
  claim every i in 0..stops.size { has_had_time_to_pass(procession, i, result[i]) }
  claim every i in 0..stops.size { has_room_ahead(procession, i, result[i]) }

  // The last participant has left by the minute that's shown, and hadn't a minute sooner.
  claim every i in 0..stops.size { has_left(procession, i, moment_of(procession, result[i])) }
  claim every i in 0..stops.size {
    not has_left(procession, i, moment_of(procession, result[i] - 1))
  }

  // Two tails look closer together than the pace allows by less than a minute, if at all.
  claim every i in 1..stops.size {
    stops[i].metres < procession.brotherhood.pace * (result[i] - result[i - 1] + 1)
  }

  pace = procession.brotherhood.pace
  var tails = List<Int>(), left = 0
  for index, stop in procession.stops {
    invariant if index > 0 {
      0 < left <= stops[index - 1].head * pace + longest_passage
        and left <= tails[index - 1] * pace < left + pace
        and every moment: Int { has_left(procession, index - 1, moment) == (moment >= left) }
    }

    clear = when_way_is_clear(procession, index)
    left = if index == 0 { clear } else { max(clear, left + stop.metres) }
    tails.push(left.ceil_div(pace))
    proof clear_way_is_enough(procession, index, tails[index])
  }

  tails
}

// The minutes that everyone takes to pass a landmark at full pace, with nothing in their way.
pub fn least_time_to_pass(who: Brotherhood, abreast: Abreast) -> Int {
  (who.participants * who.spacing).ceil_div(who.pace * 100 * abreast)
}

spec fn moment_of(procession: Procession, time: Int) -> Int { time * procession.brotherhood.pace }

// By this moment the way is clear, and the last participant has had time to walk here at full pace
// since leaving the stop before.
spec fn has_left(procession: Procession, index: Int, moment: Int) -> Bool {
  if not (0 <= index < procession.stops.size) { return false }
  is_way_clear(procession, index, moment)
    and (index == 0 or has_left(procession, index - 1, moment - procession.stops[index].metres))
}

// By this time, everyone could have walked up to the stop, as many abreast as its street allows.
spec fn has_had_time_to_pass(procession: Procession, index: Int, time: Int) -> Bool {
  stop = procession.stops.get(index) else return false
  who = procession.brotherhood
  who.participants * who.spacing <= (time - stop.head) * (who.pace * 100 * stop.abreast)
}

// If the streets from this stop to a later one can't hold everyone, the cross is past that one.
spec fn has_room_ahead(procession: Procession, index: Int, time: Int) -> Bool {
  who = procession.brotherhood
  every later in 0..procession.stops.size {
    if index < later
        and room_between(procession.stops, index, later) < who.participants * who.spacing {
      procession.stops[later].head < time
    }
  }
}

// By this moment, neither a narrow street nor the cross can still be holding anyone at the stop.
spec fn is_way_clear(procession: Procession, index: Int, moment: Int) -> Bool {
  every reached in 0..procession.stops.size {
    if index <= reached and left_behind(procession, index, reached) > 0 {
      has_caught_up(procession, index, reached, moment)
    }
  }
}

// The crowd that was left behind when the cross reached a later stop has had time to follow it.
spec fn has_caught_up(procession: Procession, index: Int, reached: Int, moment: Int) -> Bool {
  has_filed_through(procession, index, reached, moment)
    and has_cross_made_room(procession, index, reached, moment)
}

// The crowd that can't have passed a stop yet, at the moment when the cross reaches a later one.
spec fn left_behind(procession: Procession, index: Int, reached: Int) -> Int {
  who = procession.brotherhood
  who.participants * who.spacing - room_between(procession.stops, index, reached)
}

// Each street, from the stop's own to the one that the cross went into next, has had time to let
// that crowd through at full pace.
spec fn has_filed_through(procession: Procession, index: Int, reached: Int, moment: Int) -> Bool {
  stops = procession.stops
  since = stops.get(reached) else return false
  every gap in 0..stops.size {
    if index <= gap <= reached + 1 {
      left_behind(procession, index, reached)
        <= (moment - moment_of(procession, since.head)) * (100 * stops[gap].abreast)
    }
  }
}

// If that crowd ends in the next street, the cross has gone far enough along it for all to fit. The
// church takes any number, at the speed and width of the last street.
spec fn has_cross_made_room(procession: Procession, index: Int, reached: Int, moment: Int) -> Bool {
  stops = procession.stops
  if not (0 <= reached < stops.size) or stops.size == 1 { return true }

  crowd = left_behind(procession, index, reached)
  street = min(reached + 1, stops.size - 1)
  room = stops[street].metres * 100 * stops[street].abreast
  walk = moment_of(procession, stops[street].head) - moment_of(procession, stops[street - 1].head)
  (crowd > room and reached < street)
    or crowd * walk <= (moment - moment_of(procession, stops[reached].head)) * room
}

spec fn room_between(stops: [Stop], from: Int, to: Int) -> Int {
  if not (0 <= from < to < stops.size) { return 0 }
  room_between(stops, from, to - 1) + stops[to].metres * 100 * stops[to].abreast
}

// Returns the first tick at which the streets from this stop on let the last participant past it.
fn when_way_is_clear(procession: Procession, index: Size) -> Int {
  require index < procession.stops.size
  claim 0 < result <= longest_passage
  claim every moment: Int {
    is_way_clear(procession, index, moment) == (moment >= result)
  }

  stops = procession.stops
  pace = procession.brotherhood.pace
  var yet_to_pass = procession.brotherhood.participants * procession.brotherhood.spacing
  var narrowest = stops[index].abreast
  var clear = stops[index].head * pace + filing_time(yet_to_pass, narrowest)

  // Follow the cross until the streets behind it hold everyone.
  spec everyone = yet_to_pass
  for next in index + 1..stops.size {
    invariant 0 < yet_to_pass == everyone - room_between(stops, index, next - 1)

    // `narrowest` is the least width so far, and `clear` the first tick that's late enough.
    invariant every gap in index..next { narrowest <= stops[gap].abreast }
    invariant any gap in index..next { narrowest == stops[gap].abreast }
    invariant every moment: Int {
      if moment >= clear {
        every reached in index..next - 1 { has_caught_up(procession, index, reached, moment) }
      }
    }

    invariant every moment: Int {
      if moment < clear { not is_way_clear(procession, index, moment) }
    }

    street = stops[next]
    entered = stops[next - 1].head * pace
    walk = street.head * pace - entered
    narrowest = min(narrowest, street.abreast)
    proof narrowest_decides(procession, index, next - 1, yet_to_pass, narrowest)
    proof cross_decides(procession, index, next - 1, yet_to_pass, street, walk)
    clear = max(clear, entered + filing_time(yet_to_pass, narrowest))
    if yet_to_pass <= room_in(street) {
      prove every later in next..stops.size { room_between(stops, index, later) >= everyone }

      return max(clear, entered + filling_time(yet_to_pass, street, walk))
    }

    yet_to_pass -= room_in(street)
  }

  // Once the cross is home, the rest go in at the speed that it kept in the last street.
  proof narrowest_decides(procession, index, stops.size - 1, yet_to_pass, narrowest)
  [.., before, home] = stops else return clear
  arrived = home.head * pace
  last_walk = arrived - before.head * pace
  proof cross_decides(procession, index, stops.size - 1, yet_to_pass, home, last_walk)
  max(
    clear,
    arrived + max(filing_time(yet_to_pass, narrowest), filling_time(yet_to_pass, home, last_walk)),
  )
}

fn room_in(street: Stop) -> Int { street.metres * 100 * street.abreast }

// The ticks that a crowd takes to get through a gap at full pace.
fn filing_time(crowd: Int, abreast: Abreast) -> Int { crowd.ceil_div(100 * abreast) }

// The ticks that a crowd takes to enter a street behind the cross, which needs `walk` to cover it.
fn filling_time(crowd: Int, street: Stop, walk: Int) -> Int {
  (crowd * walk).ceil_div(room_in(street))
}
