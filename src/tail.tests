import ./builders { Sketch, stop, walking }
import ./clock
import ./procession { Brotherhood }

fn tails(participants: procession.Participants, stops: List<Stop>) -> Text {
  clearing_times(walking("La Paz", participants, stops)).map(time => clock.label(time)).join(" ")
}

test "2,400 in pairs at 20 m a minute take an hour to pass, even across midnight" {
  route = [stop("A", "22:30"), stop("B", "23:20", 1000), stop("C", "00:10+1", 1000)]
  expect tails(2400, route) == "23:30 00:20+1 01:10+1"
}

test "a narrow street ahead holds the tail at the corner before it" {
  for (abreast, expected) in [(4, "20:05"), (2, "20:10"), (1, "20:20")] {
    route = [stop("A", "20:00", abreast: 4), stop("B", "20:50", 1000, abreast)]
    expect tails(400, route).starts_with(expected)
  }
}

test "a narrow street behind delays the tail in the avenue after it" {
  // In single file at 50 m a minute, 1,000 take 20 minutes, although the avenue could take them
  // in 4.
  route = [
    stop("A", "20:00"),
    stop("B", "20:02", 100, abreast: 1),
    stop("C", "20:22", 1000, abreast: 5),
    stop("D", "20:42", 1000, abreast: 5),
  ]
  expect tails(1000, route) == "20:20 20:22 20:42 21:02"
}

test "the queue for a narrow street backs up over an earlier corner" {
  // 200 fit before the alley, and the other 800 wait for it to take 50 a minute from 20:01.
  route = [
    stop("A", "20:00", abreast: 4),
    stop("B", "20:01", 50, abreast: 4),
    stop("C", "20:02", 50, abreast: 1),
    stop("D", "20:22", 1000, abreast: 8),
  ]
  expect tails(1000, route).starts_with("20:17")
}

test "when the cross slows down, the tail stays on the corner" {
  route = [stop("A", "20:00"), stop("B", "20:05", 200), stop("C", "21:05", 200)]
  expect tails(600, route).starts_with("20:35")
}

test "a route that has only just been begun" {
  expect tails(1000, []) == ""
  expect tails(1000, [stop("A", "20:00")]) == "20:10"
  expect tails(1, [stop("A", "20:00")]) == "20:01"
}

test "the largest numbers don't overflow" {
  who = Brotherhood { name: "Vast", participants: 1_000_000, spacing: 10_000, pace: 1 }
  route = [stop("A", "00:00", abreast: 1), stop("B", "23:59+1", 1, abreast: 1)]
  expect clearing_times(Procession.new(who, route))[1] == 2879 + 100_000_000 * 2879
}

// Walks each participant a metre at a time, and returns when the last one passes each stop. It
// expects rows a metre apart, so that each metre of a street holds `abreast` people.
fn simulated_tails(procession: Procession) -> List<F64> {
  stops = procession.stops
  people = procession.brotherhood.participants
  step = 1.0 / F64(procession.brotherhood.pace)

  // For each metre: when the cross passes its start, and its width. The last street is repeated, to
  // stand for the inside of the church.
  var cross: List<F64> = [F64(stops[0].head)], widths = List<Int>(), marks: List<Int> = [0]
  for i in 1..=stops.size {
    last = min(i, stops.size - 1)
    minutes_a_metre = if last == 0 {
      step
    } else {
      F64(stops[last].head - stops[last - 1].head) / F64(stops[last].metres)
    }

    for _ in 0..(if i < stops.size { stops[i].metres } else { people + 1 }) {
      cross.push(cross[cross.size - 1] + minutes_a_metre)
      widths.push(stops[last].abreast)
    }

    if i < stops.size { marks.push(widths.size) }
  }

  // Each participant waits for the one who is a row ahead to leave the next metre.
  var passed: List<List<F64>> = [cross]
  for person in 1..=people {
    var times = List<F64>()
    for metre in 0..cross.size - person {
      arrived = if metre == 0 {
        passed[max(person - stops[0].abreast, 0)][0]
      } else {
        times[metre - 1]
      }

      times.push(max(arrived + step, passed[max(person - widths[metre], 0)][metre + 1]))
    }

    passed.push(times)
  }

  marks.map(metre => passed[people][metre])
}

test "the times agree with walking every participant through the streets" (sketch: Sketch) {
  procession = sketch.build("La Paz")
  derived = clearing_times(procession)

  // The simulation moves whole rows by whole metres, and the slowest metre takes under a minute.
  for i, simulated in simulated_tails(procession) {
    expect F64(derived[i]) > simulated - 1.0

    // A tail that's hurrying is given whole minutes for each street.
    is_hurrying =
      i > 0 and derived[i] == derived[i - 1] + procession.stops[i].metres.ceil_div(sketch.pace)
    expect is_hurrying or F64(derived[i]) < simulated + 1.001
  }
}

test "one more participant never clears a corner sooner" (sketch: Sketch) {
  smaller = sketch.build("La Paz")
  larger = walking("La Paz", sketch.participants + 1, smaller.stops, sketch.pace)
  for i, tail in clearing_times(smaller) { expect clearing_times(larger)[i] >= tail }
}
