import ./builders { Sketch, along_an_avenue, stop, walking }
import ./clock
import ./procession { Brotherhood }

fn tails(participants: procession.Participants, stops: List<Stop>) -> Text {
  clearing_times(walking("La Paz", participants, stops)).map(time => clock.label(time)).join(" ")
}

test "2,400 in pairs at 20 m a minute take an hour to pass, even across midnight" {
  route = [stop("A", "22:30"), stop("B", "23:20", 1000), stop("C", "00:10+1", 1000)]
  expect tails(2400, route) == "23:30 00:20+1 01:10+1"
}

test "a narrow street ahead holds the tail at the corner before it" {
  for (abreast, expected) in [(4, "20:05"), (2, "20:10"), (1, "20:20")] {
    route = [stop("A", "20:00", abreast: 4), stop("B", "20:50", 1000, abreast)]
    expect tails(400, route).starts_with(expected)
  }
}

test "a narrow street behind delays the tail in the avenue after it" {
  // In single file at 50 m a minute, 1,000 take 20 minutes, although the avenue could take them
  // in 4.
  route = [
    stop("A", "20:00"),
    stop("B", "20:02", 100, abreast: 1),
    stop("C", "20:22", 1000, abreast: 5),
    stop("D", "20:42", 1000, abreast: 5),
  ]
  expect tails(1000, route) == "20:20 20:22 20:42 21:02"
}

test "the queue for a narrow street backs up over an earlier corner" {
  // 200 fit before the alley, and the other 800 wait for it to take 50 a minute from 20:01.
  route = [
    stop("A", "20:00", abreast: 4),
    stop("B", "20:01", 50, abreast: 4),
    stop("C", "20:02", 50, abreast: 1),
    stop("D", "20:22", 1000, abreast: 8),
  ]
  expect tails(1000, route).starts_with("20:17")
}

test "when the cross slows down, the tail stays on the corner" {
  route = [stop("A", "20:00"), stop("B", "20:05", 200), stop("C", "21:05", 200)]
  expect tails(600, route).starts_with("20:35")
}

test "a tail that's catching up is rounded once, and not on every street" {
  times = clearing_times(along_an_avenue(streets: 20)).map(time => clock.label(time))
  expect times[..5].join(" ") == "19:00 19:03 19:05 19:07 19:09"
  expect times.last() == "19:45"
  expect clearing_times(along_an_avenue(streets: 1)) == [19 * 60, 19 * 60 + 45]
}

test "a route that has only just been begun" {
  expect tails(1000, []) == ""
  expect tails(1000, [stop("A", "20:00")]) == "20:10"
  expect tails(1, [stop("A", "20:00")]) == "20:01"
}

test "the largest numbers don't overflow" {
  who = Brotherhood { name: "Vast", participants: 1_000_000, spacing: 10_000, pace: 1 }
  route = [stop("A", "00:00", abreast: 1), stop("B", "23:59+1", 1, abreast: 1)]
  expect clearing_times(Procession.new(who, route))[1] == 2879 + 100_000_000 * 2879
}

test "rows that are further apart take longer to pass" {
  route = [stop("A", "20:00"), stop("B", "20:50", 1000)]
  for (spacing, minutes) in [(50, 5), (100, 10), (170, 17), (171, 18)] {
    expect clearing_times(walking("La Paz", 400, route, spacing: spacing))[0] == 20 * 60 + minutes
  }
}

// Walks each participant a step at a time, and returns when the last one passes each stop. A step
// is the distance between two rows, so each holds `abreast` people. Streets have to be whole steps.
fn simulated_tails(procession: Procession) -> List<F64> {
  stops = procession.stops
  people = procession.brotherhood.participants
  spacing = procession.brotherhood.spacing
  quickest_step = F64(spacing) / F64(procession.brotherhood.pace * 100)
  lengths = stops.map(stop => stop.metres * 100 / spacing)

  // For each step: when the cross passes its start, and its width. The last street is repeated, to
  // stand for the inside of the church.
  var cross: List<F64> = [F64(stops[0].head)], widths = List<Int>(), marks: List<Int> = [0]
  for i in 1..=stops.size {
    last = min(i, stops.size - 1)
    minutes_a_step = if last == 0 {
      quickest_step
    } else {
      F64(stops[last].head - stops[last - 1].head) / F64(lengths[last])
    }

    for _ in 0..(if i < stops.size { lengths[i] } else { people + 1 }) {
      cross.push(cross[cross.size - 1] + minutes_a_step)
      widths.push(stops[last].abreast)
    }

    if i < stops.size { marks.push(widths.size) }
  }

  // Each participant waits for the one who is a row ahead to leave the next step.
  var passed: List<List<F64>> = [cross]
  for person in 1..=people {
    var times = List<F64>()
    for step in 0..cross.size - person {
      arrived = if step == 0 {
        passed[max(person - stops[0].abreast, 0)][0]
      } else {
        times[step - 1]
      }

      times.push(max(arrived + quickest_step, passed[max(person - widths[step], 0)][step + 1]))
    }

    passed.push(times)
  }

  marks.map(step => passed[people][step])
}

fn expect_as_simulated(procession: Procession) {
  derived = clearing_times(procession)

  // The simulation moves whole rows by whole steps, and the slowest step takes under a minute.
  for i, simulated in simulated_tails(procession) {
    expect simulated - 1.0 < F64(derived[i]) < simulated + 1.001
  }
}

test "the times agree with walking every participant through the streets" (sketch: Sketch) {
  expect_as_simulated(sketch.build("La Paz"))
}

test "they agree for rows that are closer than a metre, or further apart" (sketch: Sketch) {
  spacing = each(40, 75, 150, 230)

  // Streets are made a multiple of 20 rows long, which is whole metres for these spacings.
  var stops = sketch.build("La Paz").stops
  pace = (sketch.pace * spacing).ceil_div(100)
  for i in 1..stops.size {
    stops[i].metres = stops[i].metres.round_up(20) * spacing / 100
    stops[i].head = stops[i - 1].head + stops[i].metres.ceil_div(pace) + sketch.streets[i - 1].spare
  }

  expect_as_simulated(walking("La Paz", sketch.participants, stops, pace, spacing))
}

test "one more participant never clears a corner sooner" (sketch: Sketch) {
  smaller = sketch.build("La Paz")
  larger = walking("La Paz", sketch.participants + 1, smaller.stops, sketch.pace)
  for i, tail in clearing_times(smaller) { expect clearing_times(larger)[i] >= tail }
}

test "landmarks that only divide a street change no tail" (sketch: Sketch) {
  parts = each(2, 3, 7)

  // Each of the sketch's streets is walked `parts` times over, with landmarks between or without.
  stops = sketch.build("La Paz").stops
  var whole: List<Stop> = [stops[0]], divided: List<Stop> = [stops[0]]
  for i in 1..stops.size {
    var head = whole[i - 1].head
    for _ in 0..parts {
      head += stops[i].head - stops[i - 1].head
      divided.push(Stop { ..stops[i], head })
    }

    whole.push(Stop { ..stops[i], head, metres: stops[i].metres * parts })
  }

  with_more = clearing_times(walking("La Paz", sketch.participants, divided, sketch.pace))
  for i, tail in clearing_times(walking("La Paz", sketch.participants, whole, sketch.pace)) {
    expect with_more[i * parts] == tail
  }
}
