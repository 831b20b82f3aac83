import ./builders { Sketch, fixed, heads, stop, walking }

// At 50 m a minute, the streets to the cathedral have 10, 0 and 5 minutes to spare.
fn sample() -> Procession {
  walking("La Paz", 100, [
    stop("Church", "23:20"),
    stop("Alfalfa", "23:40", 500),
    stop("Salvador", "23:50", 500),
    fixed(stop("Catedral", "00:05+1", 500)),
    stop("Home", "00:45+1", 500),
  ])
}

fn times(procession: Procession, minutes: Shift, through: Size) -> Text {
  heads(shifted(procession, minutes, through) else return "impossible")
}

test "a late start is made up in the streets that have time to spare" {
  expect times(sample(), 6, 0) == "23:26 23:42 23:52 00:05+1 00:45+1"
  expect times(sample(), 15, 0) == "23:35 23:45 23:55 00:05+1 00:45+1"
  expect times(sample(), 16, 0) == "impossible"
}

test "a late start can be kept up until a crossing is behind" {
  expect times(sample(), 5, 1) == "23:25 23:45 23:55 00:05+1 00:45+1"
  expect times(sample(), 6, 1) == "impossible"
}

test "an early start is spread over the way to the cathedral" {
  expect times(sample(), -9, 0) == "23:11 23:35 23:47 00:05+1 00:45+1"
  expect times(sample(), -9, 2) == "23:11 23:31 23:41 00:05+1 00:45+1"
}

test "with no fixed time, the whole route moves, over midnight but not off the clock" {
  late = walking("La Paz", 100, [stop("Church", "23:55"), stop("Home", "00:05+1", 500)])
  expect times(late, 10, 0) == "00:05+1 00:15+1"
  expect times(walking("La Paz", 100, [stop("Church", "00:05")]), -6, 0) == "impossible"
}

test "a change is refused only if the pace rules it out" (sketch: Sketch, minutes: Shift) {
  procession = sketch.build("La Paz")
  stops = procession.stops
  movable = movable_stops(procession)
  for through in 0..movable {
    is_possible = movable == stops.size
      or stops[through].head
          + minutes
          + stops[through + 1..movable + 1].sum(stop => stop.metres.ceil_div(sketch.pace))
        <= stops[movable].head
    expect (shifted(procession, minutes, through) is not none) == is_possible
  }
}
