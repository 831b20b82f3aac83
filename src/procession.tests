import ./builders { fixed, heads, stop, walking }

fn sample() -> Procession {
  walking("La Paz", 100, [
    stop("Church", "23:30"),
    stop("Alfalfa", "23:50", 400, abreast: 1),
    fixed(stop("Catedral", "00:10+1", 300, abreast: 4)),
    stop("Home", "00:40+1", 500),
  ])
}

fn streets(procession: Procession) -> List<(Int, Int)> {
  procession.stops.map(stop => (Int(stop.metres), Int(stop.abreast)))
}

test "a stop has to come later than the one before" {
  expect sample()
    .with_stop_replaced(1, stop("Alfalfa", each("23:30", "00:10"), 400)) fails Problem.out_of_order(
      "Alfalfa",
      "Church",
      23 * 60 + 30,
    )
}

test "a street can be walked at the stated pace, and no faster" {
  expect heads(sample().with_stop_replaced(1, stop("Alfalfa", "23:38", 400))).contains("23:38")
  expect sample().with_stop_replaced(1, stop("Alfalfa", "23:38", 401)) fails Problem.too_fast(
    "Alfalfa",
    50,
    23 * 60 + 39,
  )
}

test "a street has a length" {
  expect sample().with_stop_replaced(1, stop("Alfalfa", "23:50", 0)) fails Problem.no_distance(
    "Alfalfa"
  )
}

test "a landmark between two others divides their street" {
  divided = sample().with_stop_inserted(1, stop("Feria", "23:40", 150, abreast: 3))
  expect streets(divided) == [(0, 2), (150, 3), (250, 1), (300, 4), (500, 2)]
  expect sample().with_stop_inserted(1, stop("Feria", "23:40", 400)) fails Problem.beyond_next(
    "Alfalfa",
    400,
  )
}

test "removing a landmark keeps the distance and the narrow street" {
  expect streets(sample().with_stop_removed(1)) == [(0, 2), (700, 1), (500, 2)]
  expect streets(sample().with_stop_removed(0)) == [(0, 1), (300, 4), (500, 2)]
  expect streets(sample().with_stop_removed(3)) == [(0, 2), (400, 1), (300, 4)]
}

test "times move together as far as the next fixed one" {
  expect heads(sample().with_times_moved(0, 12)) == "23:42 00:02+1 00:10+1 00:40+1"
  expect heads(sample().with_times_moved(3, -5)) == "23:30 23:50 00:10+1 00:35+1"
  expect sample().with_times_moved(2, 1) == sample()
  expect sample().with_times_moved(0, 15) fails Problem.too_fast("Catedral", 50, 24 * 60 + 11)
  expect walking("Early", 1, [stop("Church", "00:00")])
    .with_times_moved(0, -1) fails Problem.off_the_clock
}

expect Name.of(each("", " \u{a0}", "a\nb", "\x1b[2J")) is none
expect Name.of("Plaza de la Encarnación") is not none
