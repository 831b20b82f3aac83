import ./builders { fixed, heads, stop, walking }

// At 50 m a minute, the streets have 5, 0, 3 and 10 minutes to spare.
fn sample() -> Procession {
  walking("La Paz", 100, [
    fixed(stop("Catedral", "23:20")),
    stop("Postigo", "23:35", 500),
    stop("Arenal", "23:45", 500),
    stop("Triana", "23:58", 500),
    stop("Home", "00:18+1", 500),
  ])
}

fn times(procession: Procession, minutes: Shift, first: Size, last: Size) -> Text {
  heads(moved(procession, minutes, first, last) else return "impossible")
}

test "only the stretch moves while the pace can be kept" {
  expect times(sample(), 10, 3, 3) == "23:20 23:35 23:45 00:08+1 00:18+1"
  expect times(sample(), 3, 1, 2) == "23:20 23:38 23:48 23:58 00:18+1"
  expect times(sample(), -3, 3, 4) == "23:20 23:35 23:45 23:55 00:15+1"
}

test "a later stretch pushes the times after it, by as little as is needed" {
  expect times(sample(), 5, 1, 1) == "23:20 23:40 23:50 00:00+1 00:18+1"
  expect times(sample(), 20, 1, 1) == "23:20 23:55 00:05+1 00:15+1 00:25+1"
}

test "an earlier stretch pulls the times before it, by as little as is needed" {
  expect times(sample(), -12, 4, 4) == "23:20 23:35 23:45 23:56 00:06+1"
  expect times(sample(), -8, 3, 3) == "23:20 23:30 23:40 23:50 00:18+1"
}

test "a fixed time is neither moved, pulled nor pushed" {
  expect times(sample(), 1, 0, 1) == "impossible"
  expect times(sample(), -9, 3, 3) == "impossible"

  inbound = walking("La Paz", 100, [stop("Church", "20:00"), fixed(stop("Catedral", "20:12", 500))])
  expect times(inbound, 2, 0, 0) == "20:02 20:12"
  expect times(inbound, 3, 0, 0) == "impossible"
}

test "no time goes outside the two days" {
  early = walking("La Paz", 100, [stop("Church", "00:02"), stop("Home", "00:12", 500)])
  expect times(early, -2, 1, 1) == "00:00 00:10"
  expect times(early, -3, 1, 1) == "impossible"

  late = walking("La Paz", 100, [stop("Church", "23:47+1"), stop("Home", "23:57+1", 500)])
  expect times(late, 2, 0, 0) == "23:49+1 23:59+1"
  expect times(late, 3, 0, 0) == "impossible"
}
