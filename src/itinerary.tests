import ./builders { fixed, in_pairs, stop, timetable_of, walking }

fn sample() -> Schedule {
  var timetable = timetable_of([
    walking("La Paz", 1200, [
      stop("Porvenir", "23:15"),
      stop("Encarnación", "23:45", 600),
      fixed(stop("Catedral", "00:15+1", 600, abreast: 4)),
    ]),
    walking("La Cena", 100, [stop("Encarnación", "23:50")]),
    walking("El Amor", 1, []),
  ])

  timetable.title = "Palm Sunday"
  Schedule.new(timetable)
}

test "an itinerary has the times of head and tail, and the conflicts" {
  expect for_procession(sample(), 0) == """
    LA PAZ: itinerary for marshals
    Palm Sunday
    1,200 walking, 1,200 m, at most 50 m/min

    Landmark     Metres  Abreast  m/min  Cross     Tail
    Porvenir                   2         23:15     23:45
    Encarnación     600        2     20  23:45     00:00+1  !
    Catedral        600        4     20  00:15+1*  00:30+1

    ! Encarnación, 23:50: holds up La Cena 10 min

    Cross: the leading cross arrives. Tail: the last participant has left.
    Metres, abreast and m/min are for the street that leads to the landmark.
    * is a fixed time, and +1 is after midnight.

    """
}

test "each brotherhood has a page, even with no route" {
  pages = for_all(sample()).split('\x0c').list()
  expect pages.size == 3
  expect pages[1].contains("! Encarnación, 23:50: waits 10 min for La Paz")
  expect pages[2].contains("No route has been entered.")
}

test "a route that loops into its own tail is told of both sides of that" {
  looping = in_pairs("La Paz", "Feria 20:00, Relator 20:10 200, Feria 20:20 200", 1200)
  expect for_procession(Schedule.new(timetable_of([looping])), 0).contains("""
    ! Feria, 20:20: holds up its own cross 25 min
    ! Feria, 20:20: waits 25 min for its own tail
    """)
}
