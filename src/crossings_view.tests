import ./builders { in_pairs, stop, timetable_of, walking }
import ./driver { Driver }

test "a shared crossing shows who holds it, in order across midnight" {
  timetable = timetable_of([
    walking("La Cena", 1000, [stop("Alfalfa", "00:03+1")]),
    walking("La Paz", 1000, [stop("Alfalfa", "23:55")]),
    walking("El Amor", 200, [stop("Alfalfa", "00:13+1")]),
    walking("San Roque", 200, [stop("Salvador", "23:00")]),
  ])

  // At this width, each column is a minute.
  var driver = Driver.new(timetable, (58, 24))
  screen = driver.press("3")
  expect not screen.contains("Salvador")
  expect screen.contains("""
    Alfalfa
    La Paz 23:55–00:05+1 +━━━━━━━▓▓··········
    La Cena 00:03+1–00:13+1 ········+▓━━━━━━━━··
    El Amor 00:13+1–00:15+1 ··················+━
    """)
}

test "the crossing that most pass comes first" {
  var driver = Driver.new(timetable_of([
    in_pairs("La Paz", "Cuna 20:00, Feria 20:10", 1200),
    in_pairs("La Cena", "Cuna 21:00, Feria 21:10", 1200),
    in_pairs("El Amor", "Feria 22:00", 1200),
  ]))
  expect driver.press("3").lines().filter(line => line is "Cuna" | "Feria") == ["Feria", "Cuna"]
}

test "it says so if no crossing is shared" {
  var driver = Driver.new(timetable_of([]))
  expect driver.press("3").contains("No routes share a landmark.")
}
