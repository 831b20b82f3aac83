import unicode
import ./builders { Sketch, along_an_avenue, sketched, stop, timetable_of, walking }

// Reaches the landmark at `head`, and takes a minute to pass for each 40 participants.
fn passing(
  name: procession.Name,
  participants: procession.Participants,
  landmark: procession.Name,
  head: Str,
) -> Procession {
  at = stop(landmark, head, 600)
  walking(name, participants, [
    procession.Stop { ..at, landmark: "{name}'s church", head: at.head - 30, metres: 0 },
    at,
  ])
}

fn who_waits(processions: List<Procession>) -> List<Text> {
  schedule = Schedule.new(timetable_of(processions))
  schedule.conflicts.map(
    conflict => "{schedule.name_of(conflict.waiter)} {schedule.describe(conflict, conflict.waiter)}"
  )
}

test "a crossing is occupied until the tail leaves it, even after midnight" {
  first = passing("La Paz", 1200, "Alfalfa", "23:45")
  expect who_waits([first, passing("La Cena", 40, "Alfalfa", "00:14+1")])
    == ["La Cena waits 1 min for La Paz"]
  expect who_waits([first, passing("La Cena", 40, "Alfalfa", "00:15+1")]) == []
  expect who_waits([first, passing("La Cena", 40, "Alfalfa", "23:44")]) == []
  expect who_waits([first, passing("La Cena", 80, "Alfalfa", "23:44")])
    == ["La Paz waits 1 min for La Cena"]
}

test "the same hour on another day, or at another landmark, is no conflict" {
  first = passing("La Paz", 1200, "Alfalfa", "12:00")
  expect who_waits([first, passing("La Cena", 400, "Alfalfa", "12:00+1")]) == []
  expect who_waits([first, passing("La Cena", 400, "Salvador", "12:00")]) == []
}

test "in a tie, the shorter procession goes first" {
  long = passing("La Paz", 1200, "Alfalfa", "20:00")
  short = passing("La Cena", 400, "Alfalfa", "20:00")
  expect who_waits(each([long, short], [short, long])) == ["La Paz waits 10 min for La Cena"]
}

test "a long procession holds up each one that arrives, and not only the next" {
  processions = [
    passing("El Amor", 40, "Alfalfa", "20:40"),
    passing("La Paz", 2400, "Alfalfa", "20:00"),
    passing("La Cena", 40, "Alfalfa", "20:10"),
  ]
  expect who_waits(processions)
    == ["La Cena waits 50 min for La Paz", "El Amor waits 20 min for La Paz"]
}

test "a landmark is the same however it's typed" {
  first = passing("La Paz", 400, "La Encarnación", "20:00")
  spelling = each("la encarnacion", " LA  ENCARNACIÓN ", "LaEncarnación", "La Encarnacio\u{301}n")
  expect who_waits([first, passing("La Cena", 400, spelling, "20:05")]).size == 1
}

fn who_waits_at(ours: procession.Name, theirs: procession.Name) -> List<Text> {
  who_waits([
    walking("La Paz", 800, [stop(ours, "21:00")], pace: 20, spacing: 150),
    walking("La Cena", 800, [stop(theirs, "21:10")], pace: 20, spacing: 150),
  ])
}

test "punctuation in a landmark doesn't hide a conflict" {
  (ours, theirs) = each(
    ("O'Donnell", "O´Donnell"),
    ("O'Donnell", "O`Donnell"),
    ("Sta. Cruz", "Sta Cruz"),
    ("Cuna-Laraña", "Cuna Laraña"),
  )
  expect who_waits_at(ours, theirs) == ["La Cena waits 20 min for La Paz"]
}

expect who_waits_at("Alfonso XII", "Alfonso XIII") == []
expect who_waits_at("Sta Cruz", "Santa Cruz") == []

fn is_one_crossing(ours: procession.Name, theirs: procession.Name) -> Bool {
  not who_waits_at(ours, theirs).is_empty()
}

fn is_in_category(char: Char, letter: Str) -> Bool {
  unicode.category(char).label.starts_with(letter)
}

test "no punctuation mark makes another landmark, wherever it is" {
  name = "Doña María".char_list()
  for code in 0..0x110000 {
    char = Char.of(u32(code)) else continue
    if not (is_in_category(char, "P") or char is '´' | '`' | 'ʼ') { continue }

    for at in 0..=name.size {
      var typed = copy name
      typed.insert(at, char)
      landmark = procession.Name(Text.from_chars(typed))
      expect (landmark, is_one_crossing("Doña María", landmark)) == (landmark, true)
    }
  }
}

test "a letter or a digit does make another landmark" {
  for char in "abcdefghijklmnopqrstuvwxyzñç0123456789ªºΩ".chars {
    expect not is_one_crossing("Puerta 1", procession.Name("Puerta 1{char}"))
  }
}

test "many landmarks don't make a false conflict" {
  (head, expected) = each(("19:50", ""), ("19:45", ""), ("19:40", "La Cena waits 5 min for La Paz"))
  second = walking("La Cena", 200, [stop("Salvador", head)], pace: 40, spacing: 150)
  expect who_waits([along_an_avenue(streets: 20), second]).join(", ") == expected
}

test "a route can loop into its own tail" {
  route = [stop("Feria", "20:00"), stop("Relator", "20:10", 200), stop("Feria", "20:20", 200)]
  expect who_waits([walking("La Paz", 1200, route)]) == ["La Paz waits 10 min for its own tail"]
}

test "the conflicts are those that a watcher at each corner would see" (sketches: List<Sketch>) {
  timetable = sketched(sketches)
  var present = Map<(Text, Int), List<(Size, Size)>>()
  for index, procession in timetable.processions {
    for at, clear in tail.clearing_times(procession) {
      for minute in procession.stops[at].head..clear {
        present.get_or_insert((procession.stops[at].landmark, minute), []).push((index, at))
      }
    }
  }

  var seen = Set<((Size, Size), (Size, Size))>()
  for _, together in present {
    for j in 0..together.size {
      for i in 0..j { seen.add((together[i], together[j])) }
    }
  }

  marked = Schedule.new(timetable).conflicts.map(conflict => {
    a = (conflict.holder.procession, conflict.holder.stop)
    b = (conflict.waiter.procession, conflict.waiter.stop)
    if a < b { (a, b) } else { (b, a) }
  })

  expect marked.sorted() == seen.keys().sorted()
}
