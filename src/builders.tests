// Short ways for tests to make processions, and to compare their waits.
import ./clock
import ./conflicts { Conflict }
import ./procession {
  Abreast, Brotherhood, Metres, Name, Pace, Participants, Procession, Spacing, Stop,
}
import ./schedule { Schedule }
import ./timetable { Timetable }

pub fn stop(landmark: Name, head: Str, metres: Metres = 0, abreast: Abreast = 2) -> Stop {
  Stop { landmark, head: clock.from_label(head) else panic("{head} isn't a time"), metres, abreast }
}

pub fn fixed(take stop: Stop) -> Stop { Stop { ..stop, is_fixed: true } }

// By default rows are a metre apart, so 100 participants in pairs take up 50 m.
pub fn walking(
  name: Name,
  participants: Participants,
  stops: List<Stop>,
  pace: Pace = 50,
  spacing: Spacing = 100,
) -> Procession {
  Procession.new(Brotherhood { name, participants, spacing, pace }, stops) catch problem {
    panic("{problem.message()}")
  }
}

pub fn heads(procession: Procession) -> Text {
  procession.stops.map(stop => clock.label(stop.head)).join(" ")
}

// A route that's written as "Catedral 20:00*, Arenal 20:50 450", for a brotherhood that walks in
// pairs, 150 cm apart and at up to 30 m a minute. A street is 300 m unless it says otherwise.
pub fn in_pairs(name: Name, route: Str, participants: Participants = 400) -> Procession {
  var stops = List<Stop>()
  for entry in route.split(',') {
    words = entry.words().list()
    length = words.get(2) else if stops.is_empty() { "0" } else { "300" }
    metres = Metres(length.to_int() else panic("{length} isn't a length"))
    free = stop(Name(words[0]), words[1].trim_suffix("*"), metres)
    stops.push(Stop { ..free, is_fixed: words[1].ends_with("*") })
  }

  walking(name, participants, stops, pace: 30, spacing: 150)
}

// La Cena waits 10 minutes for La Paz at Arenal, after both have left the cathedral.
pub fn on_the_way_home(terceros: Str = "21:10") -> List<Procession> {
  [
    in_pairs("La Paz", "Catedral 20:00*, Postigo 20:20, Arenal 20:40, Porvenir 21:00"),
    in_pairs("La Cena", "Catedral 20:20*, Arenal 20:50 450, Terceros {terceros}"),
  ]
}

// La Hiniesta waits 5 minutes at Cuna and La Cena 10 at Arenal, and only they can move.
pub fn two_waits() -> Timetable {
  timetable_of([
    in_pairs("El Amor", "Cuna 22:00*", 1200),
    in_pairs("La Hiniesta", "Cuna 22:25", 1200),
    in_pairs("La Paz", "Arenal 23:35*", 1200),
    in_pairs("La Cena", "Arenal 23:55", 1200),
  ])
}

// La Cena waits 50 minutes for La Paz at Cuna, which is more than one plan can settle.
pub fn a_long_wait() -> Timetable {
  timetable_of([in_pairs("La Paz", "Cuna 23:40", 2400), in_pairs("La Cena", "Cuna 23:50", 2400)])
}

// A route for `in_pairs`, from Corner0 on. At 10 minutes apart, it has no time to spare.
pub fn corners(count: Size, start: Str, minutes_apart: Int = 10) -> Text {
  first = clock.from_label(start) else panic("{start} isn't a time")
  List.filled_by(count, i => "Corner{i} {clock.label(first + minutes_apart * i)}").join(",")
}

// La Cena waits 10 minutes for La Paz at the end of a route that takes a while to search.
pub fn a_long_search() -> Timetable {
  timetable_of([
    in_pairs("La Paz", corners(70, "10:00", minutes_apart: 15)),
    in_pairs("La Cena", "Corner69 03:20+1"),
  ])
}

// Leaves by a narrow door and goes 1,800 m along an avenue, where the tail hurries to catch up.
pub fn along_an_avenue(streets: Int) -> Procession {
  var stops: List<Stop> = [stop("Porvenir", "18:00", abreast: 1)]
  for i in 1..=streets {
    stops.push(Stop {
      landmark: Name(if i == streets { "Salvador" } else { "Corner {i}" }),
      head: clock.Time(18 * 60 + 60 * i / streets),
      metres: Metres(1800 / streets),
      abreast: 4,
    })
  }

  walking("La Paz", 1600, stops, pace: 40, spacing: 150)
}

// A street of a generated route. `spare` is the minutes that it's given beyond what it needs.
pub data Street { metres: Length, abreast: Width, spare: Spare, landmark: Corner, is_fixed: Bool }
type Length = Int where 10 <= it <= 90
type Width = Int where 1 <= it <= 4
type Spare = Int where 0 <= it <= 8
type Corner = alfalfa | campana | feria | salvador | trajano

// A small generated procession that leaves near midnight.
pub data Sketch {
  participants: Crowd,
  pace: Speed,
  delay: Delay,
  door: Width,
  streets: List<Street>,
}

type Crowd = Int where 1 <= it <= 300
type Speed = Int where 8 <= it <= 40
type Delay = Int where 0 <= it <= 40

pub fn Sketch.build(self, name: Name) -> Procession {
  var head = 23 * 60 + 30 + @delay
  var stops: List<Stop> = [Stop { landmark: name, head, metres: 0, abreast: @door }]
  for street in @streets.first_items(6) {
    head += street.metres.ceil_div(@pace) + street.spare
    stops.push(Stop {
      landmark: street.landmark.name,
      head,
      metres: street.metres,
      abreast: street.abreast,
      is_fixed: street.is_fixed,
    })
  }

  walking(name, @participants, stops, @pace)
}

pub fn timetable_of(processions: List<Procession>) -> Timetable {
  var timetable = Timetable.new()
  for index, procession in processions {
    timetable.put(index, procession) catch taken { panic("{taken.message()}") }
  }

  timetable
}

pub fn sketched(sketches: [Sketch]) -> Timetable {
  timetable_of(List.filled_by(min(sketches.size, 4), i => sketches[i].build("Brotherhood {i}")))
}

// The procession and stop that hold a crossing, and then those that wait for it.
pub type Pair = List<(Size, Size)>

pub fn pair(conflict: Conflict) -> Pair {
  [conflict.holder, conflict.waiter].map(passage => (passage.procession, passage.stop))
}

pub fn waits(schedule: Schedule) -> Map<Pair, Int> {
  Map.of(schedule.conflicts, conflict => (pair(conflict), conflict.wait()))
}
