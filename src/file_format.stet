// A timetable as JSON. A file may have been edited by hand, so it's checked as typed entries are.
import json { Json }
import ./clock
import ./procession {
  Abreast, Brotherhood, Metres, Name, Pace, Participants, Procession, Spacing, Stop,
}
import ./timetable { Timetable, is_cathedral }

data SavedTimetable { title: Name? = none, processions: List<SavedProcession> }
SavedTimetable is Json { is_saved = true }

data SavedProcession {
  name: Name,
  participants: Participants,
  row_spacing_cm: Spacing,
  metres_per_minute: Pace,
  stops: List<SavedStop>,
}

SavedProcession is Json

// `head` always names its day, as in 00:30+1, so that reading it takes no guess.
data SavedStop { landmark: Name, head: Text, metres: Metres, abreast: Abreast, fixed: Bool = false }
SavedStop is Json

// Whether each stop says that it's fixed or free. The program always writes that, but a person may
// leave it out, and a SavedStop reads that as false, which saved/ doesn't allow to change.
data Marks is Json { processions: List<RouteMarks> }
data RouteMarks is Json { stops: List<StopMark> }
data StopMark is Json { fixed: Bool? }

pub data Unreadable { reason: Text }

pub fn encode(timetable: Timetable) -> Text {
  processions = timetable.processions.map(procession => SavedProcession {
    name: procession.brotherhood.name,
    participants: procession.brotherhood.participants,
    row_spacing_cm: procession.brotherhood.spacing,
    metres_per_minute: procession.brotherhood.pace,
    stops: procession.stops.map(stop => SavedStop {
      landmark: stop.landmark,
      head: clock.label(stop.head),
      metres: stop.metres,
      abreast: stop.abreast,
      fixed: stop.is_fixed,
    }),
  })

  json.pretty(json.encode(SavedTimetable { title: timetable.title, processions })) + "\n"
}

pub fn decode(bytes: [u8]) -> Timetable {
  (saved, marks) = (json.decode_saved<SavedTimetable>(bytes), json.decode<Marks>(bytes)) catch e {
    fail Unreadable { reason: "{e}" }
  }

  var timetable = Timetable.new()
  timetable.title = saved.title
  for index, entry in saved.processions {
    procession = entry.to_procession(marks.processions[index])
    timetable.put(index, procession) catch timetable.NameTaken(taken) {
      fail Unreadable { reason: taken.message() }
    }
  }

  timetable
}

fn SavedProcession.to_procession(self, marks: RouteMarks) -> Procession {
  var stops = List<Stop>()
  for index, stop in @stops {
    head = clock.from_label(stop.head) else fail Unreadable {
      reason: "{@name}: the time at {stop.landmark} has to be like 21:30 or 00:30+1.",
    }

    stops.push(Stop {
      landmark: stop.landmark,
      head,
      metres: stop.metres,
      abreast: stop.abreast,
      is_fixed: marks.stops[index].fixed else is_cathedral(stop.landmark),
    })
  }

  brotherhood = Brotherhood {
    name: @name,
    participants: @participants,
    spacing: @row_spacing_cm,
    pace: @metres_per_minute,
  }

  Procession.new(brotherhood, stops) catch problem {
    fail Unreadable { reason: "{@name}: {problem.message()}" }
  }
}

const example_json: [u8] = embed "../examples/palm-sunday.json"

// Real brotherhoods, with made-up routes and times.
pub fn example() -> Timetable {
  decode(example_json) catch e { panic("the example is invalid: {e.reason}") }
}
