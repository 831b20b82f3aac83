// Short ways for tests to make processions.
import ./clock
import ./procession { Abreast, Brotherhood, Metres, Name, Pace, Participants, Procession, Stop }

pub fn stop(landmark: Name, head: Str, metres: Metres = 0, abreast: Abreast = 2) -> Stop {
  Stop { landmark, head: clock.from_label(head) else panic("{head} isn't a time"), metres, abreast }
}

pub fn fixed(take stop: Stop) -> Stop { Stop { ..stop, is_fixed: true } }

// Rows are a metre apart, so 100 participants in pairs take up 50 m.
pub fn walking(
  name: Name,
  participants: Participants,
  stops: List<Stop>,
  pace: Pace = 50,
) -> Procession {
  Procession.new(Brotherhood { name, participants, spacing: 100, pace }, stops) catch problem {
    panic("{problem.message()}")
  }
}

pub fn heads(procession: Procession) -> Text {
  procession.stops.map(stop => clock.label(stop.head)).join(" ")
}
