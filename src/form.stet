// What the coordinator types to describe a day, a brotherhood or a landmark, and what it means.
import unicode
import ./clock { Time }
import ./procession {
  Abreast, Brotherhood, Metres, Name, Pace, Participants, Procession, Spacing, Stop,
}
import ./timetable { Timetable, is_cathedral }

pub table Field | label: Str         | wanted: Str {
  title         | "Day"              | "a title, such as Palm Sunday"
  name          | "Name"             | "the brotherhood's name"
  participants  | "Participants"     | "a whole number from 1 to 1,000,000"
  pace          | "Top pace (m/min)" | "whole metres a minute, from 1 to 1,000"
  spacing       | "Row spacing (cm)" | "centimetres between rows, from 1 to 10,000"
  landmark      | "Landmark"         | "the landmark's name"
  head          | "Cross arrives"    | "a time such as 21:30 (add +1 for the next day)"
  metres        | "Distance (m)"     | "whole metres from the last one, up to 1,000,000"
  abreast       | "Abreast"          | "how many can walk side by side, from 1 to 100"
}

// An index is where the result goes. A brotherhood is new if its index is just past the end.
pub type Subject =
  | day
  | brotherhood(index: Size)
  | stop(procession: Size, index: Size, is_new: Bool)

pub data Form { subject: Subject, heading: Text, entries: List<Entry>, complaint: Text = "" }
pub data Entry { field: Field, text: Text = "" }

// `field` is the one to correct.
pub data Refusal { field: Field, message: Text }

const usual_spacing = 150

pub fn Form.for_day(timetable: Timetable) -> Form {
  Form {
    subject: :day,
    heading: "Name the day",
    entries: [Entry { field: :title, text: timetable.title else "" }],
  }
}

pub fn Form.for_brotherhood(timetable: Timetable, index: Size) -> Form {
  var form =
    Form.blank(:brotherhood(index), "New brotherhood", [:name, :participants, :pace, :spacing])
  form.fill(:spacing, "{usual_spacing}")
  if timetable.processions.get(index) is some(procession) {
    who = procession.brotherhood
    form.heading = "Edit {who.name}"
    form.fill(:name, who.name)
    form.fill(:participants, "{who.participants}")
    form.fill(:pace, "{who.pace}")
    form.fill(:spacing, "{who.spacing}")
  }

  form
}

pub fn Form.for_stop(timetable: Timetable, procession: Size, index: Size, is_new: Bool) -> Form {
  stops = timetable.processions[procession].stops
  subject = Subject.stop(procession, index, is_new)
  var form = if index == 0 {
    Form.blank(subject, "The church that it leaves from", [:landmark, :head, :abreast])
  } else {
    Form.blank(subject, "The landmark after {stops[index - 1].landmark}", [
      :landmark,
      :head,
      :metres,
      :abreast,
    ])
  }

  if not is_new {
    stop = stops[index]
    form.fill(:landmark, stop.landmark)
    form.fill(:head, clock.to_typed(stop.head, nearby_time(stops, index)))
    form.fill(:metres, "{stop.metres}")
    form.fill(:abreast, "{stop.abreast}")
  }

  form
}

fn Form.blank(subject: Subject, heading: Str, fields: [Field]) -> Form {
  Form { subject, heading, entries: fields.map(field => Entry { field }) }
}

fn Form.fill(edit self, field: Field, text: Str) {
  for edit entry in @entries {
    if entry.field == field { entry.text = text }
  }
}

// A typed time goes on the day that puts it nearest to this.
fn nearby_time(stops: [Stop], index: Size) -> Time {
  if index > 0 { stops[index - 1].head } else { stops.first()?.head else clock.evening }
}

// Returns the timetable with this form's change. It has to be the one that the form was made for.
pub fn Form.apply(self, take timetable: Timetable) -> Timetable {
  match @subject {
    :day => timetable.title = if @text(:title).is_empty() { none } else { @name(:title) }
    :brotherhood(index) => {
      stops = if timetable.processions.get(index) is some(existing) {
        copy existing.stops
      } else {
        []
      }

      changed = Procession.new(@brotherhood(), stops) catch procession.Problem(problem) {
        fail Refusal { field: :pace, message: problem.message() }
      }

      put(edit timetable, index, changed)
    }
    :stop(procession, index, is_new) => {
      changed = @rerouted(timetable.processions[procession], index, is_new)
      put(edit timetable, procession, changed)
    }
  }

  timetable
}

fn put(edit timetable: Timetable, index: Size, take procession: Procession) {
  timetable.put(index, procession) catch taken {
    fail Refusal { field: :name, message: taken.message() }
  }
}

fn Form.brotherhood(self) -> Brotherhood {
  Brotherhood {
    name: @name(:name),
    participants: Participants.of(@number(:participants)) else fail unusable(:participants),
    pace: Pace.of(@number(:pace)) else fail unusable(:pace),
    spacing: Spacing.of(@number(:spacing)) else fail unusable(:spacing),
  }
}

fn Form.rerouted(self, before: Procession, index: Size, is_new: Bool) -> Procession {
  stop = Stop {
    landmark: @name(:landmark),
    head: clock.from_typed(@text(:head), nearby_time(before.stops, index))
      else fail unusable(:head),
    metres: if index == 0 { 0 } else { Metres.of(@number(:metres)) else fail unusable(:metres) },
    abreast: Abreast.of(@number(:abreast)) else fail unusable(:abreast),
    is_fixed: starts_fixed(@text(:landmark), if is_new { none } else { before.stops[index] }),
  }

  (if is_new {
    before.with_stop_inserted(index, stop)
  } else {
    before.with_stop_replaced(index, stop)
  }) catch problem {
    is_about_distance = problem is :no_distance(_) | :beyond_next(_, _)
    fail Refusal {
      field: if is_about_distance and index > 0 { :metres } else { :head },
      message: problem.message(),
    }
  }
}

// A cathedral time is fixed as it's entered, so that forgetting to mark it can't let it be moved.
fn starts_fixed(landmark: Str, replaced: Stop?) -> Bool {
  stop = replaced else return is_cathedral(landmark)
  stop.is_fixed or (is_cathedral(landmark) and not is_cathedral(stop.landmark))
}

pub fn Form.text(self, field: Field) -> Str {
  entry = @entries.first_where(entry => entry.field == field) else panic("the form has no {field}")
  unicode.trim(entry.text)
}

fn Form.name(self, field: Field) -> Name { Name.of(Text(@text(field))) else fail unusable(field) }

fn Form.number(self, field: Field) -> Int { parse_number(@text(field)) else fail unusable(field) }

// Commas have to group the digits in threes, since 1,5 or 0,500 may be meant as a fraction.
fn parse_number(text: Str) -> Int? {
  number = try text.replace(",", "").to_int()
  if text.contains(",") and text.trim_prefix("+") != number.with_commas() { none } else { number }
}

fn unusable(field: Field) -> Refusal {
  Refusal { field, message: "{field.label}: enter {field.wanted}." }
}
