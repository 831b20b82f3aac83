// The sheet that a brotherhood's marshals carry.
import unicode
import ./clock
import ./conflicts { Passage }
import ./procession { Procession }
import ./schedule { Schedule }

// The route on the screen has the same columns.
pub table Column | title: Str | is_number: Bool {
  landmark       | "Landmark" | false
  metres         | "Metres"   | true
  abreast        | "Abreast"  | true
  pace           | "m/min"    | true
  head           | "Cross"    | false
  tail           | "Tail"     | false
}

pub fn cell(schedule: Schedule, passage: Passage, column: Column) -> Text {
  stops = schedule.timetable.processions[passage.procession].stops
  stop = stops[passage.stop]
  match column {
    :landmark => stop.landmark
    :metres | :pace if passage.stop == 0 => ""
    :metres => "{stop.metres}"
    :abreast => "{stop.abreast}"
    :pace => "{stop.metres.ceil_div(stop.head - stops[passage.stop - 1].head)}"
    :head => clock.label(passage.head) + if stop.is_fixed { "*" } else { "" }
    :tail => clock.label(passage.tail)
  }
}

pub fn summary(procession: Procession) -> Text {
  who = procession.brotherhood
  metres = procession.stops.last_items(max(procession.stops.size - 1, 0)).sum(stop => stop.metres)
  "{who.participants.with_commas()} walking, {metres.with_commas()} m, at most {who.pace} m/min"
}

pub fn for_procession(schedule: Schedule, index: Size) -> Text {
  procession = schedule.timetable.processions[index]
  route = schedule.routes[index]
  var lines: List<Text> = ["{unicode.upper(procession.brotherhood.name)}: itinerary for marshals"]
  if schedule.timetable.title is some(title) { lines.push(title) }
  lines.append([summary(procession), ""])
  if route.is_empty() { return lines.join("\n") + "\nNo route has been entered.\n" }

  lines.append([route_table(schedule, route), ""])
  lines.append(conflict_lines(schedule, route))
  lines.append([
    "",
    "Cross: the leading cross arrives. Tail: the last participant has left.",
    "Metres, abreast and m/min are for the street that leads to the landmark.",
    "* is a fixed time, and +1 is after midnight.",
  ])

  lines.join("\n") + "\n"
}

// A form feed starts each brotherhood on a page of its own.
pub fn for_all(schedule: Schedule) -> Text {
  List.filled_by(schedule.routes.size, index => for_procession(schedule, index)).join("\x0c\n")
}

fn route_table(schedule: Schedule, route: [Passage]) -> Text {
  var rows: List<List<Text>> = [Column.all.map(column => "{column.title}")]
  for passage in route {
    var row = Column.all.map(column => cell(schedule, passage, column))
    if not schedule.conflicts_at(passage).is_empty() { row.push("!") }
    rows.push(row)
  }

  alignments = Column.all.map(column => if column.is_number {
    unicode.Align.right
  } else {
    unicode.Align.left
  })

  unicode.format_table(rows, alignments).trim_end()
}

fn conflict_lines(schedule: Schedule, route: [Passage]) -> List<Text> {
  var lines = List<Text>()
  for passage in route {
    for conflict in schedule.conflicts_at(passage) {
      place = cell(schedule, passage, :landmark)
      lines.push(
        "! {place}, {clock.label(conflict.waiter.head)}: {schedule.describe(conflict, passage)}"
      )
    }
  }

  if lines.is_empty() { ["No conflicts on this route."] } else { lines }
}
