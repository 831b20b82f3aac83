// The day's conflicts in a table, with a picture of the selected one.
import extra/term_ui as ui
import ./app { App }
import ./clock
import ./conflicts { Conflict }
import ./schedule { Schedule }
import ./styles
import ./timeline

table Column | title: Str     | width: ui.Length {
  time       | "Time"         | :fixed(7)
  crossing   | "Crossing"     | :fill
  waiter     | "Kept waiting" | :fill
  holder     | "By"           | :fill
  wait       | "Wait"         | :fit
}

const columns =
  Column.all.map(column => ui.TableColumn { title: column.title, width: column.width })

pub const keys: List<Text> = [
  "↑↓ conflict",
  "Enter suggest changes",
  "s plan the day",
  "w waiting route",
  "b blocking route",
]

pub fn show(edit app: App) {
  if ui.is_pressed(:char('s')) { app.ask_for_plan() }

  schedule = app.schedule
  if schedule.conflicts.is_empty() {
    ui.text("No procession keeps another waiting.", style: styles.good)
    return ui.spacer()
  }

  app.conflict = ui.table_list(
    "conflicts",
    columns,
    schedule.conflicts.size,
    app.conflict,
    (row, column) => {
      ui.label(cell(schedule, schedule.conflicts[row], Column.all[column]))
    },
  )

  conflict = schedule.conflicts[app.conflict]
  ui.separator()
  ui.row(() => {
    ui.label(schedule.crossing_name(conflict.waiter), style: styles.strong, width: :fill)
    ui.label(timeline.legend, style: styles.muted)
  })

  ui.with_size(
    height: :fixed(2),
    (width, _) => timeline.show(schedule, [conflict.holder, conflict.waiter], width),
  )

  if ui.is_pressed(:enter) { app.ask_for_offers() }
  if ui.is_pressed(:char('w')) { app.go_to(conflict.waiter) }
  if ui.is_pressed(:char('b')) { app.go_to(conflict.holder) }
}

fn cell(schedule: Schedule, conflict: Conflict, column: Column) -> Text {
  match column {
    :time => clock.label(conflict.waiter.head)
    :crossing => schedule.crossing_name(conflict.waiter)
    :waiter => schedule.name_of(conflict.waiter)
    :holder => schedule.name_of(conflict.holder)
    :wait => "{conflict.wait()} min"
  }
}
