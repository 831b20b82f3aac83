// One brotherhood's route, as a table of head and tail times.
import unicode
import extra/term_ui as ui
import extra/tui { Run }
import ./app { App }
import ./conflicts { Passage }
import ./file_format
import ./form { Form }
import ./itinerary { Column }
import ./schedule { Schedule }
import ./styles

const columns = [
  ui.TableColumn { title: Column.landmark.title, width: :weighted(4) },
  ui.TableColumn { title: Column.metres.title, width: :fit, align: :right },
  ui.TableColumn { title: Column.abreast.title, width: :fit, align: :right },
  ui.TableColumn { title: Column.pace.title, width: :fit, align: :right },
  ui.TableColumn { title: Column.head.title, width: :fixed(8) },
  ui.TableColumn { title: Column.tail.title, width: :fit },
  ui.TableColumn { title: "Crossing", width: :weighted(3) },
]

pub fn keys(app: App) -> List<Text> {
  if app.processions().is_empty() { return ["n new brotherhood", "x example", "t title"] }
  [
    "←→ brotherhood", "n new", "b details", "D remove", "t title", "a add landmark", "Enter edit",
    "f fix time", "+/- move times", "d delete",
  ]
}

pub fn show(edit app: App) {
  if app.processions().is_empty() { welcome(edit app) } else { route_table(edit app) }

  if ui.is_pressed(:char('n')) {
    app.open(:form(Form.for_brotherhood(app.schedule.timetable, app.processions().size)))
  }

  if ui.is_pressed(:char('t')) { app.open(:form(Form.for_day(app.schedule.timetable))) }
}

fn welcome(edit app: App) {
  ui.column(height: :fill, gap: 1, padding: (2, 1), () => {
    ui.text("There are no brotherhoods yet.", style: styles.strong)
    ui.text("Press n to enter the first, and then a for each landmark on its route.")
    ui.text("Or press x to start from an example of Palm Sunday.")
  })

  if ui.is_pressed(:char('x')) { app.change(file_format.example()) }
}

fn route_table(edit app: App) {
  brotherhood_strip(edit app)
  ui.label(itinerary.summary(app.processions()[app.procession]), style: styles.muted)
  ui.label("")

  schedule = app.schedule
  route = schedule.routes[app.procession]
  app.stop = ui.table_list("route", columns, route.size, app.stop, (row, column) => {
    cell(schedule, route[row], Column.all.get(column))
  })

  ui.separator()
  if ui.is_pressed(:char('a')) {
    index = if route.is_empty() { 0 } else { app.stop + 1 }
    app.open(:form(Form.for_stop(schedule.timetable, app.procession, index, is_new: true)))
  }

  if ui.is_pressed(:char('b')) {
    app.open(:form(Form.for_brotherhood(schedule.timetable, app.procession)))
  }

  if ui.is_pressed(:char('D')) { app.open(:removal) }

  passage =
    route.get(app.stop) else return ui.label("Press a to enter the church that it leaves from.")
  stop_details(schedule, passage)
  if ui.is_pressed(:enter) {
    app.open(:form(Form.for_stop(schedule.timetable, app.procession, app.stop, is_new: false)))
  }

  if ui.is_pressed(:char('f')) { app.toggle_fixed() }
  if ui.is_pressed(:char('+')) { app.move_times(1) }
  if ui.is_pressed(:char('-')) { app.move_times(-1) }
  if ui.is_pressed(:char('d')) { app.remove_stop() }
}

pub fn removal_dialog(edit app: App) {
  question = "Remove {app.processions()[app.procession].brotherhood.name} and its whole route?"
  ui.dialog("remove", "Remove a brotherhood", gap: 1, () => {
    ui.text(question)
    ui.label("y remove   Esc keep", style: styles.muted)
    if ui.is_pressed(:char('y')) { app.remove_procession() }
    if ui.is_pressed(:escape) or ui.is_pressed(:char('n')) { app.dismiss() }
  })
}

// The brotherhoods' names in a row, scrolled to keep the selected one in sight.
pub fn brotherhood_strip(edit app: App) {
  ui.with_size(height: :fixed(1), (width, _) => {
    var runs = List<Run>(), first_column = 0
    for index, procession in app.processions() {
      style = if index == app.procession { styles.current } else { styles.plain }
      name = procession.brotherhood.name
      has_conflict = app.schedule.has_conflict(index)
      runs.push(Run { text: if index == app.procession { "[{name}]" } else { " {name} " }, style })
      runs.push(Run { text: if has_conflict { "! " } else { " " }, style: styles.bad })
      if index == app.procession {
        first_column = max(runs.sum(run => unicode.display_width(run.text)) + 1 - width, 0)
      }
    }

    ui.styled_text(runs, wraps: false, first_column: first_column)
  })

  if ui.is_pressed(:left) { app.turn(-1) }
  if ui.is_pressed(:right) { app.turn(1) }
}

// The last column isn't one of the itinerary's. It says who else uses the crossing.
fn cell(schedule: Schedule, passage: Passage, column: Column?) {
  conflicts = schedule.conflicts_at(passage)
  style = if conflicts.is_empty() { styles.plain } else { styles.bad }
  if column is some(known) {
    align: ui.Align = if known.is_number { :right } else { :left }
    return ui.label(itinerary.cell(schedule, passage, known), style: style, align: align)
  }

  if conflicts.max_by(conflict => conflict.wait()) is some(worst) {
    ui.label(
      "! {if worst.waiter == passage { "waits" } else { "blocks" }} {worst.wait()} min",
      style: style,
    )
  } else {
    passages = schedule.crossings[passage.crossing].passages
    is_shared = passages.any(other => other.procession != passage.procession)
    ui.label(if is_shared { "shared" } else { "" }, style: styles.muted)
  }
}

fn stop_details(schedule: Schedule, passage: Passage) {
  place = itinerary.cell(schedule, passage, :landmark)
  is_fixed = schedule.timetable.processions[passage.procession].stops[passage.stop].is_fixed
  fixed = if is_fixed { " Its time is fixed (*)." } else { "" }
  ui.label("{place}: takes {passage.tail - passage.head} min to pass.{fixed}")

  troubles = schedule.conflicts_at(passage).map(conflict => schedule.describe(conflict, passage))
  ui.label(
    if troubles.is_empty() { "" } else { "It {troubles.join(", and ")}." },
    style: styles.bad,
  )
}
