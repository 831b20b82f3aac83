// The frame around every screen, and the keys that work on all of them.
import extra/term_ui as ui
import ./app { App }
import ./form_view
import ./route_view
import ./styles

// This runs again after every key or timer, so change the state only inside a handler.
pub fn show(edit app: App) {
  ui.column(height: :fill, padding: (1, 0), () => {
    heading(app)
    ui.separator()
    route_view.show(edit app)
    if ui.is_pressed(:char('q'), help: "quit") { ui.quit() }
    ui.key_help()
  })

  form_view.show(edit app)
}

fn heading(app: App) {
  ui.row(gap: 2, () => {
    ui.label(
      app.schedule.timetable.title else "Processions at the Crossing",
      style: styles.strong,
      width: :fill,
    )
    count = app.schedule.conflicts.size
    if count == 0 {
      ui.label("No conflicts", style: styles.good)
    } else {
      ui.label(count.with_noun("conflict", "conflicts"), style: styles.bad)
    }
  })
}
