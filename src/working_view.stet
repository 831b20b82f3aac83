// The dialog that stands in for offers or a plan during their search, and keeps that going.
import extra/term_ui as ui
import ./app { App }
import ./styles

pub fn show(edit app: App) {
  ui.dialog("working", "Trying changes", gap: 1, () => {
    ui.spinner(title: "Working…")
    ui.label("Esc give up", style: styles.muted)
    if ui.every("work", 1ms) { app.work() }
    if ui.is_pressed(:escape) { app.dismiss() }
  })
}
