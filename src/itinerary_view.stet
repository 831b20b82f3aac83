// One brotherhood's itinerary, as it will be printed.
import extra/term_ui as ui
import ./app { App }
import ./itinerary
import ./route_view

pub const keys: List<Text> = ["←→ brotherhood", "↑↓ scroll", "p print all to a file"]

pub fn show(edit app: App) {
  if app.processions().is_empty() {
    ui.text("There are no itineraries yet.")
    return ui.spacer()
  }

  route_view.brotherhood_strip(edit app)
  ui.label("")
  sheet = itinerary.for_procession(app.schedule, app.procession)
  lines = sheet.lines()

  // Each sheet has a name of its own, so that it opens at the top.
  ui.scroll_list("sheet {app.procession}", lines.size, i => ui.text(lines[i]))
}
