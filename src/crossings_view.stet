// Every crossing that's passed more than once, with who holds it when.
import extra/term_ui as ui
import ./schedule { Crossing, Schedule }
import ./styles
import ./timeline

pub const keys: List<Text> = ["↑↓ scroll"]

pub fn show(schedule: Schedule) {
  var shared = schedule.crossings.filter(crossing => crossing.passages.size > 1)
  if shared.is_empty() {
    ui.text("No routes share a landmark.")
    return ui.spacer()
  }

  // The busiest come first.
  shared.sort_by(crossing => -crossing.passages.size)
  ui.label(timeline.legend, style: styles.muted, align: :right)
  ui.with_size((width, _) => {
    // One column is left for the scrollbar.
    ui.scroll_list("crossings", shared.size, i => chart(schedule, shared[i], max(width - 1, 0)))
  })
}

fn chart(schedule: Schedule, crossing: Crossing, width: Size) {
  ui.label(crossing.name, style: styles.strong)
  timeline.show(schedule, crossing.passages, width)
  ui.label("")
}
