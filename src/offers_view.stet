// The dialog with the changes that are offered for one conflict.
import extra/term_ui as ui
import ./app { App }
import ./offers { Offers }
import ./schedule { Schedule }
import ./shift
import ./styles
import ./suggestions { Suggestion }
import ./wording
import ./working_view

// More would push the dialog's keys off a screen of 24 rows.
const max_times_shown = 10

// Only some ways of spreading a change over a route are tried, so this can't say that none helps.
const why_nothing: Text = """
  None of the changes that were tried, of up to {shift.max_minutes} min anywhere on either route, shortens this wait without moving a fixed time, exceeding a pace or lengthening another wait.

  A change by hand may still help. Close this, and press w or b.
  """

pub fn show(edit app: App, offers: Offers, selected: Size) {
  proved require identical(offers.schedule, app.schedule)

  changes = offers.changes else return working_view.show(edit app)
  var choice = selected, is_entered = false, is_closed = false
  title = "Changes for {offers.schedule.crossing_name(offers.conflict.waiter)}"
  ui.dialog("offers", title, width: :fixed(80), gap: 1, () => {
    if changes.is_empty() {
      ui.text(why_nothing)
      ui.label("Esc close", style: styles.muted)
    } else {
      choice = ui.list("offers", changes.size, choice, height: :fixed(changes.size), i => {
        ui.with_size(height: :fixed(1), (width, _) => ui.label(wording.headline(changes[i], width)))
      })

      ui.column(() => {
        ui.label(changes[choice].changed.brotherhood.name, style: styles.strong)
        ui.text(new_times(offers.schedule, changes[choice]))
      })

      ui.label("Enter apply   ↑↓ choose   Esc close", style: styles.muted)
      is_entered = ui.is_pressed(:enter)
    }

    is_closed = ui.is_pressed(:escape)
  })

  if is_closed { return app.dismiss() }
  if is_entered { return app.accept(offers, changes[choice]) }
  if choice != selected { app.open(:offers(offers, choice)) }
}

fn new_times(schedule: Schedule, offer: Suggestion) -> Text {
  var lines = wording.moved_times(schedule.timetable.processions[offer.index], offer.changed)
  if lines.size > max_times_shown {
    hidden = lines.size - (max_times_shown - 1)
    lines.truncate(max_times_shown - 1)
    lines.push("and {hidden} more landmarks")
  }

  lines.push(
    "No fixed time moves, and no street is walked above {offer.changed.brotherhood.pace} m/min."
  )
  lines.join("\n")
}
