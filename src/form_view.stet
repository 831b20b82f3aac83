// The dialog in which a form is filled in.
import extra/term_ui as ui
import ./app { App }
import ./form { Form }
import ./schedule { Schedule }
import ./styles
import ./timetable { landmark_key }

pub fn show(edit app: App, take form: Form) {
  var is_entered = false, is_canceled = false
  heading = copy form.heading
  ui.dialog("form", heading, width: :fixed(74), () => {
    for edit entry in form.entries {
      ui.row(() => {
        ui.label(entry.field.label, width: :fixed(18))
        if ui.text_input(entry.field.name, edit entry.text, placeholder: entry.field.wanted) {
          is_entered = true
        }
      })
    }

    ui.label("")
    if form.subject is :stop(_, _, _) {
      ui.label(landmark_hint(app.schedule, form.text(:landmark)), style: styles.muted)
    }

    ui.text(form.complaint, style: styles.bad)
    ui.label("Enter save, or go to what's missing   ↑↓ field   Esc cancel", style: styles.muted)
    is_canceled = ui.is_pressed(:escape)
  })

  if is_canceled { return app.dismiss() }
  if not is_entered { return app.open(:form(form)) }
  if app.submit(form) is some(wrong) { ui.focus(wrong.name) }
}

// A misspelled landmark would hide its conflicts, so this shows what's already known.
fn landmark_hint(schedule: Schedule, typed: Str) -> Text {
  if typed.is_empty() { return "" }

  key = landmark_key(typed)
  if schedule.crossings.first_where(crossing => landmark_key(crossing.name) == key) is some(same) {
    var names = List<Str>()
    for passage in same.passages { names.push_unique(schedule.name_of(passage)) }
    return "On the route of {names.join(", ")}."
  }

  similar = schedule.crossings
    .map(crossing => crossing.name)
    .filter(name => are_alike(landmark_key(name), key))
  if similar.is_empty() {
    "On no route yet."
  } else {
    "On no route yet. Did you mean {similar.join(" or ")}?"
  }
}

// A landmark that's all punctuation has an empty key, which would be part of every other.
fn are_alike(a: Str, b: Str) -> Bool {
  not a.is_empty() and not b.is_empty() and (a.contains(b) or b.contains(a))
}
