// The frame around every screen, and the keys that work on all of them.
import extra/term_ui as ui
import extra/tui { Run }
import ./app { App, Screen }
import ./conflicts_view
import ./crossings_view
import ./form_view
import ./itinerary_view
import ./offers_view
import ./plan_view
import ./route_view
import ./styles
import ./warnings

// This runs again after every key or timer, so change the state only inside a handler.
pub fn show(edit app: App, save_failure: Str?) {
  ui.intercept_keys(_ => {
    app.notice = none
    false
  })

  ui.column(height: :fill, padding: (1, 0), () => {
    heading(app)
    screen_tabs(app.screen)
    keys = match app.screen {
      :routes => {
        route_view.show(edit app)
        route_view.keys(app)
      }
      :conflicts => {
        conflicts_view.show(edit app)
        conflicts_view.keys
      }
      :crossings => {
        crossings_view.show(app.schedule)
        crossings_view.keys
      }
      :itineraries => {
        itinerary_view.show(edit app)
        itinerary_view.keys
      }
    }

    if app.screen is :routes | :conflicts { warning_lines(app) }
    if save_failure is some(reason) { ui.text("NOT SAVED: {reason}", style: styles.bad) }
    notice_line(app)
    key_line(keys + ["u undo", "r redo", "q quit"])
  })

  for screen in Screen.all {
    if ui.is_pressed(:char(screen.key)) { app.screen = screen }
  }

  if ui.is_pressed(:char('u')) { app.undo() }
  if ui.is_pressed(:char('r')) { app.redo() }
  if ui.is_pressed(:char('q')) { ui.quit() }

  dialog(edit app)
}

fn dialog(edit app: App) {
  open = copy app.dialog else return
  match take open {
    :form(form) => form_view.show(edit app, form)
    :removal => route_view.removal_dialog(edit app)
    :offers(offers, selected) => offers_view.show(edit app, offers, selected)
    :plan(proposal) => plan_view.show(edit app, proposal)
  }
}

fn heading(app: App) {
  ui.row(gap: 2, () => {
    ui.label(
      app.schedule.timetable.title else "Processions at the Crossing",
      style: styles.strong,
      width: :fill,
    )
    count = app.schedule.conflicts.size
    if count == 0 {
      ui.label("No conflicts", style: styles.good)
    } else {
      ui.label(count.with_noun("conflict", "conflicts"), style: styles.bad)
    }
  })
}

fn screen_tabs(current: Screen) {
  ui.with_size(height: :fixed(1), (width, _) => {
    var runs = List<Run>()
    for screen in Screen.all {
      title = "{screen.key} {screen.title}"
      runs.push(Run { text: "─", style: styles.muted })
      runs.push(
        if screen == current {
          Run { text: "[{title}]", style: styles.current }
        } else {
          Run { text: " {title} " }
        }
      )
    }

    runs.push(Run { text: "─".repeat(max(width - tui.row_width(runs), 0)), style: styles.muted })
    ui.styled_text(runs, wraps: false)
  })
}

fn warning_lines(app: App) {
  // This is the selected route, or the one that blocks in the selected conflict.
  in_question = if app.screen is :routes {
    app.processions().get(app.procession)
  } else {
    app.schedule.conflicts.get(app.conflict)
      .map(conflict => app.processions()[conflict.holder.procession])
  }

  if in_question is some(route) and warnings.about_last_street(route) is some(warning) {
    ui.text(warning, style: styles.bad)
  }

  if warnings.about_days(app.schedule.timetable) is some(warning) {
    ui.text(warning, style: styles.bad)
  }
}

fn notice_line(app: App) {
  match app.notice {
    some(:done(message)) => ui.text(message, style: styles.good)
    some(:refused(message)) => ui.text(message, style: styles.bad)
    none => ui.label("")
  }
}

// Each entry is a key, a space and what it does. No-break spaces keep an entry on one row.
fn key_line(entries: [Text]) {
  var runs = List<Run>()
  for entry in entries {
    (key, some(action)) = entry.cut(' ') else panic("{entry} doesn't say what it does")
    runs.push(Run { text: "{key}\u{a0}", style: styles.strong })
    runs.push(Run { text: "{action.replace(" ", "\u{a0}")}  ", style: styles.muted })
  }

  ui.styled_text(runs)
}
