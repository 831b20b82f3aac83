// The day's conflicts, the changes that are offered for each, and the plan for them all.
import unicode
import extra/term_ui as ui
import extra/tui { Style }
import ./app { App }
import ./clock
import ./conflicts { Conflict, waiting }
import ./departure
import ./offers { Offers }
import ./plan { Plan }
import ./procession { Procession }
import ./proposal { Proposal }
import ./schedule { Schedule }
import ./styles
import ./suggestions { Suggestion }
import ./timeline

// More would push the dialog's keys off a screen of 24 rows.
const max_times_shown = 10

// On a narrow screen, an offer keeps at least this much of its brotherhood's name, and its
// landmark's.
const min_name_width = 12

// Only some ways of spreading a change over a route are tried, so this can't say that none helps.
const why_nothing: Text = """
  None of the changes that were tried, of up to {departure.max_minutes} min anywhere on either route, shortens this wait without moving a fixed time, exceeding a pace or lengthening another wait.

  A change by hand may still help. Close this, and press w or b.
  """

const columns = [
  ui.TableColumn { title: "Time", width: :fixed(7) },
  ui.TableColumn { title: "Crossing" },
  ui.TableColumn { title: "Kept waiting" },
  ui.TableColumn { title: "By" },
  ui.TableColumn { title: "Wait", width: :fit },
]

pub const keys: List<Text> = [
  "↑↓ conflict",
  "Enter suggest changes",
  "s plan the day",
  "w waiting route",
  "b blocking route",
]

const plan_key_line = "Enter apply   ←→ choose   x leave out or put back   ↑↓ scroll   Esc close"

pub fn show(edit app: App) {
  if ui.is_pressed(:char('s')) { app.ask_for_plan() }

  schedule = app.schedule
  if schedule.conflicts.is_empty() {
    ui.text("No procession keeps another waiting.", style: styles.good)
    return ui.spacer()
  }

  app.conflict = ui.table_list(
    "conflicts",
    columns,
    schedule.conflicts.size,
    app.conflict,
    (row, column) => { ui.label(cell(schedule, schedule.conflicts[row], column)) },
  )

  conflict = schedule.conflicts[app.conflict]
  ui.separator()
  ui.row(() => {
    ui.label(cell(schedule, conflict, 1), style: styles.strong, width: :fill)
    ui.label(timeline.legend, style: styles.muted)
  })

  ui.with_size(
    height: :fixed(2),
    (width, _) => timeline.show(schedule, [conflict.holder, conflict.waiter], width),
  )

  if ui.is_pressed(:enter) { app.ask_for_offers() }
  if ui.is_pressed(:char('w')) { app.go_to(conflict.waiter) }
  if ui.is_pressed(:char('b')) { app.go_to(conflict.holder) }
}

fn working_dialog(edit app: App) {
  ui.dialog("working", "Trying changes", gap: 1, () => {
    ui.spinner(title: "Working…")
    ui.label("Esc give up", style: styles.muted)
    if ui.every("work", 1ms) { app.work() }
    if ui.is_pressed(:escape) { app.dismiss() }
  })
}

fn cell(schedule: Schedule, conflict: Conflict, column: Size) -> Text {
  match column {
    0 => clock.label(conflict.waiter.head)
    1 => schedule.crossings[conflict.waiter.crossing].name
    2 => schedule.name_of(conflict.waiter)
    3 => schedule.name_of(conflict.holder)
    else => "{conflict.wait()} min"
  }
}

pub fn offers_dialog(edit app: App, offers: Offers, selected: Size) {
  proved require identical(offers.schedule, app.schedule)

  changes = offers.changes else return working_dialog(edit app)
  var choice = selected, is_entered = false, is_closed = false
  title = "Changes for {cell(offers.schedule, offers.conflict, 1)}"
  ui.dialog("offers", title, width: :fixed(80), gap: 1, () => {
    if changes.is_empty() {
      ui.text(why_nothing)
      ui.label("Esc close", style: styles.muted)
    } else {
      choice = ui.list("offers", changes.size, choice, height: :fixed(changes.size), i => {
        ui.with_size(height: :fixed(1), (width, _) => ui.label(headline(changes[i], width)))
      })

      ui.column(() => {
        ui.label(changes[choice].changed.brotherhood.name, style: styles.strong)
        ui.text(new_times(offers.schedule, changes[choice]))
      })

      ui.label("Enter apply   ↑↓ choose   Esc close", style: styles.muted)
      is_entered = ui.is_pressed(:enter)
    }

    is_closed = ui.is_pressed(:escape)
  })

  if is_closed { return app.dismiss() }
  if is_entered { return app.accept(offers, changes[choice]) }
  if choice != selected { app.open(:offers(offers, choice)) }
}

// If it doesn't all fit, it's the brotherhood's name that's cut short, and then the landmark's.
fn headline(offer: Suggestion, width: Size) -> Text {
  effect = if offer.wait_left == 0 { "no wait" } else { "the wait falls to {offer.wait_left} min" }
  name = offer.changed.brotherhood.name
  var rest = " {offer.amount()}: {effect}"
  if offer.landmark() is some(landmark) {
    taken = min(unicode.display_width(name), min_name_width) + " reaches ".size + rest.size
    rest = " reaches {shortened(landmark, width - taken)}{rest}"
  } else {
    rest = " leaves{rest}"
  }

  shortened(name, width - unicode.display_width(rest)) + rest
}

fn shortened(name: Str, room: Int) -> Text { unicode.truncate(name, max(room, min_name_width)) }

// A line for each time that differs.
fn moved_times(before: Procession, after: Procession) -> List<Text> {
  var lines = List<Text>()
  for i, stop in before.stops {
    head = after.stops[i].head
    if head != stop.head {
      lines.push("{clock.label(stop.head)} → {clock.label(head)}  {stop.landmark}")
    }
  }

  lines
}

fn new_times(schedule: Schedule, offer: Suggestion) -> Text {
  var lines = moved_times(schedule.timetable.processions[offer.index], offer.changed)
  if lines.size > max_times_shown {
    hidden = lines.size - (max_times_shown - 1)
    lines.truncate(max_times_shown - 1)
    lines.push("and {hidden} more landmarks")
  }

  lines.push(
    "No fixed time moves, and no street is walked above {offer.changed.brotherhood.pace} m/min."
  )
  lines.join("\n")
}

// Returns the rows of a plan's list, and which of them has the chosen name.
fn plan_rows(plan: Plan, chosen: Size) -> (List<(Text, Style)>, Size) {
  var rows = List<(Text, Style)>(), chosen_row: Size = 0
  for index in plan.listed() {
    agreed = plan.before.timetable.processions[index]
    name = agreed.brotherhood.name
    mark = if plan.left_out.has(index) { " left out" } else { "" }
    if index == chosen {
      chosen_row = rows.size
      rows.push(("[{name}]{mark}", styles.current))
    } else {
      rows.push(("{name}{mark}", styles.strong))
    }

    for time in moved_times(agreed, plan.after.timetable.processions[index]) {
      rows.push((time, styles.plain))
    }
  }

  (rows, chosen_row)
}

type Command = toggle_left_out | move_choice(step: i8) | apply | close

pub fn plan_dialog(edit app: App, take proposal: Proposal) {
  proved require identical(proposal.plan.before, app.schedule)

  // This is watched during a search too, since the list has forgotten its place by the end of one.
  is_newly_chosen = ui.has_changed("choice", "{proposal.choices_made}")
  if not proposal.plan.is_done() { return working_dialog(edit app) }

  command = draw_plan(proposal, is_newly_chosen) else return
  match command {
    :toggle_left_out => app.toggle_left_out(proposal)
    :move_choice(step) => {
      proposal.move_choice(step)
      app.open(:plan(proposal))
    }
    :apply => app.apply_plan(proposal.plan)
    :close => app.dismiss()
  }
}

// Returns what a key has asked for, if anything.
fn draw_plan(proposal: Proposal, is_newly_chosen: Bool) -> Command? {
  before = proposal.plan.before
  after = proposal.plan.after
  (rows, chosen_row) = plan_rows(proposal.plan, proposal.chosen)
  var command: Command? = none
  ui.dialog("plan", "A plan for the day", width: :fixed(80), height: :percent(75), gap: 1, () => {
    counts = "Conflicts {before.conflicts.size} → {after.conflicts.size}"
    ui.text("{counts}, waiting {waiting(before.conflicts)} → {waiting(after.conflicts)} min")
    ui.scroll_list("times", rows.size, i => ui.text(rows[i].0, style: rows[i].1))
    if is_newly_chosen { ui.scroll_to("times", chosen_row) }
    ui.text(plan_key_line, style: styles.muted)
    if ui.is_pressed(:char('x')) { command = :toggle_left_out }
    if ui.is_pressed(:left) { command = :move_choice(-1) }
    if ui.is_pressed(:right) { command = :move_choice(1) }
    if ui.is_pressed(:enter) { command = :apply }
    if ui.is_pressed(:escape) { command = :close }
  })

  command
}
