// The dialog with the plan for the whole day.
import extra/term_ui as ui
import extra/tui { Style }
import ./app { App }
import ./conflicts { waiting }
import ./plan { Plan }
import ./proposal { Proposal }
import ./styles
import ./wording
import ./working_view

const key_line = "Enter apply   ←→ choose   x leave out or put back   ↑↓ scroll   Esc close"

type Command = toggle_left_out | move_choice(step: i8) | apply | close

pub fn show(edit app: App, take proposal: Proposal) {
  proved require identical(proposal.plan.before, app.schedule)

  // This is watched during a search too, since the list has forgotten its place by the end of one.
  is_newly_chosen = ui.has_changed("choice", "{proposal.choices_made}")
  if not proposal.plan.is_done() { return working_view.show(edit app) }

  command = draw(proposal, is_newly_chosen) else return
  match command {
    :toggle_left_out => app.toggle_left_out(proposal)
    :move_choice(step) => {
      proposal.move_choice(step)
      app.open(:plan(proposal))
    }
    :apply => app.apply_plan(proposal.plan)
    :close => app.dismiss()
  }
}

// Returns what a key has asked for, if anything.
fn draw(proposal: Proposal, is_newly_chosen: Bool) -> Command? {
  before = proposal.plan.before
  after = proposal.plan.after
  (rows, chosen_row) = plan_rows(proposal.plan, proposal.chosen)
  var command: Command? = none
  ui.dialog("plan", "A plan for the day", width: :fixed(80), height: :percent(75), gap: 1, () => {
    counts = "Conflicts {before.conflicts.size} → {after.conflicts.size}"
    ui.text("{counts}, waiting {waiting(before.conflicts)} → {waiting(after.conflicts)} min")
    ui.scroll_list("times", rows.size, i => ui.text(rows[i].0, style: rows[i].1))
    if is_newly_chosen { ui.scroll_to("times", chosen_row) }
    ui.text(key_line, style: styles.muted)
    if ui.is_pressed(:char('x')) { command = :toggle_left_out }
    if ui.is_pressed(:left) { command = :move_choice(-1) }
    if ui.is_pressed(:right) { command = :move_choice(1) }
    if ui.is_pressed(:enter) { command = :apply }
    if ui.is_pressed(:escape) { command = :close }
  })

  command
}

// Returns the rows of a plan's list, and which of them has the chosen name.
fn plan_rows(plan: Plan, chosen: Size) -> (List<(Text, Style)>, Size) {
  var rows = List<(Text, Style)>(), chosen_row: Size = 0
  for index in plan.listed() {
    agreed = plan.before.timetable.processions[index]
    name = agreed.brotherhood.name
    mark = if plan.left_out.has(index) { " left out" } else { "" }
    if index == chosen {
      chosen_row = rows.size
      rows.push(("[{name}]{mark}", styles.current))
    } else {
      rows.push(("{name}{mark}", styles.strong))
    }

    for time in wording.moved_times(agreed, plan.after.timetable.processions[index]) {
      rows.push((time, styles.plain))
    }
  }

  (rows, chosen_row)
}
