// A plan as it's put to the coordinator, who can choose a brotherhood in it and leave that out.
import ./plan { Plan }

pub type Proposal {
  pub readonly plan: Plan,
  // The procession that's chosen, by its place in the timetable.
  pub readonly chosen: Size = 0,
  // How often one has been chosen, by a key or as a search ended, even if it was the same one.
  pub readonly choices_made: Int = 0,
}

pub fn Proposal.new(take plan: Plan) -> Proposal { Proposal { plan } }

// Plans on, with about this much effort. Once that's done, the choice moves on only if the one that
// was chosen isn't listed.
pub fn Proposal.advance(edit self, effort: Int) {
  claim identical(@plan.before, old @plan.before) and @plan.left_out == old @plan.left_out

  @plan.advance(effort)
  if not @plan.is_done() { return }

  listed = @plan.listed()
  if not listed.is_empty() {
    @choose(listed.first_where(index => index >= @chosen) else listed[0])
  }
}

// The plan is done, moves nobody and has nobody to put back.
pub fn Proposal.is_empty(self) -> Bool { @plan.is_done() and @plan.listed().is_empty() }

// Chooses another of the brotherhoods that the plan lists, going round at either end.
pub fn Proposal.move_choice(edit self, step: i8) {
  claim identical(@plan, old @plan)

  listed = @plan.listed()
  at = listed.find(@chosen) else panic("the chosen brotherhood isn't listed")
  @choose(listed[(at + step).floor_mod(listed.size)])
}

fn Proposal.choose(edit self, index: Size) {
  @chosen = index
  @choices_made += 1
}

// Leaves the chosen brotherhood out of the plan, or puts it back. The plan starts again from the
// timetable, so it doesn't depend on who was left out first.
pub fn Proposal.toggle_left_out(edit self) {
  claim identical(@plan.before, old @plan.before)

  var left_out = @plan.left_out
  if left_out.has(@chosen) { _ = left_out.swap_remove(@chosen) } else { left_out.add(@chosen) }
  @plan = Plan.new(@plan.before, left_out)
}
