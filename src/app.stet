// The state of the interface, and what the coordinator can do to it.
import ./conflicts { Passage }
import ./form { Field, Form }
import ./offers { Offers }
import ./plan { Plan }
import ./procession { Problem, Procession, Stop, is_safe_change }
import ./proposal { Proposal }
import ./schedule { Schedule }
import ./suggestions { Suggestion }
import ./timetable { Timetable }
import ./wording

pub table Screen | key: Char | title: Str {
  routes         | '1'       | "Routes"
  conflicts      | '2'       | "Conflicts"
  crossings      | '3'       | "Crossings"
  itineraries    | '4'       | "Itineraries"
}

pub type Notice = done(Text) | refused(Text)

// While a dialog is open it takes every key, so the timetable stays as it is.
pub type Dialog =
  | form(Form)
  | removal  // of the selected procession
  | offers(Offers, selected: Size)
  | plan(Proposal)

// What it proposes is right for this timetable.
pub spec fn Dialog.is_for(self, schedule: Frozen<Schedule>) -> Bool {
  match self {
    :form(_) | :removal => true
    :offers(offers, _) => identical(offers.schedule, schedule)
    :plan(proposal) => identical(proposal.plan.before, schedule)
  }
}

// Undo and redo go to where the change was made, so that their effect can be seen.
pub data Version { timetable: Timetable, procession: Size, stop: Size }

// How much searching is done before the screen says that it's working. This takes about a tenth of
// a second, and is enough for the offers between two routes of 30 landmarks.
const effort_at_first = 1_200_000

// How much is done from then on, between one look at the keys and the next. It has to be brief,
// since an Esc and a key that pile up meanwhile are read as Alt and that key.
const effort_at_a_time = 300_000

// The state is copied for every key, so its large parts are shared.
pub type App {
  pub readonly schedule: Frozen<Schedule>,
  pub screen: Screen = :routes,
  // What's selected in each list, or 0 if the list is empty.
  pub procession: Size = 0,
  pub stop: Size = 0,
  pub conflict: Size = 0,
  pub readonly dialog: Dialog? = none,
  // Shown until the next key.
  pub notice: Notice? = none,
  pub readonly undo_stack: List<Frozen<Version>> = [],
  redo_stack: List<Frozen<Version>> = [],
}
  claim if @dialog is some(dialog) { dialog.is_for(@schedule) }
  // Whatever a key does, every timetable that undo or redo could get back before it still can be.
  claim every method except [restore] {
    history(old @undo_stack, old @schedule.timetable, old @redo_stack)
      .is_prefix_of(history(@undo_stack, @schedule.timetable, @redo_stack))
  }

// The timetables that undo and redo step through, oldest first.
spec fn history(
  past: [Frozen<Version>],
  present: Timetable,
  future: [Frozen<Version>],
) -> [Timetable] {
  past.map(version => version.timetable)
    + [present]
    + future.map(version => version.timetable).reversed()
}

pub fn App.new(take timetable: Timetable) -> App {
  App { schedule: Frozen.of(Schedule.new(timetable)) }
}

pub fn App.processions(self) -> [Procession] { @schedule.timetable.processions }

// Moves to another brotherhood, going round at either end.
pub fn App.turn(edit self, step: i8) {
  if @processions().is_empty() { return }
  @procession = (@procession + step).floor_mod(@processions().size)
  @stop = 0
}

// Every change to the timetable comes through here.
pub fn App.change(edit self, take timetable: Timetable) {
  claim @schedule.timetable == old timetable

  if timetable == @schedule.timetable { return }

  // What had been undone isn't dropped. Undo goes back over this change, and then over the undoing.
  present = @version(@procession, @stop)
  @undo_stack.push(present)
  if not @redo_stack.is_empty() {
    @undo_stack.append(@redo_stack.reversed())
    @undo_stack.push(present)
    @redo_stack.clear()
  }

  @restore(Version { timetable, procession: @procession, stop: @stop })
}

pub fn App.undo(edit self) {
  claim history(@undo_stack, @schedule.timetable, @redo_stack)
    == old history(@undo_stack, @schedule.timetable, @redo_stack)
  claim @undo_stack.size == max(old @undo_stack.size - 1, 0)

  earlier = @undo_stack.pop() else return @refuse("There's nothing to undo.")
  @redo_stack.push(@version(earlier.procession, earlier.stop))
  @restore(earlier.value)
  @notice = :done("Undone. Press r to redo.")
}

pub fn App.redo(edit self) {
  claim history(@undo_stack, @schedule.timetable, @redo_stack)
    == old history(@undo_stack, @schedule.timetable, @redo_stack)
  claim @redo_stack.size == max(old @redo_stack.size - 1, 0)

  later = @redo_stack.pop() else return @refuse("There's nothing to redo.")
  @undo_stack.push(@version(later.procession, later.stop))
  @restore(later.value)
}

fn App.version(self, procession: Size, stop: Size) -> Frozen<Version> {
  Frozen.of(Version { timetable: @schedule.timetable, procession, stop })
}

fn App.restore(edit self, version: Version) {
  @dialog = none
  @schedule = Frozen.of(Schedule.new(version.timetable))
  @procession = min(version.procession, max(@processions().size - 1, 0))
  @stop = version.stop
}

pub fn App.refuse(edit self, reason: Str) { @notice = :refused(reason) }

// Opens a dialog, or updates the one that's open.
pub fn App.open(edit self, take dialog: Dialog) {
  proved require dialog.is_for(@schedule)
  claim identical(self, App { ..old self, dialog: old dialog })

  @dialog = dialog
}

// Closes the dialog, and gives up any search.
pub fn App.dismiss(edit self) {
  claim @schedule.timetable == old @schedule.timetable

  @dialog = none
}

// Applies a form. If it's refused, it stays open and this returns the field to correct.
pub fn App.submit(edit self, form: Form) -> Field? {
  changed = form.apply(@schedule.timetable) catch refusal {
    @open(:form(Form { ..form, complaint: refusal.message }))
    return refusal.field
  }

  @dismiss()
  @change(changed)
  match form.subject {
    :day => {}
    :brotherhood(index) => (@procession, @stop) = (index, 0)
    :stop(_, index, _) => @stop = index
  }

  none
}

pub fn App.toggle_fixed(edit self) {
  index = @stop
  @reroute(before => {
    stop = before.stops[index]
    before.with_stop_replaced(index, Stop { ..stop, is_fixed: not stop.is_fixed })
  })
}

// Only one procession's times differ, and none of those is fixed or needs more than its pace.
spec fn is_safe_retiming(before: Timetable, after: Timetable, index: Int) -> Bool {
  after.title == before.title
    and after.processions.size == before.processions.size
    and every i in 0..before.processions.size {
      if i == index {
        is_safe_change(before.processions[i], after.processions[i])
      } else {
        after.processions[i] == before.processions[i]
      }
    }
}

pub fn App.move_times(edit self, minutes: i8) {
  claim is_safe_retiming(old @schedule.timetable, @schedule.timetable, old @procession)

  // It does move the selected time, unless it says why not.
  claim @notice is some(:refused(_))
    or @processions()[old @procession].stops[old @stop].head
      == old @processions()[@procession].stops[@stop].head + minutes

  index = @stop
  if @processions()[@procession].stops[index].is_fixed {
    return @refuse("That time is fixed. Press f to free it.")
  }

  @reroute(before => before.with_times_moved(index, minutes))
}

pub fn App.remove_stop(edit self) {
  index = @stop
  @notice = :done("Removed {@processions()[@procession].stops[index].landmark}. Press u to undo.")
  @reroute(before => before.with_stop_removed(index))
}

pub fn App.remove_procession(edit self) {
  var timetable = @schedule.timetable
  timetable.remove(@procession)
  @dismiss()
  @change(timetable)
}

pub fn App.go_to(edit self, passage: Passage) {
  (@screen, @procession, @stop) = (:routes, passage.procession, passage.stop)
}

pub fn App.ask_for_offers(edit self) {
  claim @dialog is some(:offers(offers, _)) and offers.conflict == @schedule.conflicts[@conflict]

  @open(:offers(Offers.new(@schedule, @schedule.conflicts[@conflict]), 0))
  @work(effort_at_first)
}

pub fn App.ask_for_plan(edit self) {
  claim @schedule.timetable == old @schedule.timetable
  claim if old @proposal() is none and @proposal() is some(now) { now.plan.left_out.is_empty() }

  if @schedule.conflicts.is_empty() {
    @notice = :done("There's nothing to settle.")
    return
  }

  @open(:plan(Proposal.new(Plan.new(@schedule))))
  @work(effort_at_first)
}

spec fn App.proposal(self) -> Proposal? {
  if @dialog is some(:plan(proposal)) { proposal } else { none }
}

// Searches for a moment more.
pub fn App.work(edit self, effort: Int = effort_at_a_time) {
  claim @schedule.timetable == old @schedule.timetable
  claim if @proposal() is some(now) {
    old @proposal() is some(was) and now.plan.left_out == was.plan.left_out
  }

  if edit @dialog is some(:offers(offers, _)) { offers.advance(effort) }
  if edit @dialog is some(:plan(proposal)) { proposal.advance(effort) }
  if @dialog is some(:plan(proposal)) and proposal.is_empty() {
    @dismiss()
    @refuse("No change that was tried shortens any wait.")
  }
}

// Plans again, with the chosen brotherhood left out or put back.
pub fn App.toggle_left_out(edit self, take proposal: Proposal) {
  proved require identical(proposal.plan.before, @schedule)
  claim @schedule.timetable == old @schedule.timetable
  claim if @proposal() is some(now) {
    every index: Size {
      now.plan.left_out.has(index)
        == ((old proposal).plan.left_out.has(index) != (index == old proposal.chosen))
    }
  }

  proposal.toggle_left_out()
  @open(:plan(proposal))
  @work(effort_at_first)
}

// It's one change, so one undo takes it all back.
pub fn App.apply_plan(edit self, plan: Plan) {
  proved require identical(plan.before, @schedule)
  claim @schedule.timetable == plan.after.timetable

  // A brotherhood that said no isn't moved.
  claim every index in plan.left_out {
    @processions().get(index) == (old @processions()).get(index)
  }

  @dismiss()
  if plan.after.timetable == @schedule.timetable {
    @notice = :done("Nothing was changed.")
    return
  }

  @change(plan.after.timetable)
  @notice = :done("The plan is applied. Press u to undo.")
}

// Applies one of these offers.
pub fn App.accept(edit self, offers: Offers, offer: Suggestion) {
  proved require identical(offers.schedule, @schedule)
  proved require offers.changes is some(changes) and changes.has(offer)

  spec before = old @schedule.value
  claim is_safe_retiming(before.timetable, @schedule.timetable, offer.index)
    and offer.is_carried_out(before, @schedule, offers.conflict)

  @dismiss()
  (@procession, @stop) = (offer.index, offer.way.first())
  @reroute(_ => offer.changed)
  proof suggestions.keeps_its_promise(before, @schedule, offers.conflict, offer)
  @notice = :done("{wording.summary(offer)}. Press u to undo.")
}

// Changes the selected procession's route, or says why it can't be changed.
fn App.reroute(edit self, change: fn(Procession) -> Procession fails Problem) {
  changed = change(@processions()[@procession]) catch problem { return @refuse(problem.message()) }
  var timetable = @schedule.timetable
  timetable.put(@procession, changed) catch _ { panic("a new route keeps the brotherhood's name") }
  @change(timetable)
}
