// The state of the interface, and what the coordinator can do to it.
import ./conflicts { Passage }
import ./form { Field, Form }
import ./offers { Offers }
import ./plan { Plan }
import ./procession { Problem, Procession, Stop, is_safe_change }
import ./schedule { Schedule }
import ./suggestions
import ./timetable { Timetable }

pub table Screen | key: Char | title: Str {
  routes         | '1'       | "Routes"
  conflicts      | '2'       | "Conflicts"
  crossings      | '3'       | "Crossings"
  itineraries    | '4'       | "Itineraries"
}

pub type Notice = done(Text) | refused(Text)

// Undo and redo go to where the change was made, so that their effect can be seen.
pub data Version { timetable: Timetable, procession: Size, stop: Size }

// How much searching is done before the screen says that it's working. This takes about a tenth of
// a second, and is enough for the offers between two routes of 30 landmarks.
const effort_at_first = 1_200_000

// How much is done from then on, between one look at the keys and the next. It has to be brief,
// since an Esc and a key that pile up meanwhile are read as Alt and that key.
const effort_at_a_time = 300_000

// The state is copied for every key, so its large parts are shared.
pub type App {
  pub readonly schedule: Frozen<Schedule>,
  pub screen: Screen = :routes,
  // What's selected in each list, or 0 if the list is empty.
  pub procession: Size = 0,
  pub stop: Size = 0,
  pub conflict: Size = 0,
  pub offer: Size = 0,
  // The procession that's chosen in the plan, by its place in the timetable.
  pub readonly chosen: Size = 0,
  // At most one of these four dialogs is open, and the timetable stays as it is meanwhile.
  pub readonly offers: Offers? = none,
  pub readonly plan: Plan? = none,
  pub form: Form? = none,
  pub is_confirming_removal: Bool = false,
  // Shown until the next key.
  pub notice: Notice? = none,
  // Shown until a save succeeds.
  pub save_failure: Text? = none,
  pub readonly undo_stack: List<Frozen<Version>> = [],
  redo_stack: List<Frozen<Version>> = [],
}
  // What's on offer is right for the timetable as it stands now.
  claim if @offers is some(offers) { identical(offers.schedule, @schedule) }
  claim if @plan is some(plan) { identical(plan.before, @schedule) }
  // Whatever a key does, every timetable that undo or redo could get back before it still can be.
  claim every method except [restore] {
    history(old @undo_stack, old @schedule.timetable, old @redo_stack)
      .is_prefix_of(history(@undo_stack, @schedule.timetable, @redo_stack))
  }

// The timetables that undo and redo step through, oldest first.
spec fn history(
  past: [Frozen<Version>],
  present: Timetable,
  future: [Frozen<Version>],
) -> [Timetable] {
  past.map(version => version.timetable)
    + [present]
    + future.map(version => version.timetable).reversed()
}

pub fn App.new(take timetable: Timetable) -> App {
  App { schedule: Frozen.of(Schedule.new(timetable)) }
}

pub fn App.processions(self) -> [Procession] { @schedule.timetable.processions }

// Moves to another brotherhood, going round at either end.
pub fn App.turn(edit self, step: i8) {
  if @processions().is_empty() { return }
  @procession = (@procession + step).floor_mod(@processions().size)
  @stop = 0
}

// Every change to the timetable comes through here.
pub fn App.change(edit self, take timetable: Timetable) {
  claim @schedule.timetable == old timetable

  if timetable == @schedule.timetable { return }

  // What had been undone isn't dropped. Undo goes back over this change, and then over the undoing.
  present = @version(@procession, @stop)
  @undo_stack.push(present)
  if not @redo_stack.is_empty() {
    @undo_stack.append(@redo_stack.reversed())
    @undo_stack.push(present)
    @redo_stack.clear()
  }

  @restore(Version { timetable, procession: @procession, stop: @stop })
}

pub fn App.undo(edit self) {
  claim history(@undo_stack, @schedule.timetable, @redo_stack)
    == old history(@undo_stack, @schedule.timetable, @redo_stack)
  claim @undo_stack.size == max(old @undo_stack.size - 1, 0)

  earlier = @undo_stack.pop() else return @refuse("There's nothing to undo.")
  @redo_stack.push(@version(earlier.procession, earlier.stop))
  @restore(earlier.value)
  @notice = :done("Undone. Press r to redo.")
}

pub fn App.redo(edit self) {
  claim history(@undo_stack, @schedule.timetable, @redo_stack)
    == old history(@undo_stack, @schedule.timetable, @redo_stack)
  claim @redo_stack.size == max(old @redo_stack.size - 1, 0)

  later = @redo_stack.pop() else return @refuse("There's nothing to redo.")
  @undo_stack.push(@version(later.procession, later.stop))
  @restore(later.value)
}

fn App.version(self, procession: Size, stop: Size) -> Frozen<Version> {
  Frozen.of(Version { timetable: @schedule.timetable, procession, stop })
}

fn App.restore(edit self, version: Version) {
  (@offers, @plan) = (none, none)
  @schedule = Frozen.of(Schedule.new(version.timetable))
  @procession = min(version.procession, max(@processions().size - 1, 0))
  @stop = version.stop
}

pub fn App.refuse(edit self, reason: Str) { @notice = :refused(reason) }

// Applies the open form. If it's refused, it stays open and this returns the field to correct.
pub fn App.submit(edit self) -> Field? {
  edit form = @form else panic("no form is open")
  changed = form.apply(@schedule.timetable) catch refusal {
    form.complaint = refusal.message
    return refusal.field
  }

  subject = form.subject
  @form = none
  @change(changed)
  match subject {
    :day => {}
    :brotherhood(index) => (@procession, @stop) = (index, 0)
    :stop(_, index, _) => @stop = index
  }

  none
}

pub fn App.toggle_fixed(edit self) {
  index = @stop
  @reroute(before => {
    stop = before.stops[index]
    before.with_stop_replaced(index, Stop { ..stop, is_fixed: not stop.is_fixed })
  })
}

// Only one procession's times differ, and none of those is fixed or needs more than its pace.
spec fn is_safe_retiming(before: Timetable, after: Timetable, index: Int) -> Bool {
  after.title == before.title
    and after.processions.size == before.processions.size
    and every i in 0..before.processions.size {
      if i == index {
        is_safe_change(before.processions[i], after.processions[i])
      } else {
        after.processions[i] == before.processions[i]
      }
    }
}

pub fn App.move_times(edit self, minutes: i8) {
  claim is_safe_retiming(old @schedule.timetable, @schedule.timetable, old @procession)

  // It does move the selected time, unless it says why not.
  claim @notice is some(:refused(_))
    or @processions()[old @procession].stops[old @stop].head
      == old @processions()[@procession].stops[@stop].head + minutes

  index = @stop
  if @processions()[@procession].stops[index].is_fixed {
    return @refuse("That time is fixed. Press f to free it.")
  }

  @reroute(before => before.with_times_moved(index, minutes))
}

pub fn App.remove_stop(edit self) {
  index = @stop
  @notice = :done("Removed {@processions()[@procession].stops[index].landmark}. Press u to undo.")
  @reroute(before => before.with_stop_removed(index))
}

pub fn App.remove_procession(edit self) {
  var timetable = @schedule.timetable
  timetable.remove(@procession)
  @is_confirming_removal = false
  @change(timetable)
}

pub fn App.go_to(edit self, passage: Passage) {
  (@screen, @procession, @stop) = (:routes, passage.procession, passage.stop)
}

pub fn App.ask_for_offers(edit self) {
  claim @offers is some(offers) and offers.conflict == @schedule.conflicts[@conflict]

  @offers = Offers.new(@schedule, @schedule.conflicts[@conflict])
  @offer = 0
  @work(effort_at_first)
}

pub fn App.ask_for_plan(edit self) {
  claim @schedule.timetable == old @schedule.timetable
  claim if old @plan is none and @plan is some(plan) { plan.left_out.is_empty() }

  if @schedule.conflicts.is_empty() {
    @notice = :done("There's nothing to settle.")
    return
  }

  @plan = Plan.new(@schedule)
  @chosen = 0
  @work(effort_at_first)
}

pub fn App.is_working(self) -> Bool {
  (@offers is some(offers) and offers.changes is none)
    or (@plan is some(plan) and not plan.is_done())
}

// Searches for a moment more.
pub fn App.work(edit self, effort: Int = effort_at_a_time) {
  claim @schedule.timetable == old @schedule.timetable
  claim if @plan is some(now) { old @plan is some(was) and now.left_out == was.left_out }

  if edit @offers is some(offers) { offers.advance(effort) }
  if edit @plan is some(plan) { plan.advance(effort) }
  if @plan is some(plan) and plan.is_done() { @present(plan.listed()) }
}

// Chooses a brotherhood that the finished plan lists, or closes the plan if there's none. The
// choice moves on only if the one that was chosen isn't listed.
fn App.present(edit self, listed: [Size]) {
  if listed.is_empty() {
    @plan = none
    return @refuse("No change that was tried shortens any wait.")
  }

  @chosen = listed.first_where(index => index >= @chosen) else listed[0]
}

// Chooses another of the brotherhoods that the plan lists, going round at either end.
pub fn App.choose(edit self, step: i8) {
  claim identical(self, App { ..old self, chosen: @chosen })

  listed = (@plan else panic("there's no plan")).listed()
  at = listed.find(@chosen) else panic("the chosen brotherhood isn't listed")
  @chosen = listed[(at + step).floor_mod(listed.size)]
}

// Leaves the chosen brotherhood out of the plan, or puts it back. The plan starts again from the
// timetable, so it doesn't depend on who was left out first.
pub fn App.toggle_left_out(edit self) {
  claim @schedule.timetable == old @schedule.timetable
  claim if old @plan is some(was) and @plan is some(now) {
    every index: Size {
      now.left_out.has(index) == (was.left_out.has(index) != (index == old @chosen))
    }
  }

  var left_out = (@plan else panic("there's no plan")).left_out
  if left_out.has(@chosen) { _ = left_out.swap_remove(@chosen) } else { left_out.add(@chosen) }
  @plan = Plan.new(@schedule, left_out)
  @work(effort_at_first)
}

// Drops the offers or the plan, whether or not they're ready.
pub fn App.dismiss(edit self) {
  claim @schedule.timetable == old @schedule.timetable

  (@offers, @plan) = (none, none)
}

// It's one change, so one undo takes it all back.
pub fn App.apply_plan(edit self) {
  claim old @plan is some(plan) and @schedule.timetable == plan.after.timetable

  // A brotherhood that said no isn't moved.
  claim if old @plan is some(plan) {
    every index in plan.left_out { @processions().get(index) == (old @processions()).get(index) }
  }

  plan = @plan.take() else panic("there's no plan")
  if plan.after.timetable == @schedule.timetable {
    @notice = :done("Nothing was changed.")
    return
  }

  @change(plan.after.timetable)
  @notice = :done("The plan is applied. Press u to undo.")
}

// Applies the selected offer.
pub fn App.accept(edit self) {
  spec before = old @schedule.value
  claim if old @offers is some(offers) and offers.changes is some(changes) {
    is_safe_retiming(before.timetable, @schedule.timetable, changes[old @offer].index)
      and changes[old @offer].is_carried_out(before, @schedule, offers.conflict)
  }

  offers = @offers.take() else panic("nothing is on offer")
  changes = offers.changes else panic("the offers aren't ready")
  offer = changes[@offer]
  (@procession, @stop) = (offer.index, offer.way.first())
  @reroute(_ => offer.changed)
  proof suggestions.keeps_its_promise(before, @schedule, offers.conflict, offer)
  @notice = :done("{offer.summary()}. Press u to undo.")
}

// Changes the selected procession's route, or says why it can't be changed.
fn App.reroute(edit self, change: fn(Procession) -> Procession fails Problem) {
  changed = change(@processions()[@procession]) catch problem { return @refuse(problem.message()) }
  var timetable = @schedule.timetable
  timetable.put(@procession, changed) catch _ { panic("a new route keeps the brotherhood's name") }
  @change(timetable)
}
