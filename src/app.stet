// The state of the interface, and what the coordinator can do to it.
import ./form { Field, Form }
import ./procession { Procession }
import ./schedule { Schedule }
import ./timetable { Timetable }

// The state is copied for every key, so its large parts are shared.
pub data App {
  schedule: Frozen<Schedule>,
  // What's selected in each list, or 0 if the list is empty.
  procession: Size = 0,
  stop: Size = 0,
  form: Form? = none,
}

pub fn App.new(take timetable: Timetable) -> App {
  App { schedule: Frozen.of(Schedule.new(timetable)) }
}

pub fn App.processions(self) -> [Procession] { @schedule.timetable.processions }

// Moves to another brotherhood, going round at either end.
pub fn App.turn(edit self, step: i8) {
  if @processions().is_empty() { return }
  @procession = (@procession + step).floor_mod(@processions().size)
  @stop = 0
}

// Every change to the timetable comes through here.
pub fn App.change(edit self, take timetable: Timetable) {
  @schedule = Frozen.of(Schedule.new(timetable))
}

// Applies the open form. If it's refused, it stays open and this returns the field to correct.
pub fn App.submit(edit self) -> Field? {
  edit form = @form else panic("no form is open")
  changed = form.apply(@schedule.timetable) catch refusal {
    form.complaint = refusal.message
    return refusal.field
  }

  match form.subject {
    :day => {}
    :brotherhood(index) => (@procession, @stop) = (index, 0)
    :stop(_, index, _) => @stop = index
  }

  @form = none
  @change(changed)
  none
}
