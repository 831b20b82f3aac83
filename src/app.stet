// The state of the interface, and what the coordinator can do to it.
import ./procession { Procession }
import ./schedule { Schedule }
import ./timetable { Timetable }

// The state is copied for every key, so its large parts are shared.
pub data App {
  schedule: Frozen<Schedule>,
  // What's selected in each list, or 0 if the list is empty.
  procession: Size = 0,
  stop: Size = 0,
}

pub fn App.new(take timetable: Timetable) -> App {
  App { schedule: Frozen.of(Schedule.new(timetable)) }
}

pub fn App.processions(self) -> [Procession] { @schedule.timetable.processions }

// Moves to another brotherhood, going round at either end.
pub fn App.turn(edit self, step: i8) {
  if @processions().is_empty() { return }
  @procession = (@procession + step).floor_mod(@processions().size)
  @stop = 0
}
