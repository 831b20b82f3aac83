// Joins the screen to the files. The views themselves use none.
import io
import extra/term_ui as ui
import ./app { App }
import ./file_format
import ./file_state { FileState }
import ./itinerary
import ./storage { Storage }
import ./timetable { Timetable }
import ./view

const save_delay = 200ms

pub type Desk {
  pub readonly app: App,
  pub readonly file: FileState = :no_trouble,
  storage: Storage,
}

pub fn Desk.new(take timetable: Timetable) -> Desk {
  Desk { storage: Storage.new(timetable), app: App.new(timetable) }
}

pub fn Desk.show(edit self, path: Path, print_path: Path) {
  view.show(edit @app, @file.save_failure())

  // Work can go on after a save has failed, and it's tried again until it succeeds.
  if not @is_saved() and ui.every("save", save_delay) { @save(path) }
  if @file.allows_loading() and ui.is_pressed(:char('L')) { @reload(path) }
  if @app.screen is :itineraries and ui.is_pressed(:char('p')) { @print(path, print_path) }
}

fn Desk.is_saved(self) -> Bool { @storage.holds(@app.schedule.timetable) }

// Saves any changes. If that fails, `file` has the reason.
pub fn Desk.save(edit self, path: Path) {
  claim @app.schedule.timetable == old @app.schedule.timetable
  claim @file.save_failure() is not none or @is_saved()

  if @is_saved() { return }

  @storage.save(path, @app.schedule.timetable) catch e {
    @file = match e {
      io.Error(problem) => :unwritable("{problem}")
      file_format.Unreadable(problem) =>
        :unwritable("the file was changed, and is invalid: {problem.reason}")
      storage.ChangedElsewhere(_) => :changed_elsewhere(has_refused_save: true)
    }

    return
  }

  @file = :no_trouble
}

fn Desk.reload(edit self, path: Path) {
  loaded = storage.load(path) catch e {
    return @app.refuse(match e {
      io.Error(problem) => "Can't load the file: {problem}"
      file_format.Unreadable(problem) => "Can't load the file: {problem.reason}"
    })
  }

  theirs = loaded else return @app.refuse("There's no file to load.")
  @storage = Storage.new(theirs)
  @app.change(theirs)
  @file = :no_trouble
  @app.notice = :done("Loaded the file. To put your version back in its place, press u.")
}

data NothingToPrint {}
data IsOwnFile {}

fn Desk.print(edit self, path: Path, print_path: Path) {
  // A new timetable has to be on the disk before it can be recognized there.
  @save(path)
  @write_sheets(path, print_path) catch e {
    if e is storage.ChangedElsewhere(_) { @file.note_look(is_replaced: true) }
    return @app.refuse(match e {
      storage.ChangedElsewhere(_) => as_sentence(file_state.changed_message)
      NothingToPrint(_) => "There's nothing to print."
      IsOwnFile(_) => "Printing would overwrite the timetable."
      storage.HoldsTimetable(_) => "Printing would overwrite a timetable."
      io.Error(problem) => "Can't print: {problem}"
    })
  }

  count = @app.processions().size.with_noun("itinerary", "itineraries")
  @app.notice = :done("Wrote {count} to {print_path.display()}, a page each.")
}

fn Desk.write_sheets(edit self, path: Path, print_path: Path) {
  @storage.check_not_replaced(path)
  @file.note_look(is_replaced: false)
  if @app.processions().is_empty() { fail NothingToPrint {} }

  // Another day's timetable can only be known by what's in it, as it is below. That would miss our
  // own while it's damaged, as in the middle of an edit by hand, so ours is known by its path.
  if io.is_same_file(path, print_path) { fail IsOwnFile {} }

  // Another copy may save and print meanwhile, and these sheets mustn't then replace its own.
  sheets = itinerary.for_all(@app.schedule)
  storage.write_unless_timetable(print_path, sheets, () => @storage.check_not_replaced(path))
}

fn as_sentence(clause: Str) -> Text { "{clause[..1].upper_ascii()}{clause[1..]}." }
