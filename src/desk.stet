// Joins the screen to the files. The views themselves use none.
import io
import extra/term_ui as ui
import ./app { App }
import ./file_format
import ./storage { Storage }
import ./timetable { Timetable }
import ./view

const save_delay = 200ms

pub data Desk { app: App, storage: Storage }

pub fn Desk.new(take timetable: Timetable) -> Desk {
  Desk { storage: Storage.new(timetable), app: App.new(timetable) }
}

pub fn Desk.show(edit self, path: Path) {
  view.show(edit @app)

  // Work can go on after a save has failed, and it's tried again until it succeeds.
  if not @is_saved() and ui.every("save", save_delay) { @save(path) }
  if @app.save_failure is not none and ui.is_pressed(:char('L')) { @reload(path) }
}

fn Desk.is_saved(self) -> Bool { @storage.holds(@app.schedule.timetable) }

// Saves any changes. If that fails, the app has the reason.
pub fn Desk.save(edit self, path: Path) {
  @app.save_failure = none
  if @is_saved() { return }

  @storage.save(path, @app.schedule.timetable) catch e {
    @app.save_failure = match e {
      io.Error(problem) => "{problem}"
      file_format.Unreadable(problem) => "the file was changed, and is invalid: {problem.reason}"
      storage.ChangedElsewhere(_) => "someone else changed the file. Press L to load their version"
    }
  }
}

fn Desk.reload(edit self, path: Path) {
  loaded = storage.load(path) catch e {
    return @app.refuse(match e {
      io.Error(problem) => "Can't load the file: {problem}"
      file_format.Unreadable(problem) => "Can't load the file: {problem.reason}"
    })
  }

  theirs = loaded else return @app.refuse("There's no file to load.")
  @storage = Storage.new(theirs)
  @app.change(theirs)
  @app.save_failure = none
  @app.notice = :done("Loaded the file. To put your version back in its place, press u.")
}
