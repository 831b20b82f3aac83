// Joins the screen to the files. The views themselves use none.
import io
import extra/term_ui as ui
import ./app { App }
import ./file_format
import ./itinerary
import ./storage { Storage }
import ./timetable { Timetable }
import ./view

const save_delay = 200ms

pub data Desk {
  app: App,
  storage: Storage,
  // Printing found someone else's timetable in the file. There may be nothing of ours to save.
  is_outdated: Bool = false,
}

pub fn Desk.new(take timetable: Timetable) -> Desk {
  Desk { storage: Storage.new(timetable), app: App.new(timetable) }
}

pub fn Desk.show(edit self, path: Path, print_path: Path) {
  view.show(edit @app)

  // Work can go on after a save has failed, and it's tried again until it succeeds.
  if not @is_saved() and ui.every("save", save_delay) { @save(path) }
  can_reload = @app.save_failure is not none or @is_outdated
  if can_reload and ui.is_pressed(:char('L')) { @reload(path) }
  if @app.screen is :itineraries and ui.is_pressed(:char('p')) {
    @print(path, print_path) catch e {
      match e {
        io.Error(problem) => @app.refuse("Can't print: {problem}")
        storage.ChangedElsewhere(_) => {
          @is_outdated = true
          @app.refuse("Someone else changed the file. Press L to load their version.")
        }
      }
    }
  }
}

fn Desk.is_saved(self) -> Bool { @storage.holds(@app.schedule.timetable) }

// Saves any changes. If that fails, the app has the reason.
pub fn Desk.save(edit self, path: Path) {
  claim @app.schedule.timetable == old @app.schedule.timetable
  claim @app.save_failure is not none or @is_saved()

  @app.save_failure = none
  if @is_saved() { return }

  @storage.save(path, @app.schedule.timetable) catch e {
    @app.save_failure = match e {
      io.Error(problem) => "{problem}"
      file_format.Unreadable(problem) => "the file was changed, and is invalid: {problem.reason}"
      storage.ChangedElsewhere(_) => "someone else changed the file. Press L to load their version"
    }

    return
  }

  @is_outdated = false
}

fn Desk.reload(edit self, path: Path) {
  loaded = storage.load(path) catch e {
    return @app.refuse(match e {
      io.Error(problem) => "Can't load the file: {problem}"
      file_format.Unreadable(problem) => "Can't load the file: {problem.reason}"
    })
  }

  theirs = loaded else return @app.refuse("There's no file to load.")
  @storage = Storage.new(theirs)
  @app.change(theirs)
  (@app.save_failure, @is_outdated) = (none, false)
  @app.notice = :done("Loaded the file. To put your version back in its place, press u.")
}

fn Desk.print(edit self, path: Path, print_path: Path) {
  // A new timetable has to be on the disk before it can be recognized there.
  @save(path)
  @storage.check_not_replaced(path)
  @is_outdated = false

  count = @app.processions().size
  if count == 0 { return @app.refuse("There's nothing to print.") }
  if io.is_same_file(path, print_path) {
    return @app.refuse("Printing would overwrite the timetable.")
  }

  // Another copy may save and print meanwhile, and these sheets mustn't then replace its own.
  sheets = itinerary.for_all(@app.schedule)
  storage.write_unless_timetable(
    print_path,
    sheets,
    () => @storage.check_not_replaced(path),
  ) catch storage.HoldsTimetable(_) {
    return @app.refuse("Printing would overwrite a timetable.")
  }

  @app.notice = :done(
    "Wrote {count.with_noun("itinerary", "itineraries")} to {print_path.display()}, a page each."
  )
}
