// Runs the view with no terminal.
import extra/term_ui as ui
import extra/tui { Frame }
import ./app { App }
import ./file_format
import ./timetable { Timetable }
import ./view

pub const up = "\x1b[A"
pub const down = "\x1b[B"
pub const right = "\x1b[C"
pub const left = "\x1b[D"
pub const escape = "\x1b"     // This has to end a press, since before another key it means Alt.
pub const erase = "\x15"      // Ctrl-U, which empties a field
pub const interrupt = "\x03"  // Ctrl-C
pub const suspend = "\x1a"    // Ctrl-Z
pub const backspace = "\x7f"
pub const control_h = "\x08"  // what some terminals send for Backspace

// A terminal sends Alt and a key as Esc followed at once by that key.
pub fn alt(key: Str) -> Text { escape + key }

pub fn pasted(text: Str) -> Text { "\x1b[200~{text}\x1b[201~" }

pub data Driver { app: App, session: ui.Session, save_failure: Text? = none }

pub fn Driver.new(take timetable: Timetable, size: (Int, Int) = (80, 24)) -> Driver {
  Driver { app: App.new(timetable), session: ui.Session.new(size) }
}

pub fn Driver.example() -> Driver { Driver.new(file_format.example()) }

pub fn Driver.render(edit self) -> Frame {
  @session.render((edit provider) => with ui.View = edit provider {
    view.show(edit @app, @save_failure)
  })
}

// Returns the screen after these keys, with each run of spaces made one.
pub fn Driver.press(edit self, keys: Str) -> Text {
  @session.send_keys(keys)
  @render().text().lines().map(line => line.words().list().join(" ")).join("\n")
}

pub fn Driver.is_working(self) -> Bool {
  match @app.dialog {
    some(:offers(offers, _)) => offers.changes is none
    some(:plan(proposal)) => not proposal.plan.is_done()
    some(:form(_) | :removal) | none => false
  }
}

// Lets time pass until the search is done, and returns the screen.
pub fn Driver.wait(edit self) -> Text {
  while @is_working() {
    @session.advance(1ms)
    _ = @render()
  }

  @press("")
}

// The rows of the dialog that have anything on them.
pub fn dialog_rows(screen: Str) -> List<Text> {
  screen.lines()
    .filter(line => line.starts_with("│"))
    .map(line => line.replace("│", "").replace("┃", ""))
    .filter_map(row => if row.is_blank() { none } else { copy row.trim() })
}

// The rows of the dialog that are offers, without its border or its scroll bar.
pub fn offers_on(screen: Str) -> List<Text> {
  screen.lines()
    .filter(line => line.starts_with("│ "))
    .filter(line => line.contains("min earlier:") or line.contains("min later:"))
    .map(line => line.trim_prefix("│ ").trim_suffix(" │").trim_suffix(" ┃"))
}
