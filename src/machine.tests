// Types into the program on a simulated machine, and reads its screen and its files.
import tasks
import extra/tui
import server/scenarios { HostProcess, becomes_true, read_file, start_command }
import ./builders { in_pairs, timetable_of }
import ./file_format
import ./itinerary
import ./schedule { Schedule }

pub const example_json: [u8] = embed "../examples/palm-sunday.json"

pub fn screen(app: HostProcess) -> Text {
  var pane = tui.Pane.new(80, 24, 0)
  _ = pane.push(app.terminal_output().bytes)
  pane.frame(0).text()
}

// Types the keys, and waits for the screen to show the text.
pub fn press(app: HostProcess, keys: Str, expected: Str) {
  app.type_text(keys)
  expect becomes_true(5s, () => screen(app).contains(expected))
}

pub fn open(arguments: Str) -> HostProcess {
  app = start_command(arguments, has_terminal: true)
  press(app, "", "quit")
  app
}

// Types the keys, and returns the screen once any change has had time to be saved.
pub fn screen_after(app: HostProcess, keys: Str) -> Text {
  app.type_text(keys)
  _ = tasks.sleep(500ms)
  screen(app)
}

// The screen as one line, so that a message can be found wherever it wraps.
pub fn unwrapped(screen: Str) -> Text { screen.words().list().join(" ") }

pub fn saved_title(path: Str) -> Text? { file_format.decode(try read_file(path)).title }

// La Hiniesta waits 5 minutes for El Amor, unless it's at 22:30 or later.
pub fn at_cuna(hiniesta: Str = "22:25") -> Text {
  file_format.encode(timetable_of([
    in_pairs("El Amor", "Cuna 22:00*", 1200),
    in_pairs("La Hiniesta", "Cuna {hiniesta}", 1200),
  ]))
}

pub fn sheets_for(day: Str) -> Text { itinerary.for_all(Schedule.new(file_format.decode(day))) }

// Why that day can't be read with 22:65 for La Hiniesta.
pub const bad_time = "La Hiniesta: the time at Cuna has to be like 21:30 or 00:30+1."
