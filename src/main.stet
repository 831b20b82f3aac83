// processions FILE
//
// A timetable for long processions, on the terminal.
import cli
import io
import screen_io { ScreenIo }
import system
import terminal
import extra/term_ui as ui
import ./desk { Desk }
import ./file_format
import ./itinerary
import ./schedule { Schedule }
import ./storage
import ./timetable { Timetable }

// Plans the processions of one day, which are kept in FILE.
data Options {
  file: cli.File,
  out: cli.File?,  // where the p key writes the itineraries, instead of itineraries.txt
  print: Bool,     // print every itinerary, and don't open the screen
} where not (print and out is not none), "--print writes to standard output, so it takes no --out"

Options is cli.Cli { file as "FILE", out as "--out SHEETS" }

// How long the program has to finish after a signal such as SIGTERM.
const time_to_stop = 5s

type Failure { message: LogLine }

fn load(path: Path) -> Timetable? {
  storage.load(path) catch e {
    fail Failure {
      message: match e {
        io.Error(problem) => "can't read the timetable: {problem}"
        file_format.Unreadable(problem) =>
          "that file isn't a valid timetable: {system.unquoted_line(problem.reason)}"
      },
    }
  }
}

fn print_itineraries(path: Path) {
  timetable = load(path) else fail Failure { message: "there's no such timetable" }
  io.write_stdout(itinerary.for_all(Schedule.new(timetable))) catch e {
    fail Failure { message: "can't print the itineraries: {e}" }
  }
}

fn run_on_screen(path: Path, print_path: Path) -> ui.Ending {
  var desk = Desk.new(load(path) else Timetable.new())
  (ending, received) = terminal.full_screen(time_to_stop, screen => with ScreenIo = screen.io() {
    options = ui.Options { uses_mouse: false }
    ui.run(edit desk, options, (edit draft, edit provider) => with ui.View = edit provider {
      draft.show(path, print_path)
    })
  }) catch e {
    fail Failure { message: "can't use the terminal: {e}" }
  }

  // If a signal stopped the program, it exits by that signal once main has returned.
  if received is some(signal) { Signals.exit_with_signal(signal) }

  desk.save(path)
  if desk.file.save_failure() is not none {
    Console.print(file_format.encode(desk.app.schedule.timetable))
    fail Failure { message: "the timetable couldn't be saved, so it's printed above" }
  }

  ending
}

fn run(options: Options) -> u8 {
  if options.print {
    print_itineraries(options.file.path())
    return 0
  }

  print_path: Path = if options.out is some(file) { file.path() } else { "itineraries.txt" }
  match run_on_screen(options.file.path(), print_path) {
    :quit => 0
    :interrupted => 130  // as a shell reports Ctrl-C
  }
}

fn main() -> u8 {
  options = cli.read<Options>("processions") catch e { return cli.report(e) }
  run(options) catch failure { io.report(1, "processions: {failure.message}") }
}
