// These tests run the real main on a simulated machine.
import extra/tui
import server/scenarios {
  CommandResult, HostProcess, becomes_true, read_file, run_command, start_command,
}

const example_json: [u8] = embed "../examples/palm-sunday.json"

fn with_example(scene: fn()) {
  scenarios.run(
    main,
    autostart: false,
    files: [("day.json", example_json), ("notes.txt", "candles")],
    scene,
  )
}

fn screen(app: HostProcess) -> Text {
  var pane = tui.Pane.new(80, 24, 0)
  _ = pane.push(app.terminal_output().bytes)
  pane.frame(0).text()
}

// Types the keys, and waits for the screen to show the text.
fn press(app: HostProcess, keys: Str, expected: Str) {
  app.type_text(keys)
  expect becomes_true(5s, () => screen(app).contains(expected))
}

fn open(arguments: Str) -> HostProcess {
  app = start_command(arguments, has_terminal: true)
  press(app, "", "quit")
  app
}

test "q is a success, and Ctrl-C isn't" with scenarios {
  (key, exit_code) = each(("q", 0), ("\x03", 130))
  with_example(() => {
    app = open("day.json")
    expect screen(app).contains("Palm Sunday")
    app.type_text(key)
    expect app.wait_for_exit(5s) == exit_code
  })
}

test "--print needs no terminal" with scenarios {
  with_example(() => {
    sheets = itinerary.for_all(Schedule.new(file_format.example()))
    expect run_command("day.json --print") == CommandResult { stdout: sheets }
    expect run_command("other.json --print")
      == CommandResult { exit_code: 1, stderr: "processions: there's no such timetable\n" }
  })
}

test "it says so if there's no terminal" with scenarios {
  with_example(() => {
    result = run_command("day.json")
    expect result.exit_code == 1 and result.stderr.contains("can't use the terminal")
  })
}

test "a file that isn't a timetable is left alone" with scenarios {
  with_example(() => {
    result = run_command("notes.txt")
    expect result.exit_code == 1 and result.stderr.contains("isn't a valid timetable")
    expect read_file("notes.txt") == "candles"
  })
}
