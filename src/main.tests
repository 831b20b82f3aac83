// These tests run the real main on a simulated machine.
import server/scenarios { CommandResult, read_file, run_command }
import ./driver { interrupt }
import ./machine { example_json, open, screen }

pub fn with_example(scene: fn()) {
  scenarios.run(
    main,
    autostart: false,
    files: [("day.json", example_json), ("notes.txt", "candles")],
    scene,
  )
}

test "q is a success, and Ctrl-C isn't" with scenarios {
  (key, exit_code) = each(("q", 0), (interrupt, 130))
  with_example(() => {
    app = open("day.json")
    expect screen(app).contains("Palm Sunday")
    app.type_text(key)
    expect app.wait_for_exit(5s) == exit_code
  })
}

test "--print needs no terminal" with scenarios {
  with_example(() => {
    sheets = itinerary.for_all(Schedule.new(file_format.example()))
    expect run_command("day.json --print") == CommandResult { stdout: sheets }
    expect run_command("other.json --print")
      == CommandResult { exit_code: 1, stderr: "processions: there's no such timetable\n" }
  })
}

test "--print takes no --out" with scenarios {
  with_example(() => {
    result = run_command("day.json --print --out x.txt")
    expect result.exit_code == 2 and result.stdout == "" and read_file("x.txt") is none
    expect result.stderr.contains("--print writes to standard output, so it takes no --out")
  })
}

test "it says so if there's no terminal" with scenarios {
  with_example(() => {
    result = run_command("day.json")
    expect result.exit_code == 1 and result.stderr.contains("can't use the terminal")
  })
}

test "a file that isn't a timetable is left alone" with scenarios {
  with_example(() => {
    result = run_command("notes.txt")
    expect result.exit_code == 1 and result.stderr.contains("isn't a valid timetable")
    expect read_file("notes.txt") == "candles"
  })
}
