// These tests run the real main on a simulated machine.
import sim
import tasks
import extra/tui
import server/scenarios {
  CommandResult, HostProcess, becomes_true, main_host, read_file, read_file_bytes, write_file,
  remove_file, run_command, start_command,
}
import ./builders {
  Sketch, a_long_search, a_long_wait, heads, in_pairs, sketched, timetable_of, two_waits,
}
import ./driver {
  alt, backspace, control_h, down, erase, escape, interrupt, left, right, suspend, up,
}

const example_json: [u8] = embed "../examples/palm-sunday.json"

fn with_example(scene: fn()) {
  scenarios.run(
    main,
    autostart: false,
    files: [("day.json", example_json), ("notes.txt", "candles")],
    scene,
  )
}

fn screen(app: HostProcess) -> Text {
  var pane = tui.Pane.new(80, 24, 0)
  _ = pane.push(app.terminal_output().bytes)
  pane.frame(0).text()
}

// Types the keys, and waits for the screen to show the text.
fn press(app: HostProcess, keys: Str, expected: Str) {
  app.type_text(keys)
  expect becomes_true(5s, () => screen(app).contains(expected))
}

fn open(arguments: Str) -> HostProcess {
  app = start_command(arguments, has_terminal: true)
  press(app, "", "quit")
  app
}

test "q is a success, and Ctrl-C isn't" with scenarios {
  (key, exit_code) = each(("q", 0), (interrupt, 130))
  with_example(() => {
    app = open("day.json")
    expect screen(app).contains("Palm Sunday")
    app.type_text(key)
    expect app.wait_for_exit(5s) == exit_code
  })
}

test "--print needs no terminal" with scenarios {
  with_example(() => {
    sheets = itinerary.for_all(Schedule.new(file_format.example()))
    expect run_command("day.json --print") == CommandResult { stdout: sheets }
    expect run_command("other.json --print")
      == CommandResult { exit_code: 1, stderr: "processions: there's no such timetable\n" }
  })
}

test "--print takes no --out" with scenarios {
  with_example(() => {
    result = run_command("day.json --print --out x.txt")
    expect result.exit_code == 2 and result.stdout == "" and read_file("x.txt") is none
    expect result.stderr.contains("--print writes to standard output, so it takes no --out")
  })
}

test "it says so if there's no terminal" with scenarios {
  with_example(() => {
    result = run_command("day.json")
    expect result.exit_code == 1 and result.stderr.contains("can't use the terminal")
  })
}

test "a file that isn't a timetable is left alone" with scenarios {
  with_example(() => {
    result = run_command("notes.txt")
    expect result.exit_code == 1 and result.stderr.contains("isn't a valid timetable")
    expect read_file("notes.txt") == "candles"
  })
}

fn saved_title(path: Str) -> Text? { file_format.decode(try read_file(path)).title }

fn retitle(app: HostProcess, title: Str) { press(app, "t{erase}{title}\r", title) }

test "a change is saved by itself, so a kill doesn't lose it" with scenarios {
  path = each("day.json", "new.json")
  with_example(() => {
    app = open(path)
    retitle(app, "Holy Monday")
    expect becomes_true(1s, () => saved_title(path) == "Holy Monday")
    app.signal(:kill)
    expect screen(open(path)).contains("Holy Monday")
  })
}

test "a change in the last moment is saved, however the program is stopped" with scenarios {
  stop = each("q", interrupt, "hangup", "term")
  with_example(() => {
    app = open("day.json")
    retitle(app, "Holy Monday")
    match stop {
      "hangup" => app.signal(:hup)
      "term" => app.signal(:term)
      else => app.type_text(stop)
    }

    expect app.wait_for_exit(10s) is not none and saved_title("day.json") == "Holy Monday"
  })
}

test "a crash or a failing disk during a save leaves the old timetable or the new" with scenarios {
  with_example(() => {
    app = open("day.json")
    exit_code = simulate(() => {
      app.type_text("t{erase}Holy Monday\rq")
      app.wait_for_exit(60s)
    })

    saved = file_format.decode(read_file("day.json") else "")
    expect saved.processions == file_format.example().processions
    expect saved.title == "Holy Monday" or (saved == file_format.example() and exit_code != 0)

    // Nothing that it left behind keeps the next run from saving.
    retitle(open("day.json"), "Holy Tuesday")
    expect becomes_true(5s, () => saved_title("day.json") == "Holy Tuesday")
  })
}

test "looking at a file doesn't rewrite it" with scenarios {
  with_example(() => {
    app = open("day.json")
    app.type_text("{right}q")
    expect app.wait_for_exit(5s) == 0 and read_file("day.json") == example_json.utf8()
  })
}

test "on a full disk it warns, and saves once there's room" with scenarios {
  with_example(() => {
    app = open("day.json")
    main_host().edit_disk(disk => disk.free_bytes = 0)
    retitle(app, "Holy Monday")
    press(app, "", "NOT SAVED")
    expect read_file("day.json") == example_json.utf8()

    main_host().edit_disk(disk => disk.free_bytes = 1 << 30)
    expect becomes_true(1s, () => not screen(app).contains("NOT SAVED"))
    expect saved_title("day.json") == "Holy Monday"
  })
}

test "work that can't be saved is printed at the end" with scenarios {
  with_example(() => {
    app = open("day.json")
    write_file("day.json", "half edited")
    retitle(app, "Holy Monday")
    app.type_text("q")
    expect app.wait_for_exit(5s) == 1 and read_file("day.json") == "half edited"
    expect app.terminal_output().contains(`"title": "Holy Monday"`)
  })
}

test "of two copies that save at once, one is told, and can choose either version" with scenarios {
  with_example(() => {
    copies = [(open("day.json"), "Monday"), (open("day.json"), "Tuesday")]
    for (app, title) in copies { app.type_text("t{erase}{title}\r") }
    expect becomes_true(5s, () => copies.any(((app, _)) => screen(app).contains("NOT SAVED")))

    (first, second) = if screen(copies[0].0).contains("NOT SAVED") {
      (copies[1], copies[0])
    } else {
      (copies[0], copies[1])
    }

    expect saved_title("day.json") == first.1 and not screen(first.0).contains("NOT SAVED")
    expect screen(second.0)
      .contains("NOT SAVED: someone else changed the file. Press L to load their version")
    press(second.0, "L", first.1)
    press(second.0, "u", second.1)
    expect becomes_true(1s, () => saved_title("day.json") == second.1)

    // The version that was overwritten can still be got back after more work.
    retitle(second.0, "Wednesday")
    press(second.0, "uu", first.1)
    expect becomes_true(1s, () => saved_title("day.json") == first.1)
  })
}

test "L doesn't load the file from under an open dialog" with scenarios {
  (dialog, shown) =
    each(("n", "New brotherhood"), ("D", "y remove"), ("2\r", "Enter apply"), ("2s", "Enter apply"))
  with_example(() => {
    app = open("day.json")
    write_file("day.json", `{"processions": []}`)
    retitle(app, "Holy Monday")
    press(app, "", "NOT SAVED")
    press(app, dialog, shown)
    app.type_text("L")
    expect not becomes_true(1s, () => not screen(app).contains("Holy Monday"))
    press(app, escape, "Holy Monday")
    expect becomes_true(1s, () => not screen(app).contains(shown))
    press(app, "L", "Loaded the file")
  })
}

// Types the keys, and returns the screen once any change has had time to be saved.
fn screen_after(app: HostProcess, keys: Str) -> Text {
  app.type_text(keys)
  _ = tasks.sleep(500ms)
  screen(app)
}

// The screen as one line, so that a message can be found wherever it wraps.
fn unwrapped(screen: Str) -> Text { screen.words().list().join(" ") }

test "Alt keys don't close a form, free a cathedral time or delete a landmark" with scenarios {
  with_example(() => {
    app = open("new.json")
    expect screen_after(app, "x{left}{down.repeat(4)}\r").contains("Esc cancel")
    day = read_file("new.json") else panic("the example wasn't saved")
    for key in ["f", "b", "d", backspace, "q"] {
      expect screen_after(app, alt(key)).contains("Esc cancel") and read_file("new.json") == day
    }

    route = screen_after(app, escape)
    expect route.contains("23:50*") and not route.contains("Esc cancel")
    for key in ["f", "d"] {
      expect screen_after(app, alt(key)) == route and read_file("new.json") == day
    }

    expect not screen_after(app, "f").contains("23:50*")
    expect screen_after(app, "u").contains("23:50*")
    plan = screen_after(app, "2s")
    expect plan.contains("A plan for the day") and screen_after(app, alt("x")) == plan
  })
}

// Every key that prints in ASCII, a letter that isn't ASCII, and both spellings of Backspace.
fn keys_with_alt() -> List<Text> {
  List.filled_by(95, i => "{Char(u8(32 + i))}").map(key => alt(key))
    + [alt("ñ"), alt(backspace), alt(control_h)]
}

test "outside a form, no Alt key does anything, on any screen or in any dialog" with scenarios {
  (path, place) = each(
    ("new.json", ""),
    ("day.json", "ffu1"),  // There's something to undo, and something to redo.
    ("day.json", "D"),
    ("day.json", "2"),
    ("day.json", "2\r"),
    ("day.json", "2s"),
    ("day.json", "3"),
    ("day.json", "4"),
  )

  with_example(() => {
    app = open(path)
    shown = screen_after(app, place)
    saved = read_file(path)
    for key in keys_with_alt() { expect screen_after(app, key) == shown }
    expect read_file(path) == saved and read_file("itineraries.txt") is none
    expect app.exit_code() is none
  })
}

test "no key but Enter or Esc leaves a form, and none changes the timetable" with scenarios {
  form = each("n", "b", "t", "a", "\r")
  arrows = [up, down, left, right].map(arrow => alt(arrow))

  // Ctrl-C quits and Ctrl-Z suspends. Ctrl-M is Enter, and Ctrl-[ is Esc.
  plain = List
    .filled_by(128, i => "{Char(u8(i))}")
    .filter(key => not "{interrupt}{suspend}\r{escape}".contains(key))
  with_example(() => {
    app = open("day.json")
    press(app, form, "Esc cancel")
    for key in keys_with_alt() + arrows + plain + [alt("\r")] {
      expect screen_after(app, key).contains("Esc cancel")
    }

    expect not screen_after(app, escape).contains("Esc cancel")
    expect screen_after(app, "u").contains("There's nothing to undo.")
    expect read_file("day.json") == example_json.utf8()
  })
}

fn saved_heads(path: Str) -> Text {
  file_format.decode(read_file(path) else "").processions.map(route => heads(route)).join(" ")
}

test "a plan reaches the file only once it's agreed, and all at once" with scenarios {
  day = file_format.encode(a_long_wait())
  with_example(() => {
    write_file("cuna.json", day)
    app = open("cuna.json")
    press(app, "2s", "Conflicts 1 → 1, waiting 50 → 10 min")
    press(app, escape, "Kept waiting")
    expect not becomes_true(1s, () => read_file("cuna.json") != day)

    for (keys, times) in [("s\r", "23:20 00:10+1"), ("u", "23:40 23:50"), ("r", "23:20 00:10+1")] {
      app.type_text(keys)
      expect becomes_true(1s, () => saved_heads("cuna.json") == times)
    }
  })
}

test "being left out of a plan never reaches the file" with scenarios {
  day = file_format.encode(two_waits())
  with_example(() => {
    write_file("two.json", day)
    app = open("two.json")
    for (keys, closing, shown) in [
      ("2sx", escape, "Conflicts 2 → 1"),
      ("sx{right}x", "\r", "Conflicts 2 → 2"),
    ] {
      press(app, keys, shown)
      press(app, closing, "Kept waiting")
      expect not becomes_true(1s, () => read_file("two.json") != day)
    }

    press(app, "sx\r", "The plan is applied.")
    expect becomes_true(1s, () => read_file("two.json") == day.replace("23:55", "00:05+1"))
  })
}

test "a long search goes on by itself, and a change just before it is saved" with scenarios {
  with_example(() => {
    write_file("long.json", file_format.encode(a_long_search()))
    app = open("long.json")
    press(app, "tHoly Monday\r2s", "Conflicts 1 → 0")
    expect becomes_true(1s, () => saved_title("long.json") == "Holy Monday")
  })
}

test "p writes the itineraries as they now stand" with scenarios {
  (arguments, path) = each(("day.json", "itineraries.txt"), ("day.json --out a.txt", "a.txt"))
  with_example(() => {
    app = open(arguments)
    press(app, "2\r\r4", "LA AMARGURA: itinerary for marshals")
    press(app, "p", "Wrote 6 itineraries to {path}")
    expect read_file(path) == run_command("day.json --print").stdout
    expect read_file(path) is some(sheets) and sheets.contains("20:32")
  })
}

const changed_elsewhere = "Someone else changed the file. Press L to load their version."

// La Hiniesta waits 5 minutes for El Amor, unless it's at 22:30 or later.
fn at_cuna(hiniesta: Str = "22:25") -> Text {
  file_format.encode(timetable_of([
    in_pairs("El Amor", "Cuna 22:00*", 1200),
    in_pairs("La Hiniesta", "Cuna {hiniesta}", 1200),
  ]))
}

fn sheets_for(day: Str) -> Text { itinerary.for_all(Schedule.new(file_format.decode(day))) }

test "after another copy applies a plan, p prints nothing until L has loaded it" with scenarios {
  earlier_sheets: Text? = each(none, "last year's")
  with_example(() => {
    write_file("cuna.json", at_cuna())
    if earlier_sheets is some(text) { write_file("itineraries.txt", text) }
    first = open("cuna.json")
    expect screen_after(open("cuna.json"), "2s\r").contains("The plan is applied.")
    expect read_file("cuna.json") == at_cuna("22:30")

    press(first, "4p", changed_elsewhere)
    expect read_file("itineraries.txt") == earlier_sheets
    press(first, "L", "Loaded the file")
    press(first, "p", "Wrote 2 itineraries")
    expect read_file("itineraries.txt") == sheets_for(at_cuna("22:30"))
  })
}

const bad_time = "La Hiniesta: the time at Cuna has to be like 21:30 or 00:30+1."

test "L works from when p finds another timetable in the file until p finds it gone"
    with scenarios {
  with_example(() => {
    write_file("cuna.json", at_cuna())
    app = open("cuna.json")
    route = screen(app)
    write_file("cuna.json", at_cuna("22:30"))
    expect screen_after(app, "L") == route
    press(app, "4p", changed_elsewhere)

    write_file("cuna.json", at_cuna().replace("22:25", "22:65"))
    expect unwrapped(screen_after(app, "L")).contains("Can't load the file: {bad_time}")
    remove_file("cuna.json")
    press(app, "L", "There's no file to load.")

    press(app, "p", "Wrote 2 itineraries")
    expect read_file("itineraries.txt") == sheets_for(at_cuna("22:25"))
    write_file("cuna.json", at_cuna("22:30"))
    expect screen_after(app, "1L") == route
  })
}

test "a save that an invalid file held up goes through by itself once that's mended"
    with scenarios {
  with_example(() => {
    write_file("cuna.json", at_cuna())
    app = open("cuna.json")
    write_file("cuna.json", at_cuna().replace("22:25", "22:65"))
    expect unwrapped(screen_after(app, right + "+"))
      .contains("NOT SAVED: the file was changed, and is invalid: {bad_time}")

    write_file("cuna.json", at_cuna())
    expect not screen_after(app, "").contains("NOT SAVED")
    expect read_file("cuna.json") == at_cuna("22:26")
  })
}

test "p prints if the file was only indented anew, deleted or damaged" with scenarios {
  contents: Text? = each(at_cuna().replace("  ", "\t"), none, at_cuna().replace("22:25", "22:65"))
  with_example(() => {
    write_file("cuna.json", at_cuna())
    app = open("cuna.json")
    if contents is some(text) { write_file("cuna.json", text) } else { remove_file("cuna.json") }
    press(app, "4p", "Wrote 2 itineraries")
    expect read_file("itineraries.txt") == sheets_for(at_cuna())
    expect read_file("cuna.json") == contents
  })
}

test "whatever this copy has done, p refuses just if the file holds another timetable"
    with scenarios {
  // The keys that it gets before and after the file changes, and the time that they leave.
  (before, after, ours) = each(
    ("", "", "22:25"),
    ("+", "", "22:26"),
    ("", "+", "22:26"),
    ("+", "u", "22:25"),
    ("", "+u", "22:25"),
  )
  has_time_to_save = each(false, true)
  (theirs, is_another): (Text?, Bool) = each(
    (at_cuna("22:30"), true),
    (at_cuna().replace("El Amor", "La Paz"), true),
    (at_cuna(if before.is_empty() { "22:25" } else { "22:26" }).replace("\n", "\r\n"), false),
    (at_cuna("22:30").replace("22:30", "22:65"), false),
    ("", false),
    (none, false),
  )

  with_example(() => {
    write_file("cuna.json", at_cuna())
    app = open("cuna.json")
    _ = screen_after(app, right + before)
    if theirs is some(text) { write_file("cuna.json", text) } else { remove_file("cuna.json") }
    if has_time_to_save { _ = screen_after(app, after) } else { app.type_text(after) }

    shown = screen_after(app, "4p")
    expect shown.contains(if is_another { changed_elsewhere } else { "Wrote 2 itineraries" })
    expect read_file("itineraries.txt") == if is_another { none } else { sheets_for(at_cuna(ours)) }
    if is_another and theirs is some(day) {
      // L still works once the message has gone, and u takes it back.
      expect screen_after(app, "14Lp").contains("Wrote 2 itineraries")
      expect read_file("itineraries.txt") == sheets_for(day) and read_file("cuna.json") == day
      _ = screen_after(app, "u")
      expect read_file("cuna.json") == at_cuna(ours)
    }
  })
}

test "once p has refused, quitting is a success and leaves their version" with scenarios {
  // A copy that has nothing to print is told too.
  ours = each(at_cuna(), `{"processions": []}`)
  with_example(() => {
    write_file("cuna.json", ours)
    app = open("cuna.json")
    write_file("cuna.json", at_cuna("22:30"))
    shown = screen_after(app, "4p")
    expect shown.contains(changed_elsewhere) and not shown.contains("NOT SAVED")
    app.type_text("q")
    expect app.wait_for_exit(5s) == 0 and read_file("cuna.json") == at_cuna("22:30")
  })
}

test "p prints what can't be saved, but not if the file can't be read" with scenarios {
  with_example(() => {
    app = open("day.json")
    sheets = run_command("day.json --print").stdout
    main_host().edit_disk(disk => disk.max_file_size = sheets.size + 100)
    shown = screen_after(app, "tHoly Monday\r4p")
    expect shown.contains("NOT SAVED") and shown.contains("Wrote 6 itineraries")
    expect read_file("itineraries.txt") is some(printed) and printed.contains("Holy Monday")

    remove_file("itineraries.txt")
    main_host().edit_disk(disk => disk.denied = ["day.json"])
    expect screen_after(app, "p").contains("Can't print") and read_file("itineraries.txt") is none
  })
}

test "a failing disk doesn't let p print a timetable that's been replaced" with scenarios {
  with_example(() => {
    write_file("cuna.json", at_cuna())
    app = open("cuna.json")
    write_file("cuna.json", at_cuna("22:30"))
    keys = each("4pq", "{right}+4pq")
    _ = simulate(() => {
      app.type_text(keys)
      app.wait_for_exit(60s)
    })

    expect read_file("itineraries.txt") is none
  })
}

test "p doesn't put old times over those that another copy prints meanwhile" with scenarios {
  operation = each(1..=50)
  with_example(() => {
    write_file("cuna.json", at_cuna())
    printer = open("cuna.json")
    (_, is_printed) = sim.pause_at_file_operation(
      operation,
      1m,
      () => {
        printer.type_text("4pq")
        printer.wait_for_exit(2m)
      },
      _ => {
        planner = open("cuna.json")
        planner.type_text("2s\r4p")
        becomes_true(10s, () => screen(planner).contains("Wrote 2 itineraries"))
      },
    )

    if operation == 50 { expect is_printed is none }  // So no operation was left out.
    if is_printed == true {
      expect read_file("itineraries.txt") == sheets_for(at_cuna("22:30"))
    }
  })
}

test "p never overwrites the timetable, and says if it can't write" with scenarios {
  (arguments, keys, message) = each(
    ("day.json --out ./day.json", "4p", "would overwrite the timetable"),
    ("itineraries.txt", "x4p", "would overwrite the timetable"),
    ("day.json --out nowhere/a.txt", "4p", "Can't print"),
    ("new.json", "4p", "nothing to print"),
  )

  with_example(() => press(open(arguments), keys, message))
}

test "p doesn't overwrite the timetable's own file even while that's damaged" with scenarios {
  with_example(() => {
    app = open("day.json --out day.json")
    write_file("day.json", "half edited")
    press(app, "4p", "Printing would overwrite the timetable.")
    expect read_file("day.json") == "half edited"
  })
}

test "p leaves another day's timetable as it was" with scenarios {
  with_example(() => {
    write_file("monday.json", example_json)
    press(open("sunday.json --out monday.json"), "x4p", "Printing would overwrite a timetable.")
    expect read_file("monday.json") == example_json.utf8()
  })
}

test "after a change, p replaces the itineraries that it wrote" with scenarios {
  with_example(() => {
    app = open("sunday.json --out sheets.txt")
    press(app, "x4p", "Wrote 6 itineraries to sheets.txt")
    press(app, "1Dy4p", "Wrote 5 itineraries to sheets.txt")
    expect read_file("sheets.txt") == run_command("sunday.json --print").stdout
  })
}

test "p replaces a file just if it can't be opened" (sketches: List<Sketch>, cut: u16)
    with scenarios {
  saved = file_format.encode(sketched(sketches))
  contents = each(
    copy saved.bytes,
    concat(["\u{feff}", saved.replace("\n", "\r\n")]),
    copy saved.bytes[..cut % saved.size],
    concat([saved, [0xff]]),
  )

  with_example(() => {
    write_file("itineraries.txt", contents)
    if run_command("itineraries.txt --print").exit_code == 0 {
      press(open("day.json"), "4p", "Printing would overwrite a timetable.")
      expect read_file_bytes("itineraries.txt") == contents
    } else {
      press(open("day.json"), "4p", "Wrote 6 itineraries")
      expect read_file("itineraries.txt") == run_command("day.json --print").stdout
    }
  })
}

test "a crash or a failing disk doesn't let p destroy a timetable" with scenarios {
  with_example(() => {
    write_file("monday.json", example_json)
    app = open("day.json --out monday.json")
    _ = simulate(() => {
      app.type_text("4pq")
      app.wait_for_exit(60s)
    })

    expect read_file("monday.json") == example_json.utf8()
  })
}

test "p doesn't destroy a timetable that another copy saves meanwhile" with scenarios {
  operation = each(1..=40)
  with_example(() => {
    printer = open("day.json --out monday.json")
    (_, exit_code) = sim.pause_at_file_operation(
      operation,
      1m,
      () => {
        printer.type_text("4pq")
        printer.wait_for_exit(2m)
      },
      _ => {
        // Only a copy that starts during the pause can run in it.
        editor = start_command("monday.json", has_terminal: true)
        if becomes_true(5s, () => screen(editor).contains("quit")) {
          editor.type_text("tHoly Monday\rq")
        }

        editor.wait_for_exit(30s) else panic("the editor didn't end")
      },
    )

    if operation == 40 { expect exit_code is none }  // So no operation was left out.

    // If the itineraries got there first, the editor doesn't claim to have saved.
    if exit_code == 0 {
      expect saved_title("monday.json") == "Holy Monday"
    } else {
      expect read_file("monday.json") == run_command("day.json --print").stdout
    }
  })
}
