// What `p` writes and what it refuses to, with the real main on a simulated machine.
import sim
import server/scenarios {
  becomes_true, main_host, read_file, read_file_bytes, remove_file, run_command, start_command,
  write_file,
}
import ./builders { Sketch, sketched }
import ./driver { right }
import ./file_format
import ./machine {
  at_cuna, bad_time, example_json, open, press, saved_title, screen, screen_after, sheets_for,
  unwrapped,
}
import ./main { with_example }

test "p writes the itineraries as they now stand" with scenarios {
  (arguments, path) = each(("day.json", "itineraries.txt"), ("day.json --out a.txt", "a.txt"))
  with_example(() => {
    app = open(arguments)
    press(app, "2\r\r4", "LA AMARGURA: itinerary for marshals")
    press(app, "p", "Wrote 6 itineraries to {path}")
    expect read_file(path) == run_command("day.json --print").stdout
    expect read_file(path) is some(sheets) and sheets.contains("20:32")
  })
}

const changed_elsewhere = "Someone else changed the file. Press L to load their version."

test "after another copy applies a plan, p prints nothing until L has loaded it" with scenarios {
  earlier_sheets: Text? = each(none, "last year's")
  with_example(() => {
    write_file("cuna.json", at_cuna())
    if earlier_sheets is some(text) { write_file("itineraries.txt", text) }
    first = open("cuna.json")
    expect screen_after(open("cuna.json"), "2s\r").contains("The plan is applied.")
    expect read_file("cuna.json") == at_cuna("22:30")

    press(first, "4p", changed_elsewhere)
    expect read_file("itineraries.txt") == earlier_sheets
    press(first, "L", "Loaded the file")
    press(first, "p", "Wrote 2 itineraries")
    expect read_file("itineraries.txt") == sheets_for(at_cuna("22:30"))
  })
}

test "L works from when p finds another timetable in the file until p finds it gone"
    with scenarios {
  with_example(() => {
    write_file("cuna.json", at_cuna())
    app = open("cuna.json")
    route = screen(app)
    write_file("cuna.json", at_cuna("22:30"))
    expect screen_after(app, "L") == route
    press(app, "4p", changed_elsewhere)

    write_file("cuna.json", at_cuna().replace("22:25", "22:65"))
    expect unwrapped(screen_after(app, "L")).contains("Can't load the file: {bad_time}")
    remove_file("cuna.json")
    press(app, "L", "There's no file to load.")

    press(app, "p", "Wrote 2 itineraries")
    expect read_file("itineraries.txt") == sheets_for(at_cuna("22:25"))
    write_file("cuna.json", at_cuna("22:30"))
    expect screen_after(app, "1L") == route
  })
}

test "p prints if the file was only indented anew, deleted or damaged" with scenarios {
  contents: Text? = each(at_cuna().replace("  ", "\t"), none, at_cuna().replace("22:25", "22:65"))
  with_example(() => {
    write_file("cuna.json", at_cuna())
    app = open("cuna.json")
    if contents is some(text) { write_file("cuna.json", text) } else { remove_file("cuna.json") }
    press(app, "4p", "Wrote 2 itineraries")
    expect read_file("itineraries.txt") == sheets_for(at_cuna())
    expect read_file("cuna.json") == contents
  })
}

test "whatever this copy has done, p refuses just if the file holds another timetable"
    with scenarios {
  // The keys that it gets before and after the file changes, and the time that they leave.
  (before, after, ours) = each(
    ("", "", "22:25"),
    ("+", "", "22:26"),
    ("", "+", "22:26"),
    ("+", "u", "22:25"),
    ("", "+u", "22:25"),
  )
  has_time_to_save = each(false, true)
  (theirs, is_another): (Text?, Bool) = each(
    (at_cuna("22:30"), true),
    (at_cuna().replace("El Amor", "La Paz"), true),
    (at_cuna(if before.is_empty() { "22:25" } else { "22:26" }).replace("\n", "\r\n"), false),
    (at_cuna("22:30").replace("22:30", "22:65"), false),
    ("", false),
    (none, false),
  )

  with_example(() => {
    write_file("cuna.json", at_cuna())
    app = open("cuna.json")
    _ = screen_after(app, right + before)
    if theirs is some(text) { write_file("cuna.json", text) } else { remove_file("cuna.json") }
    if has_time_to_save { _ = screen_after(app, after) } else { app.type_text(after) }

    shown = screen_after(app, "4p")
    expect shown.contains(if is_another { changed_elsewhere } else { "Wrote 2 itineraries" })
    expect read_file("itineraries.txt") == if is_another { none } else { sheets_for(at_cuna(ours)) }
    if is_another and theirs is some(day) {
      // L still works once the message has gone, and u takes it back.
      expect screen_after(app, "14Lp").contains("Wrote 2 itineraries")
      expect read_file("itineraries.txt") == sheets_for(day) and read_file("cuna.json") == day
      _ = screen_after(app, "u")
      expect read_file("cuna.json") == at_cuna(ours)
    }
  })
}

test "once p has refused, quitting is a success and leaves their version" with scenarios {
  // A copy that has nothing to print is told too.
  ours = each(at_cuna(), `{"processions": []}`)
  with_example(() => {
    write_file("cuna.json", ours)
    app = open("cuna.json")
    write_file("cuna.json", at_cuna("22:30"))
    shown = screen_after(app, "4p")
    expect shown.contains(changed_elsewhere) and not shown.contains("NOT SAVED")
    app.type_text("q")
    expect app.wait_for_exit(5s) == 0 and read_file("cuna.json") == at_cuna("22:30")
  })
}

test "p prints what can't be saved, but not if the file can't be read" with scenarios {
  with_example(() => {
    app = open("day.json")
    sheets = run_command("day.json --print").stdout
    main_host().edit_disk(disk => disk.max_file_size = sheets.size + 100)
    shown = screen_after(app, "tHoly Monday\r4p")
    expect shown.contains("NOT SAVED") and shown.contains("Wrote 6 itineraries")
    expect read_file("itineraries.txt") is some(printed) and printed.contains("Holy Monday")

    remove_file("itineraries.txt")
    main_host().edit_disk(disk => disk.denied = ["day.json"])
    expect screen_after(app, "p").contains("Can't print") and read_file("itineraries.txt") is none
  })
}

test "a failing disk doesn't let p print a timetable that's been replaced" with scenarios {
  with_example(() => {
    write_file("cuna.json", at_cuna())
    app = open("cuna.json")
    write_file("cuna.json", at_cuna("22:30"))
    keys = each("4pq", "{right}+4pq")
    _ = simulate(() => {
      app.type_text(keys)
      app.wait_for_exit(60s)
    })

    expect read_file("itineraries.txt") is none
  })
}

test "p doesn't put old times over those that another copy prints meanwhile" with scenarios {
  operation = each(1..=50)
  with_example(() => {
    write_file("cuna.json", at_cuna())
    printer = open("cuna.json")
    (_, is_printed) = sim.pause_at_file_operation(
      operation,
      1m,
      () => {
        printer.type_text("4pq")
        printer.wait_for_exit(2m)
      },
      _ => {
        planner = open("cuna.json")
        planner.type_text("2s\r4p")
        becomes_true(10s, () => screen(planner).contains("Wrote 2 itineraries"))
      },
    )

    if operation == 50 { expect is_printed is none }  // So no operation was left out.
    if is_printed == true {
      expect read_file("itineraries.txt") == sheets_for(at_cuna("22:30"))
    }
  })
}

test "p never overwrites the timetable, and says if it can't write" with scenarios {
  (arguments, keys, message) = each(
    ("day.json --out ./day.json", "4p", "would overwrite the timetable"),
    ("itineraries.txt", "x4p", "would overwrite the timetable"),
    ("day.json --out nowhere/a.txt", "4p", "Can't print"),
    ("new.json", "4p", "nothing to print"),
  )

  with_example(() => press(open(arguments), keys, message))
}

test "p doesn't overwrite the timetable's own file even while that's damaged" with scenarios {
  with_example(() => {
    app = open("day.json --out day.json")
    write_file("day.json", "half edited")
    press(app, "4p", "Printing would overwrite the timetable.")
    expect read_file("day.json") == "half edited"
  })
}

test "p leaves another day's timetable as it was" with scenarios {
  with_example(() => {
    write_file("monday.json", example_json)
    press(open("sunday.json --out monday.json"), "x4p", "Printing would overwrite a timetable.")
    expect read_file("monday.json") == example_json.utf8()
  })
}

test "after a change, p replaces the itineraries that it wrote" with scenarios {
  with_example(() => {
    app = open("sunday.json --out sheets.txt")
    press(app, "x4p", "Wrote 6 itineraries to sheets.txt")
    press(app, "1Dy4p", "Wrote 5 itineraries to sheets.txt")
    expect read_file("sheets.txt") == run_command("sunday.json --print").stdout
  })
}

test "p replaces a file just if it can't be opened" (sketches: List<Sketch>, cut: u16)
    with scenarios {
  saved = file_format.encode(sketched(sketches))
  contents = each(
    copy saved.bytes,
    concat(["\u{feff}", saved.replace("\n", "\r\n")]),
    copy saved.bytes[..cut % saved.size],
    concat([saved, [0xff]]),
  )

  with_example(() => {
    write_file("itineraries.txt", contents)
    if run_command("itineraries.txt --print").exit_code == 0 {
      press(open("day.json"), "4p", "Printing would overwrite a timetable.")
      expect read_file_bytes("itineraries.txt") == contents
    } else {
      press(open("day.json"), "4p", "Wrote 6 itineraries")
      expect read_file("itineraries.txt") == run_command("day.json --print").stdout
    }
  })
}

test "a crash or a failing disk doesn't let p destroy a timetable" with scenarios {
  with_example(() => {
    write_file("monday.json", example_json)
    app = open("day.json --out monday.json")
    _ = simulate(() => {
      app.type_text("4pq")
      app.wait_for_exit(60s)
    })

    expect read_file("monday.json") == example_json.utf8()
  })
}

test "p doesn't destroy a timetable that another copy saves meanwhile" with scenarios {
  operation = each(1..=40)
  with_example(() => {
    printer = open("day.json --out monday.json")
    (_, exit_code) = sim.pause_at_file_operation(
      operation,
      1m,
      () => {
        printer.type_text("4pq")
        printer.wait_for_exit(2m)
      },
      _ => {
        // Only a copy that starts during the pause can run in it.
        editor = start_command("monday.json", has_terminal: true)
        if becomes_true(5s, () => screen(editor).contains("quit")) {
          editor.type_text("tHoly Monday\rq")
        }

        editor.wait_for_exit(30s) else panic("the editor didn't end")
      },
    )

    if operation == 40 { expect exit_code is none }  // So no operation was left out.

    // If the itineraries got there first, the editor doesn't claim to have saved.
    if exit_code == 0 {
      expect saved_title("monday.json") == "Holy Monday"
    } else {
      expect read_file("monday.json") == run_command("day.json --print").stdout
    }
  })
}
