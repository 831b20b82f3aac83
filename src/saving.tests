// What reaches the file and when, with the real main on a simulated machine.
import server/scenarios { HostProcess, becomes_true, main_host, read_file, write_file }
import ./builders { a_long_search, a_long_wait, heads, two_waits }
import ./driver { erase, escape, interrupt, right }
import ./file_format
import ./machine {
  at_cuna, bad_time, example_json, open, press, saved_title, screen, screen_after, unwrapped,
}
import ./main { with_example }

fn retitle(app: HostProcess, title: Str) { press(app, "t{erase}{title}\r", title) }

test "a change is saved by itself, so a kill doesn't lose it" with scenarios {
  path = each("day.json", "new.json")
  with_example(() => {
    app = open(path)
    retitle(app, "Holy Monday")
    expect becomes_true(1s, () => saved_title(path) == "Holy Monday")
    app.signal(:kill)
    expect screen(open(path)).contains("Holy Monday")
  })
}

test "a change in the last moment is saved, however the program is stopped" with scenarios {
  stop = each("q", interrupt, "hangup", "term")
  with_example(() => {
    app = open("day.json")
    retitle(app, "Holy Monday")
    match stop {
      "hangup" => app.signal(:hup)
      "term" => app.signal(:term)
      else => app.type_text(stop)
    }

    expect app.wait_for_exit(10s) is not none and saved_title("day.json") == "Holy Monday"
  })
}

test "a crash or a failing disk during a save leaves the old timetable or the new" with scenarios {
  with_example(() => {
    app = open("day.json")
    exit_code = simulate(() => {
      app.type_text("t{erase}Holy Monday\rq")
      app.wait_for_exit(60s)
    })

    saved = file_format.decode(read_file("day.json") else "")
    expect saved.processions == file_format.example().processions
    expect saved.title == "Holy Monday" or (saved == file_format.example() and exit_code != 0)

    // Nothing that it left behind keeps the next run from saving.
    retitle(open("day.json"), "Holy Tuesday")
    expect becomes_true(5s, () => saved_title("day.json") == "Holy Tuesday")
  })
}

test "looking at a file doesn't rewrite it" with scenarios {
  with_example(() => {
    app = open("day.json")
    app.type_text("{right}q")
    expect app.wait_for_exit(5s) == 0 and read_file("day.json") == example_json.utf8()
  })
}

test "on a full disk it warns, and saves once there's room" with scenarios {
  with_example(() => {
    app = open("day.json")
    main_host().edit_disk(disk => disk.free_bytes = 0)
    retitle(app, "Holy Monday")
    press(app, "", "NOT SAVED")
    expect read_file("day.json") == example_json.utf8()

    main_host().edit_disk(disk => disk.free_bytes = 1 << 30)
    expect becomes_true(1s, () => not screen(app).contains("NOT SAVED"))
    expect saved_title("day.json") == "Holy Monday"
  })
}

test "work that can't be saved is printed at the end" with scenarios {
  with_example(() => {
    app = open("day.json")
    write_file("day.json", "half edited")
    retitle(app, "Holy Monday")
    app.type_text("q")
    expect app.wait_for_exit(5s) == 1 and read_file("day.json") == "half edited"
    expect app.terminal_output().contains(`"title": "Holy Monday"`)
  })
}

test "of two copies that save at once, one is told, and can choose either version" with scenarios {
  with_example(() => {
    copies = [(open("day.json"), "Monday"), (open("day.json"), "Tuesday")]
    for (app, title) in copies { app.type_text("t{erase}{title}\r") }
    expect becomes_true(5s, () => copies.any(((app, _)) => screen(app).contains("NOT SAVED")))

    (first, second) = if screen(copies[0].0).contains("NOT SAVED") {
      (copies[1], copies[0])
    } else {
      (copies[0], copies[1])
    }

    expect saved_title("day.json") == first.1 and not screen(first.0).contains("NOT SAVED")
    expect screen(second.0)
      .contains("NOT SAVED: someone else changed the file. Press L to load their version")
    press(second.0, "L", first.1)
    press(second.0, "u", second.1)
    expect becomes_true(1s, () => saved_title("day.json") == second.1)

    // The version that was overwritten can still be got back after more work.
    retitle(second.0, "Wednesday")
    press(second.0, "uu", first.1)
    expect becomes_true(1s, () => saved_title("day.json") == first.1)
  })
}

test "L doesn't load the file from under an open dialog" with scenarios {
  (dialog, shown) =
    each(("n", "New brotherhood"), ("D", "y remove"), ("2\r", "Enter apply"), ("2s", "Enter apply"))
  with_example(() => {
    app = open("day.json")
    write_file("day.json", `{"processions": []}`)
    retitle(app, "Holy Monday")
    press(app, "", "NOT SAVED")
    press(app, dialog, shown)
    app.type_text("L")
    expect not becomes_true(1s, () => not screen(app).contains("Holy Monday"))
    press(app, escape, "Holy Monday")
    expect becomes_true(1s, () => not screen(app).contains(shown))
    press(app, "L", "Loaded the file")
  })
}

fn saved_heads(path: Str) -> Text {
  file_format.decode(read_file(path) else "").processions.map(route => heads(route)).join(" ")
}

test "a plan reaches the file only once it's agreed, and all at once" with scenarios {
  day = file_format.encode(a_long_wait())
  with_example(() => {
    write_file("cuna.json", day)
    app = open("cuna.json")
    press(app, "2s", "Conflicts 1 → 1, waiting 50 → 10 min")
    press(app, escape, "Kept waiting")
    expect not becomes_true(1s, () => read_file("cuna.json") != day)

    for (keys, times) in [("s\r", "23:20 00:10+1"), ("u", "23:40 23:50"), ("r", "23:20 00:10+1")] {
      app.type_text(keys)
      expect becomes_true(1s, () => saved_heads("cuna.json") == times)
    }
  })
}

test "being left out of a plan never reaches the file" with scenarios {
  day = file_format.encode(two_waits())
  with_example(() => {
    write_file("two.json", day)
    app = open("two.json")
    for (keys, closing, shown) in [
      ("2sx", escape, "Conflicts 2 → 1"),
      ("sx{right}x", "\r", "Conflicts 2 → 2"),
    ] {
      press(app, keys, shown)
      press(app, closing, "Kept waiting")
      expect not becomes_true(1s, () => read_file("two.json") != day)
    }

    press(app, "sx\r", "The plan is applied.")
    expect becomes_true(1s, () => read_file("two.json") == day.replace("23:55", "00:05+1"))
  })
}

test "a long search goes on by itself, and a change just before it is saved" with scenarios {
  with_example(() => {
    write_file("long.json", file_format.encode(a_long_search()))
    app = open("long.json")
    press(app, "tHoly Monday\r2s", "Conflicts 1 → 0")
    expect becomes_true(1s, () => saved_title("long.json") == "Holy Monday")
  })
}

test "a save that an invalid file held up goes through by itself once that's mended"
    with scenarios {
  with_example(() => {
    write_file("cuna.json", at_cuna())
    app = open("cuna.json")
    write_file("cuna.json", at_cuna().replace("22:25", "22:65"))
    expect unwrapped(screen_after(app, right + "+"))
      .contains("NOT SAVED: the file was changed, and is invalid: {bad_time}")

    write_file("cuna.json", at_cuna())
    expect not screen_after(app, "").contains("NOT SAVED")
    expect read_file("cuna.json") == at_cuna("22:26")
  })
}
