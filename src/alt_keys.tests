// Telling Alt from Esc depends on when the keys arrive, so these run the real main.
import server/scenarios { read_file }
import ./driver { alt, backspace, control_h, down, escape, interrupt, left, right, suspend, up }
import ./machine { example_json, open, press, screen_after }
import ./main { with_example }

test "Alt keys don't close a form, free a cathedral time or delete a landmark" with scenarios {
  with_example(() => {
    app = open("new.json")
    expect screen_after(app, "x{left}{down.repeat(4)}\r").contains("Esc cancel")
    day = read_file("new.json") else panic("the example wasn't saved")
    for key in ["f", "b", "d", backspace, "q"] {
      expect screen_after(app, alt(key)).contains("Esc cancel") and read_file("new.json") == day
    }

    route = screen_after(app, escape)
    expect route.contains("23:50*") and not route.contains("Esc cancel")
    for key in ["f", "d"] {
      expect screen_after(app, alt(key)) == route and read_file("new.json") == day
    }

    expect not screen_after(app, "f").contains("23:50*")
    expect screen_after(app, "u").contains("23:50*")
    plan = screen_after(app, "2s")
    expect plan.contains("A plan for the day") and screen_after(app, alt("x")) == plan
  })
}

// Every key that prints in ASCII, a letter that isn't ASCII, and both spellings of Backspace.
fn keys_with_alt() -> List<Text> {
  List.filled_by(95, i => "{Char(u8(32 + i))}").map(key => alt(key))
    + [alt("ñ"), alt(backspace), alt(control_h)]
}

test "outside a form, no Alt key does anything, on any screen or in any dialog" with scenarios {
  (path, place) = each(
    ("new.json", ""),
    ("day.json", "ffu1"),  // There's something to undo, and something to redo.
    ("day.json", "D"),
    ("day.json", "2"),
    ("day.json", "2\r"),
    ("day.json", "2s"),
    ("day.json", "3"),
    ("day.json", "4"),
  )

  with_example(() => {
    app = open(path)
    shown = screen_after(app, place)
    saved = read_file(path)
    for key in keys_with_alt() { expect screen_after(app, key) == shown }
    expect read_file(path) == saved and read_file("itineraries.txt") is none
    expect app.exit_code() is none
  })
}

test "no key but Enter or Esc leaves a form, and none changes the timetable" with scenarios {
  form = each("n", "b", "t", "a", "\r")
  arrows = [up, down, left, right].map(arrow => alt(arrow))

  // Ctrl-C quits and Ctrl-Z suspends. Ctrl-M is Enter, and Ctrl-[ is Esc.
  plain = List
    .filled_by(128, i => "{Char(u8(i))}")
    .filter(key => not "{interrupt}{suspend}\r{escape}".contains(key))
  with_example(() => {
    app = open("day.json")
    press(app, form, "Esc cancel")
    for key in keys_with_alt() + arrows + plain + [alt("\r")] {
      expect screen_after(app, key).contains("Esc cancel")
    }

    expect not screen_after(app, escape).contains("Esc cancel")
    expect screen_after(app, "u").contains("There's nothing to undo.")
    expect read_file("day.json") == example_json.utf8()
  })
}
