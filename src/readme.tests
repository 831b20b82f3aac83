// Does what README.md tells a newcomer to do, and compares the outcome with what it shows.
import server/scenarios { read_file, run_command }
import ./file_format
import ./machine { open, screen_after, unwrapped }
import ./main { with_example }

const readme: Str = embed "../README.md"

// The keys for the table of entries, which has each key and each value in backticks.
fn entries() -> Text {
  var keys = ""
  for line in readme.lines() {
    if not (line.starts_with("| `n` |") or line.starts_with("| `a` |")) { continue }
    for i, piece in line.split('`').list() {
      if i % 2 == 1 {
        keys.add(if i == 1 { piece } else { "{piece}\r" })
      }
    }
  }

  keys
}

// The indented block that comes next after these words.
fn shown_after(words: Str) -> Text {
  rest = readme.cut_text(words).1 else panic("README.md doesn't say {words}")
  block = rest.cut_text("\n\n    ").1 else panic("README.md shows nothing after {words}")
  lines = block.lines()
  end = lines[1..].find_where(line => not line.is_empty() and not line.starts_with("    "))
  lines[..end else panic("the block doesn't end")].join("\n")
}

// Leaves out the spacing, and a dialog's border.
fn shows(screen: Str, block: Str) -> Bool {
  unwrapped(screen.replace("│", "")).contains(unwrapped(block))
}

test "the first day runs as shown" with scenarios {
  with_example(() => {
    app = open("sunday.json")
    expect shows(screen_after(app, entries()), shown_after("now shows La Paz's route"))
    expect shows(screen_after(app, "2"), shown_after("to list the conflicts"))
    expect shows(screen_after(app, "\r"), shown_after("to see what's offered"))
    expect screen_after(app, "\r").contains("No conflicts")
    app.type_text("4pq")
    expect app.wait_for_exit(5s) == 0

    sheets = run_command("sunday.json --print").stdout
    expect read_file("itineraries.txt") == sheets
    expect shows(sheets, shown_after("La Paz's page begins like this"))
  })
}

test "the file that's shown opens, with the times fixed that are said to be" {
  stops = file_format.decode(shown_after("also write by hand")).processions[0].stops
  expect stops.map(stop => stop.is_fixed) == [false, true, false]
}
