import unicode
import ./builders { Sketch, sketched, timetable_of, walking }
import ./driver { Driver, right }
import ./form { Form }

fn refusal(find: Str, replacement: Str) -> Text {
  _ = decode(example_json.replace(find, replacement)) catch e { return e.reason }
  "accepted"
}

test "a timetable reads back as it was saved" (title: Name?, sketches: List<Sketch>) {
  var timetable = sketched(sketches)
  timetable.title = title
  expect decode(encode(timetable)) == timetable
}

expect decode(encode(example())) == example()

test "a file that breaks a rule is refused, with the place and the reason" {
  expect refusal("01:20+1", "01:20")
    == "La Amargura: San Juan de la Palma has to come later than Santa Ángela, which is at 00:55+1."
  expect refusal("16:50", "16:31")
    == "La Cena: At 40 m/min, the cross can't reach San Pedro before 16:40."
  expect refusal("16:50", "soon")
    == "La Cena: the time at San Pedro has to be like 21:30 or 00:30+1."
  expect refusal("El Amor", "la cena") == "There's already a brotherhood called La Cena."
  expect refusal(`"abreast": 1`, `"abreast": 0`).contains("processions[2].stops[9].abreast")
}

test "a misspelled field is refused, since a fixed time would be lost with it" {
  expect refusal(`"fixed"`, `"fixd"`).contains("processions[0].stops[4]")
}

test "a damaged file is read or refused, and never crashes" (position: u16, byte: u8) {
  var damaged = copy example_json
  damaged[position % damaged.size] = byte
  _ = decode(damaged) catch _ { return }
}

// A route of one stop, as someone might write it by hand. `fixed` is what the stop ends with.
fn written(landmark: Str, fixed: Str) -> Timetable {
  decode("""
    \{"processions": [\{
      "name": "La Paz", "participants": 800, "row_spacing_cm": 100, "metres_per_minute": 50,
      "stops": [
        \{"landmark": {json.quote(landmark)}, "head": "21:00", "metres": 0, "abreast": 2{fixed}\}
      ]
    \}]\}
    """)
}

fn some_landmark(before: Name?, after: Name?) -> Text {
  word = each("Catedral", "CATHEDRAL", "catédral", "Cate-dral", "Campana", "Cátedra")
  unicode.trim("{before else ""} {word} {after else ""}")
}

test "a stop that doesn't say if it's fixed is as the form makes it" (before: Name?, after: Name?) {
  landmark = some_landmark(before, after)
  empty = timetable_of([walking("La Paz", 800, [])])
  var typed = Form.for_stop(empty, 0, 0, is_new: true)
  for i, text in [landmark, "21:00", "2"] { typed.entries[i].text = text }
  expect written(landmark, "") == typed.apply(empty)
}

test "a stop that does say is taken at its word, and saved so" (before: Name?, after: Name?) {
  is_fixed = each(true, false)
  timetable = written(some_landmark(before, after), ", \"fixed\": {is_fixed}")
  expect timetable.processions[0].stops[0].is_fixed == is_fixed
  expect decode(encode(timetable)) == timetable
}

expect written("Catedral", `, "fixed": null`) fails Unreadable { .. }

// A file that was written by hand. `fixed` is what each of its two stops ends with.
fn at_the_cathedral(fixed: Str) -> Driver {
  entries = [("La Paz", "21:00"), ("La Cena", "21:20")].map(((name, head)) => """
    \{"name": "{name}", "participants": 800, "row_spacing_cm": 150, "metres_per_minute": 20,
     "stops": [\{"landmark": "Catedral", "head": "{head}", "metres": 0, "abreast": 2{fixed}\}]\}
    """)
  Driver.new(decode(`{"processions": [` + entries.join(",") + "]\}"))
}

test "a cathedral time that a file doesn't mark is fixed, and no offer moves it" {
  var driver = at_the_cathedral("")
  expect driver.press("").contains("21:00*") and driver.press(right).contains("21:20*")
  expect driver.press("2").contains("21:20 Catedral La Cena La Paz 10 min")
  _ = driver.press("\r")
  expect driver.app.dialog is some(:offers(offers, _)) and offers.changes is some([])
}

test "a cathedral time that a file says is free can be moved" {
  var driver = at_the_cathedral(`, "fixed": false`)
  expect not driver.press("").contains("*") and not driver.press(right).contains("*")
  expect driver.press("2\r").contains("La Cena leaves 10 min later: no wait")
}
