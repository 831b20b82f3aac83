import ./builders { heads, in_pairs, stop, timetable_of, walking }
import ./driver { Driver, down, erase, escape, left, pasted }
import ./file_format
import ./form { Field, Form }
import ./timetable { Timetable }

fn with_a_church(departure: Str) -> Driver {
  var driver = Driver.new(Timetable.new())
  _ = driver.press("nEl Silencio\r1200\r40\raSan Antonio\r{departure}\r2\r")
  driver
}

test "a route is entered with Enter alone, and runs past midnight" {
  var driver = with_a_church("23:40")
  screen = driver.press("aCampana\r0010\r450\r2\r")
  expect screen.contains("San Antonio 2 23:40 00:40+1")
  expect screen.contains("Campana 450 2 15 00:10+1 01:10+1")
}

test "a departure in the small hours can be moved past six without changing its day" {
  var driver = with_a_church("5:55")
  _ = driver.press("\r{down}{erase}6:05\r")
  expect heads(driver.app.processions()[0]) == "06:05+1"
}

test "a refused entry says why, and the cursor goes to it" {
  (typed, field, complaint) = each(
    ("Campana\t23:30\t450\t2\r", "head", "Campana has to come later than San Antonio"),
    ("Campana\t23:45\t450\t2\r", "head", "the cross can't reach Campana before 23:52"),
    ("Campana\t25:00\t450\t2\r", "head", "enter a time such as 21:30"),
    ("Campana\t23:59\t0\t2\r", "metres", "at least a metre"),
    ("Campana\t23:59\t99999999999999999999\t2\r", "metres", "enter whole metres"),
    ("Campana\t23:59\t450\t0\r", "abreast", "from 1 to 100"),
    ("  \t23:59\t450\t2\r", "landmark", "enter the landmark's name"),
  )

  var driver = with_a_church("23:40")
  expect driver.press("a" + typed).contains(complaint)
  expect driver.session.focused_name() == field
  expect heads(driver.app.processions()[0]) == "23:40"
}

test "a landmark between two others divides their street, so it has to be short of its end" {
  var driver = Driver.new(timetable_of([in_pairs("La Paz", "Church 00:00, Cuna 00:20", 1200)]))
  screen = driver.press("aFeria\r00:10\r300\r2\r")
  expect screen.contains("Cuna is only 300 m on. For a detour, lengthen the street to it first.")
  expect driver.session.focused_name() == "metres"

  expect not driver.press("{erase}100\r").contains("Esc cancel")
  expect driver.app.processions()[0].stops
    == [stop("Church", "00:00"), stop("Feria", "00:10", 100), stop("Cuna", "00:20", 200)]
}

test "saving a form as it opened changes nothing, and nor does canceling" {
  var driver = Driver.example()
  _ = driver.press(down.repeat(each(0..10)) + "\r\rb\rt\r\rqqq" + escape)
  expect driver.app.dialog is none and not driver.session.has_quit()
  expect driver.app.schedule.timetable == file_format.example()
}

test "a brotherhood can't be given a pace that its route exceeds, or another's name" {
  var driver = Driver.example()
  expect driver.press("b\t\t{erase}10\r").contains("At 10 m/min, the cross can't reach San Pedro")
  _ = driver.press(escape)
  expect driver.press("b{erase}el amor\r").contains("already a brotherhood called El Amor")
}

test "more participants make a conflict appear at once" {
  var driver = Driver.example()
  expect driver.press("b\t{erase}2000\r").contains("[La Cena]!")
}

test "the form says whether other routes have this landmark" {
  var driver = Driver.example()
  expect driver.press("aalfal").contains("Did you mean Alfalfa?")
  expect driver.press("fa").contains("On the route of La Cena, San Roque.")
}

test "a landmark with other punctuation is recognized, and keeps its own spelling" {
  var driver = with_a_church("23:40")
  expect driver.press("nLa Paz\r100\r40\raSan-Antonio").contains("On the route of El Silencio.")
  screen = driver.press("\r23:45\r2\r")
  expect screen.contains("San-Antonio 2 23:45") and screen.contains("It waits 18 min")
  expect driver.press(left).contains("San Antonio 2 23:40")
}

test "a landmark that's all punctuation isn't taken to be like every other" {
  var driver = with_a_church("23:40")
  expect not driver.press("a?").contains("Did you mean")
  screen = driver.press("\r23:59\r450\r2\raCampana")
  expect screen.contains("On no route yet.") and not screen.contains("Did you mean")
  expect driver.press("{erase}?").contains("On the route of El Silencio.")
}

test "a pasted landmark with an invisible character in it still has its conflicts" {
  var driver = with_a_church("23:40")
  screen = driver.press("nLa Paz\r100\r40\ra{pasted("San Antonio\u{200b}")}\r23:45\r2\r")
  expect screen.contains("It waits 18 min for El Silencio.")
}

test "an empty timetable can be named, or filled with the example" {
  var driver = Driver.new(Timetable.new())
  expect driver.press("tMadrugá\r").starts_with("Madrugá")
  expect driver.press("x").contains("[La Cena]")
}

test "emptying the day's name brings back the first heading" {
  var driver = Driver.new(Timetable.new())
  expect driver.press("tMadrugá\r").starts_with("Madrugá")
  expect driver.press("t{erase}\r").starts_with("Processions at the Crossing")
}

test "a cathedral time is fixed without being asked, until it's freed" {
  entry = each(
    "aCatedral\r2359\r450\r2\r",
    "aCathedral door\r2359\r450\r2\r",
    "aCatdral\r2359\r450\r2\r\r{erase}CATEDRAL\r",
  )
  var driver = with_a_church("23:40")
  expect driver.press(entry).contains("23:59*")
  expect not driver.press("f\r\r").contains("23:59*")
}

test "a number may be typed with commas, as its hint shows it" {
  (typed, meant) = each(("3,000", 3000), ("1,000,000", 1_000_000))
  var driver = with_a_church("22:00")
  _ = driver.press("b\t{erase}{typed}\raCampana\r2300\r1,050\r2\r")
  saved = file_format.encode(driver.app.schedule.timetable)
  expect saved.contains("\"participants\": {meant},") and saved.contains(`"metres": 1050,`)
}

test "any other comma is refused, and so is a full stop" {
  typed = each("1,5", "30,00", ",300", "3000,", "3.000", "1,000,001", "0,500", "1000,000", "3,,000")
  var driver = with_a_church("22:00")
  expect driver.press("b\t{erase}{typed}\r").contains("enter a whole number from 1 to 1,000,000.")
  expect driver.app.processions()[0].brotherhood.participants == 1200
}

// Returns the timetable once this is typed into a field of its form, or none if it's refused.
fn entered(field: Field, typed: Str) -> Timetable? {
  route = [stop("Church", "18:00"), stop("Campana", "23:00+1", 1)]
  before = timetable_of([walking("La Paz", 100, route, pace: 1000)])
  var form = if field is :metres | :abreast {
    Form.for_stop(before, 0, 1, is_new: false)
  } else {
    Form.for_brotherhood(before, 0)
  }

  for edit entry in form.entries {
    if entry.field == field { entry.text = typed }
  }

  form.apply(before) catch _ { none }
}

test "in any field, commas are ignored just where they group threes" {
  (field, number) = each(
    (Field.participants, "1000000"),
    (Field.participants, "+123456"),
    (Field.spacing, "10000"),
    (Field.pace, "1000"),
    (Field.metres, "1000000"),
    (Field.metres, "1050"),
    (Field.abreast, "100"),
  )

  plain = entered(field, number)
  expect plain is not none

  // Each bit of `gaps` puts a comma before, between or after the characters.
  for gaps in 1..1 << (number.size + 1) {
    var typed = ""
    for at in 0..=number.size {
      if ((gaps >> at) & 1) == 1 { typed.add(",") }
      if at < number.size { typed.add(number[at..at + 1]) }
    }

    groups = typed.trim_prefix("+").split(',').list()
    is_in_threes = 1 <= groups[0].size <= 3 and groups[1..].all(group => group.size == 3)
    expect (typed, entered(field, typed)) == (typed, if is_in_threes { plain } else { none })
    expect entered(field, typed.replace(",", ".")) is none
  }
}
