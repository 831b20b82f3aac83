import ./builders { timetable_of, walking }

test "two brotherhoods can't share a name, but one can keep its own" {
  var timetable = timetable_of([walking("La Paz", 10, []), walking("Jesús", 10, [])])
  timetable.put(0, walking("La Paz", 20, []))
  expect timetable.put(each(0, 2), walking("JESUS", 10, [])) fails NameTaken { name: "Jesús" }
  expect timetable.processions.map(procession => procession.brotherhood.participants) == [20, 10]
}

test "punctuation does make another brotherhood" {
  names: List<Name> = ["Sta. Marta", "Sta Marta"]
  expect timetable_of(names.map(name => walking(name, 10, []))).processions.size == 2
}

// The proofs take `landmark_key` as the meaning of "the same landmark", so only tests check it.
test "names are the same if they differ only in case, accents or spacing" {
  (a, b) = each(
    ("Santa Ángela", "SANTA ANGELA"),
    ("Argüelles", "Arguelles"),
    ("Doña María", "Dona Mari\u{301}a"),
    ("San Juan", "  San\u{a0}\u{a0}Juan "),
    ("San Juan", "SanJuan"),
    ("Sta. Cruz", "Sta.Cruz"),
  )
  expect name_key(a) == name_key(b) and landmark_key(a) == landmark_key(b)
}

test "no invisible character makes another name, wherever it is" {
  name = "Doña María".char_list()
  for code in 0..0x110000 {
    char = Char.of(u32(code)) else continue
    if not unicode.is_default_ignorable(char) { continue }

    for at in 0..=name.size {
      var pasted = copy name
      pasted.insert(at, char)
      expect (code, name_key(Text.from_chars(pasted))) == (code, name_key("Doña María"))
      expect (code, landmark_key(Text.from_chars(pasted))) == (code, landmark_key("Doña María"))
    }
  }
}

test "any other difference makes another name" {
  names = ["San Juan", "San Julián", "San Juan de la Palma", "Juan San", "Puerta 1", "Puerta 2"]
  expect Set.of(names.map(name => name_key(name))).size == names.size
  expect Set.of(names.map(name => landmark_key(name))).size == names.size
}
