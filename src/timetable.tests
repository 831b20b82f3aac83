import ./builders { timetable_of, walking }

test "two brotherhoods can't share a name, but one can keep its own" {
  var timetable = timetable_of([walking("La Paz", 10, []), walking("Jesús", 10, [])])
  timetable.put(0, walking("La Paz", 20, []))
  expect timetable.put(each(0, 2), walking("JESUS", 10, [])) fails NameTaken { name: "Jesús" }
  expect timetable.processions.map(procession => procession.brotherhood.participants) == [20, 10]
}

// The proofs take `name_key` as the meaning of "the same landmark", so only these check it.
test "names are the same if they differ only in case, accents or spacing" {
  (a, b) = each(
    ("Santa Ángela", "SANTA ANGELA"),
    ("Argüelles", "Arguelles"),
    ("Doña María", "Dona Mari\u{301}a"),
    ("San Juan", "  San\u{a0}\u{a0}Juan "),
    ("San Juan", "SanJuan"),
    ("Sta. Cruz", "Sta.Cruz"),
  )
  expect name_key(a) == name_key(b)
}

test "any other difference makes another name" {
  names = ["San Juan", "San Julián", "San Juan de la Palma", "Juan San", "Puerta 1", "Puerta 2"]
  expect Set.of(names.map(name => name_key(name))).size == names.size
}
