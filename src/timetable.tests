import ./builders { timetable_of, walking }

test "two brotherhoods can't share a name, but one can keep its own" {
  var timetable = timetable_of([walking("La Paz", 10, []), walking("Jesús", 10, [])])
  timetable.put(0, walking("La Paz", 20, []))
  expect timetable.put(each(0, 2), walking("JESUS", 10, [])) fails NameTaken { name: "Jesús" }
  expect timetable.processions.map(procession => procession.brotherhood.participants) == [20, 10]
}
