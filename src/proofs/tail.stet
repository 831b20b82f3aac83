part of tail

// Of all the streets that a crowd has to file through, the narrowest takes longest.
proof fn narrowest_decides(
  procession: Procession,
  index: Int,
  reached: Int,
  crowd: Size,
  narrowest: Abreast,
) {
  spec stops = procession.stops

  require 0 <= index <= reached < stops.size, 0 < crowd == left_behind(procession, index, reached)
  require every gap in index..min(reached + 2, stops.size) { narrowest <= stops[gap].abreast }
  require any gap in index..min(reached + 2, stops.size) { narrowest == stops[gap].abreast }

  spec through = stops[reached].head + filing_time(crowd, narrowest, procession.brotherhood.pace)
  claim every time: Int {
    if time >= through { has_filed_through(procession, index, reached, time) }
  }

  claim every time: Int {
    if is_way_clear(procession, index, time) { time >= through }
  }
}

// Finds the first minute at which the cross has made room for a crowd.
proof fn cross_decides(
  procession: Procession,
  index: Int,
  reached: Int,
  crowd: Size,
  street: Stop,
  entered: Size,
) {
  spec stops = procession.stops
  spec next = min(reached + 1, stops.size - 1)

  require 0 <= index <= reached < stops.size, 0 < crowd == left_behind(procession, index, reached)
  require next > 0, street == stops[next], entered == stops[next - 1].head, crowd <= 10_000_000_000

  spec goes_further = crowd > room_in(street) and reached < next
  spec fits = stops[reached].head + filling_time(crowd, street, entered)
  claim every time: Int {
    if goes_further or time >= fits { has_cross_made_room(procession, index, reached, time) }
  }

  claim every time: Int {
    if is_way_clear(procession, index, time) { goes_further or time >= fits }
  }
}
