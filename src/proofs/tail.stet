part of tail

// Of all the streets that a crowd has to file through, the narrowest takes longest.
proof fn narrowest_decides(
  procession: Procession,
  index: Int,
  reached: Int,
  crowd: Size,
  narrowest: Abreast,
) {
  spec stops = procession.stops

  require 0 <= index <= reached < stops.size, 0 < crowd == left_behind(procession, index, reached)
  require every gap in index..min(reached + 2, stops.size) { narrowest <= stops[gap].abreast }
  require any gap in index..min(reached + 2, stops.size) { narrowest == stops[gap].abreast }

  spec through = moment_of(procession, stops[reached].head) + filing_time(crowd, narrowest)
  claim every moment: Int {
    if moment >= through { has_filed_through(procession, index, reached, moment) }
  }

  claim every moment: Int {
    if is_way_clear(procession, index, moment) { moment >= through }
  }
}

// Finds the first tick at which the cross has made room for a crowd.
proof fn cross_decides(
  procession: Procession,
  index: Int,
  reached: Int,
  crowd: Size,
  street: Stop,
  walk: Size,
) {
  spec stops = procession.stops
  spec next = min(reached + 1, stops.size - 1)

  require 0 <= index <= reached < stops.size, 0 < crowd == left_behind(procession, index, reached)
  require next > 0, street == stops[next], crowd <= 10_000_000_000
  require walk == moment_of(procession, street.head) - moment_of(procession, stops[next - 1].head)

  spec goes_further = crowd > room_in(street) and reached < next
  spec fits = moment_of(procession, stops[reached].head) + filling_time(crowd, street, walk)
  claim every moment: Int {
    if goes_further or moment >= fits { has_cross_made_room(procession, index, reached, moment) }
  }

  claim every moment: Int {
    if is_way_clear(procession, index, moment) { goes_further or moment >= fits }
  }
}

// Once the way is clear, the cross has passed, and so have all whom the streets ahead can't hold.
proof fn clear_way_is_enough(procession: Procession, index: Int, time: Int) {
  require 0 <= index < procession.stops.size
  require is_way_clear(procession, index, moment_of(procession, time))
  claim time > procession.stops[index].head
  claim has_had_time_to_pass(procession, index, time)
  claim has_room_ahead(procession, index, time)
}
