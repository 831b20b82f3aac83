part of departure

// The sum of the shares that `eased` gives to the streets up to this stop.
spec fn shares_up_to(procession: Procession, minutes: Int, at: Int) -> Int {
  stops = procession.stops
  if not (0 < at < stops.size) { return 0 }
  needed = if minutes > 0 { stops[at].metres.ceil_div(procession.brotherhood.pace) } else { 0 }
  shares_up_to(procession, minutes, at - 1) + stops[at].head - stops[at - 1].head - needed
}

spec fn shares_after(procession: Procession, minutes: Int, at: Int) -> Int {
  shares_up_to(procession, minutes, movable_stops(procession))
    - shares_up_to(procession, minutes, at)
}

spec fn portion(minutes: Int, share: Int, whole: Int) -> Int {
  opaque
  if whole == 0 { 0 } else { minutes * share / whole }
}

// The time that `shifted` gives a stop.
spec fn eased_head(procession: Procession, minutes: Int, through: Int, at: Int) -> Int {
  stop = procession.stops.get(at) else return 0
  movable = movable_stops(procession)
  if at >= movable { return stop.head }
  if at <= through or movable == procession.stops.size { return stop.head + minutes }
  stop.head + portion(
    minutes,
    shares_after(procession, minutes, at),
    shares_after(procession, minutes, through),
  )
}

spec fn is_street_walkable(procession: Procession, minutes: Int, through: Int, at: Int) -> Bool {
  stop = procession.stops.get(at) else return false
  taken =
    eased_head(procession, minutes, through, at) - eased_head(procession, minutes, through, at - 1)
  taken > 0 and stop.metres <= procession.brotherhood.pace * taken
}

// Those times are on the clock, and can be walked.
spec fn can_ease(procession: Procession, minutes: Int, through: Int) -> Bool {
  size = procession.stops.size
  (movable_stops(procession) == size or shares_after(procession, minutes, through) > 0)
    and (every at in 0..size { 0 <= eased_head(procession, minutes, through, at) < 48 * 60 })
    and every at in 1..size { is_street_walkable(procession, minutes, through, at) }
}

// If any times at all keep the shift up and then reach the fixed one, so do the eased times.
proof fn easing_is_enough(before: Procession, after: Procession, minutes: Int, through: Int) {
  spec movable = movable_stops(before)

  require 0 <= through < movable,
    is_safe_change(before, after),
    is_shift(before, after, minutes, through)

  claim can_ease(before, minutes, through)

  if movable < before.stops.size {
    shares_grow(before, minutes, through, movable)
    if minutes > 0 {
      made_up_within_shares(before, after, minutes, through, movable)
    }

    prove every at in 1..before.stops.size { is_street_walkable(before, minutes, through, at) } by {
      eased_street(before, minutes, through, at)
    }

    prove every at in 0..before.stops.size {
      0 <= eased_head(before, minutes, through, at) < 48 * 60
    } by {
      eased_in_order(before, minutes, through, at, before.stops.size - 1)
    }
  }
}

proof fn shares_grow(procession: Procession, minutes: Int, from: Int, to: Int) {
  require 0 <= from <= to < procession.stops.size
  claim shares_up_to(procession, minutes, to) - shares_up_to(procession, minutes, from)
    >= if minutes > 0 { 0 } else { to - from }

  if from < to { shares_grow(procession, minutes, from, to - 1) }
}

// No safe change makes up more time than the streets have to spare.
proof fn made_up_within_shares(
  before: Procession,
  after: Procession,
  minutes: Int,
  from: Int,
  to: Int,
) {
  require 0 <= from <= to < before.stops.size, minutes > 0, is_safe_change(before, after)
  claim (after.stops[from].head - before.stops[from].head)
      - (after.stops[to].head - before.stops[to].head)
    <= shares_up_to(before, minutes, to) - shares_up_to(before, minutes, from)

  if from < to { made_up_within_shares(before, after, minutes, from, to - 1) }
}

proof fn eased_street(procession: Procession, minutes: Int, through: Int, at: Int) {
  spec movable = movable_stops(procession)
  spec whole = shares_after(procession, minutes, through)

  require 0 <= through < movable < procession.stops.size, 0 < at < procession.stops.size
  require whole > 0, whole >= minutes

  claim is_street_walkable(procession, minutes, through, at)

  if through < at <= movable {
    shares_grow(procession, minutes, at - 1, at)
    shares_grow(procession, minutes, at, movable)
    portions_differ(
      minutes,
      shares_after(procession, minutes, at - 1),
      shares_after(procession, minutes, at),
      whole,
    )
  }
}

proof fn portions_differ(minutes: Int, more: Int, less: Int, whole: Int) {
  require 0 <= less <= more, whole > 0, whole >= minutes
  claim portion(minutes, whole, whole) == minutes and portion(minutes, 0, whole) == 0
  claim portion(minutes, more, whole) - portion(minutes, less, whole)
    <= if minutes > 0 { more - less } else { 0 }
}

proof fn eased_in_order(procession: Procession, minutes: Int, through: Int, from: Int, to: Int) {
  require 0 <= from <= to < procession.stops.size
  require every at in 1..procession.stops.size {
    is_street_walkable(procession, minutes, through, at)
  }

  claim eased_head(procession, minutes, through, from)
    <= eased_head(procession, minutes, through, to)

  if from < to { eased_in_order(procession, minutes, through, from, to - 1) }
}
