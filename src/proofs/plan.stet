part of plan

spec fn is_for(aim: Aim, before: Schedule, after: Schedule, turn: Size) -> Bool {
  identical(aim.schedule.value, after)
    and aim.purpose is :plan(agreed)
    and before.timetable.processions.get(aim.index) == agreed
    and every conflict in after.conflicts {
      if conflict.involves(turn) { aim.conflicts.has(conflict) }
    }
}

proof fn nothing_found_settles(before: Schedule, after: Schedule, turn: Size, searches: [Search]) {
  require is_small_retiming(before, after), cover(searches, turn)
  require every search in searches {
    is_for(search.aim, before, after, turn) and search.aim.beats_all(none)
  }

  claim is_settled(before, after, turn)

  spec agreed = before.timetable.processions[turn]
  spec route = after.timetable.processions[turn]
  prove every minutes: Shift {
    every way: Way {
      if way.apply(route, minutes) is some(changed) and is_within_limit(agreed, changed) {
        every conflict in after.conflicts { outcome(after, conflict, turn, minutes, way) is none }
      }
    }
  } by {
    prove every search in searches {
      if search.aim.index == turn and search.aim.signed(minutes) > 0 {
        every conflict in after.conflicts { outcome(after, conflict, turn, minutes, way) is none }
      }
    } by {
      prove search.aim.beats(none, minutes, way)
      if way.apply(route, minutes) is some(changed) { sum_shows_every_gain(search.aim, changed) }
    }
  }
}

proof fn step_keeps_the_rules(
  before: Schedule,
  previous: Schedule,
  after: Schedule,
  turn: Size,
  searches: [Search],
  change: Suggestion,
) {
  require is_small_retiming(before, previous),
    has_no_longer_wait(before.conflicts, previous.conflicts)
  require any search in searches {
    is_for(search.aim, before, previous, turn) and search.best == change
  }

  require change.index < previous.timetable.processions.size
  require after.timetable.title == previous.timetable.title
  require after.timetable.processions
    == previous.timetable.processions.with_item_at(change.index, change.changed)

  claim is_small_retiming(before, after) and has_no_longer_wait(before.conflicts, after.conflicts)

  prove change.is_safe(previous.timetable.processions)
  prove retiming.is_harmless(previous, change.index, change.changed)
  prove is_within_limit(before.timetable.processions[change.index], change.changed)
  prove every search in searches {
    if is_for(search.aim, before, previous, turn) and search.best == change {
      any conflict in previous.conflicts { conflict.involves(change.index) }
    }
  } by {
    only_a_party_gains(search.aim, change.changed)
  }

  prove any conflict in before.conflicts { conflict.involves(change.index) }

  retiming.does_no_harm(previous, after, change.index, change.changed)
}
