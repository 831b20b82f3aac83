part of offers

spec fn is_for(aim: Aim, schedule: Schedule, conflict: Conflict) -> Bool {
  identical(aim.schedule.value, schedule) and aim.conflicts == [conflict] and aim.purpose is :offer
}

// Only a conflict's own two processions can shorten its wait.
proof fn both_ways_are_enough(
  schedule: Schedule,
  conflict: Conflict,
  searches: [Search],
  offers: [Suggestion],
) {
  require schedule.conflicts.has(conflict)
  require cover(searches, conflict.waiter.procession), cover(searches, conflict.holder.procession)
  require every search in searches {
    is_for(search.aim, schedule, conflict)
      and search.aim.beats_all(search.best)
      and if search.best is some(offer) { offers.has(offer) }
  }

  claim miss_nothing(offers, schedule, conflict)

  prove every index: Size {
    every minutes: Shift {
      every way: Way { is_matched(offers, schedule, conflict, index, minutes, way) }
    }
  } by {
    if outcome(schedule, conflict, index, minutes, way) is some(wait) {
      prove every search in searches {
        if search.aim.index == index and search.aim.signed(minutes) > 0 {
          search.best is some(offer)
            and offer.goes_like(index, minutes)
            and offer.is_as_good_as(wait, minutes)
        }
      } by {
        prove search.aim.outcome(minutes, way) == wait
      }
    }
  }
}
