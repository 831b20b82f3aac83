part of suggestions

pub proof fn keeps_its_promise(
  before: Schedule,
  after: Schedule,
  conflict: Conflict,
  offer: Suggestion,
) {
  require retiming.is_applied(before, after, offer.index, offer.changed),
    before.conflicts.has(conflict)
  require offer.is_safe(before.timetable.processions), offer.eases(before, conflict)
  claim offer.is_carried_out(before, after, conflict)

  retiming.does_no_harm(before, after, offer.index, offer.changed)
  prove every now in after.conflicts {
    not now.has_stops_of(conflict) or now.wait() == offer.wait_left
  } by {
    retiming.was_there_before(before, after, offer.index, offer.changed, now)
  }

  retiming.wait_is_as_foreseen(
    before, after, offer.index, offer.changed, conflict.waiter, conflict.holder,
  )
  prove offer.wait_left == 0
    or is_listed(
      after.conflicts,
      retiming.counterpart(after, conflict.holder),
      retiming.counterpart(after, conflict.waiter),
    )
}
