part of search

// The conflicts and the procession are the schedule's own.
pub spec fn Aim.is_valid(self) -> Bool {
  @index < @schedule.routes.size
    and every conflict in @conflicts { @schedule.conflicts.has(conflict) }
}

spec fn Aim.allows(self, changed: Procession) -> Bool {
  is_harmless(@schedule, @index, changed)
    and if @purpose is :plan(agreed) { is_near(agreed, changed) }
}

spec fn Aim.waiting_if(self, changed: Procession) -> Int {
  @conflicts.sum(conflict => wait_if(@index, changed, conflict.waiter, conflict.holder))
}

pub spec fn Aim.signed(self, minutes: Int) -> Int {
  if @direction is :earlier { -minutes } else { minutes }
}

pub spec fn Aim.is_met_by(self, change: Suggestion) -> Bool {
  change.index == @index
    and @signed(change.minutes) > 0
    and change.is_safe(@schedule.timetable.processions)
    and @allows(change.changed)
    and change.wait_left == @waiting_if(change.changed)
    and change.wait_left < @conflicts.sum(conflict => conflict.wait())
}

// The waiting that this change would leave, or none if it doesn't meet the aim.
pub spec fn Aim.outcome(self, minutes: Shift, way: Way) -> Int? {
  changed = try way.apply(try @schedule.timetable.processions.get(@index), minutes)
  left = @waiting_if(changed)
  if left < @conflicts.sum(conflict => conflict.wait()) and @allows(changed) { left } else { none }
}

// If this change meets the aim, `best` is as good.
pub spec fn Aim.beats(self, best: Suggestion?, minutes: Shift, way: Way) -> Bool {
  left = @outcome(minutes, way) else return true
  best is some(change) and change.is_as_good_as(left, minutes)
}

pub spec fn Aim.beats_all(self, best: Suggestion?) -> Bool {
  every minutes: Shift {
    every way: Way {
      if @signed(minutes) > 0 { @beats(best, minutes, way) }
    }
  }
}

// Both directions are searched for this procession.
pub spec fn cover(searches: [Search], index: Int) -> Bool {
  (any search in searches {
    search.aim.index == index and search.aim.direction is :earlier
  }) and any search in searches { search.aim.index == index and search.aim.direction is :later }
}

// A search's best change is never dropped, or replaced by a worse one.
spec fn best_only_improves(before: Suggestion?, after: Suggestion?) -> Bool {
  was = before else return true
  after is some(now) and now.is_as_good_as(was.wait_left, was.minutes)
}
