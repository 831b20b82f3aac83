// A plan for the whole day, made of small changes one after another.
//
// It goes round the processions, and takes a change for each one's conflicts if there is any. Each
// change cuts the waiting, so a round comes in which there's none to take, and that's the end.
import ./conflicts { Conflict, has_no_longer_wait }
import ./procession { Procession, is_safe_change }
import ./retiming
import ./schedule { Schedule }
import ./search { Aim, Search, both_ways, cover, only_a_party_gains, sum_shows_every_gain }
import ./shift { Shift }
import ./suggestions { Suggestion, Way, outcome }

part proofs/plan

pub type Plan {
  pub readonly before: Frozen<Schedule>,
  pub readonly after: Frozen<Schedule>,
  // The processions that mustn't move, by their places in the timetable.
  pub readonly left_out: Set<Size>,
  // The procession whose conflicts are being searched.
  turn: Size = 0,
  has_round_changed: Bool = false,
  searches: List<Search> = [],
}
  claim is_small_retiming(@before, @after)
  claim has_no_longer_wait(@before.conflicts, @after.conflicts)
  claim every index in @left_out {
    @after.timetable.processions.get(index) == @before.timetable.processions.get(index)
  }
  claim @turn < @after.routes.size or (@turn == @after.routes.size and not @has_round_changed)
  claim @has_round_changed
    or every index in 0..@turn { @left_out.has(index) or is_settled(@before, @after, index) }
  claim @searches.is_empty() or cover(@searches, @turn)
  claim every search in @searches { is_for(search.aim, @before, @after, @turn) }
  claim every search in @searches { not @left_out.has(search.aim.index) }

// Only times differ. None of those is fixed, needs more than the pace, has moved by more than 20
// minutes or belongs to a procession that was in no conflict.
spec fn is_small_retiming(before: Schedule, after: Schedule) -> Bool {
  was = before.timetable.processions
  now = after.timetable.processions
  after.timetable.title == before.timetable.title
    and now.size == was.size
    and every i in 0..was.size {
      is_safe_change(was[i], now[i])
        and is_within_limit(was[i], now[i])
        and (now[i] == was[i] or is_in_conflict(before, i))
    }
}

spec fn is_in_conflict(schedule: Schedule, index: Int) -> Bool {
  any conflict in schedule.conflicts {
    conflict.holder.procession == index or conflict.waiter.procession == index
  }
}

spec fn is_within_limit(agreed: Procession, changed: Procession) -> Bool {
  changed.stops.size == agreed.stops.size and every i in 0..agreed.stops.size {
    -20 <= changed.stops[i].head - agreed.stops[i].head <= 20
  }
}

// No change to this procession that's within the limit would shorten a wait and lengthen none.
spec fn is_settled(before: Schedule, after: Schedule, index: Size) -> Bool {
  agreed = before.timetable.processions.get(index) else return false
  route = after.timetable.processions.get(index) else return false
  every minutes: Shift {
    every way: Way {
      if way.apply(route, minutes) is some(changed) and is_within_limit(agreed, changed) {
        every conflict in after.conflicts { outcome(after, conflict, index, minutes, way) is none }
      }
    }
  }
}

pub fn Plan.new(schedule: Frozen<Schedule>, take left_out: Set<Size> = Set()) -> Plan {
  Plan { before: schedule, after: schedule, left_out }
}

pub fn Plan.is_done(self) -> Bool {
  claim if result {
    every index in 0..@after.routes.size {
      @left_out.has(index) or is_settled(@before, @after, index)
    }
  }

  @turn == @after.routes.size
}

// The processions that would move or are left out, in the timetable's order.
pub fn Plan.listed(self) -> List<Size> {
  var listed = List<Size>()
  for index, agreed in @before.timetable.processions {
    if @left_out.has(index) or @after.timetable.processions[index] != agreed { listed.push(index) }
  }

  listed
}

// Plans on, with about this much effort.
pub fn Plan.advance(edit self, effort: Int) {
  claim identical(@before, old @before) and identical(@left_out, old @left_out)

  var left = effort
  while left > 0 and not @is_done() {
    if @left_out.has(@turn) {
      @end_turn()
      continue
    }

    if @searches.is_empty() { @search(@turn) }
    if search.advance(edit @searches, edit left) { @take_step(edit left) }
  }
}

// Starts to look for changes to this procession that ease the turn's conflicts.
fn Plan.search(edit self, index: Size) {
  proved require index < @after.routes.size and not @left_out.has(index)
  proved require index == @turn or not @searches.is_empty()

  conflicts = @after.conflicts.filter(conflict => conflict.involves(@turn))
  agreed = @before.timetable.processions[index]
  @searches.append(both_ways(@after, conflicts, index, :plan(agreed)))
}

// Applies the best change that the searches found, once both parties to it have been searched.
fn Plan.take_step(edit self, edit effort: Int) {
  proved require @turn < @after.routes.size and not @searches.is_empty()
  proved require every search in @searches { search.aim.beats_all(search.best) }

  aim = @searches[0].aim
  found = @searches.filter_map(search => search.best)
  best = found.min_by(change => aim.rank(change)) else {
    proof nothing_found_settles(@before, @after, @turn, @searches)
    return @end_turn()
  }

  // Only a party to every wait that this shortens could gain as much by a smaller change.
  eased = aim.eased_by(best)[0]
  for party in [eased.holder.procession, eased.waiter.procession] {
    if @left_out.has(party) { continue }
    if not @searches.any(search => search.aim.index == party) { return @search(party) }
  }

  @apply(best)
  @end_turn()

  // Working the day out again compares its stops in pairs.
  stops = @after.routes.sum(route => route.size)
  effort -= stops * stops
}

fn Plan.apply(edit self, change: Suggestion) {
  proved require @turn < @after.routes.size
  proved require any search in @searches { search.best == change }

  spec previous = @after.value
  var timetable = @after.timetable
  timetable.put(change.index, change.changed) catch _ { panic("a change keeps the name") }
  @after = Frozen.of(Schedule.new(timetable))
  proof step_keeps_the_rules(@before, previous, @after, @turn, old @searches, change)
  @has_round_changed = true
  @searches.clear()
}

fn Plan.end_turn(edit self) {
  proved require @turn < @after.routes.size
  proved require @has_round_changed or @left_out.has(@turn) or is_settled(@before, @after, @turn)

  @searches.clear()
  @turn += 1
  if @turn == @after.routes.size and @has_round_changed { (@turn, @has_round_changed) = (0, false) }
}
