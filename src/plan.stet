// A plan for the whole day, made of small changes one after another.
//
// It goes round the processions, and takes a change for each one's conflicts if there is any. Each
// change cuts the waiting, so a round comes in which there's none to take, and that's the end.
import ./conflicts { Conflict }
import ./schedule { Schedule }
import ./suggestions { Search, Suggestion, both_ways }

pub type Plan {
  pub readonly before: Frozen<Schedule>,
  pub readonly after: Frozen<Schedule>,
  // The procession whose conflicts are being searched.
  turn: Size = 0,
  has_round_changed: Bool = false,
  searches: List<Search> = [],
}

pub fn Plan.new(schedule: Frozen<Schedule>) -> Plan { Plan { before: schedule, after: schedule } }

pub fn Plan.is_done(self) -> Bool { @turn == @after.routes.size }

// Plans on, with about this much effort.
pub fn Plan.advance(edit self, effort: Int) {
  var left = effort
  while left > 0 and not @is_done() {
    if @searches.is_empty() { @search(@turn) }
    for edit search in @searches { search.advance(edit left) }
    if @searches.all(search => search.is_done()) { @choose(edit left) }
  }
}

// Starts to look for changes to this procession that ease the turn's conflicts.
fn Plan.search(edit self, index: Size) {
  conflicts = @after.conflicts.filter(conflict => conflict.involves(@turn))
  agreed = @before.timetable.processions[index]
  @searches.append(both_ways(@after, conflicts, index, :plan(agreed)))
}

fn Plan.choose(edit self, edit effort: Int) {
  aim = @searches[0].aim
  found = @searches.filter_map(search => search.best)
  best = found.min_by(change => aim.rank(change)) else return @end_turn()

  // Only a party to every wait that this shortens could gain as much by a smaller change.
  eased = aim.eased_by(best)[0]
  for party in [eased.holder.procession, eased.waiter.procession] {
    if not @searches.any(search => search.aim.index == party) { return @search(party) }
  }

  @apply(best)
  @end_turn()

  // Working the day out again compares its stops in pairs.
  stops = @after.routes.sum(route => route.size)
  effort -= stops * stops
}

fn Plan.apply(edit self, change: Suggestion) {
  var timetable = @after.timetable
  timetable.put(change.index, change.changed) catch _ { panic("a change keeps the name") }
  @after = Frozen.of(Schedule.new(timetable))
  @has_round_changed = true
  @searches.clear()
}

fn Plan.end_turn(edit self) {
  @searches.clear()
  @turn += 1
  if @is_done() and @has_round_changed { (@turn, @has_round_changed) = (0, false) }
}
