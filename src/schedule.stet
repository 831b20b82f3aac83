// A timetable with all that follows from it: the tails, the crossings and the conflicts.
import ./conflicts { Conflict, Passage }
import ./procession { Procession }
import ./tail
import ./timetable { Timetable, name_key }

// A landmark, as it was first spelled, and those who pass it in order of arrival.
pub data Crossing { name: Text, passages: List<Passage> }

pub type Schedule {
  pub readonly timetable: Timetable,
  // For each procession, a passage for each of its stops.
  pub readonly routes: List<List<Passage>>,
  pub readonly crossings: List<Crossing>,
  pub readonly conflicts: List<Conflict>,
  by_passage: Map<Passage, List<Conflict>>,
}

pub fn Schedule.new(take timetable: Timetable) -> Schedule {
  var crossings = List<Crossing>(), numbers = Map<Text, Size>(), routes = List<List<Passage>>()
  for index, procession in timetable.processions {
    var route = List<Size>()
    for stop in procession.stops {
      number = numbers.get_or_insert(name_key(stop.landmark), crossings.size)
      if number == crossings.size {
        crossings.push(Crossing { name: stop.landmark, passages: [] })
      }

      route.push(number)
    }

    routes.push(passages_of(index, procession, route))
  }

  passages = routes.flat_map(route => route)
  for passage in passages.sorted_by(passage => passage.head) {
    crossings[passage.crossing].passages.push(passage)
  }

  found = conflicts.find_all(passages)
  var by_passage = Map<Passage, List<Conflict>>()
  for conflict in found {
    for side in [conflict.holder, conflict.waiter] {
      by_passage.get_or_insert(side, []).push(conflict)
    }
  }

  Schedule { timetable, routes, crossings, conflicts: found, by_passage }
}

// `crossings` has the number of the crossing at each of the procession's stops.
pub fn passages_of(index: Size, procession: Procession, crossings: [Size]) -> List<Passage> {
  require crossings.size == procession.stops.size

  tails = tail.clearing_times(procession)
  List.filled_by(crossings.size, stop => Passage {
    procession: index,
    stop,
    crossing: crossings[stop],
    head: procession.stops[stop].head,
    tail: tails[stop],
  })
}

pub fn Schedule.name_of(self, passage: Passage) -> Str {
  @timetable.processions[passage.procession].brotherhood.name
}

pub fn Schedule.conflicts_at(self, passage: Passage) -> List<Conflict> {
  @by_passage.get(passage) else []
}

pub fn Schedule.has_conflict(self, procession: Size) -> Bool {
  @routes[procession].any(passage => @by_passage.has(passage))
}

// Says what a conflict means for one of its two passages.
pub fn Schedule.describe(self, conflict: Conflict, side: Passage) -> Text {
  wait = conflict.wait()
  match (conflict.holder.procession == conflict.waiter.procession, side == conflict.waiter) {
    (true, true) => "waits {wait} min for its own tail"
    (true, false) => "holds up its own cross {wait} min"
    (false, true) => "waits {wait} min for {@name_of(conflict.holder)}"
    (false, false) => "holds up {@name_of(conflict.waiter)} {wait} min"
  }
}
