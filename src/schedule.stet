// A timetable with all that follows from it: the tails, the crossings and the conflicts.
import ./conflicts { Conflict, Passage }
import ./procession { Procession }
import ./tail
import ./timetable { Timetable, name_key }

// A landmark, as it was first spelled, and those who pass it in order of arrival.
pub data Crossing { name: Text, passages: List<Passage> }

pub type Schedule {
  pub readonly timetable: Timetable,
  // For each procession, a passage for each of its stops.
  pub readonly routes: List<List<Passage>>,
  pub readonly crossings: List<Crossing>,
  pub readonly conflicts: List<Conflict>,
  by_passage: Map<Passage, List<Conflict>>,
}
  claim follow(@routes, @timetable.processions)
  claim name_the_stops(@crossings, @routes, @timetable.processions)
  claim are_different_places(@crossings)

// Each stop has a passage, with its own head and tail.
spec fn follow(routes: [List<Passage>], processions: [Procession]) -> Bool {
  routes.size == processions.size
    and every index in 0..routes.size { is_route_of(routes[index], index, processions[index]) }
}

pub spec fn is_route_of(route: [Passage], index: Int, procession: Procession) -> Bool {
  route.size == procession.stops.size and every stop in 0..route.size {
    route[stop].procession == index
      and route[stop].stop == stop
      and route[stop].head == procession.stops[stop].head
      and route[stop].tail == tail.clearing_times(procession)[stop]
  }
}

// Each passage is at a crossing that has the name of its landmark.
spec fn name_the_stops(
  crossings: [Crossing],
  routes: [List<Passage>],
  processions: [Procession],
) -> Bool {
  routes.size == processions.size and every index in 0..routes.size {
    routes[index].size == processions[index].stops.size and every stop in 0..routes[index].size {
      is_named(crossings, routes[index][stop].crossing, processions[index].stops[stop].landmark)
    }
  }
}

spec fn is_named(crossings: [Crossing], number: Int, landmark: Str) -> Bool {
  0 <= number < crossings.size and name_key(crossings[number].name) == name_key(landmark)
}

spec fn are_different_places(crossings: [Crossing]) -> Bool {
  every j in 0..crossings.size {
    every i in 0..j { name_key(crossings[i].name) != name_key(crossings[j].name) }
  }
}

spec fn is_index_of(numbers: Map<Text, Size>, crossings: [Crossing]) -> Bool {
  (every number in 0..crossings.size { numbers.get(name_key(crossings[number].name)) == number })
    and every key, number in numbers {
      number < crossings.size and name_key(crossings[number].name) == key
    }
}

pub fn Schedule.new(take timetable: Timetable) -> Schedule {
  claim result.timetable == old timetable

  var crossings = List<Crossing>(), numbers = Map<Text, Size>(), routes = List<List<Passage>>()
  for index, procession in timetable.processions {
    invariant follow(routes, timetable.processions[..index])
    invariant name_the_stops(crossings, routes, timetable.processions[..index])
    invariant is_index_of(numbers, crossings)

    var route = List<Size>()
    for at, stop in procession.stops {
      invariant name_the_stops(crossings, routes, timetable.processions[..index])
      invariant is_index_of(numbers, crossings)
      invariant route.size == at
        and every k in 0..at { is_named(crossings, route[k], procession.stops[k].landmark) }

      number = numbers.get_or_insert(name_key(stop.landmark), crossings.size)
      if number == crossings.size {
        crossings.push(Crossing { name: stop.landmark, passages: [] })
      }

      route.push(number)
    }

    routes.push(passages_of(index, procession, route))
  }

  passages = routes.flat_map(route => route)
  for passage in passages.sorted_by(passage => passage.head) {
    crossings[passage.crossing].passages.push(passage)
  }

  found = conflicts.find_all(passages)
  var by_passage = Map<Passage, List<Conflict>>()
  for conflict in found {
    for side in [conflict.holder, conflict.waiter] {
      by_passage.get_or_insert(side, []).push(conflict)
    }
  }

  Schedule { timetable, routes, crossings, conflicts: found, by_passage }
}

// `crossings` has the number of the crossing at each of the procession's stops.
pub fn passages_of(index: Size, procession: Procession, crossings: [Size]) -> List<Passage> {
  require crossings.size == procession.stops.size
  claim is_route_of(result, index, procession)
  claim every stop in 0..crossings.size { result[stop].crossing == crossings[stop] }

  tails = tail.clearing_times(procession)
  List.filled_by(crossings.size, stop => Passage {
    procession: index,
    stop,
    crossing: crossings[stop],
    head: procession.stops[stop].head,
    tail: tails[stop],
  })
}

pub fn Schedule.name_of(self, passage: Passage) -> Str {
  @timetable.processions[passage.procession].brotherhood.name
}

pub fn Schedule.conflicts_at(self, passage: Passage) -> List<Conflict> {
  @by_passage.get(passage) else []
}

pub fn Schedule.has_conflict(self, procession: Size) -> Bool {
  @routes[procession].any(passage => @by_passage.has(passage))
}

// Says what a conflict means for one of its two passages.
pub fn Schedule.describe(self, conflict: Conflict, side: Passage) -> Text {
  wait = conflict.wait()
  match (conflict.holder.procession == conflict.waiter.procession, side == conflict.waiter) {
    (true, true) => "waits {wait} min for its own tail"
    (true, false) => "holds up its own cross {wait} min"
    (false, true) => "waits {wait} min for {@name_of(conflict.holder)}"
    (false, false) => "holds up {@name_of(conflict.waiter)} {wait} min"
  }
}
