// A timetable with all that follows from it: the tails, the crossings and the conflicts.
import ./conflicts { Conflict, Passage, are_distinct, collide, has_no_repeats, is_listed }
import ./procession { Procession }
import ./tail
import ./timetable { Timetable, landmark_key }

part proofs/schedule

// A landmark, as it was first spelled, and those who pass it in order of arrival.
pub data Crossing { name: Text, passages: List<Passage> }

pub type Schedule {
  pub readonly timetable: Timetable,
  // For each procession, a passage for each of its stops.
  pub readonly routes: List<List<Passage>>,
  pub readonly crossings: List<Crossing>,
  pub readonly conflicts: List<Conflict>,
  by_passage: Map<Passage, List<Conflict>>,
}
  claim follow(@routes, @timetable.processions)
  claim name_the_stops(@crossings, @routes, @timetable.processions)
  claim are_different_places(@crossings)
  // A crossing lists the passages that go through it, and no others.
  claim every number in 0..@crossings.size {
    every passage: Passage {
      @crossings[number].passages.has(passage)
        == (is_on(@routes, passage) and passage.crossing == number)
    }
  }
  // Every collision is a conflict, once, and nothing else is.
  claim every a: Passage {
    every b: Passage {
      if is_on(@routes, a) and is_on(@routes, b) and a != b and collide(a, b) {
        is_listed(@conflicts, a, b)
      }
    }
  }
  claim every conflict in @conflicts {
    is_on(@routes, conflict.holder) and is_on(@routes, conflict.waiter) and conflict.is_real()
  }
  claim has_no_repeats(@conflicts)
  claim is_index_by_passage(@by_passage, @conflicts)

pub spec fn is_on(routes: [List<Passage>], passage: Passage) -> Bool {
  routes.get(passage.procession) is some(route) and route.get(passage.stop) == passage
}

spec fn involving(conflicts: [Conflict], passage: Passage) -> [Conflict] {
  conflicts.filter(conflict => conflict.holder == passage or conflict.waiter == passage)
}

spec fn is_index_by_passage(index: Map<Passage, List<Conflict>>, conflicts: [Conflict]) -> Bool {
  every passage: Passage {
    if index.get(passage) is some(listed) {
      listed == involving(conflicts, passage) and listed.size > 0
    } else {
      involving(conflicts, passage).size == 0
    }
  }
}

// Each stop has a passage, with its own head and tail.
spec fn follow(routes: [List<Passage>], processions: [Procession]) -> Bool {
  routes.size == processions.size
    and every index in 0..routes.size { is_route_of(routes[index], index, processions[index]) }
}

pub spec fn is_route_of(route: [Passage], index: Int, procession: Procession) -> Bool {
  route.size == procession.stops.size and every stop in 0..route.size {
    route[stop].procession == index
      and route[stop].stop == stop
      and route[stop].head == procession.stops[stop].head
      and route[stop].tail == tail.clearing_times(procession)[stop]
  }
}

// Each passage is at a crossing that has the name of its landmark.
spec fn name_the_stops(
  crossings: [Crossing],
  routes: [List<Passage>],
  processions: [Procession],
) -> Bool {
  routes.size == processions.size and every index in 0..routes.size {
    routes[index].size == processions[index].stops.size and every stop in 0..routes[index].size {
      is_named(crossings, routes[index][stop].crossing, processions[index].stops[stop].landmark)
    }
  }
}

spec fn is_named(crossings: [Crossing], number: Int, landmark: Str) -> Bool {
  0 <= number < crossings.size and landmark_key(crossings[number].name) == landmark_key(landmark)
}

spec fn are_different_places(crossings: [Crossing]) -> Bool {
  every j in 0..crossings.size {
    every i in 0..j {
      landmark_key(crossings[i].name) != landmark_key(crossings[j].name)
    }
  }
}

spec fn is_index_of(numbers: Map<Text, Size>, crossings: [Crossing]) -> Bool {
  (every number in 0..crossings.size {
    numbers.get(landmark_key(crossings[number].name)) == number
  })
    and every key, number in numbers {
      number < crossings.size and landmark_key(crossings[number].name) == key
    }
}

pub fn Schedule.new(take timetable: Timetable) -> Schedule {
  claim result.timetable == old timetable

  var crossings = List<Crossing>(), numbers = Map<Text, Size>(), routes = List<List<Passage>>()
  for index, procession in timetable.processions {
    invariant follow(routes, timetable.processions[..index])
    invariant name_the_stops(crossings, routes, timetable.processions[..index])
    invariant is_index_of(numbers, crossings)
    invariant every crossing in crossings { crossing.passages.is_empty() }

    var route = List<Size>()
    for at, stop in procession.stops {
      invariant name_the_stops(crossings, routes, timetable.processions[..index])
      invariant is_index_of(numbers, crossings)
      invariant every crossing in crossings { crossing.passages.is_empty() }
      invariant route.size == at
        and every k in 0..at { is_named(crossings, route[k], procession.stops[k].landmark) }

      number = numbers.get_or_insert(landmark_key(stop.landmark), crossings.size)
      if number == crossings.size {
        crossings.push(Crossing { name: stop.landmark, passages: [] })
      }

      route.push(number)
    }

    routes.push(passages_of(index, procession, route))
  }

  passages = routes.flat_map(route => route)
  proof joined_routes(routes)
  list_arrivals(edit crossings, passages)
  found = conflicts.find_all(passages)
  by_passage = index_by_passage(found)
  Schedule { timetable, routes, crossings, conflicts: found, by_passage }
}

fn list_arrivals(edit crossings: List<Crossing>, passages: [Passage]) {
  claim crossings.size == old crossings.size
  claim every number in 0..crossings.size { crossings[number].name == (old crossings)[number].name }
  claim every number in 0..crossings.size {
    every passage: Passage {
      crossings[number].passages.has(passage)
        == ((old crossings)[number].passages.has(passage)
          or (passages.has(passage) and passage.crossing == number))
    }
  }

  arrivals = passages.sorted_by(passage => passage.head)
  for at, arrival in arrivals {
    invariant every number in 0..crossings.size {
      every passage: Passage {
        crossings[number].passages.has(passage)
          == ((old crossings)[number].passages.has(passage)
            or (arrivals[..at].has(passage) and passage.crossing == number))
      }
    }

    crossings[arrival.crossing].passages.push(arrival)
  }
}

fn index_by_passage(found: [Conflict]) -> Map<Passage, List<Conflict>> {
  proved require has_no_repeats(found)
  claim is_index_by_passage(result, found)

  var index = Map<Passage, List<Conflict>>()
  for at, conflict in found {
    invariant is_index_by_passage(index, found[..at])

    index.get_or_insert(conflict.holder, []).push(conflict)
    index.get_or_insert(conflict.waiter, []).push(conflict)
  }

  index
}

// `crossings` has the number of the crossing at each of the procession's stops.
pub fn passages_of(index: Size, procession: Procession, crossings: [Size]) -> List<Passage> {
  require crossings.size == procession.stops.size
  claim is_route_of(result, index, procession)
  claim every stop in 0..crossings.size { result[stop].crossing == crossings[stop] }

  tails = tail.clearing_times(procession)
  List.filled_by(crossings.size, stop => Passage {
    procession: index,
    stop,
    crossing: crossings[stop],
    head: procession.stops[stop].head,
    tail: tails[stop],
  })
}

pub fn Schedule.name_of(self, passage: Passage) -> Str {
  @timetable.processions[passage.procession].brotherhood.name
}

pub fn Schedule.crossing_name(self, passage: Passage) -> Str { @crossings[passage.crossing].name }

pub fn Schedule.conflicts_at(self, passage: Passage) -> List<Conflict> {
  claim result == involving(@conflicts, passage)

  @by_passage.get(passage) else []
}

pub fn Schedule.has_conflict(self, procession: Size) -> Bool {
  claim result == @conflicts.any(
    conflict => conflict.holder.procession == procession or conflict.waiter.procession == procession
  )

  @routes[procession].any(passage => @by_passage.has(passage))
}

// The whole way from what was entered to what's marked: two stops are marked as a conflict exactly
// when they're at one landmark, and each cross gets there before the other's tail has cleared.
pub proof fn marks_every_meeting(schedule: Schedule, a: Size, a_stop: Size, b: Size, b_stop: Size) {
  spec processions = schedule.timetable.processions

  require a < processions.size and a_stop < processions[a].stops.size
  require b < processions.size and b_stop < processions[b].stops.size
  require a != b or a_stop != b_stop

  spec ours = processions[a].stops[a_stop]
  spec theirs = processions[b].stops[b_stop]
  spec passage = schedule.routes[a][a_stop]
  spec other = schedule.routes[b][b_stop]
  spec is_same_place = landmark_key(ours.landmark) == landmark_key(theirs.landmark)
  spec overlap = ours.head < tail.clearing_times(processions[b])[b_stop]
    and theirs.head < tail.clearing_times(processions[a])[a_stop]
  spec is_marked =
    schedule.conflicts_at(passage).any(conflict => conflict.is_between(passage, other))
  claim is_marked == (is_same_place and overlap)

  prove is_on(schedule.routes, passage) and is_on(schedule.routes, other) and passage != other
  prove is_same_place == (passage.crossing == other.crossing)
  prove overlap == (passage.head < other.tail and other.head < passage.tail)
  prove collide(passage, other) == (conflicts.between(passage, other) is not none)
  prove collide(passage, other) == (is_same_place and overlap)
  prove is_marked == is_listed(schedule.conflicts, passage, other)
}

// Says what a conflict means for one of its two passages.
pub fn Schedule.describe(self, conflict: Conflict, side: Passage) -> Text {
  wait = conflict.wait()
  match (conflict.holder.procession == conflict.waiter.procession, side == conflict.waiter) {
    (true, true) => "waits {wait} min for its own tail"
    (true, false) => "holds up its own cross {wait} min"
    (false, true) => "waits {wait} min for {@name_of(conflict.holder)}"
    (false, false) => "holds up {@name_of(conflict.waiter)} {wait} min"
  }
}
