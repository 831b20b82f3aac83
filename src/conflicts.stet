// Finds where one procession would keep another waiting.

// A procession's time at one of its stops. It holds the crossing from `head` until `tail`, so the
// next cross may arrive in the very minute that this tail has cleared.
pub data Passage { procession: Size, stop: Size, crossing: Size, head: Int, tail: Int }
  where 0 <= head < tail

// `waiter` arrives while `holder` is still going by. They can be the same procession, if its route
// loops back into its own tail.
pub data Conflict { holder: Passage, waiter: Passage }

pub fn Conflict.wait(self) -> Int {
  // That's just long enough for the holder to have gone.
  claim if @is_real() {
    @holder.occupies(@waiter.crossing, @waiter.head + result - 1)
      and not @holder.occupies(@waiter.crossing, @waiter.head + result)
  }

  @holder.tail - @waiter.head
}

spec fn Passage.occupies(self, crossing: Int, minute: Int) -> Bool {
  @crossing == crossing and @head <= minute < @tail
}

// There's a minute in which both are on the same crossing.
pub spec fn collide(a: Passage, b: Passage) -> Bool {
  any minute: Int {
    a.occupies(a.crossing, minute) and b.occupies(a.crossing, minute)
  }
}

// The one that arrives first holds the crossing. In a tie, it's the one that clears sooner.
spec fn Passage.may_hold_before(self, other: Passage) -> Bool {
  @head <= other.head and (@head < other.head or @tail <= other.tail)
}

// The waiter does arrive at a crossing that's occupied, by someone who has the right to it.
pub spec fn Conflict.is_real(self) -> Bool {
  @holder.occupies(@waiter.crossing, @waiter.head) and @holder.may_hold_before(@waiter)
}

pub spec fn Conflict.is_between(self, a: Passage, b: Passage) -> Bool {
  (@holder == a and @waiter == b) or (@holder == b and @waiter == a)
}

// In both, the same stop of one route waits for the same stop of another, whatever their times.
pub spec fn Conflict.has_stops_of(self, other: Conflict) -> Bool {
  @holder.has_stop_of(other.holder) and @waiter.has_stop_of(other.waiter)
}

pub spec fn Passage.has_stop_of(self, other: Passage) -> Bool {
  @procession == other.procession and @stop == other.stop
}

pub fn between(a: Passage, b: Passage) -> Conflict? {
  claim (result is not none) == collide(a, b)
  claim if result is some(found) { found.is_between(a, b) and found.is_real() }

  (holder, waiter) = if a.head < b.head or (a.head == b.head and a.tail <= b.tail) {
    (a, b)
  } else {
    (b, a)
  }

  if a.crossing != b.crossing or holder.tail <= waiter.head { return none }

  prove a.occupies(a.crossing, waiter.head) and b.occupies(a.crossing, waiter.head)
  Conflict { holder, waiter }
}

// A passage's times alone, for claims about times that it might be given.
pub spec data Span { head: Int, tail: Int }

pub spec fn Passage.span(self) -> Span { Span { head: @head, tail: @tail } }

// How long the later of two crosses waits for the other's tail, if they're bound for one crossing.
pub spec fn waiting_time(a: Span, b: Span) -> Int {
  clear = if a.head < b.head {
    a.tail
  } else if b.head < a.head {
    b.tail
  } else {
    min(a.tail, b.tail)
  }

  max(clear - max(a.head, b.head), 0)
}

// How long one of these two has to wait for the other, which is 0 if they don't meet.
pub fn wait_between(a: Passage, b: Passage) -> Int {
  claim result == if a.crossing == b.crossing { waiting_time(a.span(), b.span()) } else { 0 }
  claim if collide(a, b) { result > 0 } else { result == 0 }
  claim every conflict: Conflict {
    if conflict.is_between(a, b) and conflict.is_real() { result == conflict.wait() }
  }

  if between(a, b) is some(conflict) { conflict.wait() } else { 0 }
}

pub spec fn is_listed(conflicts: [Conflict], a: Passage, b: Passage) -> Bool {
  conflicts.has(Conflict { holder: a, waiter: b })
    or conflicts.has(Conflict { holder: b, waiter: a })
}

// No collision is missed.
spec fn covers(conflicts: [Conflict], passages: [Passage]) -> Bool {
  every j in 0..passages.size {
    every i in 0..j {
      if collide(passages[i], passages[j]) { is_listed(conflicts, passages[i], passages[j]) }
    }
  }
}

pub spec fn are_distinct(passages: [Passage]) -> Bool {
  every j in 0..passages.size {
    every i in 0..j { passages[i] != passages[j] }
  }
}

// No passage is in conflict with itself, and no two are listed twice, either way round.
pub spec fn has_no_repeats(conflicts: [Conflict]) -> Bool {
  every j in 0..conflicts.size {
    conflicts[j].holder != conflicts[j].waiter and every i in 0..j {
      not conflicts[i].is_between(conflicts[j].holder, conflicts[j].waiter)
    }
  }
}

// Returns the conflicts in the order that they would happen.
pub fn find_all(passages: [Passage]) -> List<Conflict> {
  claim covers(result, passages)
  claim every found in result {
    passages.has(found.holder) and passages.has(found.waiter) and found.is_real()
  }

  claim if are_distinct(passages) { has_no_repeats(result) }
  claim every i in 1..result.size { result[i - 1].waiter.head <= result[i].waiter.head }

  var found = List<Conflict>()
  for j in 0..passages.size {
    for i in 0..j {
      invariant covers(found, passages[..j])
      invariant every k in 0..i {
        if collide(passages[k], passages[j]) { is_listed(found, passages[k], passages[j]) }
      }

      invariant if are_distinct(passages) { has_no_repeats(found) }
      invariant every listed in found {
        (passages[..j].has(listed.holder) and passages[..j].has(listed.waiter))
          or any k in 0..i { listed.is_between(passages[k], passages[j]) }
      }

      if between(passages[i], passages[j]) is some(conflict) { found.push(conflict) }
    }
  }

  found.sort_by(conflict => conflict.waiter.head)
  found
}
