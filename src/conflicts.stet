// Finds where one procession would keep another waiting.

// A procession's time at one of its stops. It holds the crossing from `head` until `tail`, so the
// next cross may arrive in the very minute that this tail has cleared.
pub data Passage { procession: Size, stop: Size, crossing: Size, head: Int, tail: Int }
  where 0 <= head < tail

// `waiter` arrives while `holder` is still going by. They can be the same procession, if its route
// loops back into its own tail.
pub data Conflict { holder: Passage, waiter: Passage }

pub fn Conflict.wait(self) -> Int {
  // That's just long enough for the holder to have gone.
  claim if @is_real() {
    @holder.occupies(@waiter.crossing, @waiter.head + result - 1)
      and not @holder.occupies(@waiter.crossing, @waiter.head + result)
  }

  @holder.tail - @waiter.head
}

// All the waits added up.
pub fn waiting(conflicts: [Conflict]) -> Int { conflicts.sum(conflict => conflict.wait()) }

pub fn Conflict.involves(self, procession: Size) -> Bool {
  @holder.procession == procession or @waiter.procession == procession
}

spec fn Passage.occupies(self, crossing: Int, minute: Int) -> Bool {
  @crossing == crossing and @head <= minute < @tail
}

// There's a minute in which both are on the same crossing.
pub spec fn collide(a: Passage, b: Passage) -> Bool {
  any minute: Int {
    a.occupies(a.crossing, minute) and b.occupies(a.crossing, minute)
  }
}

// The one that arrives first holds the crossing. In a tie, it's the one that clears sooner, and
// then the one that comes first in the timetable.
spec fn Span.may_hold_before(self, other: Span) -> Bool {
  if @head != other.head { return @head < other.head }
  if @tail != other.tail { return @tail < other.tail }
  if @procession != other.procession { return @procession < other.procession }
  @stop <= other.stop
}

// The waiter does arrive at a crossing that's occupied, by someone who has the right to it.
pub spec fn Conflict.is_real(self) -> Bool {
  @holder.occupies(@waiter.crossing, @waiter.head)
    and @holder.span().may_hold_before(@waiter.span())
}

pub spec fn Conflict.is_between(self, a: Passage, b: Passage) -> Bool {
  (@holder == a and @waiter == b) or (@holder == b and @waiter == a)
}

// In both, the same stop of one route waits for the same stop of another, whatever their times.
pub spec fn Conflict.has_stops_of(self, other: Conflict) -> Bool {
  @holder.has_stop_of(other.holder) and @waiter.has_stop_of(other.waiter)
}

pub spec fn Passage.has_stop_of(self, other: Passage) -> Bool {
  @procession == other.procession and @stop == other.stop
}

// Whoever is kept waiting after was already kept waiting there before, by the same procession, for
// at least as long.
pub spec fn has_no_longer_wait(before: [Conflict], after: [Conflict]) -> Bool {
  every now in after {
    any was in before { now.has_stops_of(was) and now.wait() <= was.wait() }
  }
}

pub fn between(a: Passage, b: Passage) -> Conflict? {
  claim (result is not none) == collide(a, b)
  claim if result is some(found) { found.is_between(a, b) and found.is_real() }

  if a.crossing != b.crossing { return none }

  is_a_first = (a.head, a.tail, a.procession, a.stop) <= (b.head, b.tail, b.procession, b.stop)
  (holder, waiter) = if is_a_first { (a, b) } else { (b, a) }
  if holder.tail <= waiter.head { return none }

  prove a.occupies(a.crossing, waiter.head) and b.occupies(a.crossing, waiter.head)
  Conflict { holder, waiter }
}

// A stop and its times, for claims about times that it might be given.
pub spec data Span { procession: Int, stop: Int, head: Int, tail: Int }

pub spec fn Passage.span(self) -> Span {
  Span { procession: @procession, stop: @stop, head: @head, tail: @tail }
}

// How long one cross waits for the other's tail, if they're bound for one crossing.
pub spec fn waiting_time(waiter: Span, holder: Span) -> Int {
  if holder.may_hold_before(waiter) { max(holder.tail - waiter.head, 0) } else { 0 }
}

// How long this passage has to wait for the other, which is 0 if they don't meet or it goes first.
pub fn Passage.wait_for(self, other: Passage) -> Int {
  claim result == if @crossing == other.crossing { waiting_time(@span(), other.span()) } else { 0 }

  spec meeting = Conflict { holder: other, waiter: self }
  claim result == if meeting.is_real() { meeting.wait() } else { 0 }
  claim collide(self, other) == (result > 0 or Conflict { holder: self, waiter: other }.is_real())

  if between(other, self) is some(conflict) and conflict.waiter == self {
    conflict.wait()
  } else {
    0
  }
}

pub spec fn is_listed(conflicts: [Conflict], a: Passage, b: Passage) -> Bool {
  conflicts.has(Conflict { holder: a, waiter: b })
    or conflicts.has(Conflict { holder: b, waiter: a })
}

// No collision is missed.
spec fn covers(conflicts: [Conflict], passages: [Passage]) -> Bool {
  every j in 0..passages.size {
    every i in 0..j {
      if collide(passages[i], passages[j]) { is_listed(conflicts, passages[i], passages[j]) }
    }
  }
}

pub spec fn are_distinct(passages: [Passage]) -> Bool {
  every j in 0..passages.size {
    every i in 0..j { passages[i] != passages[j] }
  }
}

// No passage is in conflict with itself, and no two are listed twice, either way round.
pub spec fn has_no_repeats(conflicts: [Conflict]) -> Bool {
  every j in 0..conflicts.size {
    conflicts[j].holder != conflicts[j].waiter and every i in 0..j {
      not conflicts[i].is_between(conflicts[j].holder, conflicts[j].waiter)
    }
  }
}

// Returns the conflicts in the order that they would happen.
pub fn find_all(passages: [Passage]) -> List<Conflict> {
  claim covers(result, passages)
  claim every found in result {
    passages.has(found.holder) and passages.has(found.waiter) and found.is_real()
  }

  claim if are_distinct(passages) { has_no_repeats(result) }
  claim every i in 1..result.size { result[i - 1].waiter.head <= result[i].waiter.head }

  var found = List<Conflict>()
  for j in 0..passages.size {
    for i in 0..j {
      invariant covers(found, passages[..j])
      invariant every k in 0..i {
        if collide(passages[k], passages[j]) { is_listed(found, passages[k], passages[j]) }
      }

      invariant if are_distinct(passages) { has_no_repeats(found) }
      invariant every listed in found {
        (passages[..j].has(listed.holder) and passages[..j].has(listed.waiter))
          or any k in 0..i { listed.is_between(passages[k], passages[j]) }
      }

      if between(passages[i], passages[j]) is some(conflict) { found.push(conflict) }
    }
  }

  found.sort_by(conflict => conflict.waiter.head)
  found
}
