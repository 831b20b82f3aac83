// Finds where one procession would keep another waiting.

// A procession's time at one of its stops. It holds the crossing from `head` until `tail`, so the
// next cross may arrive in the very minute that this tail has cleared.
pub data Passage { procession: Size, stop: Size, crossing: Size, head: Int, tail: Int }
  where 0 <= head < tail

// `waiter` arrives while `holder` is still going by. They can be the same procession, if its route
// loops back into its own tail.
pub data Conflict { holder: Passage, waiter: Passage }

pub fn Conflict.wait(self) -> Int { @holder.tail - @waiter.head }

spec fn Passage.occupies(self, crossing: Int, minute: Int) -> Bool {
  @crossing == crossing and @head <= minute < @tail
}

// There's a minute in which both are on the same crossing.
spec fn collide(a: Passage, b: Passage) -> Bool {
  any minute: Int {
    a.occupies(a.crossing, minute) and b.occupies(a.crossing, minute)
  }
}

// The one that arrives first holds the crossing. In a tie, it's the one that clears sooner.
pub fn between(a: Passage, b: Passage) -> Conflict? {
  claim (result is not none) == collide(a, b)
  claim if result is some(found) {
    (found == Conflict { holder: a, waiter: b } or found == Conflict { holder: b, waiter: a })
      and found.holder.occupies(found.waiter.crossing, found.waiter.head)
  }

  (holder, waiter) = if a.head < b.head or (a.head == b.head and a.tail <= b.tail) {
    (a, b)
  } else {
    (b, a)
  }

  if a.crossing != b.crossing or holder.tail <= waiter.head { return none }

  prove a.occupies(a.crossing, waiter.head) and b.occupies(a.crossing, waiter.head)
  Conflict { holder, waiter }
}

// How long one of these two has to wait for the other, which is 0 if they don't meet.
pub fn wait_between(a: Passage, b: Passage) -> Int {
  if between(a, b) is some(conflict) { conflict.wait() } else { 0 }
}

spec fn is_listed(conflicts: [Conflict], a: Passage, b: Passage) -> Bool {
  conflicts.has(Conflict { holder: a, waiter: b })
    or conflicts.has(Conflict { holder: b, waiter: a })
}

// No collision is missed.
spec fn covers(conflicts: [Conflict], passages: [Passage]) -> Bool {
  every j in 0..passages.size {
    every i in 0..j {
      if collide(passages[i], passages[j]) { is_listed(conflicts, passages[i], passages[j]) }
    }
  }
}

// Returns the conflicts in the order that they would happen.
pub fn find_all(passages: [Passage]) -> List<Conflict> {
  claim covers(result, passages)

  // Whoever is said to wait does arrive at an occupied crossing.
  claim every found in result {
    passages.has(found.holder)
      and passages.has(found.waiter)
      and found.holder.occupies(found.waiter.crossing, found.waiter.head)
  }

  var found = List<Conflict>()
  for j in 0..passages.size {
    for i in 0..j {
      invariant covers(found, passages[..j])
      invariant every k in 0..i {
        if collide(passages[k], passages[j]) { is_listed(found, passages[k], passages[j]) }
      }

      if between(passages[i], passages[j]) is some(conflict) { found.push(conflict) }
    }
  }

  found.sort_by(conflict => conflict.waiter.head)
  found
}
