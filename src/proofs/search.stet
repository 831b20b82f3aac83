part of search

proof fn no_wait_is_negative(aim: Aim) {
  claim every changed: Procession { aim.waiting_if(changed) >= 0 }
}

// If no wait grows, the total falls whenever any one wait does.
pub proof fn sum_shows_every_gain(aim: Aim, changed: Procession) {
  require aim.is_valid()
  claim if is_harmless(aim.schedule, aim.index, changed) {
    every conflict in aim.conflicts {
      if wait_if(aim.index, changed, conflict.waiter, conflict.holder) < conflict.wait() {
        aim.waiting_if(changed) < aim.conflicts.sum(each => each.wait())
      }
    }
  }

  if is_harmless(aim.schedule, aim.index, changed) {
    prove every conflict in aim.conflicts {
      wait_if(aim.index, changed, conflict.waiter, conflict.holder) <= conflict.wait()
    }
  }
}

pub proof fn only_a_party_gains(aim: Aim, changed: Procession) {
  require aim.is_valid()
  claim aim.waiting_if(changed) == aim.conflicts.sum(conflict => conflict.wait())
    or any conflict in aim.conflicts { conflict.involves(aim.index) }

  prove every conflict in aim.conflicts {
    conflict.involves(aim.index)
      or wait_if(aim.index, changed, conflict.waiter, conflict.holder) == conflict.wait()
  }
}

// A cross that arrives after another, and before its tail, waits for it whatever its own tail does.
// One that arrives first keeps the other waiting for at least as long as it takes to pass.
proof fn barred_is_harmful(aim: Aim, minutes: Int, stop: Size) {
  require aim.is_valid(), stop < aim.schedule.routes[aim.index].size

  spec before = aim.schedule.routes[aim.index][stop]
  spec route = aim.schedule.timetable.processions[aim.index]
  spec head = before.head + minutes
  spec soonest_tail = head + tail.least_time_to_pass(route.brotherhood, route.stops[stop].abreast)
  claim every other in aim.schedule.crossings[before.crossing].passages {
    every changed: Procession {
      if is_safe_change(route, changed)
          and changed.stops[stop].head == head
          and other.procession != aim.index
          and must_wait_longer(before, other, head, soonest_tail) {
        not is_harmless(aim.schedule, aim.index, changed)
      }
    }
  }
}
