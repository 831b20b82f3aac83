part of retiming

// How long `a` would wait for `b`, if the procession at `index` were replaced by `changed`.
pub spec fn wait_if(index: Int, changed: Procession, a: Passage, b: Passage) -> Int {
  if a.crossing != b.crossing { return 0 }
  waiting_time(span_if(index, changed, a), span_if(index, changed, b))
}

spec fn span_if(index: Int, changed: Procession, passage: Passage) -> Span {
  if passage.procession != index or passage.stop >= changed.stops.size { return passage.span() }
  Span {
    ..passage.span(),
    head: changed.stops[passage.stop].head,
    tail: tail.clearing_times(changed)[passage.stop],
  }
}

// Nobody's wait for anyone would grow, even from nothing.
pub spec fn is_harmless(schedule: Schedule, index: Int, changed: Procession) -> Bool {
  every a: Passage {
    every b: Passage {
      if is_on(schedule.routes, a) and is_on(schedule.routes, b) and a != b {
        wait_if(index, changed, a, b) <= a.wait_for(b)
      }
    }
  }
}
