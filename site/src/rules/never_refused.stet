// A second telling with the barrier on covers the first at each moment, and so is never refused.
part of timeline

// Whatever is made or drawn has never been there before.
pub spec fn Timeline.reuses_no_id(self) -> Bool {
  every n, event in @events {
    if event is :change(:create(_, id))
        | :change(:clone(_, id, _, _))
        | :sketch(:add_object(id))
        | :sketch(:add_variable(id)) {
      not @has_had(id, n)
    }
  }
}

spec fn Timeline.has_had(self, id: Id, to: Int) -> Bool {
  any n in 0..=to { n < @moments.size and @moments[n].heap.has(id) }
}

// From `second`, any change can be made that this telling makes at moment `n`.
spec fn Timeline.is_covered_at(self, n: Int, second: Collector) -> Bool {
  opaque
  0 <= n < @moments.size and second.covers(@moments[n]) and every id: Id {
    if second.heap.has(id) { @has_had(id, n) }
  }
}

proof fn switched_on(first: Timeline, n: Size, second: Collector) {
  require n < first.moments.size and comes_of(first.moments[n], :barrier(true), second)
  claim first.is_covered_at(n, second)

  collector.switching_on_covers(first.moments[n], second)
}

proof fn next_event_is_allowed(first: Timeline, n: Size, second: Collector) {
  require n < first.events.size and first.reuses_no_id() and first.is_covered_at(n, second)
  claim can_happen(second, first.events[n])
  claim if first.events[n] is :barrier(_) { first.is_covered_at(n + 1, second) }

  match first.events[n] {
    :barrier(is_on) =>
      collector.a_switch_is_covered(first.moments[n], first.moments[n + 1], is_on, second)
    :change(change) => collector.a_change_is_allowed(first.moments[n], change, second)
    else => {}
  }
}

proof fn changing_covers(first: Timeline, n: Size, second: Collector, after: Collector) {
  require n < first.events.size and first.is_covered_at(n, second)
  require first.events[n] is :change(_) | :sketch(_)
  require can_happen(second, first.events[n]) and comes_of(second, first.events[n], after)
  claim first.is_covered_at(n + 1, after)

  match first.events[n] {
    :change(change) =>
      collector.a_change_is_covered(first.moments[n], first.moments[n + 1], change, second, after)
    :sketch(sketch) =>
      collector.a_sketch_is_covered(first.moments[n], first.moments[n + 1], sketch, second, after)
    else => {}
  }
}

proof fn stepping_covers(first: Timeline, n: Size, second: Collector, after: Collector) {
  spec phase = first.moments[n].phase
  spec at = if second.phase == phase { n } else { n + 1 }

  require n < first.events.size and first.events[n] == :step and first.is_covered_at(at, second)
  require second.lags(first.moments[n + 1]) and comes_of(second, :step, after)

  claim first.is_covered_at(if after.phase == phase { n } else { n + 1 }, after)

  if after.phase == second.phase {
    collector.scanning_still_covers(first.moments[at], second, after)
  } else {
    collector.a_turn_is_covered(first.moments[n], first.moments[n + 1], second, after)
  }
}

proof fn catching_up_covers(first: Timeline, n: Size, second: Collector) {
  require n < first.events.size and first.events[n] == :step and first.is_covered_at(n, second)
  require not second.lags(first.moments[n + 1])
  claim first.is_covered_at(n + 1, second)

  collector.a_scan_is_covered(first.moments[n], first.moments[n + 1], second)
}
