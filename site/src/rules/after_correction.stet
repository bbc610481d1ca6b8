// Telling a story a second time, from a corrected drawing.
part of timeline

// Moment `n` of the first telling has become moment `landings[n]` of this one.
pub data CorrectedStory { timeline: Timeline, landings: List<Size>, left_out: List<Event> }

// The teacher's changes and switches come in their old order, without those that are now refused.
// Each old step becomes as many steps as it takes to catch up with it.
pub fn Timeline.retold_after_correction(self, drawing: Heap) -> CorrectedStory {
  claim identical(result.timeline.moments[0], Collector(drawing, @moments[0].has_barrier))
  claim result.retells_after_correction(self)
  claim loses_only(result.left_out, @events, result.timeline.events)

  var second = Timeline(drawing, @moments[0].has_barrier, [])
  var landings: List<Size> = [0], left_out = List<Event>()
  for n, event in @events {
    invariant second.is_played() and landings.size == n + 1
    invariant landings[0] == 0 and landings[n] == second.events.size
    invariant every k in 0..n { second.stands_for(self, k, landings[k], landings[k + 1]) }
    invariant loses_only(left_out, @events[..n], second.events)

    if event == :step {
      second.catch_up_after_correction(@moments[n + 1])
    } else {
      second.add(event) catch _ { left_out.push(event) }
    }

    landings.push(second.events.size)
  }

  CorrectedStory { timeline: second, landings, left_out }
}

// Steps until the collector is in the phase of `goal`, and has nothing left to scan that's black
// there.
//
// Unlike `catch_up_after_switch`, it also goes after white objects that a gray one leads to. A
// correction can put new objects on the way to an old one, which is then still white. Stopping at
// the gray ones would have the teacher's next change come before the scan that it was meant to
// follow.
fn Timeline.catch_up_after_correction(edit self, goal: Collector) {
  spec from = (old @events).size

  proved require @is_played()
  claim @is_played() and @is_longer(old self)
  claim @catches_up(goal, from, @events.size)

  while @last().phase != goal.phase or @last().left_to_scan().any(id => goal.black.has(id)) {
    invariant every m in from..@events.size { @events[m] == :step and @moments[m].is_behind(goal) }

    @add(:step) catch _ { panic("the collector can always take a step") }
  }
}

spec fn Timeline.is_longer(self, earlier: Timeline) -> Bool {
  @events.starts_with(earlier.events)
    and every m, moment in earlier.moments { identical(@moments[m], moment) }
}

// Each event of `first` has become what the rule says, and there's nothing else.
pub spec fn CorrectedStory.retells_after_correction(self, first: Timeline) -> Bool {
  @timeline.is_played()
    and @landings.size == first.moments.size
    and @landings[0] == 0
    and @landings[first.events.size] == @timeline.events.size
    and every n in 0..first.events.size {
      @timeline.stands_for(first, n, @landings[n], @landings[n + 1])
    }
}

// The events from moment `from` to moment `to` are what event `n` of `first` becomes.
spec fn Timeline.stands_for(self, first: Timeline, n: Int, from: Int, to: Int) -> Bool {
  0 <= n < first.events.size
    and 0 <= from <= to <= @events.size
    and if first.events[n] == :step {
      @catches_up(first.moments[n + 1], from, to)
    } else if can_happen(@moments[from], first.events[n]) {
      to == from + 1 and @events[from] == first.events[n]
    } else {
      to == from
    }
}

// It steps for just as long as it's behind.
spec fn Timeline.catches_up(self, goal: Collector, from: Int, to: Int) -> Bool {
  0 <= from <= to <= @events.size
    and (every m in from..to { @events[m] == :step and @moments[m].is_behind(goal) })
    and not @moments[to].is_behind(goal)
}

// Whatever the teacher did, and isn't among `named`, happens as often as it did.
pub spec fn loses_only(named: [Event], before: [Event], after: [Event]) -> Bool {
  every event: Event {
    event == :step
      or named.has(event)
      or after.count(it => it == event) == before.count(it => it == event)
  }
}
