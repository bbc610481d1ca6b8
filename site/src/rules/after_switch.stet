// Telling a story a second time, after a switch of the barrier. A replay is such a switch.
part of timeline

// This has all the events of `earlier`, and no switch after them.
spec fn Timeline.goes_on_from(self, earlier: Timeline) -> Bool {
  identical(@moments[0], earlier.moments[0])
    and @events.starts_with(earlier.events)
    and every n in earlier.events.size..@events.size { @events[n] is not :barrier(_) }
}

// Goes on with the changes that `first` has after moment `from`, until one can't be made. The
// barrier decides how many scans there are, so a step of the first telling isn't simply repeated.
pub fn Timeline.retell_after_switch(edit self, first: Timeline, from: Size) {
  spec keeps_all = first.reuses_no_id() and first.is_covered_at(from, (old self).last())

  proved require from <= first.events.size and @last().phase == first.moments[from].phase
  proved require @is_played() and @whole_outline() == first.outline(from)
  claim @goes_on_from(old self) and @is_played()
  claim first.whole_outline().starts_with(@whole_outline())
  claim if keeps_all { @whole_outline() == first.whole_outline() }

  for n in from..first.events.size {
    invariant @goes_on_from(old self) and @is_played()
    invariant @last().phase == first.moments[n].phase and @whole_outline() == first.outline(n)
    invariant if keeps_all { first.is_covered_at(n, @last()) }

    spec before = @last()
    proof outline_grows(first, n, first.events.size)
    proof {
      if keeps_all { next_event_is_allowed(first, n, before) }
    }

    match first.events[n] {
      :barrier(_) => {}
      :step => @catch_up_after_switch(first, n)
      :change(_) | :sketch(_) => {
        @tell(first.events[n]) catch _ { return }
        proof {
          if keeps_all { changing_covers(first, n, before, @last()) }
        }
      }
    }
  }
}

// Matches step `n` of the first telling. It steps until the collector is in the phase which that
// led to, and nothing is gray that had been scanned by then.
//
// Unlike `catch_up_after_correction`, it doesn't go after white objects. The drawing is the same,
// so one that's white here, and had been scanned there, was found thanks to the barrier. To scan on
// to it would save the very object that switching the barrier off is meant to lose.
fn Timeline.catch_up_after_switch(edit self, first: Timeline, n: Size) {
  spec was_covered = first.is_covered_at(n, (old self).last())

  proved require n < first.events.size and first.events[n] == :step
  proved require @last().phase == first.moments[n].phase
  proved require @is_played() and @whole_outline() == first.outline(n)
  claim @goes_on_from(old self) and @is_played()
  claim @last().phase == first.moments[n + 1].phase and @whole_outline() == first.outline(n + 1)
  claim if was_covered { first.is_covered_at(n + 1, @last()) }

  next = first.moments[n + 1]
  while @last().phase != next.phase or @last().gray.any(id => next.black.has(id)) {
    invariant @goes_on_from(old self) and @is_played()
    invariant if @last().phase == first.moments[n].phase {
      @whole_outline() == first.outline(n) and (not was_covered or first.is_covered_at(n, @last()))
    } else {
      @last().phase == next.phase
        and @whole_outline() == first.outline(n + 1)
        and (not was_covered or first.is_covered_at(n + 1, @last()))
    }

    spec before = @last()
    @tell(:step) catch _ { panic("the collector can always take a step") }
    proof {
      if was_covered { stepping_covers(first, n, before, @last()) }
    }
  }

  proof {
    if was_covered and @last().phase == first.moments[n].phase {
      catching_up_covers(first, n, @last())
    }
  }
}

// Adds an event, and says what that does to the outline.
fn Timeline.tell(edit self, event: Event) {
  spec before = (old self).last()

  proved require @is_played() and event is not :barrier(_)
  claim succeeds == can_happen(before, event)
  claim if fails { identical(self, old self) }
  claim @goes_on_from(old self) and @is_played()
  claim if succeeds { comes_of(before, event, @last()) }
  claim if succeeds {
    @whole_outline()
      == if event == :step and @last().phase == before.phase {
        (old self).whole_outline()
      } else {
        (old self).whole_outline() + [event]
      }
  }

  @add(event)
}

fn Timeline.last(self) -> read Collector { @moments[@events.size] }

// Just after the switch, the second telling is ready to go on from where the first was.
pub proof fn branches_off(
  first: Timeline,
  second: Timeline,
  at: Size,
  is_on: Bool,
  events: [Event],
) {
  require at <= first.events.size and first.is_played() and second.plays(events)
  require if at == 0 {
    events.is_empty() and comes_of(first.moments[0], :barrier(is_on), second.moments[0])
  } else {
    identical(first.moments[0], second.moments[0])
      and events.size == at + 1
      and events[at] == :barrier(is_on)
      and every n in 0..at { events[n] == first.events[n] }
  }

  claim second.events == events and second.last().phase == first.moments[at].phase
  claim second.whole_outline() == first.outline(at)
  claim if is_on { first.is_covered_at(at, second.last()) }

  if at > 0 {
    plays_alike(first, second, min(at, second.events.size))
    outlines_agree(first, second, at)
  }

  if is_on { switched_on(first, at, second.last()) }
}

// Leaving off the last steps of a second telling takes no change away, and moves none.
pub proof fn ends_early(first: Timeline, second: Timeline, shown: Timeline, events: [Event]) {
  require second.is_played() and shown.plays(events) and second.events.starts_with(events)
  require identical(second.moments[0], shown.moments[0])
  require every n in events.size..second.events.size { second.events[n] == :step }
  require first.whole_outline().starts_with(second.whole_outline())

  claim shown.events == events and first.whole_outline().starts_with(shown.whole_outline())
  claim if second.whole_outline() == first.whole_outline() {
    changes_among(events) == changes_among(first.events)
  }

  plays_alike(second, shown, shown.events.size)
  outlines_agree(second, shown, events.size)
  outline_grows(second, events.size, second.events.size)
  outline_has_the_changes(second, second.events.size)
  prove changes_among(second.events[events.size..]).is_empty()
}
