// Telling a story a second time, after a switch of the barrier.
part of timeline

// Goes on with the changes that `first` has after moment `from`, until one can't be made. The
// barrier decides how many scans there are, so a step of the first telling isn't simply repeated.
pub fn Timeline.retell(edit self, first: Timeline, from: Size) {
  claim @goes_on_from(old self)

  for n in from..first.events.size {
    invariant @goes_on_from(old self)

    match first.events[n] {
      :barrier(_) => {}
      :step => @catch_up_with(first.moments[n + 1])
      :change(_) | :sketch(_) => @add(first.events[n]) catch _ { return }
    }
  }
}

// Steps until the collector is in the same phase as `other`, and nothing is gray that's black
// there.
fn Timeline.catch_up_with(edit self, other: Collector) {
  claim @goes_on_from(old self)

  while @last().phase != other.phase or @last().gray.any(id => other.black.has(id)) {
    invariant @goes_on_from(old self)

    @add(:step) catch _ { panic("the collector can always take a step") }
  }
}

fn Timeline.last(self) -> read Collector { @moments[@events.size] }

// This has all the events of `earlier`, and no switch after them.
pub spec fn Timeline.goes_on_from(self, earlier: Timeline) -> Bool {
  @events.starts_with(earlier.events)
    and every n in earlier.events.size..@events.size { @events[n] is not :barrier(_) }
}
