// Telling a story a second time, after a switch of the barrier.
part of timeline

// Goes on with the changes that `first` has after moment `from`, until one can't be made. The
// barrier decides how many scans there are, so a step of the first telling isn't simply repeated.
pub fn Timeline.retell(edit self, first: Timeline, from: Size) {
  for n in from..first.events.size {
    match first.events[n] {
      :barrier(_) => {}
      :step => @catch_up_with(first.moments[n + 1])
      :change(_) | :sketch(_) => @add(first.events[n]) catch _ { return }
    }
  }
}

// Steps until the collector is in the same phase as `other`, and nothing is gray that's black
// there.
fn Timeline.catch_up_with(edit self, other: Collector) {
  while @last().phase != other.phase or @last().gray.any(id => other.black.has(id)) {
    @add(:step) catch _ { panic("the collector can always take a step") }
  }
}

fn Timeline.last(self) -> read Collector { @moments[@events.size] }
