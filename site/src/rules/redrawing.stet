// Telling a story a second time, from a corrected drawing.
part of timeline

// Moment `n` of the first telling has become moment `landings[n]` of this one.
pub data Redrawn { timeline: Timeline, landings: List<Size>, left_out: List<Event> }

// The teacher's changes and switches come in their old order, without those that are now refused.
// Each old step becomes as many steps as it takes to catch up with it.
pub fn Timeline.redrawn(self, drawing: Heap) -> Redrawn {
  var second = Timeline(drawing, @moments[0].has_barrier, [])
  var landings: List<Size> = [0], left_out = List<Event>()
  for n, event in @events {
    if event == :step {
      second.step_until_level_with(@moments[n + 1])
    } else {
      second.add(event) catch _ { left_out.push(event) }
    }

    landings.push(second.events.size)
  }

  Redrawn { timeline: second, landings, left_out }
}

fn Timeline.step_until_level_with(edit self, goal: Collector) {
  while @last().phase != goal.phase or @last().left_to_scan().any(id => goal.black.has(id)) {
    @add(:step) catch _ { panic("the collector can always take a step") }
  }
}
