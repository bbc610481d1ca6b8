// What it means for two timelines to tell the same story.
part of timeline

// What the teacher did to the heap, which includes drawing and erasing.
pub spec fn changes_among(events: [Event]) -> [Event] {
  events.filter(event => event is :change(_) | :sketch(_))
}

// The story as far as moment `to`: its changes, and the steps that start, sweep and end each
// collection. Where two outlines agree, each change has the same order, collection and phase.
pub spec fn Timeline.outline(self, to: Int) -> [Event] {
  claim result.size <= max(min(to, @events.size), 0)
  decreases max(to, 0)

  if not 0 < to <= @events.size { return [] }
  event = @events[to - 1]
  if event is :change(_) | :sketch(_) or @moments[to - 1].phase != @moments[to].phase {
    @outline(to - 1) + [event]
  } else {
    @outline(to - 1)
  }
}

pub spec fn Timeline.whole_outline(self) -> [Event] { @outline(@events.size) }

proof fn outline_grows(timeline: Timeline, from: Size, to: Size) {
  require from <= to <= timeline.events.size
  claim timeline.outline(to).starts_with(timeline.outline(from))

  decreases to

  if from < to { outline_grows(timeline, from, to - 1) }
}

proof fn outlines_agree(one: Timeline, other: Timeline, to: Size) {
  require to <= one.events.size and to <= other.events.size
  require every n in 0..to { one.events[n] == other.events[n] }
  require every n in 0..=to { one.moments[n].phase == other.moments[n].phase }
  claim one.outline(to) == other.outline(to)

  decreases to

  if to > 0 { outlines_agree(one, other, to - 1) }
}

proof fn outline_has_the_changes(timeline: Timeline, to: Size) {
  require to <= timeline.events.size
  claim changes_among(timeline.outline(to)) == changes_among(timeline.events[..to])

  decreases to

  if to > 0 { outline_has_the_changes(timeline, to - 1) }
}
