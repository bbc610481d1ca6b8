// A run of events and the moments between them. The rules about a whole collection are proved here.
import json { Json }
import ./collector { Change, Collector, Sketch, hides_no_more }
import ./heap { Heap }
import ./paths { Id, Links, Slot }

part blame
part missed
part aftermath
part report
part after_switch
part outline
part never_refused
part after_correction
part landing

pub type Event = step | barrier(is_on: Bool) | change(Change) | sketch(Sketch)
pub Event is Json

// The slots that an event writes to.
pub fn Event.slots(self) -> List<Slot> {
  match self {
    :change(:point(slot, _)) | :change(:clear(slot)) | :change(:create(slot, _)) => [slot]
    :change(:move(from, to)) => [from, to]
    :change(:clone(slot, object, _, field_count)) =>
      [slot] + List.filled_by(field_count, field => Slot { holder: object, field })
    else => []
  }
}

// The object or variable that an event makes.
pub fn Event.newcomer(self) -> Id? {
  match self {
    :change(:create(_, id)) | :change(:clone(_, id, _, _)) => id
    :sketch(:add_object(id)) | :sketch(:add_variable(id)) => id
    else => none
  }
}

// Event `n` leads from moment `n` to moment `n + 1`. Moment 0 is the drawing.
pub type Timeline { pub readonly moments: List<Collector>, pub readonly events: List<Event> }
  claim @moments.size == @events.size + 1 and @moments[0].phase == :idle
  claim every n, event in @events {
    can_happen(@moments[n], event) and comes_of(@moments[n], event, @moments[n + 1])
  }
  claim every n, event in @events {
    tracks_hidden_and_doomed(@moments[n], event, @moments[n + 1])
  }

// Each moment is the very one that `apply` gives, down to the order of its gray objects.
pub spec fn Timeline.is_played(self) -> Bool {
  every n, event in @events { gives(@moments[n], event, @moments[n + 1]) }
}

// This is what comes of playing `events`, which only stops at one that can't happen.
pub spec fn Timeline.plays(self, events: [Event]) -> Bool {
  opaque
  @is_played()
    and @events.size <= events.size
    and events[..@events.size] == @events
    and if events.get(@events.size) is some(refused) { not can_happen(@last(), refused) }
}

spec fn gives(before: Collector, event: Event, after: Collector) -> Bool {
  opaque
  apply(before, event) returns outcome and identical(outcome, after)
}

pub spec fn is_wrongly_freed(before: Collector, event: Event, after: Collector, id: Id) -> Bool {
  event is not :sketch(:erase(_))
    and before.heap.objects.has(id)
    and before.heap.reaches(id)
    and not after.heap.objects.has(id)
}

pub spec fn can_happen(before: Collector, event: Event) -> Bool {
  match event {
    :step | :barrier(_) => true
    :change(change) => before.allows_change(change)
    :sketch(sketch) => before.allows_sketch(sketch)
  }
}

// `after` is what `event` makes of `before`.
pub spec fn comes_of(before: Collector, event: Event, after: Collector) -> Bool {
  after.has_barrier == (if event is :barrier(is_on) { is_on } else { before.has_barrier })
    and match event {
      :step => before.steps_to(after)
      :barrier(is_on) => before.switches_to(after, is_on)
      :change(change) => before.changes_to(after, change)
      :sketch(sketch) => before.sketches_to(after, sketch)
    }
}

// What an event means for the objects that are hidden or doomed, which the rules' proofs rest on.
spec fn tracks_hidden_and_doomed(before: Collector, event: Event, after: Collector) -> Bool {
  (event is :change(_) or hides_no_more(before, after))
    and (every id: Id {
      if is_wrongly_freed(before, event, after, id) { before.hides(id) }
    })
    and (if before.phase == :idle and event == :step {
      after.phase == :marking
        and every id in before.heap.objects { before.heap.reaches(id) or after.doomed.has(id) }
    })
    and (if before.phase == :marking and after.phase == :marking {
      after.unscanned() + (if event == :step { 1 } else { 0 }) <= before.unscanned()
    })
    and (every id in before.doomed {
      if after.phase == :marking { after.doomed.has(id) } else { not after.heap.has(id) }
    })
}

// Gives the moment after `event`, or fails with the reason that it can't happen.
pub fn apply(before: Collector, event: Event) -> Collector {
  claim succeeds == can_happen(before, event)
  claim if succeeds {
    comes_of(before, event, result) and tracks_hidden_and_doomed(before, event, result)
  }

  claim if event is :step | :barrier(_) { never fails }
  claim never panics
  claim terminates

  var after = before
  match event {
    :step => after.step()
    :barrier(is_on) => after.set_barrier(is_on)
    :change(change) => after.change(change)
    :sketch(sketch) => after.sketch(sketch)
  }

  after
}

// Plays `events` on a drawing, and stops at the first that can't happen.
pub fn Timeline.new(drawing: Heap, has_barrier: Bool, events: [Event]) -> Timeline {
  claim never panics
  claim terminates
  claim identical(result.moments[0].heap, drawing) and result.moments[0].has_barrier == has_barrier
  claim result.events.size <= events.size and result.events == events[..result.events.size]
  claim if events.get(result.events.size) is some(refused) {
    not can_happen(result.moments[result.events.size], refused)
  }

  claim result.plays(events)

  var timeline = Timeline { moments: [Collector(drawing, has_barrier)], events: [] }
  for event in events {
    timeline.add(event) catch _ { break }
  }

  timeline
}

fn Timeline.add(edit self, event: Event) {
  next = apply(@moments[@events.size], event)
  @moments.push(next)
  @events.push(event)
}

// The same events, from the same drawing, lead through the same moments.
pub proof fn plays_alike(one: Timeline, other: Timeline, to: Size) {
  require one.is_played() and other.is_played() and identical(one.moments[0], other.moments[0])
  require to <= one.events.size and to <= other.events.size
  require every n in 0..to { one.events[n] == other.events[n] }

  claim every n in 0..=to { identical(one.moments[n], other.moments[n]) }

  decreases to

  if to > 0 { plays_alike(one, other, to - 1) }
}

// A copy starts with just the references that its original held, and no other changes but the one
// that was chosen.
pub proof fn a_copy_is_faithful(before: Collector, event: Event, after: Collector) {
  spec was = before.heap.links
  spec now = after.heap.links

  require can_happen(before, event) and comes_of(before, event, after)

  claim if event is :change(:clone(chosen, object, original, field_count)) {
    now.get(chosen) == object and every slot: Slot {
      if slot.holder != object {
        slot == chosen or now.get(slot) == was.get(slot)
      } else if slot.field < field_count {
        now.get(slot) == was.get(Slot { holder: original, field: slot.field })
      } else {
        not now.has(slot)
      }
    }
  }
}

// The barrier stays on, or off, until the teacher switches it the other way.
pub proof fn barrier_stays_as_set(timeline: Timeline, from: Size, to: Size) {
  spec is_on = timeline.moments[from].has_barrier

  require from <= to < timeline.moments.size
  require every n in from..to { timeline.events[n] != :barrier(not is_on) }

  claim timeline.moments[to].has_barrier == is_on

  decreases to

  if from < to { barrier_stays_as_set(timeline, from, to - 1) }
}

// The first rule: once the barrier is on, no reachable object is freed until it's switched off,
// however many collections go by.
pub proof fn barrier_keeps_the_reachable(timeline: Timeline, since: Size, n: Size) {
  require since <= n < timeline.events.size and timeline.moments[since].has_barrier
  require every between in since..n { timeline.events[between] != :barrier(false) }
  claim every id: Id {
    not is_wrongly_freed(timeline.moments[n], timeline.events[n], timeline.moments[n + 1], id)
  }

  barrier_stays_as_set(timeline, since, n)
  collector.hiding_takes_a_missed_reference(timeline.moments[n])
}

// With the barrier on, the program can't tell that the collector has run: it has the same
// variables, and every reference that it could follow still leads where it did.
pub proof fn collecting_is_harmless(timeline: Timeline, n: Size) {
  spec before = timeline.moments[n].heap
  spec after = timeline.moments[n + 1].heap

  require n < timeline.events.size and timeline.events[n] == :step
  require timeline.moments[n].has_barrier

  claim after.variables == before.variables
  claim every slot, target in before.links {
    if before.reaches(slot.holder) { after.links.get(slot) == target }
  }

  barrier_keeps_the_reachable(timeline, n, n)
  paths.chains_grow(before.links, before.variables, [])
}

// The second rule: what's unreachable when a collection starts has gone when its marking is over,
// whatever is changed meanwhile, and with the barrier or without.
pub proof fn garbage_is_freed(timeline: Timeline, start: Size, end: Size, id: Id) {
  spec moments = timeline.moments

  require start < end < moments.size
  require moments[start].phase == :idle and timeline.events[start] == :step
  require every n in start + 1..end { moments[n].phase == :marking }
  require moments[start].heap.objects.has(id) and not moments[start].heap.reaches(id)

  claim if moments[end].phase == :marking {
    moments[end].doomed.has(id)
  } else {
    not moments[end].heap.has(id)
  }

  decreases end

  if start + 1 < end { garbage_is_freed(timeline, start, end - 1, id) }
}

// Marking comes to an end, whatever is changed meanwhile: each step of it uses up one of the
// objects that were left to scan. So a step beyond that many has to be the sweep.
pub proof fn marking_ends(timeline: Timeline, start: Size, end: Size) {
  spec moments = timeline.moments
  spec steps = timeline.events[start..end].count(event => event == :step)

  require start <= end < moments.size
  require every n in start..=end { moments[n].phase == :marking }

  claim steps + moments[end].unscanned() <= moments[start].unscanned()
  claim steps <= moments[start].heap.objects.size

  decreases end

  if start < end { marking_ends(timeline, start, end - 1) }
}
