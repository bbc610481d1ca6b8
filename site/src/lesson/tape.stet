// A recording: a drawing, and all that has happened to it since.
import json { Json }
import ../rules/collector { Collector }
import ../rules/heap { Heap }
import ../rules/paths { Id, Slot }
import ../rules/timeline {
  Event, Timeline, barrier_keeps_the_reachable, branches_off, can_happen, changes_among, comes_of,
  ends_early,
}

pub data Tape { drawing: Heap, has_barrier: Bool, events: List<Event> = [] }
pub Tape is Json

pub fn Tape.of(played: Timeline) -> Tape {
  start = played.moments[0]
  Tape { drawing: start.heap, has_barrier: start.has_barrier, events: played.events }
}

pub fn Tape.timeline(self) -> Timeline {
  claim identical(result.moments[0].heap, @drawing)
    and result.moments[0].has_barrier == @has_barrier
  claim @events.starts_with(result.events)
  claim result.plays(@events)

  // It only stops short at an event that can't happen.
  claim if @events.get(result.events.size) is some(refused) {
    not can_happen(result.moments[result.events.size], refused)
  }

  Timeline(@drawing, @has_barrier, @events)
}

pub fn Tape.up_to(self, moment: Size) -> Tape {
  require moment <= @events.size

  Tape { drawing: @drawing, has_barrier: @has_barrier, events: @events[..moment] }
}

// Whether playing this tape passes through the moment at which `other` ends.
pub fn Tape.passes(self, other: Tape) -> Bool {
  other.events.size <= @events.size and @up_to(other.events.size) == other
}

// Leaves off the collector's last steps, which anyone can get back by stepping again.
pub fn Tape.handmade(self) -> Tape {
  last = @events.find_last_where(event => event != :step) else return @up_to(0)
  @up_to(last + 1)
}

// Gives the tape on which `event` happens at `moment`, or fails with the reason that it can't.
// What came later is dropped, except that switching the barrier keeps the teacher's later changes,
// as far as they still make sense, so that the same story can be told both ways.
pub fn Tape.branch(self, moment: Size, event: Event) -> Tape {
  claim if succeeds { result.records(event, moment, self) }

  // Nothing that's kept can undo a switch of the barrier.
  claim if succeeds {
    later = result.events[moment_after(moment, event)..]
    if event is :barrier(_) {
      every kept in later { kept is not :barrier(_) }
    } else {
      later.is_empty()
    }
  }

  claim if succeeds and event is :barrier(is_on) { result.retells_after_switch(self, is_on) }

  var branch = @up_to(moment)
  after = timeline.apply(branch.timeline().moments[moment], event)
  if is_drawn(moment, event) {
    branch = Tape { drawing: after.heap, has_barrier: after.has_barrier }
  } else {
    branch.events.push(event)
  }

  if event is :barrier(is_on) { branch.retold_after_switch(self, moment, is_on) } else { branch }
}

// This tape ends with a switch at `moment` of `earlier`. Adds the changes that came after that.
fn Tape.retold_after_switch(self, earlier: Tape, moment: Size, is_on: Bool) -> Tape {
  proved require @records(:barrier(is_on), moment, earlier)
  proved require @events.size == moment_after(moment, :barrier(is_on))
  claim identical(result, Tape { ..self, events: result.events })
    and result.events.starts_with(@events)
  claim every kept in result.events[@events.size..] { kept is not :barrier(_) }
  claim result.retells_after_switch(earlier, is_on)

  first = earlier.timeline()
  if moment > first.events.size { panic("the moment exists") }
  var second = @timeline()
  proof branches_off(first, second, moment, is_on, @events)
  second.retell_after_switch(first, moment)
  spec whole = second
  retold = Tape { ..self, events: second.events }
  kept = retold.up_to(max(retold.handmade().events.size, @events.size))
  proof {
    if kept.timeline() returns shown { ends_early(first, whole, shown, kept.events) }
  }

  kept
}

// This tape plays to its end, and has the changes of `earlier` in their order, collections and
// phases, as far as it goes. With the barrier on, it has them all.
pub spec fn Tape.retells_after_switch(self, earlier: Tape, has_barrier: Bool) -> Bool {
  opaque
  if earlier.timeline() returns first and @timeline() returns second {
    second.events == @events
      and first.whole_outline().starts_with(second.whole_outline())
      and if has_barrier and first.reuses_no_id() {
        changes_among(@events) == changes_among(first.events)
      }
  }
}

// This tape has the same past as `earlier` up to `moment`, and then `event`. If the event is drawn,
// the drawing and the barrier are what it made of them.
pub spec fn Tape.records(self, event: Event, moment: Int, earlier: Tape) -> Bool {
  if moment == 0 and event != :step {
    comes_of(
      Collector(earlier.drawing, earlier.has_barrier),
      event,
      Collector(@drawing, @has_barrier),
    )
  } else {
    identical(@drawing, earlier.drawing)
      and @has_barrier == earlier.has_barrier
      and 0 <= moment < @events.size
      and moment <= earlier.events.size
      and @events[..moment] == earlier.events[..moment]
      and @events[moment] == event
  }
}

pub spec fn Tape.loses_nothing_after(self, moment: Int) -> Bool {
  if @timeline() returns played {
    every n in moment..played.events.size {
      every id: Id { not played.wrongly_frees(n, id) }
    }
  }
}

pub proof fn switching_on_loses_nothing(tape: Tape, moment: Size) {
  spec played = tape.timeline()

  require 0 < moment <= tape.events.size and tape.events[moment - 1] == :barrier(true)
  require every later in tape.events[moment..] { later is not :barrier(_) }

  claim tape.loses_nothing_after(moment)

  prove every n in moment..played.events.size {
    every id: Id { not played.wrongly_frees(n, id) }
  } by {
    barrier_keeps_the_reachable(played, moment, n)
  }
}

pub fn moment_after(moment: Size, event: Event) -> Size {
  if is_drawn(moment, event) { 0 } else { moment + 1 }
}

// Before the collector's first step, a change becomes part of the drawing, and takes no time.
pub fn is_drawn(moment: Size, event: Event) -> Bool { moment == 0 and event != :step }

// Lists every slot that's drawn or written at some moment.
pub fn Tape.slots(self) -> List<Slot> {
  @drawing.links.keys() + @events.flat_map(event => event.slots())
}

pub fn Tape.uses(self, slot: Slot) -> Bool { @drawing.links.has(slot) or @changes_use(slot) }

// A copy only uses a field, of either object, if it takes a reference from it.
pub fn Tape.changes_use(self, slot: Slot) -> Bool {
  var sources = List<(Size, Slot)>()
  for moment, event in @events {
    is_written = if event is :change(:clone(into, _, _, _)) {
      into == slot
    } else {
      event.slots().has(slot)
    }

    if is_written { return true }
    if copied_from(event, slot) is some(source) { sources.push((moment, source)) }
  }

  if sources.is_empty() { return false }
  played = @timeline()
  sources.any(((moment, source)) => played.moments[moment].heap.links.has(source))
}

// The field that a copy reads, if `slot` is that field or the one that it fills.
fn copied_from(event: Event, slot: Slot) -> Slot? {
  :change(:clone(_, object, original, field_count)) = event else return none
  is_copied = (slot.holder == object or slot.holder == original) and slot.field < field_count
  if is_copied { Slot { holder: original, field: slot.field } } else { none }
}

// `removed` was an object's last field. No new telling may fill it, or copy one that takes its
// place.
pub fn Tape.stop_copying(edit self, removed: Slot) {
  claim @is_but_for_copied_fields(old self)

  for edit event in @events {
    if copied_from(event, removed) is not none
        and event is :change(:clone(slot, object, original, _)) {
      event = :change(:clone(slot, object, original, removed.field))
    }
  }
}

// It's the same as `other`, except that its copies may take fewer fields.
pub spec fn Tape.is_but_for_copied_fields(self, other: Tape) -> Bool {
  identical(self, Tape { ..other, events: @events })
    and @events.size == other.events.size
    and every n, event in @events {
      if event is :change(:clone(slot, object, original, fewer))
          and other.events[n] is :change(:clone(_, _, _, count)) {
        fewer <= count and other.events[n] == :change(:clone(slot, object, original, count))
      } else {
        event == other.events[n]
      }
    }
}

// Lists every object and variable that's there at some moment.
pub fn Tape.ids(self) -> List<Id> {
  @drawing.variables + @drawing.objects + @events.filter_map(event => event.newcomer())
}
