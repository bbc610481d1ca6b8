// All that the teacher has made for one lesson.
import json { Json }
import ../rules/heap { Heap }
import ../rules/paths { Id, Slot, most_fields }
import ../rules/timeline { Event }
import ./figure { Figure, Place, unused_name }
import ./reserved { Reserved }
import ./tape { Tape, moment_after, switching_on_loses_nothing }

part bookmarks, whereabouts

pub data Lesson {
  title: Text,

  // An Id is a position in this list, which only grows. Names and places are kept apart from the
  // tape, so that tidying the drawing tidies every moment.
  figures: List<Figure> = [],
  tape: Tape,

  // The moment that's being shown.
  now: Size = 0,
  bookmarks: List<Bookmark> = [],
} where now <= tape.events.size

pub Lesson is Json

pub fn Lesson.blank(title: Str) -> Lesson {
  Lesson { title, tape: Tape { drawing: Heap(), has_barrier: true } }
}

// The tape as far as the moment that's being shown.
pub fn Lesson.so_far(self) -> Tape { @tape.up_to(@now) }

// What going forward does: the next thing on the tape, or at its end a step of the collector.
pub fn Lesson.next_event(self) -> Event { @tape.events.get(@now) else :step }

// `event` happened at the moment that `earlier` was showing, and this shows what came of it.
spec fn Lesson.has_recorded(self, event: Event, earlier: Lesson) -> Bool {
  if earlier.tape.events.get(earlier.now) == event {
    identical(@tape, earlier.tape) and @now == earlier.now + 1
  } else {
    @tape.records(event, earlier.now, earlier.tape) and @now == moment_after(earlier.now, event)
  }
}

// Makes `event` happen now, or fails with the reason that it can't.
pub fn Lesson.act(edit self, event: Event) {
  claim if fails { identical(self, old self) }
  claim identical(@bookmarks, old @bookmarks)
  claim if succeeds { @has_recorded(event, old self) }

  if @tape.events.get(@now) == event { return @go_to(@now + 1) }
  tape = @tape.branch(@now, event)
  @load(tape, moment_after(@now, event))
}

pub fn Lesson.go_forward(edit self) {
  claim identical(@bookmarks, old @bookmarks)
  claim @now == old @now + 1
  claim if old @now < (old @tape).events.size {
    identical(@tape, old @tape)
  } else {
    @has_recorded(:step, old self)
  }

  @act(@next_event()) catch _ { panic("the collector can always take a step") }
}

pub fn Lesson.go_to(edit self, moment: Size) {
  claim identical(self, Lesson { ..old self, now: @now })
  claim @now == moment or (@now == @tape.events.size and moment > @now)

  @now = min(moment, @tape.events.size)
}

// Goes back to just before the first write that led to the losses in the report, and turns the
// barrier on.
pub fn Lesson.replay_with_barrier(edit self) {
  spec culprits = (old @tape).timeline().report(old @now)

  require @now < @tape.timeline().moments.size
  claim identical(@bookmarks, old @bookmarks)
  claim if culprits.is_empty() {
    identical(self, old self)
  } else {
    @tape.records(:barrier(true), @now - 1, old @tape)
  }

  // The switch takes the place of a missed write, and none of them comes before it.
  claim culprits.is_empty() or any culprit in culprits { culprit.missed_writes.has(@now) }
  claim every culprit in culprits {
    every write in culprit.missed_writes { @now <= write }
  }

  claim culprits.is_empty() or @tape.loses_nothing_after(@now)
  claim culprits.is_empty() or @tape.retells_after_switch(old @tape, true)

  writes = @tape.timeline().report(@now).flat_map(culprit => culprit.missed_writes)
  first = writes.min() else return
  prove every culprit in culprits {
    every write in culprit.missed_writes { writes.has(write) }
  }

  prove any culprit in culprits { culprit.missed_writes.has(first) }

  tape = @tape.branch(first - 1, :barrier(true)) catch _ {
    panic("the barrier can always be switched")
  }

  proof switching_on_loses_nothing(tape, first)
  @load(tape, first)
}

pub fn Lesson.drop_later_moments(edit self) { @load(@so_far(), @now) }

fn Lesson.load(edit self, take tape: Tape, now: Size) { self = Lesson { ..self, tape, now } }

// Draws a new object or variable, or makes a new object for `slot` to point at.
pub fn Lesson.add(edit self, take figure: Figure, slot: Slot? = none) -> Id {
  claim if fails { identical(self, old self) }
  claim identical(@bookmarks, old @bookmarks)
  claim if succeeds {
    result == (old @figures).size and @figures == old @figures + [old figure]
  }

  claim if succeeds {
    match slot {
      some(holder) => @has_recorded(:change(:create(holder, result)), old self)
      none if (old figure).is_variable => @has_recorded(:sketch(:add_variable(result)), old self)
      none => @has_recorded(:sketch(:add_object(result)), old self)
    }
  }

  id = @figures.size
  @act(
    if slot is some(holder) {
      :change(:create(holder, id))
    } else {
      :sketch(if figure.is_variable { :add_variable(id) } else { :add_object(id) })
    }
  )

  @figures.push(figure)
  id
}

// Makes a copy of `original`, shown as `figure`, for `slot` to point at.
pub fn Lesson.add_copy(edit self, take figure: Figure, original: Id, slot: Slot) {
  spec id = (old @figures).size
  spec field_count = (old @figures)[original].fields.size

  require 0 <= original < @figures.size and figure.fields == @figures[original].fields
  claim if fails { identical(self, old self) }
  claim identical(@bookmarks, old @bookmarks)
  claim if succeeds { @figures == old @figures + [old figure] }
  claim if succeeds {
    @has_recorded(:change(:clone(slot, id, original, field_count)), old self)
  }

  @act(:change(:clone(slot, @figures.size, original, figure.fields.size)))
  @figures.push(figure)
}

// A figure that has yet to be given a place. Its name isn't on the tape, or reserved.
pub fn Lesson.new_figure(self, is_variable: Bool, reserved: Reserved = Reserved {}) -> Figure {
  letters = if is_variable { "xyzwpq" } else { "ABCDEFGHJKLMNPQRSTUVWXYZ" }
  name = unused_name(letters, (@tape.ids() + reserved.ids()).map(id => @figures[id].name))
  Figure {
    name,
    place: Place { x: 0, y: 0 },
    is_variable,
    fields: if is_variable { [] } else { ["a", "b"] },
  }
}

pub fn Lesson.add_field(edit self, id: Id) {
  if @figures[id].slot_count() == most_fields or @figures[id].is_variable { return }
  name = unused_name("abcd", @figures[id].fields)
  @figures[id].fields.push(name)
}

pub fn Lesson.tapes(self) -> List<Tape> { [@tape] + @bookmarks.map(bookmark => bookmark.tape) }

pub fn Lesson.last_field(self, id: Id) -> Slot? {
  count = @figures[id].fields.size
  if count > 0 { Slot { holder: id, field: count - 1 } } else { none }
}

// An object has the same fields at every moment, so one that's ever used has to stay.
pub fn Lesson.can_remove_field(self, id: Id, reserved: Reserved = Reserved {}) -> Bool {
  last = @last_field(id) else return false
  not @tapes().any(tape => tape.uses(last)) and not reserved.has_field(last)
}

pub fn Lesson.remove_field(edit self, id: Id, reserved: Reserved = Reserved {}) {
  if @can_remove_field(id, reserved: reserved) and @last_field(id) is some(last) {
    @figures[id].fields.pop()
    @stop_copying(last)
  }
}

pub spec fn Lesson.is_but_for_copied_fields(self, other: Lesson) -> Bool {
  @now == other.now
    and @tape.is_but_for_copied_fields(other.tape)
    and @bookmarks.size == other.bookmarks.size
    and every position, was in other.bookmarks {
      now = @bookmarks[position]
      now.id == was.id
        and now.caption == was.caption
        and now.tape.is_but_for_copied_fields(was.tape)
    }
}

pub fn Lesson.stop_copying(edit self, removed: Slot) {
  claim @is_but_for_copied_fields(old self)

  var tape = copy @tape
  tape.stop_copying(removed)
  @load(tape, @now)
  for edit bookmark in @bookmarks { bookmark.tape.stop_copying(removed) }
}
