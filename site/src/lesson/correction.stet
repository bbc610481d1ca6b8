// Correcting the drawing of a finished lesson, so that its recording and its bookmarks follow.
import ../rules/heap { Heap }
import ../rules/paths { Id, Slot }
import ../rules/timeline { Event, lands_alike, lands_level, loses_only, plays_alike }
import ./figure { Figure }
import ./lesson { Lesson }
import ./tape { Tape }

pub type Correction {
  pub readonly saved: Lesson,

  // The saved lesson, except that its copies don't take the fields that the draft has removed.
  pub readonly original: Lesson,

  // A lesson that has only a drawing, so it's edited as any other is at moment 0.
  pub readonly draft: Lesson,
}
  claim @original.is_but_for_copied_fields(@saved)
  claim if @draft.removed_fields.is_empty() { identical(@original, @saved) }

pub fn Correction.new(saved: Lesson) -> Correction {
  Correction { saved, original: saved, draft: draft_of(saved) }
}

pub fn Correction.revise(edit self, edited: Lesson) {
  if edited.removed_fields != @draft.removed_fields {
    @original = @saved
    for removed in edited.removed_fields { @original.stop_copying(removed) }
  }

  @draft = draft_of(edited)
}

fn draft_of(lesson: Lesson) -> Lesson {
  Lesson {
    title: lesson.title,
    figures: lesson.figures,
    tape: lesson.tape.up_to(0),
    removed_fields: lesson.removed_fields,
  }
}

pub fn Correction.reaches(self, tape: Tape) -> Bool { tape.drawing.is_like(@original.tape.drawing) }

// Every object and variable in the stories that are reached, as they were first told. A change
// that's left out for now may come back with the next edit, so what it makes counts too.
fn Correction.cast(self) -> List<Id> {
  Set.of(@original.tapes().filter(tape => @reaches(tape)).flat_map(tape => tape.ids())).keys()
}

// What's made or drawn later in those stories.
pub fn Correction.later_ids(self) -> List<Id> {
  @cast().filter(id => not @original.tape.drawing.has(id))
}

pub fn Correction.new_figure(self, is_variable: Bool) -> Figure {
  @draft.new_figure(is_variable, others: @cast())
}

// The old drawing no longer holds on to a field, unless it's that of a story which isn't reached.
pub fn Correction.can_remove_field(self, id: Id) -> Bool {
  if not @draft.can_remove_field(id) { return false }
  last = Slot { holder: id, field: @draft.figures[id].fields.size - 1 }
  not @original.tapes()
    .any(tape => if @reaches(tape) { tape.changes_use(last) } else { tape.uses(last) })
}

// The draft as it would be without an object's last field, if that can be removed.
pub fn Correction.without_last_field(self, id: Id) -> Lesson {
  var draft = copy @draft
  if @can_remove_field(id) {
    draft.remove_field(id)
    draft.removed_fields.push(Slot { holder: id, field: draft.figures[id].fields.size })
  }

  draft
}

// The bookmark at `position` would report other lost objects, so its caption may turn false.
pub data Warning { key position: Size, lost_before: List<Id>, lost_after: List<Id> }

// What applying a correction would do.
pub data Outcome { lesson: Lesson, left_out: List<Event> = [], warnings: List<Warning> = [] }

pub fn Correction.outcome(self) -> Outcome {
  spec before = @original
  spec is_redrawn = @draft.tape.drawing != @original.tape.drawing

  claim result.lesson.bookmarks.size == before.bookmarks.size
  claim every position, was in before.bookmarks {
    now = result.lesson.bookmarks[position]
    now.id == was.id
      and now.caption == was.caption
      and if is_redrawn and @reaches(was.tape) {
        follows(now.tape, was.tape, @draft.tape.drawing, result.left_out)
      } else {
        identical(now.tape, was.tape)
      }
  }

  claim if is_redrawn {
    follows(result.lesson.tape, before.tape, @draft.tape.drawing, result.left_out)
      and result.lesson.now
        == before.tape.timeline().redrawn(@draft.tape.drawing).landings[before.now]
  } else {
    identical(result.lesson.tape, before.tape) and result.lesson.now == before.now
  }

  tidied = Lesson { ..@original, title: @draft.title, figures: @draft.figures }
  drawing = @draft.tape.drawing
  if drawing == @original.tape.drawing { return Outcome { lesson: tidied } }

  recording = @original.tape.timeline().redrawn(drawing)
  spec from_recording = recording.left_out
  var bookmarks = copy @original.bookmarks
  var left_out = recording.left_out, warnings = List<Warning>()
  for position, bookmark in @original.bookmarks {
    invariant bookmarks.size == before.bookmarks.size
    invariant every event in from_recording { left_out.has(event) }
    invariant every other, was in before.bookmarks {
      bookmarks[other].id == was.id
        and bookmarks[other].caption == was.caption
        and if other < position and @reaches(was.tape) {
          follows(bookmarks[other].tape, was.tape, drawing, left_out)
        } else {
          identical(bookmarks[other].tape, was.tape)
        }
    }

    if not @reaches(bookmark.tape) { continue }
    first = bookmark.tape.timeline()
    second = first.redrawn(drawing)
    bookmarks[position].tape = Tape.of(second.timeline)
    left_out.extend(second.left_out)
    (lost_before, lost_after) = (first.lost_at_end(), second.timeline.lost_at_end())
    if lost_before != lost_after { warnings.push(Warning { position, lost_before, lost_after }) }
  }

  lesson = Lesson {
    ..tidied,
    tape: Tape.of(recording.timeline),
    now: recording.landings[@original.now],
    bookmarks,
  }

  Outcome { lesson, left_out: Set.of(left_out).keys(), warnings }
}

pub fn Correction.unreached_count(self) -> Size {
  @original.bookmarks.count(bookmark => not @reaches(bookmark.tape))
}

// `tape` is `was` told again from `drawing`, and whatever that leaves out is among `named`.
spec fn follows(tape: Tape, was: Tape, drawing: Heap, named: [Event]) -> Bool {
  told = was.timeline().redrawn(drawing)
  identical(tape, Tape.of(told.timeline)) and every event in told.left_out { named.has(event) }
}

// Such a tape has its own barrier still, and plays to its end, which is in the same collection and
// phase as before. Nothing that the teacher did has gone from it without being named.
pub proof fn a_story_holds(tape: Tape, was: Tape, drawing: Heap, named: [Event]) {
  spec first = was.timeline()
  spec told = first.redrawn(drawing)
  spec second = tape.timeline()

  require was.timeline() returns _
    and first.redrawn(drawing) returns _
    and tape.timeline() returns _
  require follows(tape, was, drawing, named)

  claim identical(tape.drawing, drawing) and tape.has_barrier == was.has_barrier
  claim second.events == tape.events
  claim second.is_level_with(second.events.size, first, first.events.size)
  claim loses_only(named, first.events, tape.events)

  lands_level(first, told, first.events.size)
  plays_alike(second, told.timeline, second.events.size)
}

// A bookmark that was on the way to another still is.
pub proof fn stays_on_the_way(
  near: Tape,
  far: Tape,
  was_near: Tape,
  was_far: Tape,
  drawing: Heap,
  named: [Event],
) {
  spec begun = was_near.timeline()
  spec whole = was_far.timeline()

  require was_near.timeline() returns _ and begun.redrawn(drawing) returns _
  require was_far.timeline() returns _ and whole.redrawn(drawing) returns _
  require was_far.passes(was_near) and identical(was_far.drawing, was_near.drawing)
  require begun.events == was_near.events and whole.events == was_far.events
  require follows(near, was_near, drawing, named) and follows(far, was_far, drawing, named)

  claim far.passes(near)

  plays_alike(begun, whole, begun.events.size)
  lands_alike(begun, whole, begun.redrawn(drawing), whole.redrawn(drawing), begun.events.size)
}
