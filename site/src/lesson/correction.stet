// Correcting the drawing of a finished lesson, so that its recording and its bookmarks follow.
import ../rules/heap { Heap }
import ../rules/paths { Id, Slot }
import ../rules/timeline { Event, lands_alike, lands_level, loses_only, plays_alike }
import ./lesson { Lesson }
import ./reserved { Reserved }
import ./tape { Tape }

// A correction's work so far, all of which Undo takes back together.
pub data Draft {
  // It has only a drawing, so it's edited as any other lesson is at moment 0.
  lesson: Lesson,

  // The stories' copies have to stop taking these, even if new fields have taken their places.
  removed_fields: List<Slot> = [],
}

pub type Correction {
  pub readonly as_saved: Lesson,

  // What gets told again: the saved lesson, but with copies that don't take the removed fields.
  with_copies_trimmed: Lesson,
  pub readonly draft: Draft,
}
  claim @with_copies_trimmed.is_but_for_copied_fields(@as_saved)
  claim if @draft.removed_fields.is_empty() { identical(@with_copies_trimmed, @as_saved) }

pub fn Correction.new(saved: Lesson) -> Correction {
  Correction {
    as_saved: saved,
    with_copies_trimmed: saved,
    draft: Draft { lesson: only_drawing(saved) },
  }
}

// `edited` is the draft's lesson after one more edit.
pub fn Correction.revise(edit self, edited: Lesson) {
  var removed_fields = copy @draft.removed_fields
  for id in 0..@draft.lesson.figures.size {
    if @draft.lesson.last_field(id) is some(last) and last.field >= edited.figures[id].fields.size {
      removed_fields.push(last)
    }
  }

  @set_draft(Draft { lesson: only_drawing(edited), removed_fields })
}

pub fn Correction.set_draft(edit self, draft: Draft) {
  if draft.removed_fields != @draft.removed_fields {
    @with_copies_trimmed = @as_saved
    for removed in draft.removed_fields { @with_copies_trimmed.stop_copying(removed) }
  }

  @draft = draft
}

fn only_drawing(lesson: Lesson) -> Lesson {
  Lesson { title: lesson.title, figures: lesson.figures, tape: lesson.tape.up_to(0) }
}

pub fn Correction.reaches(self, tape: Tape) -> Bool { tape.drawing.is_like(@as_saved.tape.drawing) }

pub fn Correction.reserved(self) -> Reserved {
  tapes = @with_copies_trimmed.tapes()
  Reserved {
    reached: tapes.filter(tape => @reaches(tape)),
    unreached: tapes.filter(tape => not @reaches(tape)),
  }
}

// The bookmark at `position` would report other lost objects, so its caption may turn false.
pub data Warning { key position: Size, lost_before: List<Id>, lost_after: List<Id> }

// What applying a correction would do.
pub data Outcome { lesson: Lesson, left_out: List<Event> = [], warnings: List<Warning> = [] }

pub fn Correction.outcome(self) -> Outcome {
  spec before = @with_copies_trimmed
  spec new_drawing = @draft.lesson.tape.drawing
  spec is_drawing_changed = new_drawing != before.tape.drawing

  claim result.lesson.bookmarks.size == before.bookmarks.size
  claim every position, was in before.bookmarks {
    now = result.lesson.bookmarks[position]
    now.id == was.id
      and now.caption == was.caption
      and if is_drawing_changed and @reaches(was.tape) {
        is_corrected_story(now.tape, was.tape, new_drawing, result.left_out)
      } else {
        identical(now.tape, was.tape)
      }
  }

  claim if is_drawing_changed {
    is_corrected_story(result.lesson.tape, before.tape, new_drawing, result.left_out)
      and result.lesson.now
        == before.tape.timeline().retold_after_correction(new_drawing).landings[before.now]
  } else {
    identical(result.lesson.tape, before.tape) and result.lesson.now == before.now
  }

  tidied = Lesson {
    ..@with_copies_trimmed,
    title: @draft.lesson.title,
    figures: @draft.lesson.figures,
  }

  drawing = @draft.lesson.tape.drawing
  if drawing == tidied.tape.drawing { return Outcome { lesson: tidied } }

  recording = tidied.tape.timeline().retold_after_correction(drawing)
  spec from_recording = recording.left_out
  var bookmarks = copy tidied.bookmarks
  var left_out = recording.left_out, warnings = List<Warning>()
  for position, bookmark in tidied.bookmarks {
    invariant bookmarks.size == before.bookmarks.size
    invariant every event in from_recording { left_out.has(event) }
    invariant every other, was in before.bookmarks {
      bookmarks[other].id == was.id
        and bookmarks[other].caption == was.caption
        and if other < position and @reaches(was.tape) {
          is_corrected_story(bookmarks[other].tape, was.tape, drawing, left_out)
        } else {
          identical(bookmarks[other].tape, was.tape)
        }
    }

    if not @reaches(bookmark.tape) { continue }
    first = bookmark.tape.timeline()
    second = first.retold_after_correction(drawing)
    bookmarks[position].tape = Tape.of(second.timeline)
    left_out.extend(second.left_out)
    (lost_before, lost_after) = (first.lost_at_end(), second.timeline.lost_at_end())
    if lost_before != lost_after { warnings.push(Warning { position, lost_before, lost_after }) }
  }

  lesson = Lesson {
    ..tidied,
    tape: Tape.of(recording.timeline),
    now: recording.landings[tidied.now],
    bookmarks,
  }

  Outcome { lesson, left_out: Set.of(left_out).keys(), warnings }
}

pub fn Correction.unreached_count(self) -> Size {
  @as_saved.bookmarks.count(bookmark => not @reaches(bookmark.tape))
}

// `tape` is `was` told again from `drawing`, and whatever that leaves out is among `named`.
spec fn is_corrected_story(tape: Tape, was: Tape, drawing: Heap, named: [Event]) -> Bool {
  told = was.timeline().retold_after_correction(drawing)
  identical(tape, Tape.of(told.timeline)) and every event in told.left_out { named.has(event) }
}

// Such a tape has its own barrier still, and plays to its end, which is in the same collection and
// phase as before. Nothing that the teacher did has gone from it without being named.
pub proof fn a_story_holds(tape: Tape, was: Tape, drawing: Heap, named: [Event]) {
  spec first = was.timeline()
  spec told = first.retold_after_correction(drawing)
  spec second = tape.timeline()

  require was.timeline() returns _
    and first.retold_after_correction(drawing) returns _
    and tape.timeline() returns _
  require is_corrected_story(tape, was, drawing, named)

  claim identical(tape.drawing, drawing) and tape.has_barrier == was.has_barrier
  claim second.events == tape.events
  claim second.is_level_with(second.events.size, first, first.events.size)
  claim loses_only(named, first.events, tape.events)

  lands_level(first, told, first.events.size)
  plays_alike(second, told.timeline, second.events.size)
}

// A bookmark that was on the way to another still is.
pub proof fn stays_on_the_way(
  near: Tape,
  far: Tape,
  was_near: Tape,
  was_far: Tape,
  drawing: Heap,
  named: [Event],
) {
  spec begun = was_near.timeline()
  spec whole = was_far.timeline()

  require was_near.timeline() returns _ and begun.retold_after_correction(drawing) returns _
  require was_far.timeline() returns _ and whole.retold_after_correction(drawing) returns _
  require was_far.passes(was_near) and identical(was_far.drawing, was_near.drawing)
  require begun.events == was_near.events and whole.events == was_far.events
  require is_corrected_story(near, was_near, drawing, named)
    and is_corrected_story(far, was_far, drawing, named)

  claim far.passes(near)

  plays_alike(begun, whole, begun.events.size)
  lands_alike(
    begun,
    whole,
    begun.retold_after_correction(drawing),
    whole.retold_after_correction(drawing),
    begun.events.size,
  )
}
