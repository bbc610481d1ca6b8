// Correcting the drawing of a finished lesson, so that its recording and its bookmarks follow.
import ../rules/paths { Id }
import ../rules/timeline { Event }
import ./lesson { Lesson }
import ./tape { Tape }

// The draft is a lesson that has only a drawing, so it's edited as any other is at moment 0.
pub type Correction { pub readonly original: Lesson, pub readonly draft: Lesson }

pub fn Correction.new(take original: Lesson) -> Correction {
  draft = draft_of(original)
  Correction { original, draft }
}

pub fn Correction.revise(edit self, edited: Lesson) { @draft = draft_of(edited) }

fn draft_of(lesson: Lesson) -> Lesson {
  Lesson { title: lesson.title, figures: lesson.figures, tape: lesson.tape.up_to(0) }
}

pub fn Correction.reaches(self, tape: Tape) -> Bool { tape.drawing.is_like(@original.tape.drawing) }

// The bookmark at `position` would report other lost objects, so its caption may turn false.
pub data Warning { key position: Size, lost_before: List<Id>, lost_after: List<Id> }

// What applying a correction would do.
pub data Outcome { lesson: Lesson, left_out: List<Event> = [], warnings: List<Warning> = [] }

pub fn Correction.outcome(self) -> Outcome {
  tidied = Lesson { ..@original, title: @draft.title, figures: @draft.figures }
  drawing = @draft.tape.drawing
  if drawing == @original.tape.drawing { return Outcome { lesson: tidied } }

  recording = @original.tape.timeline().redrawn(drawing)
  var bookmarks = copy @original.bookmarks
  var left_out = recording.left_out, warnings = List<Warning>()
  for position, bookmark in @original.bookmarks {
    if not @reaches(bookmark.tape) { continue }
    first = bookmark.tape.timeline()
    second = first.redrawn(drawing)
    bookmarks[position].tape = Tape.of(second.timeline)
    left_out.extend(second.left_out)
    (lost_before, lost_after) = (first.lost_at_end(), second.timeline.lost_at_end())
    if lost_before != lost_after { warnings.push(Warning { position, lost_before, lost_after }) }
  }

  lesson = Lesson {
    ..tidied,
    tape: Tape.of(recording.timeline),
    now: recording.landings[@original.now],
    bookmarks,
  }

  Outcome { lesson, left_out: Set.of(left_out).keys(), warnings }
}

pub fn Correction.unreached_count(self) -> Size {
  @original.bookmarks.count(bookmark => not @reaches(bookmark.tape))
}
