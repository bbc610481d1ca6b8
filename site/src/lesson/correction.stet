// Correcting the drawing of a finished lesson, so that its recording and its bookmarks follow.
import ../rules/paths { Id, Slot }
import ../rules/timeline { Event }
import ./figure { Figure }
import ./lesson { Lesson }
import ./tape { Tape }

// The draft is a lesson that has only a drawing, so it's edited as any other is at moment 0.
pub type Correction { pub readonly original: Lesson, pub readonly draft: Lesson }

pub fn Correction.new(take original: Lesson) -> Correction {
  draft = draft_of(original)
  Correction { original, draft }
}

pub fn Correction.revise(edit self, edited: Lesson) { @draft = draft_of(edited) }

fn draft_of(lesson: Lesson) -> Lesson {
  Lesson { title: lesson.title, figures: lesson.figures, tape: lesson.tape.up_to(0) }
}

pub fn Correction.reaches(self, tape: Tape) -> Bool { tape.drawing.is_like(@original.tape.drawing) }

// Every object and variable in the stories that are reached, as they were first told. A change
// that's left out for now may come back with the next edit, so what it makes counts too.
fn Correction.cast(self) -> List<Id> {
  Set.of(@original.tapes().filter(tape => @reaches(tape)).flat_map(tape => tape.ids())).keys()
}

// What's made or drawn later in those stories.
pub fn Correction.later_ids(self) -> List<Id> {
  @cast().filter(id => not @original.tape.drawing.has(id))
}

pub fn Correction.new_figure(self, is_variable: Bool) -> Figure {
  @draft.new_figure(is_variable, others: @cast())
}

// The old drawing no longer holds on to a field, unless it's that of a story which isn't reached.
pub fn Correction.can_remove_field(self, id: Id) -> Bool {
  if not @draft.can_remove_field(id) { return false }
  last = Slot { holder: id, field: @draft.figures[id].fields.size - 1 }
  not @original.tapes().any(tape => if @reaches(tape) {
    tape.events.any(event => event.slots().has(last))
  } else {
    tape.slots().has(last)
  })
}

// The bookmark at `position` would report other lost objects, so its caption may turn false.
pub data Warning { key position: Size, lost_before: List<Id>, lost_after: List<Id> }

// What applying a correction would do.
pub data Outcome { lesson: Lesson, left_out: List<Event> = [], warnings: List<Warning> = [] }

pub fn Correction.outcome(self) -> Outcome {
  tidied = Lesson { ..@original, title: @draft.title, figures: @draft.figures }
  drawing = @draft.tape.drawing
  if drawing == @original.tape.drawing { return Outcome { lesson: tidied } }

  recording = @original.tape.timeline().redrawn(drawing)
  var bookmarks = copy @original.bookmarks
  var left_out = recording.left_out, warnings = List<Warning>()
  for position, bookmark in @original.bookmarks {
    if not @reaches(bookmark.tape) { continue }
    first = bookmark.tape.timeline()
    second = first.redrawn(drawing)
    bookmarks[position].tape = Tape.of(second.timeline)
    left_out.extend(second.left_out)
    (lost_before, lost_after) = (first.lost_at_end(), second.timeline.lost_at_end())
    if lost_before != lost_after { warnings.push(Warning { position, lost_before, lost_after }) }
  }

  lesson = Lesson {
    ..tidied,
    tape: Tape.of(recording.timeline),
    now: recording.landings[@original.now],
    bookmarks,
  }

  Outcome { lesson, left_out: Set.of(left_out).keys(), warnings }
}

pub fn Correction.unreached_count(self) -> Size {
  @original.bookmarks.count(bookmark => not @reaches(bookmark.tape))
}
