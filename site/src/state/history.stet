// Undo and Redo. A correction has steps of its own, and the lesson's wait until it's over.
import extra/undo
import ../lesson/correction { Draft }
import ../lesson/lesson { Lesson }
import ./correcting
import ./desk

const most_steps = 200

var lesson_steps = undo.History<Lesson>.new(max_steps: most_steps)
var draft_steps = undo.History<Draft>.new(max_steps: most_steps)

// Names the text that the latest change was typed into, or the card that it moved by key.
var typing_in: Text? = none

pub live can_undo = if correcting.is_open {
  @draft_steps.can_undo()
} else {
  @lesson_steps.can_undo()
}

pub live can_redo = if correcting.is_open {
  @draft_steps.can_redo()
} else {
  @lesson_steps.can_redo()
}

pub live has_lesson_steps = @lesson_steps.can_undo() or @lesson_steps.can_redo()

// Replaces the lesson on the desk, as one step that can be undone.
pub fn commit(changed: Lesson) {
  if changed != desk.lesson { record() }
  desk.show(changed)
}

// The same for a key that's typed in a field or moves a card, where a run of keys is undone
// together.
pub fn commit_typing(field: Str, changed: Lesson) {
  // A key that changes nothing records no step, so it can't begin a run.
  if changed == desk.lesson { return }
  if @typing_in != field { record() }
  desk.show(changed)
  @typing_in = field
}

pub fn end_typing() { @typing_in = none }

fn record() {
  match correcting.correction {
    some(correction) => @draft_steps.record(correction.draft)
    none => @lesson_steps.record(desk.lesson)
  }
}

pub fn forget_lesson_steps() { @lesson_steps.clear() }

pub fn forget_draft_steps() { @draft_steps.clear() }

type Direction = back | forward

pub fn undo() { go(:back) }

pub fn redo() { go(:forward) }

fn go(direction: Direction) {
  if correcting.correction is some(correction) {
    var draft = copy correction.draft
    if take_step(edit @draft_steps, edit draft, direction) { correcting.restore(draft) }
  } else {
    var lesson = copy desk.lesson
    if take_step(edit @lesson_steps, edit lesson, direction) { desk.show(lesson) }
  }
}

fn take_step<T>(edit steps: undo.History<T>, edit value: T, direction: Direction) -> Bool {
  match direction {
    :back => steps.undo(edit value)
    :forward => steps.redo(edit value)
  }
}
