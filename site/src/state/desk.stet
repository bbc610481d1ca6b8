// The lesson that's open, the way through its moments, any correction, and Undo.
import messages
import extra/undo
import widgets/toasts
import ../board/scene { Scene }
import ../board/spacing { Spacing, make_room }
import ../lesson/correction { Correction, Outcome }
import ../lesson/lesson { Lesson }
import ./saved

pub table Say  | text: Literal? {
  other_lesson | `Your correction was canceled, because another lesson was opened.`
  other_tab    | `Your correction was canceled, because of a change in another tab.`
}

Say is translated

const time_per_step = 1100ms

pub var history = new_history()
pub var is_playing = false

// Names the text that the latest change was typed into, or the card that it moved by key.
var typing_in: Text? = none

// While there's one, its draft stands in for the lesson, and the lesson's own history waits.
pub var correction: Correction? = none
var waiting_history = new_history()

// Whether the lesson itself has anything to undo or redo, even while that waits for a correction.
pub live has_history = has_steps(if @is_correcting { @waiting_history } else { @history })

fn has_steps(steps: undo.History<Lesson>) -> Bool { steps.can_undo() or steps.can_redo() }

fn new_history() -> undo.History<Lesson> { undo.History<Lesson>.new(max_steps: 200) }

pub live is_correcting = @correction is not none
pub live lesson = if @correction is some(correction) { correction.draft } else { saved.lesson }
pub live tape = @lesson.tape
pub live now = @lesson.now
pub live figures = @lesson.figures
pub live timeline = @tape.timeline()
pub live collector = @timeline.moments[@now]
pub live has_just_swept = @collector.phase == :swept and @timeline.events[@now - 1] == :step
pub live scene = Scene(@figures, @timeline, @now)

// What applying the correction would make of the stories, and where the cards would then be.
pub live outcome: Outcome? = @correction.map(correction => correction.outcome())

pub live spacing: Spacing = if @outcome is some(outcome) {
  make_room(outcome.lesson, saved.lesson)
} else {
  Spacing { figures: @figures }
}

// Replaces the lesson, as one step that can be undone.
pub fn commit(changed: Lesson) {
  if changed != @lesson { @history.record(@lesson) }
  show(changed)
}

// The same for a key that's typed in a field or moves a card, where a run of keys is undone
// together.
pub fn commit_typing(field: Str, changed: Lesson) {
  // A key that changes nothing records no step, so it can't begin a run.
  if changed == @lesson { return }
  if @typing_in == field { show(changed) } else { commit(changed) }
  @typing_in = field
}

// Replaces the lesson with one that has only moved in time.
pub fn show(moved: Lesson) {
  @is_playing = false
  @typing_in = none
  save(moved)
}

fn save(changed: Lesson) {
  if edit @correction is some(correction) { return correction.revise(changed) }
  saved.save(changed)
}

// Neither Undo nor a correction may put one lesson in another's place, or erase what another tab
// has done.
pub fn start_afresh(reason: Say) {
  if @is_correcting { toasts.show(say(reason), kind: :warning) }
  end_correction()
  @history.clear()
  @is_playing = false
  @typing_in = none
}

pub fn start_correction() {
  if @is_correcting { return }
  @correction = Correction(saved.lesson)
  @waiting_history = replace(edit @history, new_history())
  @is_playing = false
  @typing_in = none
}

pub fn apply_correction() {
  // Another tab's change may not have been heard of yet.
  saved.look_at_other_tabs()
  corrected = Lesson { ..(@outcome else return).lesson, figures: @spacing.figures }
  end_correction()
  commit(corrected)
}

pub fn end_correction() {
  if not @is_correcting { return }
  @correction = none
  @history = replace(edit @waiting_history, new_history())
  @typing_in = none
}

pub fn undo() {
  var earlier = copy @lesson
  if @history.undo(edit earlier) { show(earlier) }
}

pub fn redo() {
  var later = copy @lesson
  if @history.redo(edit later) { show(later) }
}

pub fn go_forward() { show(one_further()) }

pub fn go_to(moment: Int) {
  var moved = copy @lesson
  moved.go_to(max(moment, 0))
  show(moved)
}

fn one_further() -> Lesson {
  var moved = copy @lesson
  moved.go_forward()
  moved
}

pub fn play_or_pause() { @is_playing = not @is_playing }

pub fn pause() { @is_playing = false }

// Playing goes on to the next sweep, so that there's time to look at what was freed.
task play {
  run while @is_playing

  loop {
    save(one_further())
    if @collector.phase == :swept { break }
    await sleep(time_per_step)
  }

  @is_playing = false
}
