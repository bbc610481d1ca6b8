// The saved lessons, the one that's open, the way through its moments, any correction, and Undo.
import messages
import storage
import extra/undo
import widgets/toasts
import ../board/scene { Scene }
import ../board/spacing { Spacing, make_room }
import ../lesson/correction { Correction, Outcome }
import ../lesson/examples { Example }
import ../lesson/lesson { Lesson }
import ../lesson/shelf { Shelf, read_shelf, salvage }
import ./damage

table Say      | text: Literal? {
  other_lesson | `Your correction was canceled, because another lesson was opened.`
  other_tab    | `Your correction was canceled, because of a change in another tab.`
}

Say is translated

const time_per_step = 1100ms

live saved = storage.slot(
  damage.shelf_key,
  Shelf.of(Example.lost_object.lesson()),
  from_text: read_shelf,
  on.outside_change: start_afresh(:other_tab),
)

live other_tabs = storage.watch(damage.shelf_key, on.outside_change: look_at_other_tabs())

pub var history = new_history()
pub var is_playing = false

// Names the text that the latest change was typed into, or the card that it moved by key.
var typing_in: Text? = none

// While there's one, its draft stands in for the lesson, and the lesson's own history waits.
pub var correction: Correction? = none
var waiting_history = new_history()

// Whether the lesson itself has anything to undo or redo, even while that waits for a correction.
pub live has_history = has_steps(if @is_correcting { @waiting_history } else { @history })

fn has_steps(steps: undo.History<Lesson>) -> Bool { steps.can_undo() or steps.can_redo() }

fn new_history() -> undo.History<Lesson> { undo.History<Lesson>.new(max_steps: 200) }

// A damaged text's sound lessons stand in for it, unless there's later work that couldn't be saved.
pub live shelf = if @saved.has_failed { @saved.value } else { damage.salvaged else @saved.value }
pub live has_failed_to_save = @saved.has_failed
pub live lesson_id = @shelf.open().id
pub live saved_lesson = @shelf.open().lesson
pub live is_correcting = @correction is not none
pub live lesson = if @correction is some(correction) { correction.draft } else { @saved_lesson }
pub live tape = @lesson.tape
pub live now = @lesson.now
pub live figures = @lesson.figures
pub live timeline = @tape.timeline()
pub live collector = @timeline.moments[@now]
pub live has_just_swept = @collector.phase == :swept and @timeline.events[@now - 1] == :step
pub live scene = Scene(@figures, @timeline, @now)

// What applying the correction would make of the stories, and where the cards would then be.
pub live outcome: Outcome? = @correction.map(correction => correction.outcome())

pub live spacing: Spacing = if @outcome is some(outcome) {
  make_room(outcome.lesson, @saved_lesson)
} else {
  Spacing { figures: @figures }
}

// Replaces the lesson, as one step that can be undone.
pub fn commit(changed: Lesson) {
  if changed != @lesson { @history.record(@lesson) }
  show(changed)
}

// The same for a key that's typed in a field or moves a card, where a run of keys is undone
// together.
pub fn commit_typing(field: Str, changed: Lesson) {
  // A key that changes nothing records no step, so it can't begin a run.
  if changed == @lesson { return }
  if @typing_in == field { show(changed) } else { commit(changed) }
  @typing_in = field
}

// Replaces the lesson with one that has only moved in time.
pub fn show(moved: Lesson) {
  @is_playing = false
  @typing_in = none
  save(moved)
}

fn save(changed: Lesson) {
  if edit @correction is some(correction) { return correction.revise(changed) }
  id = @lesson_id
  change_shelf(it => it.save(id, changed))
}

fn change_shelf(make_change: pure fn(edit Shelf)) {
  look_for_damage()
  if not @saved.is_unreadable { return @saved.change(make_change) }
  var changed = copy @shelf
  make_change(edit changed)
  @saved.set(changed)
  damage.keep_the_copy()
  look_for_damage()
}

fn look_for_damage() {
  @saved.read_again()
  damage.look(@saved.is_unreadable)
}

// The slot doesn't tell of one damaged text that has replaced another.
fn look_at_other_tabs() {
  look_for_damage()
  if @correction is some(correction) and correction.saved != @saved_lesson {
    start_afresh(:other_tab)
  }
}

task look_at_what_was_saved {
  // An earlier version of the page left its copy unread, along with any sound lessons in it.
  if damage.keep_the_copy() is some(text) and salvage(text).shelf is some(hidden) {
    change_shelf(it => it.add_missing(hidden))
  }

  look_for_damage()
}

pub fn discard_damaged(text: Str) {
  damage.discard(text, @shelf)

  // There may be room now.
  if @saved.has_failed {
    change_shelf(_ => {})
  }

  look_for_damage()
}

pub fn open_lesson(id: Int) {
  if id == @lesson_id { return }
  change_shelf(it => it.open_id = id)
  start_afresh(:other_lesson)
}

pub fn add_lesson(added: Lesson) {
  change_shelf(it => it.add(added))
  start_afresh(:other_lesson)
}

pub fn remove_lesson(id: Int) {
  change_shelf(it => it.remove(id, Lesson.blank("")))
  start_afresh(:other_lesson)
}

// Neither Undo nor a correction may put one lesson in another's place, or erase what another tab
// has done.
fn start_afresh(reason: Say) {
  if @is_correcting { toasts.show(say(reason), kind: :warning) }
  end_correction()
  @history.clear()
  @is_playing = false
  @typing_in = none
}

pub fn start_correction() {
  if @is_correcting { return }
  @correction = Correction(@saved_lesson)
  @waiting_history = replace(edit @history, new_history())
  @is_playing = false
  @typing_in = none
}

pub fn apply_correction() {
  // Another tab's change may not have been heard of yet.
  look_at_other_tabs()
  corrected = Lesson { ..(@outcome else return).lesson, figures: @spacing.figures }
  end_correction()
  commit(corrected)
}

pub fn end_correction() {
  if not @is_correcting { return }
  @correction = none
  @history = replace(edit @waiting_history, new_history())
  @typing_in = none
}

pub fn undo() {
  var earlier = copy @lesson
  if @history.undo(edit earlier) { show(earlier) }
}

pub fn redo() {
  var later = copy @lesson
  if @history.redo(edit later) { show(later) }
}

pub fn go_forward() { show(one_further()) }

pub fn go_to(moment: Int) {
  var moved = copy @lesson
  moved.go_to(max(moment, 0))
  show(moved)
}

fn one_further() -> Lesson {
  var moved = copy @lesson
  moved.go_forward()
  moved
}

pub fn play_or_pause() { @is_playing = not @is_playing }

pub fn pause() { @is_playing = false }

// Playing goes on to the next sweep, so that there's time to look at what was freed.
task play {
  run while @is_playing

  loop {
    save(one_further())
    if @collector.phase == :swept { break }
    await sleep(time_per_step)
  }

  @is_playing = false
}
