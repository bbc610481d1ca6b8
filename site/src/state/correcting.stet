// Starting, revising and ending a correction of the drawing.
import messages
import widgets/toasts
import ../lesson/correction { Correction, Draft, Outcome }
import ../lesson/lesson { Lesson }
import ../lesson/reserved { Reserved }
import ../rules/paths { Id }
import ./desk
import ./history
import ./saved
import ./screen { Panel }

pub table Interruption | text: Literal? {
  other_lesson         | `Your correction was canceled, because another lesson was opened.`
  other_tab            | `Your correction was canceled, because of a change in another tab.`
}

Interruption is translated

pub var correction: Correction? = none
pub live is_open = @correction is not none

// What applying the correction would make of the stories.
pub live outcome: Outcome? = @correction.map(correction => correction.outcome())

pub live reserved = @correction?.reserved() else Reserved {}

// The cards that aren't in the drawing, and come later in the stories.
pub live later_ids: List<Id> = @reserved.later_ids()

// Editing brings up the form, so the teacher's own panel is put back afterward.
var panel_before = Panel.bookmarks

pub fn start() {
  if @is_open { return }
  @panel_before = screen.panel
  switch_to(Correction(saved.lesson))
  Window.focus("correction")
}

pub fn revise(edited: Lesson) {
  if edit @correction is some(correction) { correction.revise(edited) }
}

// Goes back or forward to another draft, for Undo and Redo.
pub fn restore(draft: Draft) {
  desk.settle()
  if edit @correction is some(correction) { correction.set_draft(draft) }
}

pub fn apply() {
  // Another tab's change may not have been heard of yet.
  saved.look_at_other_tabs()
  if @outcome is some(outcome) {
    corrected = Lesson { ..outcome.lesson, figures: desk.spacing.figures }
    switch_to(none)
    history.commit(corrected)
  }

  go_back()
}

pub fn cancel() {
  switch_to(none)
  go_back()
}

// Ends a correction that the teacher didn't mean to end, and tells him why.
pub fn call_off(reason: Interruption) {
  if not @is_open { return }
  toasts.show(say(reason), kind: :warning)
  switch_to(none)
}

// Whether the saved lesson is no longer the one that's being corrected.
pub fn is_stale() -> Bool {
  @correction is some(correction) and correction.as_saved != saved.lesson
}

fn switch_to(correction: Correction?) {
  desk.settle()
  history.forget_draft_steps()
  @correction = correction
}

fn go_back() {
  screen.show_panel(@panel_before)
  Window.focus("correct")
}
