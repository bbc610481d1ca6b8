// Starting, revising and ending a correction of the drawing.
import messages
import widgets/toasts
import ../lesson/correction { Correction, Draft, Warning }
import ../lesson/figure { Figure }
import ../lesson/lesson { Lesson }
import ../lesson/reserved { Reserved }
import ../rules/timeline { Event }
import ./desk
import ./history
import ./room
import ./saved
import ./screen { Panel }

pub table Interruption | text: Literal? {
  other_lesson         | `Your correction was canceled, because another lesson was opened.`
  other_tab            | `Your correction was canceled, because of a change in another tab.`
}

Interruption is translated

pub var correction: Correction? = none
pub live is_open = @correction is not none

// What Apply would save, with room made for it, and what the teacher has to be told first.
pub data Forecast {
  lesson: Lesson,
  left_out: List<Event>,
  warnings: List<Warning>,
  overlaps: List<Text>,
}

pub live forecast: Forecast? = @correction.map(correction => forecast_for(correction))

fn forecast_for(correction: Correction) -> Forecast {
  outcome = correction.outcome()
  spaced = room.make_for(outcome.lesson)
  Forecast {
    lesson: spaced.lesson,
    left_out: outcome.left_out,
    warnings: outcome.warnings,
    overlaps: spaced.overlaps,
  }
}

pub live reserved = @correction?.reserved() else Reserved {}

live later_ids = @reserved.later_ids()

// The cards that aren't in the drawing and come later in the stories, where Apply would put them.
pub live later_cards: List<Figure> = if @forecast is some(forecast) {
  @later_ids.map(id => forecast.lesson.figures[id])
} else {
  []
}

// A later card goes back if the edit that moved it is reversed, so it needs both its places.
pub fn cards_to_keep_clear() -> List<Figure> {
  @later_cards + @later_ids.map(id => desk.figures[id])
}

// Editing brings up the form, so the teacher's own panel is put back afterward.
var panel_before = Panel.bookmarks

pub fn start() {
  if @is_open { return }
  @panel_before = screen.panel
  switch_to(Correction(saved.lesson))
  Window.focus("correction")
}

pub fn revise(edited: Lesson) {
  if edit @correction is some(correction) { correction.revise(edited) }
}

// Goes back or forward to another draft, for Undo and Redo.
pub fn restore(draft: Draft) {
  desk.settle()
  if edit @correction is some(correction) { correction.set_draft(draft) }
}

pub fn apply() {
  // Another tab's change may not have been heard of yet.
  saved.look_at_other_tabs()
  if @forecast is some(forecast) {
    switch_to(none)
    history.commit(forecast.lesson)
  }

  go_back()
}

pub fn cancel() {
  switch_to(none)
  go_back()
}

// Ends a correction that the teacher didn't mean to end, and tells him why.
pub fn call_off(reason: Interruption) {
  if not @is_open { return }
  toasts.show(say(reason), kind: :warning)
  switch_to(none)
}

// Whether the saved lesson is no longer the one that's being corrected.
pub fn is_stale() -> Bool {
  @correction is some(correction) and correction.as_saved != saved.lesson
}

fn switch_to(correction: Correction?) {
  desk.settle()
  history.forget_draft_steps()
  @correction = correction
}

fn go_back() {
  screen.show_panel(@panel_before)
  Window.focus("correct")
}
