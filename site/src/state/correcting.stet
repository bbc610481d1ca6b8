// Starting and ending a correction of the drawing. The desk holds it meanwhile.
import ../rules/paths { Id }
import ./desk
import ./screen { Panel }

// The cards that aren't in the drawing, and come later in the stories.
pub live later_ids: List<Id> = if desk.correction is some(correction) {
  correction.later_ids()
} else {
  []
}

// Editing brings up the form, so the teacher's own panel is put back afterward.
var panel_before = Panel.bookmarks

pub fn start() {
  @panel_before = screen.panel
  desk.start_correction()
  Window.focus("correction")
}

pub fn apply() {
  desk.apply_correction()
  go_back()
}

pub fn cancel() {
  desk.end_correction()
  go_back()
}

fn go_back() {
  screen.show_panel(@panel_before)
  Window.focus("correct")
}
