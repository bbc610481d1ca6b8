// Starting and ending a correction of the drawing. The desk holds it meanwhile.
import ../lesson/correction { Outcome }
import ./desk
import ./screen { Panel }

pub live outcome: Outcome? = desk.correction.map(correction => correction.outcome())

// Editing brings up the form, so the teacher's own panel is put back afterward.
var panel_before = Panel.bookmarks

pub fn start() {
  @panel_before = screen.panel
  desk.start_correction()
  Window.focus("correction")
}

pub fn apply() {
  desk.apply_correction()
  go_back()
}

pub fn cancel() {
  desk.end_correction()
  go_back()
}

fn go_back() {
  screen.show_panel(@panel_before)
  Window.focus("correct")
}
