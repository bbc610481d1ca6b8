// Making bookmarks, and going between them.
import messages
import extra/sortable
import widgets/toasts
import ../lesson/lesson { Whereabouts }
import ../lesson/tape { Tape }
import ./desk
import ./history
import ./saved
import ./screen

table Say     | text: Literal? {
  left_behind | `You left changes that weren't bookmarked. Undo brings them back.`
}

Say is translated

// What has been left behind, and not yet mentioned.
var left_behind: List<Tape> = []

pub live all = desk.lesson.bookmarks

// The teacher's whereabouts only count in the lesson whose id they're kept with.
var kept: (Int, Whereabouts)? = none

live whereabouts = if @kept is some((id, kept)) and id == saved.lesson_id {
  kept
} else {
  Whereabouts {}
}

// The position in `all` of this moment's bookmark.
pub live here = @whereabouts.here(desk.lesson)

// The number on a presentation's counter.
pub live place = @whereabouts.place(desk.lesson)

task keep_up {
  restart on @here, @place, @all, saved.lesson_id, screen.is_presenting

  latest = match @here {
    some(position) => @whereabouts.showing(desk.lesson, position)
    none => @whereabouts.refreshed(desk.lesson)
  }

  keep(holding(latest, @place))
}

fn keep(whereabouts: Whereabouts) { @kept = (saved.lesson_id, whereabouts) }

// Only a presentation holds its place.
fn holding(whereabouts: Whereabouts, place: Size) -> Whereabouts {
  if screen.is_presenting { return whereabouts.holding(desk.lesson, place) }
  Whereabouts { ..whereabouts, held_place: :not_held }
}

// Bookmarks this moment, and puts the cursor in its caption.
pub fn add() {
  var changed = copy desk.lesson
  changed.add_bookmark()
  history.commit(changed)
  go_to_caption()
}

pub fn add_again() {
  var changed = copy desk.lesson
  changed.bookmark_again()
  history.commit(changed)
  keep(@whereabouts.showing(desk.lesson, changed.bookmarks.size - 1))
  go_to_caption()
}

fn go_to_caption() {
  screen.show_panel(:bookmarks)
  Window.focus("caption")
}

pub fn write_caption(id: Int, caption: Str) {
  var changed = copy desk.lesson
  edit bookmark = changed.bookmarks.first_where(bookmark => bookmark.id == id) else return
  bookmark.caption = caption
  history.commit_typing("caption {id}", changed)
}

pub fn remove(id: Int) {
  var changed = copy desk.lesson
  changed.bookmarks.retain(bookmark => bookmark.id != id)
  history.commit(changed)
}

pub fn reorder(move: sortable.Move<Int>) {
  var changed = copy desk.lesson
  move.apply(edit changed.bookmarks, bookmark => bookmark.id)
  history.commit(changed)
}

// Going to a bookmark only counts as a change if it leaves something behind.
pub fn visit(position: Size) {
  var moved = copy desk.lesson
  moved.visit(position)
  keep(@whereabouts.showing(desk.lesson, position))
  if moved.remembers(desk.tape) { return desk.show(moved) }
  @left_behind.push(desk.tape)
  history.commit(moved)
}

// A notice would spoil a recording, so it waits until the presentation is over.
task mention_what_was_left {
  run while not screen.is_presenting and not @left_behind.is_empty()

  if not @left_behind.all(tape => desk.lesson.remembers(tape)) { toasts.show(say(:left_behind)) }
  @left_behind.clear()
}

// A lesson with no bookmarks is presented a step at a time.
pub fn go_forward() {
  if @all.is_empty() { return desk.go_forward() }
  visit(@whereabouts.next(desk.lesson) else return)
}

pub fn go_back() {
  if @all.is_empty() { return step_back() }
  visit(@whereabouts.previous(desk.lesson) else return)
}

// One step back from a bookmark is just before it in the list.
pub fn step_back() {
  left = copy @here
  desk.go_to(desk.now - 1)
  if left is some(position) and @here is none { keep(holding(@whereabouts, position)) }
}
