// Making bookmarks, and going between them.
import messages
import extra/sortable
import widgets/toasts
import ../lesson/lesson { Progress, Shown }
import ../lesson/tape { Tape }
import ./desk
import ./history
import ./saved
import ./screen

table Say     | text: Literal? {
  left_behind | `You left changes that weren't bookmarked. Undo brings them back.`
}

Say is translated

// What has been left behind, and not yet mentioned.
var left_behind: List<Tape> = []

pub live all = desk.lesson.bookmarks

// The position in `all` of this moment's bookmark.
pub live here = desk.lesson.bookmark_here(last_shown: @last_shown)

// The last bookmark that was shown, however the teacher came to it, and the lesson that it's in.
var place: (Int, Shown)? = none

live last_shown: Shown? = if @place is some((id, shown)) and id == saved.lesson_id {
  shown
} else {
  none
}

// A live change can lead away from every bookmark's story, so a presentation remembers how far it
// has come, and in which lesson.
var held: (Int, Progress)? = none

live progress: Progress? = if @held is some((id, held)) and id == saved.lesson_id {
  held
} else {
  none
}

pub live done = desk.lesson.bookmarks_done(@last_shown, @progress)

task hold_the_progress {
  restart on @done, @all, saved.lesson_id, screen.is_presenting

  hold(@done)
}

fn hold(count: Size) {
  @held = if screen.is_presenting { (saved.lesson_id, desk.lesson.progress(count)) } else { none }
}

task keep_the_place {
  restart on @here, @all, saved.lesson_id

  if @here is some(position) { return keep_place_at(position) }
  shown = @last_shown else {
    @place = none
    return
  }

  if desk.lesson.position_of(shown.id) is some(position) { keep_place_at(position) }
}

fn keep_place_at(position: Size) { @place = (saved.lesson_id, desk.lesson.shown(position)) }

// Bookmarks this moment, and puts the cursor in its caption.
pub fn add() {
  var changed = copy desk.lesson
  changed.add_bookmark()
  history.commit(changed)
  go_to_caption()
}

pub fn add_again() {
  var changed = copy desk.lesson
  changed.bookmark_again()
  history.commit(changed)
  keep_place_at(changed.bookmarks.size - 1)
  go_to_caption()
}

fn go_to_caption() {
  screen.show_panel(:bookmarks)
  Window.focus("caption")
}

pub fn write_caption(id: Int, caption: Str) {
  var changed = copy desk.lesson
  edit bookmark = changed.bookmarks.first_where(bookmark => bookmark.id == id) else return
  bookmark.caption = caption
  history.commit_typing("caption {id}", changed)
}

pub fn remove(id: Int) {
  var changed = copy desk.lesson
  changed.bookmarks.retain(bookmark => bookmark.id != id)
  history.commit(changed)
}

pub fn reorder(move: sortable.Move<Int>) {
  var changed = copy desk.lesson
  move.apply(edit changed.bookmarks, bookmark => bookmark.id)
  history.commit(changed)
}

// Going to a bookmark only counts as a change if it leaves something behind.
pub fn visit(position: Size) {
  var moved = copy desk.lesson
  moved.visit(position)
  keep_place_at(position)
  if moved.remembers(desk.tape) { return desk.show(moved) }
  @left_behind.push(desk.tape)
  history.commit(moved)
}

// A notice would spoil a recording, so it waits until the presentation is over.
task mention_what_was_left {
  run while not screen.is_presenting and not @left_behind.is_empty()

  if not @left_behind.all(tape => desk.lesson.remembers(tape)) { toasts.show(say(:left_behind)) }
  @left_behind.clear()
}

// A lesson with no bookmarks is presented a step at a time.
pub fn go_forward() {
  if @all.is_empty() { return desk.go_forward() }
  visit(desk.lesson.next_bookmark(last_shown: @last_shown, progress: @progress) else return)
}

pub fn go_back() {
  if @all.is_empty() { return desk.go_to(desk.now - 1) }
  visit(desk.lesson.previous_bookmark(last_shown: @last_shown, progress: @progress) else return)
}

// One step back from a bookmark is just before it in the list.
pub fn step_back() {
  left = copy @here
  desk.go_to(desk.now - 1)
  if left is some(position) and @here is none { hold(position) }
}
