// The lessons that the browser has saved, which other tabs share and which may be damaged.
import storage
import ../lesson/examples { Example }
import ../lesson/lesson { Lesson }
import ../lesson/shelf { Shelf, read_shelf, salvage }
import ./correcting
import ./damage
import ./desk

live slot = storage.slot(
  damage.shelf_key,
  Shelf.of(Example.lost_object.lesson()),
  from_text: read_shelf,
  on.outside_change: desk.start_afresh(:other_tab),
)

// The slot doesn't tell of one damaged text that has replaced another, so this listens as well. It
// has no value to read, and runs its handler for as long as the page is open.
live _ = storage.watch(damage.shelf_key, on.outside_change: look_at_other_tabs())

// A damaged text's sound lessons stand in for it, unless there's later work that couldn't be saved.
pub live shelf = if @slot.has_failed { @slot.value } else { damage.salvaged else @slot.value }
pub live has_failed = @slot.has_failed

// The lesson that's open.
pub live lesson = @shelf.open().lesson
pub live lesson_id = @shelf.open().id

pub fn save(changed: Lesson) {
  id = @lesson_id
  change_shelf(it => it.save(id, changed))
}

pub fn open_lesson(id: Int) {
  if id == @lesson_id { return }
  change_shelf(it => it.open_id = id)
  desk.start_afresh(:other_lesson)
}

pub fn add_lesson(added: Lesson) {
  change_shelf(it => it.add(added))
  desk.start_afresh(:other_lesson)
}

pub fn remove_lesson(id: Int) {
  change_shelf(it => it.remove(id, Lesson.blank("")))
  desk.start_afresh(:other_lesson)
}

fn change_shelf(make_change: pure fn(edit Shelf)) {
  look_for_damage()
  if not @slot.is_unreadable { return @slot.change(make_change) }
  var changed = copy @shelf
  make_change(edit changed)
  @slot.set(changed)
  damage.keep_the_copy()
  look_for_damage()
}

fn look_for_damage() {
  @slot.read_again()
  damage.look(@slot.is_unreadable)
}

pub fn look_at_other_tabs() {
  look_for_damage()
  if correcting.is_stale() { desk.start_afresh(:other_tab) }
}

task look_at_what_was_saved {
  // An earlier version of the page left its copy unread, along with any sound lessons in it.
  if damage.keep_the_copy() is some(text) and salvage(text).shelf is some(hidden) {
    change_shelf(it => it.add_missing(hidden))
  }

  look_for_damage()
}

pub fn discard_damaged(text: Str) {
  damage.discard(text, @shelf)

  // There may be room now.
  if @slot.has_failed {
    change_shelf(_ => {})
  }

  look_for_damage()
}
