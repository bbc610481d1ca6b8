// The lessons that a browser keeps, and the checks on any that come from outside.
import json { Json }
import ../rules/heap { Heap }
import ./figure { Figure }
import ./lesson { Lesson }
import ./tape { Tape }

part salvage

pub data Entry { key id: Int, lesson: Lesson }
pub Entry is Json

// There's always a lesson to show.
pub data Shelf { entries: List<Entry>, open_id: Int } where entries.size > 0
pub Shelf is Json

pub fn Shelf.of(take lesson: Lesson) -> Shelf {
  Shelf { entries: [Entry { id: 0, lesson }], open_id: 0 }
}

pub fn Shelf.open(self) -> read Entry {
  @entries[@entries.find_where(entry => entry.id == @open_id) else 0]
}

pub fn Shelf.add(edit self, take lesson: Lesson) {
  var id = 0
  while @entries.any(entry => entry.id == id) { id += 1 }
  @entries.push(Entry { id, lesson })
  @open_id = id
}

// Adds the lessons of `other` that aren't here already, without opening any.
pub fn Shelf.add_missing(edit self, other: Shelf) {
  open_id = @open().id
  for entry in other.entries {
    if not @entries.any(mine => mine.lesson == entry.lesson) { @add(entry.lesson) }
  }

  @open_id = open_id
}

pub fn Shelf.save(edit self, id: Int, take lesson: Lesson) {
  if edit @entries.first_where(entry => entry.id == id) is some(entry) { entry.lesson = lesson }
}

// `spare` takes the place of the last lesson.
pub fn Shelf.remove(edit self, id: Int, take spare: Lesson) {
  rest = @entries.filter(entry => entry.id != id)
  self = if rest.last() is some(last) {
    Shelf { open_id: last.id, entries: rest }
  } else {
    Shelf.of(spare)
  }
}

pub fn read_shelf(text: Str) -> Shelf? {
  shelf = try json.try_decode<Shelf>(text)
  has_distinct_ids = Set.of(shelf.entries.map(entry => entry.id)).size == shelf.entries.size
  if has_distinct_ids and shelf.entries.all(entry => is_sound(entry.lesson)) { shelf } else { none }
}

pub fn read_lesson(text: Str) -> Lesson? {
  lesson = try json.try_decode<Lesson>(text)
  if is_sound(lesson) { lesson } else { none }
}

// The page relies on these things, and the types alone don't promise them.
fn is_sound(lesson: Lesson) -> Bool {
  Set.of(lesson.bookmarks.map(bookmark => bookmark.id)).size == lesson.bookmarks.size
    and lesson.tapes().all(tape => can_be_shown(tape, lesson.figures))
}

fn can_be_shown(tape: Tape, figures: [Figure]) -> Bool {
  ids = tape.ids()
  if Set.of(ids).size != ids.size or not ids.all(id => 0 <= id < figures.size) { return false }
  timeline = tape.timeline()
  timeline.events.size == tape.events.size
    and tape.slots().all(slot => slot.field < figures[slot.holder].slot_count())
    and timeline.moments.all(collector => has_right_kinds(collector.heap, figures))
}

fn has_right_kinds(heap: Heap, figures: [Figure]) -> Bool {
  heap.variables.all(id => figures[id].is_variable and figures[id].fields.is_empty())
    and heap.objects.all(id => not figures[id].is_variable)
}
