// Lessons for the page's tests to start from.
import ../lesson/examples { Example }
import ../lesson/figure { Figure, Name, Place }
import ../lesson/lesson { Bookmark, Lesson }
import ../lesson/tape { Tape }
import ../rules/heaps { heap_of }
import ../rules/paths { Field, Id, Slot }
import ../rules/timeline { Event }

pub fn point(holder: Id, field: Field, target: Id) -> Event {
  :change(:point(Slot { holder, field }, target))
}

pub fn clear(holder: Id, field: Field) -> Event { :change(:clear(Slot { holder, field })) }

pub fn steps(count: Size) -> List<Event> { List.filled(count, Event.step) }

// The variable x is number 0, and holds the first object. Each letter names an object, and they're
// numbered from 1. The lesson shows its last moment.
pub fn story(
  letters: Str,
  references: [(Id, Field, Id)],
  events: [Event],
  has_barrier: Bool = false,
) -> Lesson {
  var figures: List<Figure> = [
    Figure { name: "x", place: Place { x: 20, y: 20 }, is_variable: true },
  ]
  for n, letter in letters.chars.list() {
    place = Place { x: 20 + 195 * (n % 6), y: 90 + 260 * (n / 6) }
    figures.push(Figure { name: Name("{letter}"), place, fields: ["a", "b", "c", "d"] })
  }

  var drawing = heap_of([0], List.filled_by(letters.size, n => n + 1), references)
  drawing.point(Slot { holder: 0 }, 1)
  Lesson { title: "Story", figures, tape: Tape { drawing, has_barrier, events }, now: events.size }
}

// Its bookmarks are at moments 2, 3, 2, 4 and 2, and are captioned "a" to "e".
pub fn repeated_bookmarks() -> Lesson {
  var lesson = Example.lost_object.lesson()
  slides = copy lesson.bookmarks
  lesson.bookmarks = List.filled_by(5, id => Bookmark {
    id,
    tape: slides[[1, 2, 1, 3, 1][id]].tape,
    caption: "abcde"[id..id + 1],
  })

  lesson
}

// x holds A, which holds B, which holds C and D, and C holds E. They're numbered from 0 in that
// order. At moment 2 only A has been scanned. Then come `changes`, and the collector runs on.
pub fn swept_after(changes: [Event]) -> Lesson {
  var lesson = story("ABCDE", [(1, 0, 2), (2, 0, 3), (2, 1, 4), (3, 0, 5)], steps(2) + changes)
  while lesson.tape.timeline().moments[lesson.now].phase == :marking { lesson.go_forward() }
  lesson
}
