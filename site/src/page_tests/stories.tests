// Lessons for the page's tests to start from.
import ../lesson/figure { Figure, Name, Place }
import ../lesson/lesson { Lesson }
import ../lesson/tape { Tape }
import ../rules/heaps { heap_of }
import ../rules/paths { Field, Id, Slot }
import ../rules/timeline { Event }

pub fn point(holder: Id, field: Field, target: Id) -> Event {
  :change(:point(Slot { holder, field }, target))
}

pub fn clear(holder: Id, field: Field) -> Event { :change(:clear(Slot { holder, field })) }

pub fn steps(count: Size) -> List<Event> { List.filled(count, Event.step) }

// The variable x is number 0, and holds the first object. Each letter names an object, and they're
// numbered from 1. The lesson shows its last moment.
pub fn story(
  letters: Str,
  references: [(Id, Field, Id)],
  events: [Event],
  has_barrier: Bool = false,
) -> Lesson {
  var figures: List<Figure> = [
    Figure { name: "x", place: Place { x: 20, y: 20 }, is_variable: true },
  ]
  for n, letter in letters.chars.list() {
    place = Place { x: 20 + 195 * (n % 6), y: 90 + 260 * (n / 6) }
    figures.push(Figure { name: Name("{letter}"), place, fields: ["a", "b", "c", "d"] })
  }

  var drawing = heap_of([0], List.filled_by(letters.size, n => n + 1), references)
  drawing.point(Slot { holder: 0 }, 1)
  Lesson { title: "Story", figures, tape: Tape { drawing, has_barrier, events }, now: events.size }
}
