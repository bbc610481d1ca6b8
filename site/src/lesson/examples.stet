// Lessons that come with the page. Each is made by the same calls that a teacher's would be.
import messages
import ../rules/paths { Field, Id, Slot }
import ./figure { Figure, Name, Place }
import ./lesson { Lesson }

table Say      | text: Literal? {
  lost_title   | `The lost object`
  lost_heap    | `The program can reach A, B and C through list. D and E only hold each other.`
  lost_colors  | `Black is finished, gray is waiting to be scanned, and white hasn't been seen.`
  lost_copy    | `The program gives A a reference to C. But A is black, and won't be scanned again.`
  lost_hidden  | `Now B lets go. The program can still reach C, but the collector can't find it.`
  lost_freed   | `The sweep rightly frees the cycle. It frees C too, and A points at nothing.`
  lost_barrier | `Once more, with the write barrier on. The same write turns C gray.`
  lost_saved   | `This time C survives, and only the garbage goes.`
}

Say is translated

pub type Example = lost_object

pub fn Example.title(self) -> Text {
  say(match self {
    :lost_object => Say.lost_title
  })
}

pub fn Example.lesson(self) -> Lesson {
  var lesson = Lesson.blank(@title())
  {
    match self {
      :lost_object => tell_lost_object(edit lesson)
    }
  } catch _ {
    panic("an example only does what's allowed")
  }

  lesson.visit(0)
  lesson
}

fn tell_lost_object(edit lesson: Lesson) {
  list = variable(edit lesson, "list", 50, 70)
  a = object(edit lesson, "A", 290, 70, ["next", "last"])
  b = object(edit lesson, "B", 630, 50, ["next"])
  c = object(edit lesson, "C", 960, 250, ["next"])
  d = object(edit lesson, "D", 230, 390, ["next"])
  e = object(edit lesson, "E", 560, 390, ["next"])
  link(edit lesson, [(list, 0, a), (a, 0, b), (b, 0, c), (d, 0, e), (e, 0, d)])
  lesson.act(:barrier(false))
  caption(edit lesson, :lost_heap)

  step(edit lesson, 2)
  caption(edit lesson, :lost_colors)
  link(edit lesson, [(a, 1, c)])
  caption(edit lesson, :lost_copy)
  lesson.act(:change(:clear(Slot { holder: b })))
  caption(edit lesson, :lost_hidden)
  step(edit lesson, 2)
  caption(edit lesson, :lost_freed)

  lesson.go_to(2)
  lesson.act(:barrier(true))
  link(edit lesson, [(a, 1, c)])
  caption(edit lesson, :lost_barrier)
  lesson.act(:change(:clear(Slot { holder: b })))
  step(edit lesson, 3)
  caption(edit lesson, :lost_saved)
}

fn variable(edit lesson: Lesson, name: Name, x: Int, y: Int) -> Id {
  lesson.add(Figure { name, place: Place { x, y }, is_variable: true })
}

fn object(edit lesson: Lesson, name: Name, x: Int, y: Int, fields: List<Name>) -> Id {
  lesson.add(Figure { name, place: Place { x, y }, fields })
}

fn link(edit lesson: Lesson, references: [(Id, Field, Id)]) {
  for (holder, field, target) in references {
    lesson.act(:change(:point(Slot { holder, field }, target)))
  }
}

fn step(edit lesson: Lesson, count: Int) {
  for _ in 0..count { lesson.act(:step) }
}

fn caption(edit lesson: Lesson, words: Say) {
  position = lesson.add_bookmark()
  lesson.bookmarks[position].caption = say(words)
}
