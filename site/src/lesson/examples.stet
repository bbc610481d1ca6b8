// Lessons that come with the page. Each is made by the same calls that a teacher's would be.
import messages
import ../rules/paths { Field, Id, Slot }
import ./figure { Figure, Name, Place }
import ./lesson { Lesson }

table Say        | text: Literal? {
  lost_title     | `The lost object`
  lost_heap      | `The program can reach A, B and C through list. D and E only hold each other.`
  lost_colors    | `Black is finished, gray is waiting to be scanned, and white hasn't been seen.`
  lost_copy      | `The program gives A a reference to C. But A is black, and won't be scanned again.`
  lost_hidden    | `Now B lets go, and the only way to C is through an object that's already black.`
  lost_freed     | `The sweep rightly frees the cycle. It frees C too, and leaves A.last dangling.`
  lost_barrier   | `Once more, with the write barrier on. The same write turns C gray.`
  lost_saved     | `This time C survives, and only the garbage goes.`

  cycles_title   | `Cycles`
  cycles_heap    | `Something points at every object here, so counting references would free nothing.`
  cycles_marked  | `Marking goes round Ana and Bia just once, since it only shades what's white.`
  cycles_swept   | `Nothing led to the ring, or to Eco, which only holds itself. They're all freed.`
  cycles_dropped | `Now the program lets Ana go. She and Bia still hold each other.`
  cycles_gone    | `That doesn't save them from the next collection.`

  floating_title | `Floating garbage`
  floating_heap  | `Every object in this tree is in use as the collection starts.`
  floating_cut   | `The program cuts off a branch, but the collector has already found B.`
  floating_born  | `An object that's made during a collection is born black.`
  floating_kept  | `B and D survive, though they're garbage. Keeping too much is the safe mistake.`
  floating_freed | `They're unreachable when the next collection starts, so that one frees them.`
}

Say is translated

pub type Example = lost_object | cycles | floating_garbage

pub fn Example.title(self) -> Text {
  say(match self {
    :lost_object => Say.lost_title
    :cycles => Say.cycles_title
    :floating_garbage => Say.floating_title
  })
}

pub fn Example.lesson(self) -> Lesson {
  var lesson = Lesson.blank(@title())
  {
    match self {
      :lost_object => tell_lost_object(edit lesson)
      :cycles => tell_cycles(edit lesson)
      :floating_garbage => tell_floating_garbage(edit lesson)
    }
  } catch _ {
    panic("an example only does what's allowed")
  }

  lesson.visit(0)
  lesson
}

fn tell_lost_object(edit lesson: Lesson) {
  list = variable(edit lesson, "list", 50, 70)
  a = object(edit lesson, "A", 290, 70, ["next", "last"])
  b = object(edit lesson, "B", 630, 50, ["next"])
  c = object(edit lesson, "C", 960, 250, ["next"])
  d = object(edit lesson, "D", 230, 390, ["next"])
  e = object(edit lesson, "E", 560, 390, ["next"])
  link(edit lesson, [(list, 0, a), (a, 0, b), (b, 0, c), (d, 0, e), (e, 0, d)])
  lesson.act(:barrier(false))
  caption(edit lesson, :lost_heap)

  step(edit lesson, 2)
  caption(edit lesson, :lost_colors)
  link(edit lesson, [(a, 1, c)])
  caption(edit lesson, :lost_copy)
  lesson.act(:change(:clear(Slot { holder: b })))
  caption(edit lesson, :lost_hidden)
  step(edit lesson, 2)
  caption(edit lesson, :lost_freed)

  lesson.go_to(2)
  lesson.act(:barrier(true))
  link(edit lesson, [(a, 1, c)])
  caption(edit lesson, :lost_barrier)
  lesson.act(:change(:clear(Slot { holder: b })))
  step(edit lesson, 3)
  caption(edit lesson, :lost_saved)
}

fn tell_cycles(edit lesson: Lesson) {
  user = variable(edit lesson, "user", 50, 70)
  ana = object(edit lesson, "Ana", 270, 70, ["friend"])
  bia = object(edit lesson, "Bia", 270, 330, ["friend"])
  x = object(edit lesson, "X", 640, 50, ["next"])
  y = object(edit lesson, "Y", 970, 170, ["next"])
  z = object(edit lesson, "Z", 640, 290, ["next"])
  echo = object(edit lesson, "Eco", 900, 430, ["self"])
  link(edit lesson, [(user, 0, ana), (ana, 0, bia), (bia, 0, ana), (x, 0, y), (y, 0, z), (z, 0, x)])
  link(edit lesson, [(echo, 0, echo)])
  caption(edit lesson, :cycles_heap)

  step(edit lesson, 3)
  caption(edit lesson, :cycles_marked)
  step(edit lesson, 1)
  caption(edit lesson, :cycles_swept)
  step(edit lesson, 1)
  lesson.act(:change(:clear(Slot { holder: user })))
  caption(edit lesson, :cycles_dropped)
  step(edit lesson, 2)
  caption(edit lesson, :cycles_gone)
}

fn tell_floating_garbage(edit lesson: Lesson) {
  tree = variable(edit lesson, "tree", 50, 220)
  a = object(edit lesson, "A", 260, 220, ["left", "right"])
  b = object(edit lesson, "B", 590, 60, ["left", "right"])
  c = object(edit lesson, "C", 590, 380, ["left", "right"])
  d = object(edit lesson, "D", 930, 60, ["left", "right"])
  link(edit lesson, [(tree, 0, a), (a, 0, b), (a, 1, c), (b, 0, d)])
  caption(edit lesson, :floating_heap)

  step(edit lesson, 2)
  lesson.act(:change(:clear(Slot { holder: a })))
  caption(edit lesson, :floating_cut)
  leaf = Figure { name: "E", place: Place { x: 930, y: 380 }, fields: ["left", "right"] }
  _ = lesson.add(leaf, slot: Slot { holder: c, field: 1 })
  caption(edit lesson, :floating_born)
  step(edit lesson, 4)
  caption(edit lesson, :floating_kept)
  step(edit lesson, 6)
  caption(edit lesson, :floating_freed)
}

fn variable(edit lesson: Lesson, name: Name, x: Int, y: Int) -> Id {
  lesson.add(Figure { name, place: Place { x, y }, is_variable: true })
}

fn object(edit lesson: Lesson, name: Name, x: Int, y: Int, fields: List<Name>) -> Id {
  lesson.add(Figure { name, place: Place { x, y }, fields })
}

fn link(edit lesson: Lesson, references: [(Id, Field, Id)]) {
  for (holder, field, target) in references {
    lesson.act(:change(:point(Slot { holder, field }, target)))
  }
}

fn step(edit lesson: Lesson, count: Int) {
  for _ in 0..count { lesson.act(:step) }
}

fn caption(edit lesson: Lesson, words: Say) {
  position = lesson.add_bookmark()
  lesson.bookmarks[position].caption = say(words)
}
