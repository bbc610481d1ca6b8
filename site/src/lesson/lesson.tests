fn add_figure(edit lesson: Lesson, is_variable: Bool, slot: Slot? = none) -> Id {
  var figure = lesson.new_figure(is_variable)
  if not is_variable { figure.fields = ["next"] }
  lesson.add(figure, slot: slot)
}

// Variable x holds A, which holds B.
fn sample() -> Lesson {
  var lesson = Lesson.blank("Lists")
  x = add_figure(edit lesson, true)
  a = add_figure(edit lesson, false, slot: Slot { holder: x })
  _ = add_figure(edit lesson, false, slot: Slot { holder: a })
  lesson
}

const let_go = Event.change(:clear(Slot { holder: 1 }))

// The first two bookmarks are at moments 1 and 3. The third goes back to 1, and lets B go.
fn told_twice() -> Lesson {
  var lesson = sample()
  lesson.act(:step)
  lesson.add_bookmark()
  lesson.act(:step)
  lesson.act(:step)
  lesson.add_bookmark()
  lesson.go_to(1)
  lesson.act(let_go)
  lesson.add_bookmark()
  lesson
}

// No bookmark has been shown yet.
const fresh = Whereabouts {}

test "drawing takes no time, and gives each figure a name of its own" {
  lesson = sample()
  expect lesson.now == 0 and lesson.figures.map(figure => figure.name) == ["x", "A", "B"]
  expect lesson.tape.drawing.links.size == 2
}

test "going forward in the past replays the tape, and leaves it whole" {
  var lesson = sample()
  for event in [Event.step, Event.barrier(false), Event.step] { lesson.act(event) }
  lesson.go_to(1)
  lesson.act(lesson.next_event())
  expect lesson.now == 2 and lesson.tape.events.size == 3
  lesson.drop_later_moments()
  expect lesson.tape.events == [:step, :barrier(false)]
}

test "an object that's refused leaves no figure behind" {
  var lesson = sample()
  lesson.act(:step)
  expect add_figure(edit lesson, false) fails :collecting
  expect lesson.figures.size == 3
}

test "a field stays if any moment uses it" {
  var lesson = sample()
  lesson.add_field(2)
  expect lesson.figures[2].fields == ["next", "a"] and lesson.can_remove_field(2)
  lesson.act(:step)
  lesson.act(:change(:point(Slot { holder: 2, field: 1 }, 1)))
  lesson.go_to(0)
  lesson.remove_field(2)
  expect lesson.figures[2].fields.size == 2
}
