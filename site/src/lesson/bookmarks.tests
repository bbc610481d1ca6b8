test "a bookmark outlives the tape that it was made on" {
  var lesson = told_twice()
  lesson.visit(1)
  expect lesson.so_far().events == [:step, :step, :step] and fresh.here(lesson) == 1
  lesson.visit(2)
  expect lesson.so_far().events == [:step, let_go] and fresh.next(lesson) is none
}

test "a new bookmark goes where it belongs in the story, and a moment has just one" {
  var lesson = told_twice()
  lesson.visit(1)
  lesson.go_to(2)
  expect lesson.add_bookmark() == 1 and lesson.add_bookmark() == 1
  expect lesson.bookmarks.map(bookmark => bookmark.id) == [0, 3, 1, 2]
}

test "changes that no bookmark has are only dropped to go to another story" {
  var lesson = told_twice()
  lesson.act(:barrier(false))
  experiment = lesson.tape
  lesson.visit(0)
  expect lesson.remembers(experiment)
  lesson.visit(1)
  expect not lesson.remembers(experiment)
}

test "a field stays if only a bookmark uses it" {
  var lesson = sample()
  lesson.act(:change(:point(Slot { holder: 2 }, 1)))
  lesson.add_bookmark()
  lesson.act(:change(:clear(Slot { holder: 2 })))
  expect not lesson.can_remove_field(2)
}

test "a switch in the past only counts as dropping what it couldn't keep" {
  var lesson = sample()
  for event in [Event.step, let_go, Event.barrier(false)] { lesson.act(event) }
  story = lesson.tape
  lesson.go_to(1)
  lesson.act(:barrier(false))
  expect lesson.tape.events == [:step, :barrier(false), let_go]
  expect not lesson.has_dropped_from(story)
  lesson.go_to(0)
  lesson.act(:barrier(false))
  expect lesson.tape.events == [:step, let_go] and lesson.has_dropped_from(story)
}
