const let_go = Event.change(:clear(Slot { holder: 1 }))

// The first two bookmarks are at moments 1 and 3. The third goes back to 1, and lets B go.
fn told_twice() -> Lesson {
  var lesson = sample()
  lesson.act(:step)
  lesson.add_bookmark()
  lesson.act(:step)
  lesson.act(:step)
  lesson.add_bookmark()
  lesson.go_to(1)
  lesson.act(let_go)
  lesson.add_bookmark()
  lesson
}

test "a bookmark outlives the tape that it was made on" {
  var lesson = told_twice()
  lesson.visit(1)
  expect lesson.so_far().events == [:step, :step, :step] and lesson.bookmark_here() == 1
  lesson.visit(2)
  expect lesson.so_far().events == [:step, let_go] and lesson.next_bookmark() is none
}

test "stepping on from a bookmark leads to the next" {
  var lesson = told_twice()
  lesson.visit(0)
  expect lesson.previous_bookmark() is none
  lesson.act(lesson.next_event())
  expect lesson.bookmark_here() is none
  expect lesson.previous_bookmark() == 0 and lesson.next_bookmark() == 1
}

test "before every bookmark, the next is the first" {
  var lesson = told_twice()
  lesson.go_to(0)
  expect lesson.next_bookmark() == 0 and lesson.previous_bookmark() is none
}

test "bookmarks that are put out of the story's order are gone through as they're listed" {
  var lesson = told_twice()
  lesson.bookmarks.swap(0, 1)
  for position in 0..2 {
    lesson.visit(position)
    expect lesson.bookmark_passed() == position and lesson.next_bookmark() == position + 1
  }
}

test "a new bookmark goes where it belongs in the story, and a moment has just one" {
  var lesson = told_twice()
  lesson.visit(1)
  lesson.go_to(2)
  expect lesson.add_bookmark() == 1 and lesson.add_bookmark() == 1
  expect lesson.bookmarks.map(bookmark => bookmark.id) == [0, 3, 1, 2]
}

test "changes that no bookmark has are only dropped to go to another story" {
  var lesson = told_twice()
  lesson.act(:barrier(false))
  experiment = lesson.tape
  lesson.visit(0)
  expect lesson.remembers(experiment)
  lesson.visit(1)
  expect not lesson.remembers(experiment)
}

test "a field stays if only a bookmark uses it" {
  var lesson = sample()
  lesson.act(:change(:point(Slot { holder: 2 }, 1)))
  lesson.add_bookmark()
  lesson.act(:change(:clear(Slot { holder: 2 })))
  expect not lesson.can_remove_field(2)
}

test "a switch in the past only counts as dropping what it couldn't keep" {
  var lesson = sample()
  for event in [Event.step, let_go, Event.barrier(false)] { lesson.act(event) }
  story = lesson.tape
  lesson.go_to(1)
  lesson.act(:barrier(false))
  expect lesson.tape.events == [:step, :barrier(false), let_go]
  expect not lesson.has_dropped_from(story)
  lesson.go_to(0)
  lesson.act(:barrier(false))
  expect lesson.tape.events == [:step, let_go] and lesson.has_dropped_from(story)
}

test "between bookmarks, the next depends on which way the teacher came" {
  var lesson = told_twice()
  lesson.bookmarks.swap(1, 2)
  lesson.visit(2)
  lesson.go_to(2)
  expect lesson.next_bookmark(last_shown: lesson.shown(0)) == 1
  expect lesson.next_bookmark(last_shown: lesson.shown(2)) == 2
}

// The second, fourth and sixth bookmarks are for moment 1, which is being shown. The others are for
// moment 3.
fn with_repeats() -> Lesson {
  var lesson = told_twice()
  lesson.visit(0)
  lesson.bookmarks = List.filled_by(7, id => Bookmark { ..lesson.bookmarks[1 - id % 2], id })
  lesson
}

test "of a moment's bookmarks, the nearest to the last shown is shown, and on a tie the earlier" {
  lesson = with_repeats()
  expect lesson.bookmark_here() == 1
  for last, nearest in [1, 1, 1, 3, 3, 5, 5] {
    expect lesson.bookmark_here(last_shown: lesson.shown(last)) == nearest
  }
}

test "the last shown is followed when it's moved, and its place counts when it's removed" {
  var lesson = with_repeats()
  shown = lesson.shown(3)
  lesson.bookmarks.swap(3, 6)
  expect lesson.bookmark_here(last_shown: shown) == 6
  for (removed, nearest_id) in [(1, 3), (2, 1), (3, 1), (4, 3), (5, 3), (6, 5)] {
    var fewer = with_repeats()
    gone = fewer.shown(removed)
    fewer.bookmarks.remove(removed)
    expect fewer.bookmark_here(last_shown: gone) == fewer.position_of(nearest_id)
  }
}
