test "stepping on from a bookmark leads to the next" {
  var lesson = told_twice()
  lesson.visit(0)
  expect fresh.previous(lesson) is none
  lesson.act(lesson.next_event())
  expect fresh.here(lesson) is none
  expect fresh.previous(lesson) == 0 and fresh.next(lesson) == 1
}

test "before every bookmark, the next is the first" {
  var lesson = told_twice()
  lesson.go_to(0)
  expect fresh.next(lesson) == 0 and fresh.previous(lesson) is none
}

test "bookmarks that are put out of the story's order are gone through as they're listed" {
  var lesson = told_twice()
  lesson.bookmarks.swap(0, 1)
  for position in 0..2 {
    lesson.visit(position)
    expect fresh.bookmark_passed(lesson) == position and fresh.next(lesson) == position + 1
  }
}

test "between bookmarks, the next depends on which way the teacher came" {
  var lesson = told_twice()
  lesson.bookmarks.swap(1, 2)
  lesson.visit(2)
  lesson.go_to(2)
  expect fresh.showing(lesson, 0).next(lesson) == 1
  expect fresh.showing(lesson, 2).next(lesson) == 2
}

// The second, fourth and sixth bookmarks are for moment 1, which is being shown. The others are for
// moment 3.
fn with_repeats() -> Lesson {
  var lesson = told_twice()
  lesson.visit(0)
  lesson.bookmarks = List.filled_by(7, id => Bookmark { ..lesson.bookmarks[1 - id % 2], id })
  lesson
}

test "of a moment's bookmarks, the nearest to the last shown is shown, and on a tie the earlier" {
  lesson = with_repeats()
  expect fresh.here(lesson) == 1
  for last, nearest in [1, 1, 1, 3, 3, 5, 5] {
    expect fresh.showing(lesson, last).here(lesson) == nearest
  }
}

test "the last shown is followed when it's moved, and its place counts when it's removed" {
  var lesson = with_repeats()
  shown = fresh.showing(lesson, 3)
  lesson.bookmarks.swap(3, 6)
  expect shown.here(lesson) == 6
  for (removed, nearest_id) in [(1, 3), (2, 1), (3, 1), (4, 3), (5, 3), (6, 5)] {
    var fewer = with_repeats()
    gone = fresh.showing(fewer, removed)
    fewer.bookmarks.remove(removed)
    expect gone.here(fewer) == fewer.position_of(nearest_id)
  }
}
