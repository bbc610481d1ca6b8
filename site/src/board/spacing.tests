import random
import ../lesson/correction { Correction }
import ../lesson/figure { Place }
import ../rules/paths { Slot }
import ../page_tests/stories { clear, point, steps, story }
import ../rules/sessions { most_ids, scrambled }
import ./company { expect_room_was_made, laid_out }

// By a switch of the barrier in the first collection, or by a correction that adds cards too.
fn told_again(before: Lesson, seed: u32) -> Lesson {
  var rng = random.new(seed), retold = copy before
  if rng.chance(0.5) {
    retold.go_to(rng.below(3))
    retold.act(:barrier(true))
    return retold
  }

  var correction = Correction(before), draft = copy correction.draft.lesson
  draft.tape.drawing = scrambled(edit rng, draft.tape.drawing, most_ids)
  draft.figures.extend(before.figures[1..5])
  if rng.chance(0.5) and [2, 7].all(id => draft.tape.drawing.has(id)) {
    // This saves the drawing's cycle of garbage.
    draft.act(:change(:point(Slot { holder: 2, field: 2 }, 7))) catch _ {}
  }

  correction.revise(draft)
  correction.outcome().lesson
}

test "room is made by the rule after any switch or correction" (seed: u32) {
  before = laid_out(seed)
  retold = told_again(before, seed)
  spacing = make_room(retold, before)
  named = spacing.overlaps.map(pair => (pair.later, pair.earlier))
  expect_room_was_made(before, Lesson { ..retold, figures: spacing.figures }, named)
}

// The test above would pass and show little if this stopped being so.
test "in those sessions, some cards move and some stay overlapped" {
  var moved = 0, stuck = 0
  for seed in 0..200 {
    before = laid_out(u32(seed))
    retold = told_again(before, u32(seed))
    spacing = make_room(retold, before)
    if spacing.figures != retold.figures { moved += 1 }
    if not spacing.overlaps.is_empty() { stuck += 1 }
  }

  expect moved >= 15 and stuck >= 4
}

const corner = Place { x: 240, y: 360 }

fn add_object(edit lesson: Lesson, place: Place) {
  _ = lesson.add(Figure { ..lesson.new_figure(false), place })
}

// C is lost, and D is drawn in its place once nothing points there.
fn d_where_c_was() -> Lesson {
  events = steps(2) + [point(1, 1, 3), clear(2, 0)] + steps(3) + [clear(1, 1)]
  var lesson = story("ABC", [(1, 0, 2), (2, 0, 3)], events)
  lesson.figures[3].place = corner
  add_object(edit lesson, corner)
  lesson
}

fn switched(lesson: Lesson, is_on: Bool) -> Lesson {
  var retold = copy lesson
  retold.go_to(0)
  retold.act(:barrier(is_on))
  retold
}

fn place_of_d(before: Lesson) -> Place {
  make_room(switched(before, true), before).figures[4].place
}

test "a card moves to where a new one would go, but for what any story shows with it" {
  var lesson = d_where_c_was()
  expect place_of_d(lesson) == Place { x: 480, y: 40 }

  // E is only in a bookmark.
  add_object(edit lesson, Place { x: 480, y: 40 })
  lesson.add_bookmark()
  lesson.go_to(lesson.now - 1)
  lesson.drop_later_moments()
  expect place_of_d(lesson) == Place { x: 720, y: 40 }

  lesson.bookmarks.clear()
  expect place_of_d(lesson) == Place { x: 480, y: 40 }
}

test "a freed card counts for as long as it's drawn" {
  // B is freed by the first collection, and C is made at the sweep of the second.
  var before = story("AB", [], steps(7))
  _ = before.add(Figure { ..before.figures[2], name: "C" }, slot: Slot { holder: 1, field: 1 })

  // Now B lasts until that sweep.
  var retold = copy before
  retold.tape.drawing.point(Slot { holder: 1 }, 2)
  retold.tape.events = steps(5) + [clear(1, 0)] + steps(3) + before.tape.events[7..]
  expect not retold.tape.timeline().moments[10].heap.has(2)
  expect make_room(retold, before).figures[3].place != before.figures[3].place
}

test "two cards that the lesson has shown together stay, and are named if a story newly does" {
  var lesson = switched(d_where_c_was(), true)
  lesson.go_to(lesson.tape.events.size)
  lesson.add_bookmark()
  expect make_room(lesson, lesson) == Spacing { figures: lesson.figures }

  before = switched(lesson, false)
  expect make_room(before, lesson) == Spacing { figures: lesson.figures }
  expect make_room(switched(before, true), before)
    == Spacing { figures: lesson.figures, overlaps: [Pair { later: 4, earlier: 3 }] }
}

test "a card that has no room takes what another's move leaves" {
  card = Figure { name: "A", place: Place { x: 240, y: 40 }, fields: ["a", "b"] }
  var figures = List<Figure>()
  while in_free_space(card, figures.map(frame_of)) is some(found) { figures.push(found) }

  // The first extra card is on card 0, and is shown with a full board. The second takes the place
  // of card 1 there, and is on it in another story.
  (first, second) = (Int(figures.size), Int(figures.size) + 1)
  figures.extend([figures[0], figures[1]])
  clashes = [Pair { later: first, earlier: 0 }, Pair { later: second, earlier: 1 }]
  board = List.filled_by(first, id => id).filter(id => id != 1) + [second]
  shown = pairs_with(first, board) + clashes
  expect separate(figures, clashes, clashes[..1], shown).overlaps == clashes
  expect separate(figures, clashes, clashes, shown).overlaps.is_empty()
}
