import messages
import random { Rng }
import ../rules/collector { Phase }
import ../rules/heaps { heap_of }
import ../rules/paths { Slot }
import ../rules/sessions { most_ids, scrambled, session }
import ./examples { Example }
import ./lesson { Bookmark }

with Intl = messages.English {}

// In "The lost object", list is number 0, and A to E are 1 to 5.
fn lost_object_after(edits: [Event]) -> Correction {
  var correction = Correction(Example.lost_object.lesson())
  var draft = copy correction.draft.lesson
  for event in edits { draft.act(event) }
  correction.revise(draft)
  correction
}

fn moments(lesson: Lesson) -> List<Int> {
  lesson.bookmarks.map(bookmark => Int(bookmark.tape.events.size))
}

test "a change that two stories leave out is named once, and a report that differs is too" {
  outcome = lost_object_after([:sketch(:erase(3))]).outcome()
  expect moments(outcome.lesson) == [0, 2, 2, 3, 5, 3, 6]
  expect outcome.left_out == [:change(:point(Slot { holder: 1, field: 1 }, 3))]
  expect outcome.warnings == [Warning { position: 4, lost_before: [3], lost_after: [] }]
}

test "edits that are taken back by hand leave the lesson as it was" {
  slot = Slot { holder: 0 }
  outcome = lost_object_after([:change(:clear(slot)), :change(:point(slot, 1))]).outcome()
  expect outcome == Outcome { lesson: Example.lost_object.lesson() }
}

test "a bookmark is reached if it starts from the same things, in whatever order" {
  var lesson = Lesson.blank("")
  lesson.tape.drawing = heap_of([0, 1], [2, 3], [(0, 0, 2), (1, 0, 3)])
  for (drawing, is_reached) in [
    (heap_of([1, 0], [3, 2], [(1, 0, 3), (0, 0, 2)]), true),
    (heap_of([0, 1, 4], [2, 3], [(0, 0, 2), (1, 0, 3)]), false),
    (heap_of([0, 1], [2, 3, 4], [(0, 0, 2), (1, 0, 3)]), false),
    (heap_of([0, 1], [2, 3], [(0, 0, 2), (1, 0, 2)]), false),
    (heap_of([0, 1], [2, 3], [(0, 0, 2)]), false),
  ] {
    expect Correction(lesson).reaches(Tape { drawing, has_barrier: false }) == is_reached
  }
}

// Has bookmarks along two stories, and along the second with the barrier on. Some start from
// another drawing, and some from the same one with its references made in another order.
fn tangled(edit rng: Rng) -> Lesson {
  (one, other) =
    (Tape.of(session(u32(rng.below(100000)))), Tape.of(session(u32(rng.below(100000)))))
  var reordered = copy one, apart = copy one
  reordered.drawing.clear(Slot { holder: 0 })
  reordered.drawing.point(Slot { holder: 0 }, 1)
  apart.drawing.add_object(most_ids)
  stories = [one, other, other.branch(0, :barrier(true)), reordered, apart]
  bookmarks = List.filled_by(8, id => {
    story = stories[rng.below(stories.size)]
    Bookmark { id: 7 - id, tape: story.up_to(rng.below(story.events.size + 1)), caption: "{id}" }
  })

  Lesson { title: "", tape: one, now: rng.below(one.events.size + 1), bookmarks }
}

fn scramble(seed: u32) -> Correction {
  var rng = random.new(seed)
  var correction = Correction(tangled(edit rng))
  var draft = copy correction.draft.lesson
  draft.tape.drawing = scrambled(edit rng, draft.tape.drawing, most_ids + 1)
  correction.revise(draft)
  correction
}

// The recording as far as the moment that's shown, the whole of it, and each bookmark's story.
fn stories(lesson: Lesson) -> List<Tape> { [lesson.so_far()] + lesson.tapes() }

// How many collections have started by the end of a tape, and the phase that it ends in.
fn standing(tape: Tape) -> (Int, Phase) {
  phases = tape.timeline().moments.map(collector => collector.phase)
  var started = 0
  for n in 1..phases.size {
    if phases[n - 1] == :idle and phases[n] == :marking { started += 1 }
  }

  (started, phases[phases.size - 1])
}

test "each bookmark keeps its place, caption, collection and phase, and its way to the others" (
  seed: u32,
) {
  correction = scramble(seed)
  (before, after) = (correction.as_saved, correction.outcome().lesson)
  expect after.bookmarks.map(it => (it.id, it.caption))
    == before.bookmarks.map(it => (it.id, it.caption))
  (were, are) = (stories(before), stories(after))
  for n, was in were {
    expect standing(are[n]) == standing(was) and are[n].has_barrier == was.has_barrier
    expect are[n].timeline().events == are[n].events
    if was.drawing.has(most_ids) {
      expect are[n] == was
    } else {
      expect are[n].drawing == correction.draft.lesson.tape.drawing
    }

    for m, other in were { expect not other.passes(was) or are[m].passes(are[n]) }
  }
}

test "just the changes that go from some story are named, each once" (seed: u32) {
  correction = scramble(seed)
  outcome = correction.outcome()
  var gone = Set<Event>()
  for n, was in correction.as_saved.tapes() {
    kept = outcome.lesson.tapes()[n].events
    for event in was.events {
      if event != :step and kept.count(it => it == event) < was.events.count(it => it == event) {
        gone.add(event)
      }
    }
  }

  expect Set.of(outcome.left_out) == gone and outcome.left_out.size == gone.size
}

fn reported(tape: Tape) -> Set<Id> {
  culprits = tape.timeline().report(tape.events.size)
  Set.of(culprits.flat_map(culprit => culprit.losses.map(loss => loss.object)))
}

test "just the bookmarks whose reports would have other objects are warned of" (seed: u32) {
  correction = scramble(seed)
  outcome = correction.outcome()
  var expected = List<(Size, Set<Id>, Set<Id>)>()
  for position, bookmark in correction.as_saved.bookmarks {
    (before, after) = (reported(bookmark.tape), reported(outcome.lesson.bookmarks[position].tape))
    if before != after { expected.push((position, before, after)) }
  }

  expect outcome.warnings.map(it => (it.position, Set.of(it.lost_before), Set.of(it.lost_after)))
    == expected
}

// The tests above would pass and show little if this stopped being so.
test "the scrambled drawings leave changes out, and alter reports" {
  outcomes = List.filled_by(100, seed => scramble(u32(seed)).outcome())
  expect outcomes.count(outcome => not outcome.left_out.is_empty()) >= 30
  expect outcomes.count(outcome => not outcome.warnings.is_empty()) >= 10
}

test "a field stays if a bookmark that isn't reached has it in its drawing" {
  var lesson = Example.lost_object.lesson()
  lesson.act(:change(:clear(Slot { holder: 4 })))
  correction = Correction(lesson)
  expect correction.unreached_count() == 7
  expect not correction.draft.lesson.can_remove_field(4, reserved: correction.reserved())
}

test "a new object doesn't take the name of one that the correction has erased" {
  correction = lost_object_after([:sketch(:erase(3))])
  expect correction.draft.lesson.new_figure(false, reserved: correction.reserved()).name == "F"
}
