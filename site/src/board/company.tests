// Which cards are shown together, by drawing every moment, and what a new telling may do about it.
import random
import ../lesson/figure { Figure, Name, Place }
import ../lesson/lesson { Lesson }
import ../lesson/tape { Tape }
import ../rules/paths { Id }
import ../rules/sessions { most_ids, session }
import ./layout { frame_of, in_free_space }
import ./scene { Scene }

// A random session with a bookmark or two. Most cards are put where the page would put them, and
// the rest anywhere, as if by hand.
pub fn laid_out(seed: u32) -> Lesson {
  played = session(seed)
  tape = Tape.of(played)
  var rng = random.new(seed)
  var figures = List.filled_by(most_ids, id => Figure {
    name: Name("N{id}"),
    place: Place { x: 20 + 10 * rng.below(100), y: 20 + 10 * rng.below(34) },
    is_variable: played.moments.any(moment => moment.heap.variables.has(id)),
  })

  for slot in tape.slots() {
    edit holder = figures[slot.holder]
    while holder.slot_count() <= slot.field { holder.fields.push(Name("f{holder.fields.size}")) }
  }

  for id in tape.ids() {
    if rng.chance(0.25) { continue }
    born = played.moments.find_where(moment => moment.heap.has(id)) else panic("it's on the tape")
    shown = Scene(figures, played, max(born - 1, 0)).cards.filter(card => card.id < id)
    if in_free_space(figures[id], shown.map(card => frame_of(card.figure))) is some(found) {
      figures[id] = found
    }
  }

  var lesson = Lesson { title: "Session", figures, tape }
  for _ in 0..1 + rng.below(2) {
    lesson.go_to(rng.below(tape.events.size))
    lesson.add_bookmark()
  }

  lesson
}

// For each of a lesson's stories, the cards that some moment shows together, both ways round.
fn shown_together(lesson: Lesson) -> List<Set<(Id, Id)>> {
  lesson.tapes().map(tape => {
    var pairs = Set<(Id, Id)>()
    played = tape.timeline()
    for now in 0..played.moments.size {
      cards = Scene(lesson.figures, played, now).cards
      for one in cards {
        for other in cards.filter(card => card.id != one.id) { pairs.add((one.id, other.id)) }
      }
    }

    pairs
  })
}

// `named` has the pairs that the teacher was told of, each with its later card first.
pub fn expect_room_was_made(before: Lesson, after: Lesson, named: [(Id, Id)]) {
  (old_stories, stories) = (shown_together(before), shown_together(after))
  pairs = Set.of(stories.flat_map(story => story.keys())).keys()
  old_cards = pairs.filter(pair => before.figures.size > pair.0 > pair.1)
  brought_together = old_cards.filter(pair => {
    List
      .filled_by(stories.size, n => stories[n].has(pair) and not old_stories[n].has(pair))
      .has(true)
  })

  expect named.sorted() == brought_together.filter(pair => overlap(after, pair)).sorted()

  first_shown = old_cards.filter(pair => not old_stories.any(story => story.has(pair)))
  for id, was in before.figures {
    now = after.figures[id]
    company = pairs.filter(pair => pair.0 == id).map(pair => frame_of(after.figures[pair.1]))
    if first_shown.any(pair => pair.0 == id and overlap(after, pair)) {
      expect in_free_space(now, company) is none
    }

    if now == was { continue }
    expect now == Figure { ..was, place: now.place }
    expect first_shown.any(pair => pair.0 == id and overlap(before, pair))
    expect not company.any(frame => frame.grown(25.0).overlaps(frame_of(now)))
  }
}

fn overlap(lesson: Lesson, pair: (Id, Id)) -> Bool {
  frame_of(lesson.figures[pair.0]).overlaps(frame_of(lesson.figures[pair.1]))
}
