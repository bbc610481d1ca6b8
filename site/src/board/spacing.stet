// Making room when a story is told again. A new card may take the place of one that has been freed,
// and in another telling the two can be there at once.
import ../lesson/figure { Figure }
import ../lesson/lesson { Lesson }
import ../lesson/tape { Tape }
import ../rules/paths { Id }
import ./layout { frame_of, in_free_space }

// Two cards that are shown at the same moment. Cards are numbered in the order they're made.
pub data Pair { later: Id, earlier: Id }

// The teacher has to be told of the `overlaps`, which are still there.
pub data Spacing { figures: List<Figure>, overlaps: List<Pair> = [] }

// `retold` is `before` with some of its stories told again. Where that's the first time that two
// of the old cards are shown together, and they overlap, the later one moves if it can.
pub fn make_room(retold: Lesson, before: Lesson) -> Spacing {
  clashes = new_clashes(retold, before)
  if clashes.is_empty() { return Spacing { figures: retold.figures } }
  known = pairs_in(before)
  movable = clashes.filter(pair => not known.has(pair))
  separate(retold.figures, clashes, movable, pairs_in(retold).keys())
}

// The old cards that overlap, and that a story shows together where its last telling didn't.
fn new_clashes(retold: Lesson, before: Lesson) -> List<Pair> {
  (old_tapes, new_tapes) = (before.tapes(), retold.tapes())
  changed = List.filled_by(old_tapes.size, n => n).filter(n => new_tapes[n] != old_tapes[n])
  var clashes = Set<Pair>()
  for story in longest(changed.map(n => old_tapes[n])) {
    suspects = pairs_on(new_tapes[changed[story]])
      .filter(pair => pair.later < before.figures.size and pair.overlaps(retold.figures))
    if suspects.is_empty() { continue }
    known = Set.of(pairs_on(old_tapes[changed[story]]))
    for pair in suspects.filter(pair => not known.has(pair)) { clashes.add(pair) }
  }

  clashes.keys().sorted_by(pair => (pair.later, pair.earlier))
}

// Moves the later card of each `movable` pair clear of all that it's paired with in `shown`.
fn separate(figures: List<Figure>, clashes: [Pair], movable: [Pair], shown: [Pair]) -> Spacing {
  claim every pair in clashes { result.overlaps.has(pair) == pair.overlaps(result.figures) }
  claim every id, was in figures {
    now = result.figures[id]
    now == Figure { ..was, place: now.place }
      and (now == was or any pair in movable { pair.later == id })
  }

  claim moved_cards_are_clear(result.figures, figures, shown)

  var placed = copy figures
  loop {
    invariant moved_cards_are_clear(placed, figures, shown)

    var has_moved = false
    for id in Set.of(movable.map(pair => pair.later)) {
      invariant moved_cards_are_clear(placed, figures, shown)

      if not movable.any(pair => pair.later == id and pair.overlaps(placed)) { continue }
      company = shown.filter_map(pair => pair.partner_of(id)).map(other => frame_of(placed[other]))
      found = in_free_space(placed[id], company) else continue
      prove every pair in shown {
        if pair.partner_of(id) is some(other) {
          not frame_of(placed[other]).overlaps(frame_of(found))
            and not frame_of(found).overlaps(frame_of(placed[other]))
        }
      } by {
        if pair.partner_of(id) is some(other) { layout.room_keeps_apart(placed[other], found) }
      }

      placed[id] = found
      has_moved = true
    }

    // A card that moves may leave room for one that had none.
    if not has_moved { break }
  }

  Spacing { overlaps: clashes.filter(pair => pair.overlaps(placed)), figures: placed }
}

// No card that has moved overlaps one that it's shown with.
spec fn moved_cards_are_clear(now: [Figure], was: [Figure], shown: [Pair]) -> Bool {
  now.size == was.size and every pair in shown {
    if 0 <= pair.earlier < pair.later < was.size and pair.overlaps(now) {
      now[pair.later] == was[pair.later] and now[pair.earlier] == was[pair.earlier]
    }
  }
}

fn Pair.overlaps(self, figures: [Figure]) -> Bool {
  frame_of(figures[@later]).overlaps(frame_of(figures[@earlier]))
}

fn Pair.partner_of(self, id: Id) -> Id? {
  if id == @later { @earlier } else if id == @earlier { @later } else { none }
}

fn pairs_in(lesson: Lesson) -> Set<Pair> {
  tapes = lesson.tapes()
  Set.of(longest(tapes).flat_map(position => pairs_on(tapes[position])))
}

// The positions of the tapes that aren't on the way to another. The rest have no other moments.
fn longest(tapes: [Tape]) -> List<Size> {
  var kept = List<Size>()
  for position in List.filled_by(tapes.size, n => n).sorted_by(n => -Int(tapes[n].events.size)) {
    if not kept.any(other => tapes[other].passes(tapes[position])) { kept.push(position) }
  }

  kept
}

// Every two cards that some moment of a tape shows together. A card that has gone never comes back,
// so it's enough to look at the drawing, and at each moment when one is made.
fn pairs_on(tape: Tape) -> List<Pair> {
  drawn = tape.drawing.variables + tape.drawing.objects
  var pairs = List<Pair>()
  for n, id in drawn { pairs.extend(pairs_with(id, drawn[..n])) }

  last = tape.events.find_last_where(event => event.newcomer() is not none) else return pairs
  timeline = tape.up_to(last + 1).timeline()
  ghosts = timeline.ghosts()
  for n, event in timeline.events {
    id = event.newcomer() else continue

    // Making a card takes no other away.
    heap = timeline.moments[n].heap
    pairs.extend(pairs_with(id, ghosts[n + 1] + heap.variables + heap.objects))
  }

  pairs
}

fn pairs_with(id: Id, others: [Id]) -> List<Pair> {
  others.map(other => Pair { later: max(id, other), earlier: min(id, other) })
}
