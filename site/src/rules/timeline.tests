import ./heaps { heap_of }
import ./sessions { session }

// Variable 0 holds the list 1, 2, 3, 4.
fn list() -> Heap {
  heap_of([0], [1, 2, 3, 4], [(0, 0, 1), (1, 0, 2), (2, 0, 3), (3, 0, 4)])
}

const copy_into_black = Event.change(:point(Slot { holder: 1, field: 1 }, 3))
const clear_original = Event.change(:clear(Slot { holder: 2 }))
const restore_original = Event.change(:point(Slot { holder: 2 }, 3))

test "an object and what hangs from it are traced to the change that cut the last gray path" {
  timeline = Timeline(list(), false, [:step, :step, copy_into_black, clear_original, :step, :step])
  expect timeline.losses(5) == [
    Loss { object: 3, hidden_at: 4, freed_at: 6 },
    Loss { object: 4, hidden_at: 4, freed_at: 6 },
  ]
}

test "an object that's hidden twice is traced to the second time" {
  twice: List<Event> = [copy_into_black, clear_original, restore_original, clear_original]
  timeline = Timeline(list(), false, [Event.step, Event.step] + twice + [Event.step, Event.step])
  expect timeline.losses(7).map(loss => loss.hidden_at) == [6, 6]
}

test "a copy can be the write that the collector missed" {
  clone = Event.change(:clone(Slot { holder: 1, field: 1 }, 9, 2, 1))
  timeline = Timeline(list(), false, [:step, :step, clone, clear_original, :step, :step])
  expect timeline.lost_at_end() == [3, 4]
  expect timeline.report(6).map(it => (it.hidden_at, it.missed_writes)) == [(4, [3])]
}

test "a copy that's put in its original's field can hide what that held, all by itself" {
  clone = Event.change(:clone(Slot { holder: 2 }, 9, 2, 1))
  timeline = Timeline(list(), false, [:step, :step, clone, :step, :step])
  expect timeline.lost_at_end() == [3, 4]
  expect timeline.report(5).map(it => (it.hidden_at, it.missed_writes)) == [(3, [3])]
}

test "a timeline stops at an event that can't happen" {
  expect Timeline(list(), true, [:step, :sketch(:erase(1)), :step]).events == [:step]
}

test "the barrier stays as it was set, and still works in the next collection" {
  collection = List.filled(7, Event.step)
  again: List<Event> = [:step, :step, copy_into_black, clear_original, :step, :step, :step, :step]
  for is_on in [true, false] {
    timeline = Timeline(list(), is_on, collection + again)
    expect timeline.moments[7].phase == :idle
    expect timeline.moments.all(moment => moment.has_barrier == is_on)
    expect timeline.moments[15].heap.objects.size == if is_on { 4 } else { 2 }
  }
}

// A move in a random session. Its numbers are taken modulo what there is, so most moves make sense.
type Move =
  | step
  | flip
  | point(u8, Bool, u8)
  | clear(u8)
  | move(u8, u8, Bool)
  | create(u8, Bool)
  | clone(u8, Bool, u8)

fn event_for(move: Move, now: Collector, new_id: Id) -> Event {
  holders = now.heap.reachable()
  slots = now.heap.links.keys().filter(slot => holders.has(slot.holder))
  match move {
    :flip => :barrier(not now.has_barrier)
    :point(holder, is_second, target) =>
      :change(:point(slot_among(holders, holder, is_second), pick(holders, target)))
    :clear(slot) if not slots.is_empty() => :change(:clear(pick(slots, slot)))
    :move(slot, holder, is_second) if not slots.is_empty() =>
      :change(:move(pick(slots, slot), slot_among(holders, holder, is_second)))
    :create(holder, is_second) => :change(:create(slot_among(holders, holder, is_second), new_id))
    :clone(holder, is_second, original) =>
      :change(:clone(slot_among(holders, holder, is_second), new_id, pick(holders, original), 2))
    else => :step
  }
}

fn pick<T: Copy>(choices: [T], number: u8) -> T { choices[Int(number) % choices.size] }

fn slot_among(holders: [Id], number: u8, is_second: Bool) -> Slot {
  Slot { holder: pick(holders, number), field: if is_second { 1 } else { 0 } }
}

// This shares no code with the search that it checks.
pub fn slowly_reachable(heap: Heap) -> Set<Id> {
  var reached = Set.of(heap.variables)
  for _ in heap.objects {
    for slot, target in heap.links {
      if reached.has(slot.holder) { reached.add(target) }
    }
  }

  reached
}

// Lets the collector run on undisturbed, and says whether it frees `id` while it's in use.
pub fn is_on_course_to_lose(take collector: Collector, id: Id) -> Bool {
  is_in_use = slowly_reachable(collector.heap).has(id)
  while collector.phase == :marking { collector.step() }
  is_in_use and not collector.heap.has(id)
}

test "in any session, the losses are those that a plain search sees, and the blame is fair" (
  moves: List<Move>,
) {
  drawing = heap_of(
    [0],
    [1, 2, 3, 4, 5, 6],
    [(0, 0, 1), (1, 0, 2), (2, 0, 3), (3, 0, 4), (5, 0, 6), (6, 0, 5)],
  )
  var timeline = Timeline(drawing, false, [:step, :step])
  for n, move in moves[..min(moves.size, 30)] {
    timeline.add(event_for(move, timeline.moments[timeline.events.size], 10 + n)) catch _ {}
  }

  while timeline.moments[timeline.events.size].phase == :marking { timeline.add(:step) }
  expect not timeline.moments[timeline.events.size].heap.has(5)
  expect_fair_blame(timeline)
}

test "the blame is also fair in sessions that lose a lot, over several collections" (seed: u32) {
  expect_fair_blame(session(seed))
}

fn expect_fair_blame(timeline: Timeline) {
  for n, event in timeline.events {
    if event is :sketch(:erase(_)) {
      expect timeline.losses(n).is_empty()
      continue
    }

    (before, after) = (timeline.moments[n], timeline.moments[n + 1])
    lost = slowly_reachable(before.heap).keys().filter(id => not after.heap.has(id))
    expect timeline.losses(n).map(loss => loss.object).sorted() == lost.sorted()
    expect lost.is_empty() or not before.has_barrier
    for loss in timeline.losses(n) {
      expect not is_on_course_to_lose(timeline.moments[loss.hidden_at - 1], loss.object)
      expect is_on_course_to_lose(timeline.moments[loss.hidden_at], loss.object)
      writes = timeline.missed_writes(loss)
      expect not writes.is_empty() and writes.all(at => not timeline.moments[at].has_barrier)
    }
  }
}
