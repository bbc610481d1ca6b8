// Random sessions for other tests to check. Evenly random changes seldom lose anything, so these
// favor giving a black holder something white, and then cutting the other ways to it.
import random { Rng }
import ./collector { Collector }
import ./heap { Heap }
import ./heaps { heap_of }
import ./paths { Id, Slot }
import ./timeline { Culprit, Event, Timeline, apply }

const session_length = 44
pub const most_ids = 9 + session_length

// Variable 0 holds a tree of six objects, and 7 and 8 are a cycle of garbage.
pub fn session(seed: u32) -> Timeline {
  drawing = heap_of(
    [0],
    [1, 2, 3, 4, 5, 6, 7, 8],
    [(0, 0, 1), (1, 0, 2), (2, 0, 3), (2, 1, 4), (3, 0, 5), (4, 0, 6), (7, 0, 8), (8, 0, 7)],
  )
  var rng = random.new(seed), now = Collector(drawing, false), events = List<Event>()
  for n in 0..session_length {
    event = random_event(edit rng, now, 9 + n) else Event.step
    now = apply(now, event) catch _ { continue }
    events.push(event)
  }

  Timeline(drawing, false, events)
}

fn random_event(edit rng: Rng, now: Collector, new_id: Id) -> Event? {
  heap = now.heap
  slot = random_slot(edit rng, heap, try rng.choice(heap.variables + heap.objects))
  black_slot = random_slot(edit rng, heap, rng.choice(now.black) else slot.holder)
  white = heap.reachable().filter(id => heap.objects.has(id) and now.color(id) == :white)
  unscanned = heap.links.keys().filter(from => now.gray.has(from.holder))
  is_vacant = not heap.links.has(black_slot)
  match rng.below(43) {
    0..=11 if is_vacant => :change(:point(black_slot, try rng.choice(white)))
    12..=15 => :change(:clear(try rng.choice(unscanned)))
    16..=21 if is_vacant => :change(:move(try rng.choice(unscanned), black_slot))
    22..=24 if not heap.links.has(slot) => :change(:create(slot, new_id))
    25 => :change(:point(slot, try rng.choice(heap.objects)))
    26 => :change(:clear(slot))
    27 => :sketch(if rng.chance(0.5) { :add_variable(new_id) } else { :add_object(new_id) })
    28 => :sketch(:erase(slot.holder))
    29 => :barrier(not now.has_barrier)
    30..=32 => {
      original = try rng.choice(heap.objects)
      :change(:clone(slot, new_id, original, 1 + rng.below(paths.most_fields)))
    }
    else => :step
  }
}

fn random_slot(edit rng: Rng, heap: Heap, holder: Id) -> Slot {
  Slot { holder, field: if heap.variables.has(holder) { 0 } else { rng.below(paths.most_fields) } }
}

// Makes a few edits to a drawing. New objects are numbered from `first_new_id`, and each is put in
// the middle of whatever reference its slot held.
pub fn scrambled(edit rng: Rng, drawing: Heap, first_new_id: Id) -> Heap {
  var heap = drawing
  for new_id in first_new_id..first_new_id + 1 + rng.below(4) {
    object = rng.choice(heap.objects) else break
    slot = random_slot(edit rng, heap, rng.choice(heap.variables + heap.objects) else object)
    match rng.below(5) {
      0 => heap.remove([object])
      1 => heap.clear(slot)
      2 => heap.point(slot, object)
      else => {
        heap.add_object(new_id)
        if heap.links.get(slot) is some(target) { heap.point(Slot { holder: new_id }, target) }
        heap.point(slot, new_id)
      }
    }
  }

  heap
}

// The other tests would pass and show little if this stopped being so.
test "the sessions reach the tangled cases" {
  var reports = List<List<Culprit>>(), missed_copies = 0
  for seed in 0..200 {
    played = session(u32(seed))
    for n, event in played.events {
      if event == :step and played.moments[n].next_step() == :sweep {
        report = played.report(n + 1)
        writes = report.flat_map(culprit => culprit.missed_writes)
        missed_copies += writes.count(at => played.events[at - 1] is :change(:clone(_, _, _, _)))
        reports.push(report)
      }
    }
  }

  expect reports.count(report => report.size > 1) >= 10
  expect reports.count(report => report.any(culprit => culprit.missed_writes.size > 1)) >= 10
  expect reports.count(report => Set.of(report.map(it => it.losses[0].freed_at)).size > 1) >= 10
  expect missed_copies >= 10
}
