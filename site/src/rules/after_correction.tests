import random
import ./collector { Phase }
import ./heaps { heap_of }
import ./sessions { most_ids, scrambled, session }

// Variable 0 holds 1, which holds 2.
fn pair() -> Heap { heap_of([0], [1, 2], [(0, 0, 1), (1, 0, 2)]) }

const unlink = Event.change(:clear(Slot { holder: 1 }))

test "a scan waits for the new objects that are on the way to it" {
  longer = heap_of([0], [1, 2, 3, 4], [(0, 0, 3), (3, 0, 4), (4, 0, 1), (1, 0, 2)])
  told =
    Timeline(pair(), false, [:step, :step, unlink, :step, :step]).retold_after_correction(longer)
  expect told.landings == [0, 1, 4, 5, 6, 7] and told.left_out.is_empty()
}

test "a new object that's not on the way waits for the sweep" {
  longer = heap_of([0], [1, 2, 3], [(0, 0, 1), (1, 0, 2), (2, 0, 3)])
  told =
    Timeline(pair(), false, [:step, :step, :step, :step, :step]).retold_after_correction(longer)
  expect told.landings == [0, 1, 2, 3, 5, 6]
}

test "a change that's refused is left out, and the rest go on" {
  first = Timeline(pair(), false, [:step, :step, unlink, :barrier(true), :step, :step])
  told = first.retold_after_correction(heap_of([0], [2], [(0, 0, 2)]))
  expect told.timeline.events == [:step, :barrier(true), :step, :step]
  expect told.landings == [0, 1, 1, 1, 2, 3, 4] and told.left_out == [unlink]
}

test "from the same drawing, a story is told just as it was" (seed: u32) {
  first = session(seed)
  told = first.retold_after_correction(first.moments[0].heap)
  expect told.timeline == first and told.left_out.is_empty()
  expect told.landings == List.filled_by(first.moments.size, n => n)
}

// It's gray, or a chain of white objects leads to it from a gray one.
fn is_left_to_scan(now: Collector, id: Id, hops: Int) -> Bool {
  match now.color(id) {
    :black => false
    :gray => true
    :white => hops > 0
      and now.heap.links.any(
        (slot, target) => target == id
          and slot.holder != id
          and is_left_to_scan(now, slot.holder, hops - 1)
      )
  }
}

test "from another drawing, each old step goes on until nothing that it had scanned is left to scan" (
  seed: u32,
) {
  first = session(seed)
  var rng = random.new(seed)
  drawing = scrambled(edit rng, first.moments[0].heap, most_ids)

  var now = Collector(drawing, false), scanned = List<Id>()
  var events = List<Event>(), landings: List<Size> = [0], left_out = List<Event>()
  for n, event in first.events {
    if event == :step {
      match first.moments[n].next_step() {
        :start => scanned.clear()
        :scan(id) => scanned.push(id)
        :sweep | :finish => {}
      }

      phase: Phase = first.moments[n + 1].phase
      while now.phase != phase
          or scanned.any(id => is_left_to_scan(now, id, now.heap.objects.size)) {
        now.step()
        events.push(:step)
      }
    } else {
      {
        now = apply(now, event)
        events.push(event)
      } catch _ {
        left_out.push(event)
      }
    }

    landings.push(events.size)
  }

  told = first.retold_after_correction(drawing)
  expect told.timeline == Timeline(drawing, false, events)
  expect told.landings == landings and told.left_out == left_out
}
