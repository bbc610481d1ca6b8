import ./heaps { heap_of }

// Variable 0 holds the list 1, 2, 3, and 4 is garbage. So far 1 is black, 2 is gray and 3 is white.
fn half_marked(has_barrier: Bool) -> Collector {
  var collector =
    Collector(heap_of([0], [1, 2, 3, 4], [(0, 0, 1), (1, 0, 2), (2, 0, 3)]), has_barrier)
  collector.step()
  collector.step()
  collector
}

const into_black = Change.move(Slot { holder: 2 }, Slot { holder: 1, field: 1 })

fn survivors(take collector: Collector) -> List<Id> {
  while collector.phase != :idle { collector.step() }
  collector.heap.objects
}

test "a reference that's moved into a black object is lost without the barrier" {
  var collector = half_marked(false)
  collector.change(into_black)
  expect collector.color(3) == :white and survivors(collector) == [1, 2]
}

test "the barrier shades what a moved reference points at" {
  var collector = half_marked(true)
  collector.change(into_black)
  expect collector.color(3) == :gray and survivors(collector) == [1, 2, 3]
}

test "a barrier that's turned on late makes up for what it missed" {
  var collector = half_marked(false)
  collector.change(into_black)
  collector.step()
  expect collector.next_step() == :sweep
  collector.set_barrier(true)
  expect collector.next_step() == :scan(3) and survivors(collector) == [1, 2, 3]
}

test "garbage can't be touched during a collection, but can be drawn on between them" {
  var collector = half_marked(true)
  expect collector.change(:point(Slot { holder: 0 }, 4)) fails :out_of_reach(4)
  expect collector.change(:point(Slot { holder: 4 }, 1)) fails :out_of_reach(4)
  var idle = Collector(collector.heap, true)
  idle.change(:point(Slot { holder: 3 }, 4))
  expect idle.heap.garbage().is_empty()
}

test "a new object survives the collection that it's made in" (has_barrier: Bool) {
  var collector = half_marked(has_barrier)
  collector.change(:create(Slot { holder: 1, field: 1 }, 9))
  expect collector.color(9) == :black and survivors(collector) == [1, 2, 3, 9]
}

test "what's let go after it was found lasts until the next collection" {
  var collector = half_marked(true)
  collector.change(:clear(Slot { holder: 1 }))
  expect survivors(collector) == [1, 2, 3]
}

test "only a variable can be drawn during a collection" {
  var collector = half_marked(true)
  expect collector.sketch(:add_object(9)) fails :collecting
  expect collector.sketch(:erase(3)) fails :collecting
  collector.sketch(:add_variable(9))
  expect collector.heap.variables == [0, 9]
}

test "a copy into a black object hides nothing until the original is cleared" {
  var collector = half_marked(false)
  collector.change(:point(Slot { holder: 1, field: 1 }, 3))
  expect collector.hidden().is_empty()
  collector.change(:clear(Slot { holder: 2 }))
  expect collector.hidden() == [3]
  collector.change(:point(Slot { holder: 2, field: 1 }, 3))
  expect collector.hidden().is_empty()
}

test "a copy holds what its original did just before, even in the field that it's put in" {
  var collector = Collector(heap_of([0], [1, 2], [(1, 0, 1), (1, 1, 2), (1, 2, 2)]), true)
  collector.change(:clone(Slot { holder: 1 }, 9, 1, 2))
  expect collector.heap
    == heap_of([0], [1, 2, 9], [(1, 0, 9), (1, 1, 2), (1, 2, 2), (9, 0, 1), (9, 1, 2)])
}

test "a copy is born black, so what it holds is lost unless the barrier shades it" (
  has_barrier: Bool,
) {
  var collector = half_marked(has_barrier)
  collector.change(:clone(Slot { holder: 1, field: 1 }, 9, 2, 1))
  expect collector.color(9) == :black
  expect collector.color(3) == if has_barrier { :gray } else { :white }
  collector.change(:clear(Slot { holder: 2 }))
  expect survivors(collector) == if has_barrier { [1, 2, 3, 9] } else { [1, 2, 9] }
}

test "only an object can be copied, and during a collection garbage is neither copied nor given one" {
  var collector = half_marked(true)
  expect collector.change(:clone(Slot { holder: 0 }, 9, 4, 1)) fails :out_of_reach(4)
  expect collector.change(:clone(Slot { holder: 4 }, 9, 1, 1)) fails :out_of_reach(4)
  expect collector.change(:clone(Slot { holder: 1 }, 9, 0, 1)) fails :senseless
  expect collector.change(:clone(Slot { holder: 1 }, 3, 2, 1)) fails :senseless
  expect collector == half_marked(true)
}
