import ../rules/heaps { heap_of }

const hide = Event.change(:move(Slot { holder: 2 }, Slot { holder: 1, field: 1 }))

// This loses object 3 at its last step.
fn story() -> Tape {
  drawing = heap_of([0], [1, 2, 3], [(0, 0, 1), (1, 0, 2), (2, 0, 3)])
  Tape { drawing, has_barrier: false, events: [:step, :step, hide, :step, :step] }
}

test "a change in the past drops what came after it" {
  clear = Event.change(:clear(Slot { holder: 0 }))
  expect story().branch(1, clear).events == [:step, clear]
}

test "a change before the first step is drawn" {
  tape = story().branch(0, :sketch(:erase(3)))
  expect tape.drawing.objects == [1, 2] and tape.events.is_empty()
}

test "switching the barrier keeps the later changes" {
  expect story().branch(2, :barrier(true)).events == [:step, :step, :barrier(true), hide]
  expect story().branch(0, :barrier(true)) == Tape { ..story().up_to(3), has_barrier: true }
  expect story().branch(3, :barrier(true)).events == [:step, :step, hide, :barrier(true)]
}

test "a tape passes through its own moments, and no other's" {
  expect story().passes(story().up_to(2)) and story().passes(story())
  expect not story().up_to(2).passes(story())
  expect not story().passes(Tape { ..story().up_to(2), has_barrier: true })
}
