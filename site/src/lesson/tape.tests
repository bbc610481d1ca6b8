import ../rules/heaps { heap_of }
import ../rules/sessions { session }

const hide = Event.change(:move(Slot { holder: 2 }, Slot { holder: 1, field: 1 }))

// This loses object 3 at its last step.
fn story() -> Tape {
  drawing = heap_of([0], [1, 2, 3], [(0, 0, 1), (1, 0, 2), (2, 0, 3)])
  Tape { drawing, has_barrier: false, events: [:step, :step, hide, :step, :step] }
}

test "a change in the past drops what came after it" {
  clear = Event.change(:clear(Slot { holder: 0 }))
  expect story().branch(1, clear).events == [:step, clear]
}

test "a change before the first step is drawn" {
  tape = story().branch(0, :sketch(:erase(3)))
  expect tape.drawing.objects == [1, 2] and tape.events.is_empty()
}

test "switching the barrier keeps the later changes" {
  expect story().branch(2, :barrier(true)).events == [:step, :step, :barrier(true), hide]
  expect story().branch(0, :barrier(true)) == Tape { ..story().up_to(3), has_barrier: true }
  expect story().branch(3, :barrier(true)).events == [:step, :step, hide, :barrier(true)]
}

test "a tape passes through its own moments, and no other's" {
  expect story().passes(story().up_to(2)) and story().passes(story())
  expect not story().up_to(2).passes(story())
  expect not story().passes(Tape { ..story().up_to(2), has_barrier: true })
}

test "a switch anywhere in the past keeps just the later changes that can still be made" (
  seed: u32,
  position: u8,
  is_on: Bool,
) {
  played = session(seed)
  tape = Tape { drawing: played.moments[0].heap, has_barrier: false, events: played.events }
  moment = 1 + Int(position) % tape.events.size

  var now = timeline.apply(played.moments[moment], :barrier(is_on))
  var expected = tape.events[..moment] + [Event.barrier(is_on)]
  for later in tape.events[moment..] {
    if later is :barrier(_) { continue }
    now = timeline.apply(now, later) catch _ { break }
    expected.push(later)
  }

  while expected.last() == :step { expected.pop() }
  expect tape.branch(moment, :barrier(is_on)) == Tape { ..tape, events: expected }
}
