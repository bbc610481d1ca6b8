import ../rules/collector { Phase }
import ../rules/heaps { heap_of }
import ../rules/sessions { session }

const hide = Event.change(:move(Slot { holder: 2 }, Slot { holder: 1, field: 1 }))

// This loses object 3 at its last step.
fn story() -> Tape {
  drawing = heap_of([0], [1, 2, 3], [(0, 0, 1), (1, 0, 2), (2, 0, 3)])
  Tape { drawing, has_barrier: false, events: [:step, :step, hide, :step, :step] }
}

test "a change in the past drops what came after it" {
  clear = Event.change(:clear(Slot { holder: 0 }))
  expect story().branch(1, clear).events == [:step, clear]
}

test "a change before the first step is drawn" {
  tape = story().branch(0, :sketch(:erase(3)))
  expect tape.drawing.objects == [1, 2] and tape.events.is_empty()
}

test "switching the barrier keeps the later changes" {
  expect story().branch(2, :barrier(true)).events == [:step, :step, :barrier(true), hide]
  expect story().branch(0, :barrier(true)) == Tape { ..story().up_to(3), has_barrier: true }
  expect story().branch(3, :barrier(true)).events == [:step, :step, hide, :barrier(true)]
}

test "a switch to off doesn't scan on to an object that only the barrier had found" {
  drawing = heap_of([0], [1, 2, 3, 4], [(0, 0, 1), (1, 0, 2), (2, 0, 3), (3, 0, 4)])
  take_last = Event.change(:point(Slot { holder: 1, field: 1 }, 4))
  let_go = Event.change(:clear(Slot { holder: 3 }))

  // The barrier shades 4, which is then scanned before 3.
  events = [Event.step, :step, take_last, :step, :step, let_go]
  switched = Tape { drawing, has_barrier: true, events }.branch(0, :barrier(false))
  expect switched.events == [:step, :step, take_last, :step, let_go]
  expect switched.timeline().moments[5].hidden() == [4]
}

test "a tape passes through its own moments, and no other's" {
  expect story().passes(story().up_to(2)) and story().passes(story())
  expect not story().up_to(2).passes(story())
  expect not story().passes(Tape { ..story().up_to(2), has_barrier: true })
}

// A change, the collection and the phase that it was made in, and what had been scanned by then.
data Cue { moment: Int, change: Event, collection: Int, phase: Phase, scanned: List<Id> }

fn cues(tape: Tape) -> List<Cue> {
  played = tape.timeline()
  var found = List<Cue>(), collection = 0, scanned = List<Id>()
  for moment, event in tape.events {
    before = played.moments[moment]
    match (event, before.next_step()) {
      (:step, :start) => {
        collection += 1
        scanned.clear()
      }
      (:step, :scan(id)) => scanned.push(id)
      (:step, _) | (:barrier(_), _) => {}
      else => found.push(Cue { moment, change: event, collection, phase: before.phase, scanned })
    }
  }

  found
}

test "a switch leaves each change in its collection and phase, and switching on drops none" (
  seed: u32,
  is_on: Bool,
) {
  tape = Tape.of(session(seed))
  first = cues(tape).map(cue => (cue.change, cue.collection, cue.phase))
  for moment in 0..tape.events.size {
    second =
      cues(tape.branch(moment, :barrier(is_on))).map(cue => (cue.change, cue.collection, cue.phase))
    expect if is_on { second == first } else { first.starts_with(second) }
  }
}

test "after a switch, each later change waits for its cue, until one can't be made" (
  seed: u32,
  position: u8,
  is_on: Bool,
  was_on: Bool,
) {
  var tape = Tape.of(session(seed))
  if was_on { tape = tape.branch(0, :barrier(true)) }
  moment = 1 + Int(position) % tape.events.size
  past = tape.timeline().moments[..moment + 1].map(collector => collector.phase)

  var now = timeline.apply(tape.timeline().moments[moment], :barrier(is_on))
  var collection = 0, expected = tape.events[..moment] + [Event.barrier(is_on)]
  for n in 0..moment {
    if past[n] == :idle and past[n + 1] == :marking { collection += 1 }
  }

  for cue in cues(tape).filter(cue => cue.moment >= moment) {
    while collection != cue.collection
        or now.phase != cue.phase
        or now.gray.any(id => cue.scanned.has(id)) {
      if now.next_step() == :start { collection += 1 }
      now.step()
      expected.push(:step)
    }

    now = timeline.apply(now, cue.change) catch _ { break }
    expected.push(cue.change)
  }

  while expected.last() == :step { expected.pop() }
  expect tape.branch(moment, :barrier(is_on)) == Tape { ..tape, events: expected }
}

test "a copy that stops taking a field that no change uses makes the same moments" (seed: u32) {
  tape = Tape.of(session(seed))
  for id in tape.ids() {
    var shorter = copy tape
    for field in reverse 0..paths.most_fields {
      if shorter.changes_use(Slot { holder: id, field }) { break }
      shorter.stop_copying(Slot { holder: id, field })
    }

    expect shorter == tape or shorter.timeline().moments == tape.timeline().moments
  }
}
