import ../rules/heaps { heap_of }
import ../rules/paths { Slot }
import ./figure { Place }

with Intl = messages.English {}

const hide = Event.change(:move(Slot { holder: 2 }, Slot { holder: 1, field: 1 }))

// Tells the last of these events, for a variable x that holds the list A, B, C. D is yet to be
// made.
fn told(has_barrier: Bool, events: [Event]) -> Text {
  figures = ["x", "A", "B", "C", "D"].map(name => Figure {
    name,
    place: Place { x: 0, y: 0 },
    is_variable: name == "x",
    fields: if name == "x" { [] } else { ["a", "b"] },
  })

  timeline =
    Timeline(heap_of([0], [1, 2, 3], [(0, 0, 1), (1, 0, 2), (2, 0, 3)]), has_barrier, events)
  "{headline_at(figures, timeline, events.size)} / {account_at(figures, timeline, events.size)}"
}

test "the collector's steps name what they shade" {
  expect told(true, [:step]) == "Start from the variables / The variables hold A, which turns gray."
  expect told(true, [:step, :step]) == "Scan A / A turns black. It points at B, which turns gray."
}

test "a change is told by what the barrier made of it" {
  expect told(true, [:step, :step, hide])
    == "A.b = B.a; B.a = null / The write barrier tells the collector, which shades C gray."
  expect told(false, [:step, :step, hide]).contains("isn't told. C is now hidden")
  expect told(false, [:step, :step, hide, :barrier(true)]).ends_with("and shades C gray.")
  expect told(false, [:step, :change(:create(Slot { holder: 0 }, 4))])
    .starts_with("x = new D / D is born black")
}

test "a copy is told with its color, and what the barrier made of its fields" {
  clone = Event.change(:clone(Slot { holder: 2 }, 4, 2, 2))
  born =
    "B.a = new D(B) / D is a copy of B. D is born black, so this collection will leave it alone."
  expect told(true, [:step, :step, clone])
    == "{born} The write barrier tells the collector, which shades C gray."
  expect told(false, [:step, :step, clone])
    .starts_with("{born} The barrier is off, so the collector isn't told. C is now hidden")
  expect told(true, List.filled(6, Event.step) + [clone])
    == "B.a = new D(B) / D is a copy of B. The collector isn't marking, so there's nothing to tell it."
}

test "a hidden object is found again by a new reference, and not by being let go" {
  restore = Event.change(:point(Slot { holder: 2 }, 3))
  let_go = Event.change(:clear(Slot { holder: 1, field: 1 }))
  expect told(false, [:step, :step, hide, restore]).ends_with("can find C again.")
  expect told(false, [:step, :step, hide, let_go]).ends_with("isn't told.")
}

test "a sweep names the garbage that it had to leave" {
  let_go = Event.change(:clear(Slot { holder: 1 }))
  expect told(true, [:step, :step, let_go, :step, :step, :step]).ends_with(
    "nothing is freed. B and C are unreachable but black, so they wait for the next collection."
  )
}
