import ./scene { hide, scene_after }

// Cards 1, 2 and 3 have their corners at x = 300, 600 and 900, and their first dots at y = 169.
fn dragged(from: (F64, F64), to: (F64, F64), scene: Scene = scene_after([])) -> Drop? {
  drop_at(scene, try grip_at(scene, Point { x: from.0, y: from.1 }), Point { x: to.0, y: to.1 })
}

const filled = Slot { holder: 1 }
const empty = Slot { holder: 1, field: 1 }

test "an empty dot is dragged to an object, or to empty space for a new one" {
  expect dragged((470.0, 207.0), (980.0, 120.0)) == :change(:point(empty, 3))
  expect dragged((470.0, 207.0), (380.0, 120.0)) == :change(:point(empty, 1))
  expect dragged((470.0, 207.0), (300.0, 450.0)) == :create(empty, Point { x: 300.0, y: 450.0 })
}

test "a reference is moved to another dot, aimed elsewhere or cleared" {
  expect dragged((470.0, 169.0), (770.0, 207.0))
    == :change(:move(filled, Slot { holder: 2, field: 1 }))
  expect dragged((470.0, 169.0), (980.0, 120.0)) == :change(:point(filled, 3))
  expect dragged((590.0, 125.0), (1070.0, 207.0)) == :change(:point(filled, 3))
  expect dragged((590.0, 125.0), (300.0, 450.0)) == :change(:clear(filled))
}

test "nothing comes of going back to the start, or of aiming at a variable or a ghost" {
  expect dragged((470.0, 207.0), (465.0, 210.0)) == :nothing
  expect dragged((590.0, 125.0), (585.0, 130.0)) == :nothing
  expect dragged((470.0, 207.0), (40.0, 120.0)) == :nothing
  swept = scene_after([:step, :step, hide, :step, :step])
  expect dragged((770.0, 207.0), (980.0, 120.0), scene: swept) == :nothing
}

test "a card snaps to the grid, and stays on the board" {
  expect dragged((350.0, 120.0), (373.0, 338.0)) is some(:place(1, moved))
    and (moved.place.x, moved.place.y) == (320, 320)
  expect dragged((350.0, 120.0), (5000.0, -90.0)) is some(:place(1, far))
    and (far.place.x, far.place.y) == (1010, 20)
  expect dragged((300.0, 450.0), (0.0, 0.0)) is none
}
