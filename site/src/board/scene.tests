import ../lesson/figure { Place }
import ../rules/heaps { heap_of }
import ../rules/timeline { Event }
import ./geometry { crosses }

// Variable 0 holds the list 1, 2, 3, from left to right. Object 4 is garbage, and points at 3.
pub fn scene_after(events: [Event]) -> Scene {
  figures = List.filled_by(5, id => Figure {
    name: "N{id}",
    place: if id == 4 { Place { x: 600, y: 400 } } else { Place { x: 300 * id, y: 100 } },
    is_variable: id == 0,
    fields: if id == 0 { [] } else { ["a", "b"] },
  })

  drawing = heap_of([0], [1, 2, 3, 4], [(0, 0, 1), (1, 0, 2), (2, 0, 3), (4, 0, 3)])
  Scene(figures, Timeline(drawing, false, events), events.size)
}

pub const hide = Event.change(:move(Slot { holder: 2 }, Slot { holder: 1, field: 1 }))

fn fates(scene: Scene) -> List<Fate> {
  scene.cards.sorted_by(card => card.id).map(card => card.fate)
}

fn strokes(scene: Scene) -> List<Stroke> { scene.arrows.map(arrow => arrow.stroke) }

test "a scene tells a hidden object from garbage, and a lost one from one that's rightly freed" {
  expect strokes(scene_after([:step, :step])) == [:plain, :followed, :plain, :plain]
  hidden = scene_after([:step, :step, hide])
  expect fates(hidden) == [:in_use, :in_use, :in_use, :hidden, :garbage]
  expect strokes(hidden) == [:plain, :plain, :missed, :plain]
  swept = scene_after([:step, :step, hide, :step, :step])
  expect fates(swept) == [:in_use, :in_use, :in_use, :lost, :freed]
  expect strokes(swept) == [:plain, :plain, :dangling, :severed]
}

test "an arrow goes from its field's row to its target, and two don't land on one spot" {
  arrows = scene_after([]).arrows
  expect arrows[1].curve.start == Point { x: 470.0, y: 169.0 }
  expect arrows[1].curve.end == Point { x: 600.0, y: 125.0 }
  expect arrows[2].curve.end == Point { x: 900.0, y: 113.0 }
  expect arrows[3].curve.end == Point { x: 900.0, y: 137.0 }
}

test "an arrow goes round the card that it skips" {
  scene = scene_after([:step, :step, hide])
  expect not crosses(scene.arrows[2].curve, frame_of(scene.cards[2].figure))
}
