// What a pointer picks up on the board, and what letting go of it would mean.
import ../lesson/figure { Figure }
import ../rules/collector { Change }
import ../rules/paths { Id, Slot }
import ./geometry { Point }
import ./layout { frame_of }
import ./scene { Card, Scene }

// How near the pointer has to be to a dot or an arrow's head.
const reach = 20.0

// `offset` is from the card's corner to the pointer.
pub type Grip = card(id: Id, offset: Point) | dot(Slot) | head(Slot)

pub type Drop =
  | nothing
  | place(id: Id, figure: Figure)
  | change(Change)
  | create(slot: Slot, at: Point)

pub fn grip_at(scene: Scene, pointer: Point) -> Grip? {
  var handles = dots(scene).map(((slot, dot)) => (Grip.dot(slot), dot))
  for arrow in scene.arrows {
    if arrow.stroke != :severed { handles.push((:head(arrow.slot), arrow.grab_point())) }
  }

  if nearest(handles, pointer) is some(grip) { return grip }
  card = try card_at(scene, pointer)
  frame = frame_of(card.figure)
  :card(card.id, pointer.plus(-frame.left, -frame.top))
}

pub fn drop_at(scene: Scene, grip: Grip, pointer: Point) -> Drop {
  match grip {
    :card(id, offset) => {
      card = scene.card(id) else return :nothing
      :place(id, layout.placed(card.figure, pointer.plus(-offset.x, -offset.y)))
    }
    :dot(slot) => match nearest(dots(scene), pointer) {
      some(other) if other == slot => :nothing
      some(other) if is_live(scene, slot) => :change(:move(slot, other))
      else => aim(scene, slot, pointer)
    }
    :head(slot) => aim(scene, slot, pointer)
  }
}

// An arrow that's let go on an object points at it. In empty space it's cleared, or if there was
// no arrow before, it gets a new object.
fn aim(scene: Scene, slot: Slot, pointer: Point) -> Drop {
  before = scene.arrow(slot)
  card = card_at(scene, pointer, margin: reach)
    else return if before is none { :create(slot, pointer) } else { :change(:clear(slot)) }
  if card.figure.is_variable or card.fill == :freed or before?.target == card.id { return :nothing }
  :change(:point(slot, card.id))
}

fn is_live(scene: Scene, slot: Slot) -> Bool {
  scene.arrow(slot) is some(arrow) and arrow.stroke != :dangling
}

// The card that's drawn last is on top.
pub fn card_at(scene: Scene, pointer: Point, margin: F64 = 0.0) -> Card? {
  if scene.cards.last_where(card => frame_of(card.figure).contains(pointer)) is some(card) {
    return card
  }

  try scene.cards.last_where(card => frame_of(card.figure).grown(margin).contains(pointer))
}

fn dots(scene: Scene) -> List<(Slot, Point)> {
  scene.cards
    .filter(card => card.fill != :freed)
    .flat_map(card => card.slots().map(slot => (slot, scene.dot(card, slot.field))))
}

fn nearest<T: Copy>(handles: [(T, Point)], pointer: Point) -> T? {
  (handle, point) = try handles.min_by(((_, point)) => point.distance(pointer))
  if point.distance(pointer) <= reach { handle } else { none }
}
