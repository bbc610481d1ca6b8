// What the pointer is holding, and what's selected.
import ../board/geometry { Point }
import ../board/gesture { Drop, Grip }
import ../lesson/lesson { Lesson }
import ../rules/paths { Id }
import ./desk
import ./edits
import ./playing
import ./saved
import ./screen

// A press that moves less than this is a click.
const slack = 8.0

pub data Drag {
  grip: Grip,
  pointer_id: Int,
  origin: Point,
  at: Point,
  has_moved: Bool = false,
  is_on_board: Bool = true,

  // If the lesson changes under a drag, as it can by a key, the drag is off.
  lesson: Lesson,
}

var held: Drag? = none
var chosen: Id? = none

pub live drag: Drag? = if @held is some(held) and held.has_moved and held.lesson == desk.lesson {
  held
} else {
  none
}

pub live drop: Drop = if @drag is some(drag) and (drag.is_on_board or drag.grip is :card(_, _)) {
  gesture.drop_at(desk.scene, drag.grip, drag.at)
} else {
  :nothing
}

// What's chosen only counts at the moments when it exists.
pub live selected: Id? = if @chosen is some(id) and desk.collector.heap.has(id) { id } else { none }

pub fn select(id: Id?) {
  @chosen = id
  if id is not none { screen.show_panel(:editing) }
}

pub fn press(pointer_id: Int, at: Point) {
  if @held is some(other) and other.pointer_id != pointer_id { return }
  grip = gesture.grip_at(desk.scene, at) else return select(none)
  playing.pause()
  @held = Drag { grip, pointer_id, origin: at, at, lesson: desk.lesson }
}

pub fn move(pointer_id: Int, at: Point, is_on_board: Bool) {
  if @held is some(held) and held.pointer_id == pointer_id {
    @held = Drag {
      ..held,
      at,
      is_on_board,
      has_moved: held.has_moved or at.distance(held.origin) > slack,
    }
  }
}

pub fn release(pointer_id: Int) {
  if @held is not some(_) or @held?.pointer_id != pointer_id { return }
  if @held is some(held) and not held.has_moved {
    select(match held.grip {
      :card(id, _) => id
      :dot(slot) | :head(slot) => slot.holder
    })
  }

  outcome = copy @drop
  cancel()
  match outcome {
    :nothing => {}
    :place(id, figure) => edits.move_card(id, figure)
    :change(change) => edits.act(:change(change))
    :create(slot, at) => edits.add(false, at: at, slot: slot)
  }
}

pub fn cancel() { @held = none }

task let_go_in_another_lesson {
  restart on saved.lesson_id

  select(none)
}
