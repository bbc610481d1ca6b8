// How large a card is, where it may go, and which way its arrows leave it.
import ../lesson/figure { Figure, Place, board_height, board_width }
import ./geometry { Frame, Point, Side }

pub const header_height = 50.0
pub const row_height = 38.0

pub const bounds = Frame { left: 0.0, top: 0.0, width: F64(board_width), height: F64(board_height) }

pub fn frame_of(figure: Figure) -> Frame {
  Frame {
    left: F64(figure.place.x),
    top: F64(figure.place.y),
    width: if figure.is_variable {
      max(90.0, 46.0 + 15.0 * F64(figure.name.char_count()))
    } else {
      170.0
    },
    height: header_height + row_height * F64(figure.fields.size),
  }
}

// The middle of a field's row, or of a variable.
pub fn row_center(figure: Figure, field: Int) -> Point {
  frame = frame_of(figure)
  if figure.is_variable { return frame.center() }
  Point { x: frame.center().x, y: frame.top + header_height + row_height * (F64(field) + 0.5) }
}

// The side that an arrow leaves its holder by, and the side of its target that it comes to. Between
// cards that are stacked, arrows go down on the right and up on the left, so a cycle is a ring.
pub fn sides(holder: Figure, target: Figure) -> (Side, Side) {
  (from, to) = (frame_of(holder), frame_of(target))
  if to.left >= from.right() + 30.0 { return (:right, :left) }
  if to.right() + 30.0 <= from.left { return (:left, :right) }
  is_below = to.top >= from.top
  if holder.is_variable {
    if is_below { (:bottom, :top) } else { (:top, :bottom) }
  } else {
    if is_below { (:right, :right) } else { (:left, :left) }
  }
}

// Where one of `count` arrows comes to a side. They're spread out so that each can be picked up.
pub fn landing(target: Figure, side: Side, position: Int, count: Int) -> Point {
  frame = frame_of(target)
  offset = (F64(position) - F64(count - 1) / 2.0) * min(24.0, header_height / F64(count))
  frame.edge(side, Point {
    x: frame.center().x + 2.0 * offset,
    y: frame.top + header_height / 2.0 + offset,
  })
}
