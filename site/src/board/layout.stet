// How large a card is, where it may go, and which way its arrows leave it.
import ../lesson/figure { Figure, Place, board_height, board_width }
import ./geometry { Frame, Point, Side }

pub const header_height = 50.0
pub const row_height = 38.0
const room_for_loop = 65.0

pub const bounds = Frame { left: 0.0, top: 0.0, width: F64(board_width), height: F64(board_height) }

pub fn frame_of(figure: Figure) -> Frame {
  Frame {
    left: F64(figure.place.x),
    top: F64(figure.place.y),
    width: if figure.is_variable {
      max(90.0, 46.0 + 15.0 * F64(figure.name.char_count()))
    } else {
      170.0
    },
    height: header_height + row_height * F64(figure.fields.size),
  }
}

// The middle of a field's row, or of a variable.
pub fn row_center(figure: Figure, field: Int) -> Point {
  frame = frame_of(figure)
  if figure.is_variable { return frame.center() }
  Point { x: frame.center().x, y: frame.top + header_height + row_height * (F64(field) + 0.5) }
}

// The side that an arrow leaves its holder by, and the side of its target that it comes to. Between
// cards that are stacked, arrows go down on the right and up on the left, so a cycle is a ring.
pub fn sides(holder: Figure, target: Figure) -> (Side, Side) {
  (from, to) = (frame_of(holder), frame_of(target))
  if to.left >= from.right() + 30.0 { return (:right, :left) }
  if to.right() + 30.0 <= from.left { return (:left, :right) }
  is_below = to.top >= from.top
  if holder.is_variable {
    return if is_below { (:bottom, :top) } else { (:top, :bottom) }
  }

  fits_right = max(from.right(), to.right()) + room_for_loop <= bounds.width
  fits_left = min(from.left, to.left) >= room_for_loop
  if fits_right and (is_below or not fits_left) { (:right, :right) } else { (:left, :left) }
}

// Where one of `count` arrows comes to a side. They're spread out so that each can be picked up.
pub fn landing(target: Figure, side: Side, position: Int, count: Int) -> Point {
  frame = frame_of(target)
  offset = (F64(position) - F64(count - 1) / 2.0) * min(24.0, header_height / F64(count))
  frame.edge(side, Point {
    x: frame.center().x + 2.0 * offset,
    y: frame.top + header_height / 2.0 + offset,
  })
}

const grid = 10
const margin = 20.0

// Leaves room under a card for the word that says it's unreachable, hidden or freed.
const bottom_margin = 40.0

// Moves a figure to the place on the grid that's nearest to `corner`, and wholly on the board.
pub fn placed(figure: Figure, corner: Point) -> Figure {
  frame = frame_of(figure)
  x = snap(corner.x, bounds.width - margin - frame.width)
  y = snap(corner.y, bounds.height - bottom_margin - frame.height)
  Figure { ..figure, place: Place { x, y } }
}

// Keeps a figure on the board after it has grown.
pub fn settled(figure: Figure) -> Figure {
  placed(figure, Point { x: F64(figure.place.x), y: F64(figure.place.y) })
}

// Moves a figure one place on the grid, unless it's at that edge of the board.
pub fn nudged(figure: Figure, toward: Side) -> Figure {
  frame = frame_of(figure)
  placed(figure, Point {
    x: frame.left + toward.dx * F64(grid),
    y: frame.top + toward.dy * F64(grid),
  })
}

fn snap(position: F64, most: F64) -> Int {
  (position.clamp(margin, most) / F64(grid)).round().to_int_clamped(0, board_width) * grid
}

pub fn centered(figure: Figure, center: Point) -> Figure {
  frame = frame_of(figure)
  placed(figure, center.plus(-frame.width / 2.0, -frame.height / 2.0))
}

const ample_room = 70.0
const least_room = 25.0

// Finds a figure some room of its own, if there is any. Variables fill the board in columns from
// the left, and objects in rows that start further in.
pub fn in_free_space(figure: Figure, taken: [Frame]) -> Figure? {
  claim if result is some(found) {
    found == Figure { ..figure, place: found.place }
      and every frame in taken { leaves_room(frame, frame_of(found)) }
  }

  var corners = List<Point>()
  for row in 0..13 {
    for column in 0..25 {
      corners.push(Point { x: 40.0 + 40.0 * F64(column), y: 40.0 + 40.0 * F64(row) })
    }
  }

  if figure.is_variable {
    corners.sort_by(corner => corner.x)
  } else {
    corners.sort_by(corner => corner.x < 240.0)
  }

  for room in [ample_room, least_room] {
    for corner in corners {
      candidate = placed(figure, corner)
      if not taken.any(frame => frame.grown(room).overlaps(frame_of(candidate))) {
        return candidate
      }
    }
  }

  none
}

pub spec fn leaves_room(frame: Frame, other: Frame) -> Bool {
  not (frame.grown(ample_room).overlaps(other) and frame.grown(least_room).overlaps(other))
}

pub proof fn room_keeps_apart(one: Figure, other: Figure) {
  claim if leaves_room(frame_of(one), frame_of(other)) {
    not frame_of(one).overlaps(frame_of(other)) and not frame_of(other).overlaps(frame_of(one))
  }
}
