// Points, boxes and curves, in the board's own units.

pub data Point { x: F64, y: F64 }

pub fn Point.plus(self, dx: F64, dy: F64) -> Point { Point { x: @x + dx, y: @y + dy } }

pub fn Point.distance(self, other: Point) -> F64 {
  ((@x - other.x) * (@x - other.x) + (@y - other.y) * (@y - other.y)).sqrt()
}

pub fn Point.svg(self) -> Text { "{@x.to_fixed(0)} {@y.to_fixed(0)}" }

// `dx` and `dy` point out of a box, through that side.
pub table Side | dx: F64 | dy: F64 {
  left         | -1.0    | 0.0
  right        | 1.0     | 0.0
  top          | 0.0     | -1.0
  bottom       | 0.0     | 1.0
}

pub data Frame { left: F64, top: F64, width: F64, height: F64 }

pub fn Frame.right(self) -> F64 { @left + @width }
pub fn Frame.bottom(self) -> F64 { @top + @height }
pub fn Frame.center(self) -> Point { Point { x: @left + @width / 2.0, y: @top + @height / 2.0 } }

pub fn Frame.grown(self, margin: F64) -> Frame {
  Frame {
    left: @left - margin,
    top: @top - margin,
    width: @width + 2.0 * margin,
    height: @height + 2.0 * margin,
  }
}

// The smallest frame round these points, if there are any.
pub fn Frame.around(points: [Point]) -> Frame? {
  (xs, ys) = (points.map(point => point.x), points.map(point => point.y))
  (left, top) = (try xs.min(), try ys.min())
  Frame { left, top, width: (try xs.max()) - left, height: (try ys.max()) - top }
}

pub fn Frame.contains(self, point: Point) -> Bool {
  @left <= point.x <= @right() and @top <= point.y <= @bottom()
}

pub fn Frame.overlaps(self, other: Frame) -> Bool {
  @left < other.right()
    and other.left < @right()
    and @top < other.bottom()
    and other.top < @bottom()
}

// The point on a side that's level with `inner`, or straight above or below it.
pub fn Frame.edge(self, side: Side, inner: Point) -> Point {
  match side {
    :left => Point { x: @left, y: inner.y }
    :right => Point { x: @right(), y: inner.y }
    :top => Point { x: inner.x, y: @top }
    :bottom => Point { x: inner.x, y: @bottom() }
  }
}

// A cubic Bézier curve.
pub data Curve { start: Point, first: Point, second: Point, end: Point }

// A curve that leaves one box and comes to another, each at a right angle to its side.
pub fn Curve.between(start: Point, leaves: Side, end: Point, enters: Side) -> Curve {
  pull = if leaves == enters { 80.0 } else { (start.distance(end) * 0.42).clamp(30.0, 150.0) }
  Curve {
    start,
    first: start.plus(leaves.dx * pull, leaves.dy * pull),
    second: end.plus(enters.dx * pull, enters.dy * pull),
    end,
  }
}

pub fn Curve.at(self, t: F64) -> Point {
  u = 1.0 - t
  (a, b, c, d) = (u * u * u, 3.0 * u * u * t, 3.0 * u * t * t, t * t * t)
  Point {
    x: a * @start.x + b * @first.x + c * @second.x + d * @end.x,
    y: a * @start.y + b * @first.y + c * @second.y + d * @end.y,
  }
}

pub fn Curve.samples(self) -> List<Point> { List.filled_by(19, i => @at(F64(i + 1) / 20.0)) }

// Bows the curve down or up, as little as it takes to miss the obstacles and stay in bounds. On a
// crowded board, it settles for the way that touches them least.
pub fn Curve.around(self, obstacles: [Frame], bounds: Frame) -> Curve {
  if @trespass(obstacles, bounds) == 0 { return self }
  var ways: List<Curve> = [self]
  for size in 50..300 by 30 {
    (below, above) = (max(@start.y, @end.y) + F64(size), min(@start.y, @end.y) - F64(size))
    for pull in [1.0, 0.15] { ways.extend([@bowed(below, pull), @bowed(above, pull)]) }
  }

  ways.min_by(way => way.trespass(obstacles, bounds)) else self
}

// How much of the curve is over an obstacle. Being out of sight is much worse.
fn Curve.trespass(self, obstacles: [Frame], bounds: Frame) -> Int {
  @samples().sum(point => if bounds.contains(point) {
    obstacles.count(frame => frame.contains(point))
  } else {
    20
  })
}

// With less pull, a curve turns sooner, and so can miss a box that's close to one of its ends.
fn Curve.bowed(self, toward_y: F64, pull: F64) -> Curve {
  Curve {
    ..self,
    first: Point { x: @start.x + (@first.x - @start.x) * pull, y: toward_y },
    second: Point { x: @end.x + (@second.x - @end.x) * pull, y: toward_y },
  }
}

const head_length = 20.0

// The line stops inside the head, so that it doesn't blunt the tip.
pub fn Curve.line_svg(self) -> Text {
  "M {@start.svg()} C {@first.svg()} {@second.svg()} {@behind_tip(head_length - 4.0, 0.0).svg()}"
}

pub fn Curve.head_svg(self) -> Text {
  "M {@end.svg()} L {@behind_tip(head_length, 9.0).svg()} L {@behind_tip(head_length, -9.0).svg()} Z"
}

pub fn Curve.behind_tip(self, back: F64, aside: F64) -> Point {
  length = max(@second.distance(@end), 1.0)
  (dx, dy) = ((@second.x - @end.x) / length, (@second.y - @end.y) / length)
  @end.plus(dx * back - dy * aside, dy * back + dx * aside)
}
