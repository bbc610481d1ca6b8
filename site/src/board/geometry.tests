pub fn crosses(curve: Curve, frame: Frame) -> Bool {
  curve.samples().any(point => frame.contains(point))
}

test "a curve goes round a box that's in its way, and is otherwise straight" {
  straight = Curve.between(Point { x: 0.0, y: 300.0 }, :right, Point { x: 600.0, y: 300.0 }, :left)
  obstacle = Frame { left: 220.0, top: 240.0, width: 160.0, height: 110.0 }
  bounds = Frame { left: 0.0, top: 0.0, width: 600.0, height: 600.0 }
  expect crosses(straight, obstacle) and not crosses(straight.around([obstacle], bounds), obstacle)
  expect straight.around([], bounds) == straight
  expect straight.head_svg() == "M 600 300 L 580 291 L 580 309 Z"
}

test "a curve goes round a box that's close to both of its ends" {
  straight = Curve.between(Point { x: 410.0, y: 147.0 }, :right, Point { x: 720.0, y: 65.0 }, :left)
  obstacle = Frame { left: 468.0, top: 28.0, width: 194.0, height: 150.0 }
  bounds = Frame { left: 0.0, top: 0.0, width: 1200.0, height: 600.0 }
  expect not crosses(straight.around([obstacle], bounds), obstacle)
}
