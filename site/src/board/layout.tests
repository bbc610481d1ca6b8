test "an arrow that loops back stays on the board" {
  figure = Figure { name: "A", place: Place { x: 1010, y: 100 }, fields: ["a"] }
  expect sides(figure, figure) == (:left, :left)
  (low, high) = (
    Figure { ..figure, place: Place { x: 20, y: 300 } },
    Figure { ..figure, place: Place { x: 20, y: 100 } },
  )
  expect sides(low, high) == (:right, :right)
}

test "new cards never overlap or leave the board, until it's full" {
  var taken = List<Frame>()
  figure = Figure { name: "A", place: Place { x: 0, y: 0 }, fields: ["a", "b"] }
  while in_free_space(figure, taken) is some(found) {
    frame = frame_of(found)
    expect not taken.any(other => other.overlaps(frame))
    expect bounds.contains(Point { x: frame.right(), y: frame.bottom() })
    taken.push(frame)
  }

  expect taken.size >= 12
}
