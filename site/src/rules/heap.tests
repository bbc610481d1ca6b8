// Variable 0 holds object 1, whose fields hold 3 and 2. Objects 4 and 5 only hold each other and 1.
fn sample() -> Heap {
  references: List<(Id, paths.Field, Id)> = [
    (0, 0, 1), (1, 1, 2), (1, 0, 3), (4, 0, 5), (5, 0, 4), (5, 1, 1),
  ]
  links = Map.of(references, ((holder, field, target)) => (Slot { holder, field }, target))
  Heap { variables: [0], objects: [1, 2, 3, 4, 5], links }
}

test "a cycle that no variable leads to is garbage, even if it points at what's in use" {
  expect sample().garbage() == [4, 5]
}

test "targets come in the order of the fields, whichever was drawn first" {
  expect sample().targets([1]) == [3, 2]
}

test "removing an object takes its references with it" {
  var heap = sample()
  heap.remove([1])
  expect heap.objects == [2, 3, 4, 5] and heap.links.size == 2
  expect heap.garbage() == [2, 3, 4, 5]
}
