fn links_of(references: [(Id, Field, Id)]) -> Links {
  Map.of(references, ((holder, field, target)) => (Slot { holder, field }, target))
}

test "a search follows references forward, and ends in a cycle" {
  links = links_of([(3, 0, 1), (2, 1, 3), (1, 0, 2), (4, 0, 1)])
  expect search(links, [1], []).sorted() == [1, 2, 3]
}

test "a search comes to a holder that's shut, and goes no further" {
  links = links_of([(1, 0, 2), (2, 0, 3)])
  expect search(links, [1], [2]) == [1, 2]
}

expect search(links_of([(1, 0, 2)]), [], []).is_empty()
