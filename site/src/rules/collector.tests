import ./heaps { heap_of }

// Variable 0 holds 1, which holds 2 and 3. Objects 4 and 5 are a cycle that nothing leads to.
fn sample() -> Collector {
  Collector(
    heap_of(
      [0],
      [1, 2, 3, 4, 5],
      [(0, 0, 1), (1, 0, 2), (1, 1, 3), (3, 0, 1), (4, 0, 5), (5, 0, 4)],
    ),
    false,
  )
}

fn colors(collector: Collector) -> Text {
  collector.heap.objects.map(id => collector.color(id).name[..1]).join("")
}

test "a collection shades, scans in the order of discovery, sweeps and whitens" {
  var collector = sample(), seen = List<(Step, Text)>()
  for _ in 0..6 {
    step = collector.next_step()
    collector.step()
    seen.push((step, colors(collector)))
  }

  expect seen == [
    (:start, "gwwww"),
    (:scan(1), "bggww"),
    (:scan(2), "bbgww"),
    (:scan(3), "bbbww"),
    (:sweep, "bbb"),
    (:finish, "www"),
  ]
  expect collector.phase == :idle and collector.heap.objects == [1, 2, 3]
}

test "with no variables, everything is swept" {
  var collector = Collector(heap_of([], [1], [(1, 0, 1)]), true)
  collector.step()
  collector.step()
  expect collector.heap.objects.is_empty()
}
