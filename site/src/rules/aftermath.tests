// Objects 3 and 4 are lost at moment 6, and the collection is over at moment 7.
fn mishap(then: [Event]) -> Timeline {
  events: List<Event> = [:step, :step, copy_into_black, clear_original, :step, :step, :step]
  Timeline(list(), false, events + then)
}

test "a sweep leaves ghosts, and those that nothing points at go with the collection" {
  swept = mishap([]).aftermath(6)
  expect swept.ghosts == [3, 4] and swept.severed.keys() == [Slot { holder: 3 }]
  expect swept.dangling.keys() == [Slot { holder: 1, field: 1 }] and swept.dangling.values() == [3]
  over = mishap([]).aftermath(7)
  expect over.ghosts == [3] and over.losses.size == 1 and over.severed.is_empty()
  expect mishap([]).aftermath(5) == Aftermath {}
}

test "a reference dangles until it's overwritten, or its holder goes" {
  expect mishap([:step, :step]).aftermath(9).ghosts == [3]
  expect mishap([:change(:clear(Slot { holder: 1, field: 1 }))]).aftermath(8) == Aftermath {}
  expect mishap([:sketch(:erase(1))]).aftermath(8) == Aftermath {}
}

test "the missed write is the copy into the black object, for all that hangs from it" {
  timeline = mishap([])
  expect timeline.report(6)
    == [Culprit { hidden_at: 4, losses: timeline.losses(5), missed_writes: [3] }]
  expect timeline.losses(5).map(loss => timeline.missed_writes(loss)) == [[3], [3]]
}
