// Where the moments of a story land when it's told from a corrected drawing.
part of timeline

// How many collections have started by moment `to`.
pub spec fn Timeline.collections(self, to: Int) -> Int {
  decreases max(to, 0)

  if not 0 < to <= @events.size { return 0 }
  has_started = @moments[to - 1].phase == :idle and @moments[to].phase != :idle
  @collections(to - 1) + if has_started { 1 } else { 0 }
}

// Moment `at` is in the same collection and phase as moment `n` of `first`.
pub spec fn Timeline.is_level_with(self, at: Int, first: Timeline, n: Int) -> Bool {
  0 <= at < @moments.size
    and 0 <= n < first.moments.size
    and @moments[at].phase == first.moments[n].phase
    and @collections(at) == first.collections(n)
}

// Every moment lands in its own collection and phase.
pub proof fn lands_level(first: Timeline, told: CorrectedStory, n: Size) {
  require told.retells_after_correction(first) and n <= first.events.size
  claim told.timeline.is_level_with(told.landings[n], first, n)

  decreases n

  if n > 0 {
    lands_level(first, told, n - 1)
    if first.events[n - 1] == :step {
      never_overtakes(first, n - 1, told.timeline, told.landings[n - 1], told.landings[n])
    }
  }
}

// A collector that's only behind in its scanning has something gray, so it doesn't sweep too soon.
proof fn never_overtakes(first: Timeline, n: Size, second: Timeline, from: Size, to: Size) {
  require n < first.events.size and first.events[n] == :step
  require from <= to <= second.events.size and second.is_level_with(from, first, n)
  require every m in from..to {
    second.events[m] == :step and second.moments[m].is_behind(first.moments[n + 1])
  }

  claim second.is_level_with(to, first, n) or second.is_level_with(to, first, n + 1)

  decreases to

  if from < to {
    never_overtakes(first, n, second, from, to - 1)
    before = second.moments[to - 1]
    if before.gray.is_empty() {
      paths.chains_stay(before.heap.links, before.gray, before.black, _ => false)
    }
  }
}

// Two stories that agree as far as moment `n` still agree as far as where that lands.
pub proof fn lands_alike(
  one: Timeline,
  other: Timeline,
  told: CorrectedStory,
  also: CorrectedStory,
  n: Size,
) {
  require told.retells_after_correction(one) and also.retells_after_correction(other)
  require identical(told.timeline.moments[0], also.timeline.moments[0])
  require n <= one.events.size and n <= other.events.size
  require every k in 0..n { one.events[k] == other.events[k] }
  require every k in 0..=n { identical(one.moments[k], other.moments[k]) }

  claim told.landings[n] == also.landings[n]
  claim told.landings[n] <= min(told.timeline.events.size, also.timeline.events.size)
  claim every m in 0..told.landings[n] { told.timeline.events[m] == also.timeline.events[m] }

  decreases n

  if n > 0 {
    lands_alike(one, other, told, also, n - 1)
    plays_alike(told.timeline, also.timeline, min(told.landings[n], also.landings[n]))
  }
}
