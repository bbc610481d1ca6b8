// It takes two things to lose an object: a black holder has to gain a way to it, and the gray ones
// have to lose theirs. This finds the writes that did the first, which a barrier would have seen.
part of timeline

// Moment `at` came of a change that wrote `slot` during marking, with the barrier off. From then
// until moment `until`, nothing else was written there, and it led from black to white.
pub spec fn Timeline.stands_unseen(self, slot: Slot, at: Int, until: Int) -> Bool {
  0 < at <= until < @moments.size
    and @events[at - 1].stores_in(slot)
    and @moments[at - 1].phase == :marking
    and not @moments[at - 1].has_barrier
    and (every n in at..until { not @events[n].slots().has(slot) })
    and every n in at..=until { @moments[n].is_missed(slot) }
}

spec fn Event.stores_in(self, slot: Slot) -> Bool {
  match self {
    :change(:point(to, _)) | :change(:move(_, to)) => to == slot
    :change(:clone(_, object, _, field_count)) => slot.holder == object and slot.field < field_count
    else => false
  }
}

// The write that led to moment `at` was a way to the lost object as it was hidden.
pub spec fn Timeline.is_missed_write(self, at: Int, loss: Loss) -> Bool {
  loss.hidden_at < @moments.size and any slot, _ in @moments[loss.hidden_at].heap.links {
    @moments[loss.hidden_at].hides_behind(slot, loss.object)
      and @stands_unseen(slot, at, loss.hidden_at)
  }
}

// Finds the write that made a reference which is missed at moment `now`.
fn Timeline.missed_since(self, slot: Slot, now: Size) -> Size {
  proved require now < @moments.size and @moments[now].is_missed(slot)
  claim @stands_unseen(slot, result, now)
  claim every other: Int {
    if @stands_unseen(slot, other, now) { other == result }
  }

  var at = now
  while not @events[at - 1].slots().has(slot) {
    // Nothing is black in the drawing, so this stops before moment 0.
    invariant 0 < at <= now and every n in at..=now { @moments[n].is_missed(slot) }

    proof only_a_write_is_missed(@moments[at - 1], @events[at - 1], @moments[at], slot)
    at -= 1
  }

  proof only_a_write_is_missed(@moments[at - 1], @events[at - 1], @moments[at], slot)
  at
}

// The collector's own steps never leave a reference from black to white, and nor does the barrier.
proof fn only_a_write_is_missed(before: Collector, event: Event, after: Collector, slot: Slot) {
  require can_happen(before, event) and comes_of(before, event, after) and after.is_missed(slot)
  claim before.phase == :marking and not before.has_barrier
  claim if event.slots().has(slot) { event.stores_in(slot) } else { before.is_missed(slot) }

  if event is :change(:clone(_, object, _, field_count)) and slot.holder == object {
    prove slot.field < field_count and event.slots()[slot.field + 1] == slot
  }
}

// Lists just the missed writes for a loss, by the moments that came of them. There's always one.
pub fn Timeline.missed_writes(self, loss: Loss) -> List<Size> {
  proved require @is_true_loss(loss)
  claim every at: Size { result.has(at) == @is_missed_write(at, loss) }
  claim not result.is_empty()

  var writes = List<Size>()
  ways = @moments[loss.hidden_at].missed_ways_to(loss.object)
  for done, slot in ways {
    // There's one write for each way so far.
    invariant writes.size == done and every i in 0..done {
      @stands_unseen(ways[i], writes[i], loss.hidden_at) and every other: Int {
        if @stands_unseen(ways[i], other, loss.hidden_at) { other == writes[i] }
      }
    }

    writes.push(@missed_since(slot, loss.hidden_at))
  }

  writes
}
