// Tracing a wrongly freed object to the change that hid it.
part of timeline

// `hidden_at` and `freed_at` are the moments just after those things happened.
pub data Loss { object: Id, hidden_at: Size, freed_at: Size }

// Moment `at` came of a change to a reference, with the barrier off. The object wasn't hidden
// before that change, and was hidden from then until moment `until`.
pub spec fn Timeline.is_to_blame(self, at: Int, object: Id, until: Int) -> Bool {
  0 < at <= until < @moments.size
    and @events[at - 1] is :change(_)
    and not @moments[at - 1].has_barrier
    and not @moments[at - 1].hides(object)
    and every n in at..=until { @moments[n].hides(object) }
}

// The object was wrongly freed, and this names the change that hid it.
pub spec fn Timeline.is_true_loss(self, loss: Loss) -> Bool {
  0 < loss.freed_at < @moments.size
    and @wrongly_frees(loss.freed_at - 1, loss.object)
    and @is_to_blame(loss.hidden_at, loss.object, loss.freed_at - 1)
}

pub spec fn Timeline.wrongly_frees(self, n: Int, id: Id) -> Bool {
  0 <= n < @events.size and is_wrongly_freed(@moments[n], @events[n], @moments[n + 1], id)
}

// Finds when an object that's hidden at moment `now` was hidden.
pub fn Timeline.hidden_since(self, object: Id, now: Size) -> Size {
  proved require now < @moments.size and @moments[now].hides(object)
  claim @is_to_blame(result, object, now)

  var at = now
  while @moments[at - 1].hidden().has(object) {
    // Nothing is hidden in the drawing, so this stops before moment 0.
    invariant 0 < at <= now and every n in at..=now { @moments[n].hides(object) }

    at -= 1
  }

  if @moments[at].has_barrier {
    proof collector.hiding_takes_a_missed_reference(@moments[at])
  }

  at
}

// The third rule. This lists just the objects that event `n` wrongly freed, each with the change
// that hid it.
pub fn Timeline.losses(self, n: Size) -> List<Loss> {
  require n < @events.size
  claim never panics
  claim terminates
  claim every id: Id {
    is_wrongly_freed(@moments[n], @events[n], @moments[n + 1], id)
      == (any loss in result { loss.object == id })
  }

  claim every loss in result {
    loss.freed_at == n + 1 and @is_to_blame(loss.hidden_at, loss.object, n)
  }

  if @events[n] is :sketch(:erase(_)) { return [] }
  var losses = List<Loss>()
  hidden = @moments[n].hidden()
  for object in @moments[n].heap.objects {
    if hidden.has(object) and not @moments[n + 1].heap.objects.has(object) {
      losses.push(Loss { object, hidden_at: @hidden_since(object, n), freed_at: n + 1 })
    }
  }

  losses
}
