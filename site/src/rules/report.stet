// What the teacher is told about the objects that were lost.
part of timeline

// A change, the lost objects that it hid, and the writes that the collector missed on the way to
// them, earliest first. Changes and writes go by the moments that came of them.
pub data Culprit { key hidden_at: Size, losses: List<Loss>, missed_writes: List<Size> }

// The third rule, as the page shows it.
pub fn Timeline.report(self, now: Size) -> List<Culprit> {
  require now < @moments.size
  claim never panics
  claim terminates

  // Whatever this collection has wrongly freed is in it.
  claim every n in 0..now {
    every id: Id {
      if @wrongly_frees(n, id) and @is_recent(n, now) {
        any culprit in result {
          any loss in culprit.losses { loss.object == id and loss.freed_at == n + 1 }
        }
      }
    }
  }

  // It only has true losses, each under the change that hid it.
  claim every culprit in result {
    not culprit.losses.is_empty() and every loss in culprit.losses {
      loss.hidden_at == culprit.hidden_at and loss.freed_at <= now and @is_true_loss(loss)
    }
  }

  claim every culprit in result { @has_its_writes(culprit) }

  losses = @aftermath(now).losses
  hidings = in_order(losses.map(loss => loss.hidden_at))
  culprits = hidings.map(at => @culprit(at, losses))
  prove every loss in losses {
    hidings.find(loss.hidden_at) is some(position) and culprits[position].losses.has(loss)
  }

  culprits
}

// The objects that the last moment's report has, by their numbers.
pub fn Timeline.lost_at_end(self) -> List<Id> {
  @report(@events.size).flat_map(culprit => culprit.losses.map(loss => loss.object)).sorted()
}

// It has all the missed writes for its losses, and no others. There's at least one.
pub spec fn Timeline.has_its_writes(self, culprit: Culprit) -> Bool {
  not culprit.missed_writes.is_empty() and every at: Size {
    culprit.missed_writes.has(at) == any loss in culprit.losses { @is_missed_write(at, loss) }
  }
}

fn Timeline.culprit(self, hidden_at: Size, all: [Loss]) -> Culprit {
  proved require every loss in all { @is_true_loss(loss) }
  proved require any loss in all { loss.hidden_at == hidden_at }
  claim result.hidden_at == hidden_at and @has_its_writes(result)
  claim every loss: Loss {
    result.losses.has(loss) == (all.has(loss) and loss.hidden_at == hidden_at)
  }

  losses = all.filter(loss => loss.hidden_at == hidden_at)
  var writes = List<Size>()
  for done, loss in losses {
    invariant (done == 0 or not writes.is_empty()) and every at: Size {
      writes.has(at) == any other in losses[..done] { @is_missed_write(at, other) }
    }

    writes.extend(@missed_writes(loss))
  }

  Culprit { hidden_at, losses, missed_writes: in_order(writes) }
}

// Sorts moments, and leaves out repeats.
fn in_order(moments: [Size]) -> List<Size> {
  claim every at: Size { result.has(at) == moments.has(at) }

  Set.of(moments).keys().sorted()
}
