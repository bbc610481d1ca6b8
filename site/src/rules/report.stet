// What the teacher is told about the objects that were lost.
part of timeline

// A change, by the moment that came of it, and the lost objects that it hid.
pub data Culprit { key hidden_at: Size, losses: List<Loss> }

// The third rule, as the page shows it.
pub fn Timeline.report(self, now: Size) -> List<Culprit> {
  require now < @moments.size

  // Whatever this collection has wrongly freed is in it.
  claim every n in 0..now {
    every id: Id {
      if @wrongly_frees(n, id) and @is_recent(n, now) {
        any culprit in result {
          any loss in culprit.losses { loss.object == id and loss.freed_at == n + 1 }
        }
      }
    }
  }

  // It only has true losses, each under the change that hid it.
  claim every culprit in result {
    not culprit.losses.is_empty() and every loss in culprit.losses {
      loss.hidden_at == culprit.hidden_at and loss.freed_at <= now and @is_true_loss(loss)
    }
  }

  by_culprit(@aftermath(now).losses)
}

fn by_culprit(losses: [Loss]) -> List<Culprit> {
  claim every loss in losses {
    any culprit in result { culprit.losses.has(loss) }
  }

  claim every culprit in result {
    not culprit.losses.is_empty()
      and every loss in culprit.losses { loss.hidden_at == culprit.hidden_at and losses.has(loss) }
  }

  Set.of(losses.map(loss => loss.hidden_at)).keys().map(hidden_at => Culprit {
    hidden_at,
    losses: losses.filter(loss => loss.hidden_at == hidden_at),
  })
}
