// What a sweep leaves behind, which the heap forgets and a lesson has to show.
part of timeline

pub data Aftermath {
  // The freed objects that are still worth drawing.
  ghosts: List<Id> = [],

  // The references that still point at a freed object.
  dangling: Links = Map(),

  // The references that the ghosts held, until the collection is over.
  severed: Links = Map(),

  // Which of the ghosts were wrongly freed.
  losses: List<Loss> = [],
}

// Event `n` is in the past, and the collection that it was part of isn't over yet.
pub spec fn Timeline.is_recent(self, n: Int, now: Int) -> Bool {
  0 <= n < now < @moments.size and every later in n + 1..=now { @moments[later].phase != :idle }
}

pub fn Timeline.aftermath(self, now: Size) -> Aftermath {
  require now < @moments.size
  claim every loss in result.losses { loss.freed_at <= now and @is_true_loss(loss) }
  claim @lists_the_recent(result.losses, now)

  var left = Aftermath {}
  for n, event in @events[..now] {
    invariant @lists_the_recent(left.losses, n)

    (before, after) = (@moments[n], @moments[n + 1])
    if is_sweep(before, after) { left.losses.extend(@losses(n)) }
    left.follow(before, event, after)
  }

  left
}

// The freed objects that are drawn at each moment.
pub fn Timeline.ghosts(self) -> List<List<Id>> {
  var left = Aftermath {}, ghosts: List<List<Id>> = [[]]
  for n, event in @events {
    left.follow(@moments[n], event, @moments[n + 1])
    ghosts.push(left.ghosts)
  }

  ghosts
}

spec fn Timeline.lists_the_recent(self, losses: [Loss], now: Int) -> Bool {
  every n in 0..now {
    every id: Id {
      if @wrongly_frees(n, id) and @is_recent(n, now) {
        any loss in losses { loss.object == id and loss.freed_at == n + 1 }
      }
    }
  }
}

fn is_sweep(before: Collector, after: Collector) -> Bool {
  before.phase == :marking and after.phase == :swept
}

fn Aftermath.follow(edit self, before: Collector, event: Event, after: Collector) {
  if is_sweep(before, after) { @add_sweep(before.heap, after.heap) }
  @dangling.retain((slot, _) => after.heap.has(slot.holder) and not event.slots().has(slot))
  if after.phase == :idle { @tidy() }
}

fn Aftermath.add_sweep(edit self, before: Heap, after: Heap) {
  @ghosts.extend(before.objects.filter(id => not after.has(id)))
  for slot, target in before.links {
    if not after.has(slot.holder) {
      @severed[slot] = target
    } else if not after.has(target) {
      @dangling[slot] = target
    }
  }
}

// Between collections, a ghost only stays while something points at it.
fn Aftermath.tidy(edit self) {
  pointed_at = @dangling.values()
  @ghosts.retain(id => pointed_at.has(id))
  @losses.retain(loss => pointed_at.has(loss.object))
  @severed.clear()
}
