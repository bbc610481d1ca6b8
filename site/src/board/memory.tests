// The board, against a plain memory in which a sweep doesn't clear the references to what it frees.
import ../lesson/figure { Figure, Place }
import ../rules/collector { Collector }
import ../rules/paths { Id, Links, Slot }
import ../rules/sessions { most_ids, session }
import ../rules/timeline { Event, is_on_course_to_lose, slowly_reachable }
import ./scene { Card, Fate, Scene, Stroke }

// `fates` has every object that was ever swept. `fresh` has those of a collection that isn't over,
// and `severed` the references that they held.
data Memory {
  references: Links,
  fates: Map<Id, Fate> = Map(),
  fresh: List<Id> = [],
  severed: Links = Map(),
}

fn Memory.follow(edit self, before: Collector, event: Event, after: Collector) {
  match event {
    :change(:point(slot, id)) | :change(:create(slot, id)) => @references[slot] = id
    :change(:clone(slot, id, original, field_count)) => {
      for from, target in copy @references {
        if from.holder != original or from.field >= field_count or @fates.has(target) { continue }
        @references[Slot { holder: id, field: from.field }] = target
      }

      @references[slot] = id
    }
    :change(:clear(slot)) => _ = @references.swap_remove(slot)
    :change(:move(from, to)) => {
      target = @references.swap_remove(from) else panic("a move has something to move")
      @references[to] = target
    }
    :sketch(:erase(id)) => @references.retain((slot, target) => slot.holder != id and target != id)
    :step => for id in before.heap.objects {
      if not after.heap.has(id) { @free(id, before) }
    }
    else => {}
  }

  if after.phase == :idle {
    @fresh.clear()
    @severed.clear()
  }
}

fn Memory.free(edit self, id: Id, before: Collector) {
  @fates[id] = if slowly_reachable(before.heap).has(id) { :lost } else { :freed }
  @fresh.push(id)
  for slot, target in @references {
    if slot.holder == id and before.heap.has(target) { @severed[slot] = target }
  }

  @references.retain((slot, _) => slot.holder != id)
}

fn Memory.expect_arrows(self, scene: Scene, now: Collector) {
  expect scene.arrows.size == @references.size + @severed.size
  for slot, target in @severed {
    expect scene.arrow(slot) is some(arrow) and arrow.target == target and arrow.stroke == :severed
  }

  for slot, target in @references {
    arrow = scene.arrow(slot) else panic("every reference is drawn")
    expect arrow.target == target and (arrow.stroke == :dangling) == @fates.has(target)
    is_white = now.heap.has(target) and not (now.black + now.gray).has(target)
    expect (arrow.stroke == :missed) == (now.black.has(slot.holder) and is_white)
  }
}

fn Memory.expect_cards(self, scene: Scene, now: Collector) {
  (ghosts, living) = (
    scene.cards.filter(card => card.fill == :freed),
    scene.cards.filter(card => card.fill != :freed),
  )
  expect living.map(card => card.id).sorted() == (now.heap.variables + now.heap.objects).sorted()
  for card in living {
    expect (card.fill == :black) == now.black.has(card.id)
      and (card.fill == :gray) == now.gray.has(card.id)
    expect (card.fate == :garbage) == not slowly_reachable(now.heap).has(card.id)
    expect (card.fate == :hidden) == is_on_course_to_lose(now, card.id)
  }

  // During a collection, a ghost may linger after the last reference to it has gone.
  needed = @fates.keys().filter(id => @fresh.has(id) or @references.values().has(id))
  shown = ghosts.map(card => card.id)
  expect needed.all(id => shown.has(id)) and (now.phase != :idle or shown.size == needed.size)
  expect ghosts.all(card => @fates.get(card.id) == card.fate)
}

test "every moment is drawn as it is, and whatever is drawn as lost is in the report" (seed: u32) {
  figures =
    List.filled_by(most_ids, id => Figure { name: "N{id}", place: Place { x: 20 * id, y: 200 } })
  played = session(seed)
  var memory = Memory { references: played.moments[0].heap.links }
  for n, event in played.events {
    now = played.moments[n + 1]
    memory.follow(played.moments[n], event, now)
    scene = Scene(figures, played, n + 1)
    memory.expect_arrows(scene, now)
    memory.expect_cards(scene, now)

    reported = played.report(n + 1).flat_map(culprit => culprit.losses.map(loss => loss.object))
    expect reported.sorted()
      == scene.cards.filter(card => card.fate == :lost).map(card => card.id).sorted()
  }
}
