// Why a second telling with the barrier on can make every change that the first one did.
part of collector

// This has the barrier on, and all that `first` has. It may also have objects that `first` has
// freed, and it has got at least as far with its marking.
pub spec fn Collector.covers(self, first: Collector) -> Bool {
  @has_barrier
    and @phase == first.phase
    and (every id in first.heap.variables { @heap.variables.has(id) })
    and (every id in first.heap.objects { @heap.objects.has(id) })
    and (every slot, target in first.heap.links { @heap.links.get(slot) == target })
    and (every slot, target in @heap.links {
      if first.heap.has(slot.holder) and first.heap.has(target) {
        first.heap.links.get(slot) == target
      }
    })
    and (every id in first.black { @black.has(id) })
    and (every id in first.gray { @color(id) != :white })
}

pub spec fn Collector.lags(self, first: Collector) -> Bool {
  @phase != first.phase or any id in @gray { first.black.has(id) }
}

pub proof fn switching_on_covers(first: Collector, second: Collector) {
  require first.switches_to(second, true) and second.has_barrier
  claim second.covers(first)
}

pub proof fn a_switch_is_covered(
  first: Collector,
  next: Collector,
  is_on: Bool,
  second: Collector,
) {
  require second.covers(first) and first.switches_to(next, is_on)
  claim second.covers(next)
}

// The second telling may scan ahead of the first.
pub proof fn scanning_still_covers(first: Collector, second: Collector, after: Collector) {
  require second.covers(first) and second.steps_to(after) and after.has_barrier
  require after.phase == second.phase
  claim after.covers(first)
}

pub proof fn a_scan_is_covered(first: Collector, next: Collector, second: Collector) {
  require second.covers(first) and first.steps_to(next) and not second.lags(next)
  claim second.covers(next)
}

// Both tellings start, sweep or end a collection.
pub proof fn a_turn_is_covered(
  first: Collector,
  next: Collector,
  second: Collector,
  after: Collector,
) {
  require second.covers(first) and first.steps_to(next) and second.steps_to(after)
  require after.has_barrier and next.phase != first.phase and after.phase != second.phase
  claim after.covers(next)

  prove every id in next.black { next.color(id) == :black and after.color(id) == :black } by {
    cases first.phase
  }

  prove every id in next.gray { next.color(id) == :gray and after.color(id) != :white }
}

pub proof fn a_change_is_allowed(first: Collector, change: Change, second: Collector) {
  require second.covers(first) and first.allows_change(change)
  require if change is :create(_, object) | :clone(_, object, _, _) { not second.heap.has(object) }
  claim second.allows_change(change)

  chains_grow(second.heap.links, second.heap.variables, [])
  chains_stay(first.heap.links, first.heap.variables, [], id => second.heap.reaches(id))
}

pub proof fn a_change_is_covered(
  first: Collector,
  next: Collector,
  change: Change,
  second: Collector,
  after: Collector,
) {
  require second.covers(first) and first.allows_change(change) and after.has_barrier
  require if change is :create(_, object) | :clone(_, object, _, _) { not second.heap.has(object) }
  require first.changes_to(next, change) and second.changes_to(after, change)
  claim after.covers(next)

  prove change.stores(first.heap) == change.stores(second.heap)
  prove every id in next.black { next.color(id) == :black and after.color(id) == :black }
  prove every id in next.gray { next.color(id) == :gray and after.color(id) != :white }
}

pub proof fn a_sketch_is_covered(
  first: Collector,
  next: Collector,
  sketch: Sketch,
  second: Collector,
  after: Collector,
) {
  require second.covers(first) and second.allows_sketch(sketch) and after.has_barrier
  require first.sketches_to(next, sketch) and second.sketches_to(after, sketch)
  claim after.covers(next)

  prove every id in next.black { next.color(id) == :black and after.color(id) == :black }
  prove every id in next.gray { next.color(id) == :gray and after.color(id) != :white }
}
