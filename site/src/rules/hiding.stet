// Objects that the program can still reach, and the collector can no longer find.
part of collector

// If the program changed nothing more, this collection would end with `id` black.
pub spec fn Collector.will_keep(self, id: Id) -> Bool {
  @black.has(id) or leads(@heap.links, @gray, @black, id)
}

pub spec fn Collector.hides(self, id: Id) -> Bool {
  @phase == :marking and @heap.reaches(id) and not @will_keep(id)
}

pub fn Collector.hidden(self) -> List<Id> {
  claim every id: Id { result.has(id) == @hides(id) }

  if @phase != :marking { return [] }
  findable = paths.search(@heap.links, @gray, @black)
  @heap.reachable().filter(id => not @black.has(id) and not findable.has(id))
}

// It's gray, or a chain of white objects leads to it from a gray one.
pub spec fn Collector.has_yet_to_scan(self, id: Id) -> Bool {
  not @black.has(id) and leads(@heap.links, @gray, @black, id)
}

// It's in another phase than `goal`, or has yet to scan something that's black there.
pub spec fn Collector.is_behind(self, goal: Collector) -> Bool {
  @phase != goal.phase or any id in goal.black { @has_yet_to_scan(id) }
}

pub fn Collector.left_to_scan(self) -> List<Id> {
  claim every id: Id { result.has(id) == @has_yet_to_scan(id) }

  paths.search(@heap.links, @gray, @black).filter(id => not @black.has(id))
}

// Whether this is a reference from black to white, which the collector will never follow.
pub fn Collector.is_missed(self, slot: Slot) -> Bool {
  @heap.links.get(slot) is some(target)
    and @color(slot.holder) == :black
    and @color(target) == :white
}

// The program can get to `id` through this missed reference, and past it through nothing black.
pub spec fn Collector.hides_behind(self, slot: Slot, id: Id) -> Bool {
  @is_missed(slot)
    and @heap.reaches(slot.holder)
    and @heap.links.get(slot) is some(target)
    and leads(@heap.links, [target], @black, id)
}

pub fn Collector.missed_ways_to(self, id: Id) -> List<Slot> {
  claim every slot: Slot { result.has(slot) == @hides_behind(slot, id) }
  claim if @hides(id) { not result.is_empty() }

  proof hidden_behind_something(self)
  reachable = @heap.reachable()
  var ways = List<Slot>()
  for slot, target in @heap.links {
    if not @is_missed(slot) or not reachable.has(slot.holder) { continue }
    if paths.search(@heap.links, [target], @black).has(id) { ways.push(slot) }
  }

  ways
}

// On a chain to a hidden object, the reference out of the last black holder is a missed one.
proof fn hidden_behind_something(collector: Collector) {
  spec links = collector.heap.links

  claim every id: Id {
    if collector.hides(id) {
      any slot, _ in links { collector.hides_behind(slot, id) }
    }
  }

  if collector.phase == :marking {
    chains_grow(links, collector.heap.variables, [])
    chains_grow(links, collector.gray, collector.black)
    prove every _, first in links {
      leads(links, [first], collector.black, first) and every slot, target in links {
        if leads(links, [first], collector.black, slot.holder)
            and not collector.black.has(slot.holder) {
          leads(links, [first], collector.black, target)
        }
      }
    } by {
      chains_grow(links, [first], collector.black)
    }

    chains_stay(
      links,
      collector.heap.variables,
      [],
      id => collector.heap.reaches(id)
        and (collector.will_keep(id) or any slot, _ in links { collector.hides_behind(slot, id) }),
    )
  }
}

pub spec fn hides_no_more(before: Collector, after: Collector) -> Bool {
  every id: Id {
    if after.hides(id) { before.hides(id) }
  }
}

// An object can only be hidden behind a reference from something black to something white.
pub proof fn hiding_takes_a_missed_reference(collector: Collector) {
  require every slot, target in collector.heap.links {
    if collector.black.has(slot.holder) {
      collector.black.has(target) or collector.gray.has(target)
    }
  }

  claim every id: Id { not collector.hides(id) }

  if collector.phase == :marking {
    chains_grow(collector.heap.links, collector.gray, collector.black)
    chains_stay(collector.heap.links, collector.heap.variables, [], id => collector.will_keep(id))
  }
}

// Scanning an object hands all that it led to on to the objects that it shades.
proof fn scanning_loses_nothing(before: Collector, after: Collector) {
  require identical(before.heap.links, after.heap.links)
  require every id in before.black { after.black.has(id) }
  require every id in before.gray { after.black.has(id) or after.gray.has(id) }
  require every slot, target in before.heap.links {
    if after.black.has(slot.holder) and not before.black.has(slot.holder) {
      after.black.has(target) or after.gray.has(target)
    }
  }

  claim every id: Id {
    if before.will_keep(id) { after.will_keep(id) }
  }

  chains_grow(after.heap.links, after.gray, after.black)
  chains_stay(before.heap.links, before.gray, before.black, id => after.will_keep(id))
}

// A new variable holds nothing, so it leads to nothing new.
proof fn empty_variable_reaches_nothing(before: Heap, after: Heap, variable: Id) {
  require identical(before.links, after.links) and not before.has(variable)
  require every id in after.variables { id == variable or before.variables.has(id) }
  claim every id: Id {
    if after.reaches(id) { id == variable or before.reaches(id) }
  }

  chains_grow(before.links, before.variables, [])
  chains_stay(after.links, after.variables, [], id => id == variable or before.reaches(id))
}
