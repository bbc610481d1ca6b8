// The program's memory: its variables, its objects and the references between them.
import json { Json }
import ./paths { Id, Links, Slot, leads }

pub type Heap {
  pub readonly variables: List<Id> = [],
  pub readonly objects: List<Id> = [],
  pub readonly links: Links = Map(),
}
  // allow(slow-guard): A heap has to fit on the board, so it's small.
  claim every id in @variables { not @objects.has(id) }
  // allow(slow-guard): A heap has to fit on the board, so it's small.
  claim every slot, target in @links {
    (@variables.has(slot.holder) or @objects.has(slot.holder)) and @objects.has(target)
  }

pub Heap is Json

pub fn Heap.new() -> Heap { Heap {} }

// The program can get to `id` by following references from its variables.
pub spec fn Heap.reaches(self, id: Id) -> Bool { leads(@links, @variables, [], id) }

// One of `holders` has a reference to `id`.
pub spec fn Heap.is_held_by(self, holders: [Id], id: Id) -> Bool {
  any slot, target in @links { holders.has(slot.holder) and target == id }
}

pub fn Heap.has(self, id: Id) -> Bool { @variables.has(id) or @objects.has(id) }

// It has the same variables, objects and references, in whatever order.
pub fn Heap.is_like(self, other: Heap) -> Bool {
  Set.of(@variables) == Set.of(other.variables)
    and Set.of(@objects) == Set.of(other.objects)
    and @links == other.links
}

// Lists the variables, and the objects that they lead to.
pub fn Heap.reachable(self) -> List<Id> {
  claim every id: Id { result.has(id) == @reaches(id) }

  paths.search(@links, @variables, [])
}

// Lists the objects that no variable leads to.
pub fn Heap.garbage(self) -> List<Id> {
  claim every id: Id { result.has(id) == (@objects.has(id) and not @reaches(id)) }

  reachable = @reachable()
  @objects.filter(id => not reachable.has(id))
}

// Lists what these holders point at, in the order of their fields.
pub fn Heap.targets(self, holders: [Id]) -> List<Id> {
  claim every slot, target in @links {
    if holders.has(slot.holder) { result.has(target) }
  }

  claim every id in result {
    any slot, target in @links { holders.has(slot.holder) and target == id }
  }

  var targets = List<Id>()
  for holder in holders {
    for field in 0..paths.most_fields {
      if @links.get(Slot { holder, field }) is some(target) { targets.push(target) }
    }
  }

  targets
}

pub fn Heap.add_variable(edit self, id: Id) {
  proved require not @has(id)

  @variables.push(id)
}

pub fn Heap.add_object(edit self, id: Id) {
  proved require not @has(id)

  @objects.push(id)
}

pub fn Heap.point(edit self, slot: Slot, target: Id) {
  proved require @has(slot.holder) and @objects.has(target)

  @links[slot] = target
}

pub fn Heap.clear(edit self, slot: Slot) { _ = @links.swap_remove(slot) }

// Removes these objects or variables, with every reference from or to them.
pub fn Heap.remove(edit self, gone: [Id]) {
  claim every id: Id {
    @objects.has(id) == (old @objects.has(id) and not gone.has(id))
  }

  claim every id: Id {
    @variables.has(id) == (old @variables.has(id) and not gone.has(id))
  }

  claim if every id in gone { not old @variables.has(id) } { @variables == old @variables }

  @links.retain((slot, target) => not gone.has(slot.holder) and not gone.has(target))
  @variables.retain(id => not gone.has(id))
  @objects.retain(id => not gone.has(id))
}
