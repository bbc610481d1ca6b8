// What each event has to make of a moment. No code calls these, so a slip in it breaks a proof.
part of collector

pub spec fn Collector.steps_to(self, after: Collector) -> Bool {
  match @phase {
    :idle => @starts_to(after)
    :marking => if @gray.is_empty() { @sweeps_to(after) } else { @scans_to(after, @gray[0]) }
    :swept => after.phase == :idle and identical(after.heap, @heap)
  }
}

// The variables turn black, and what they hold turns gray.
spec fn Collector.starts_to(self, after: Collector) -> Bool {
  after.phase == :marking and identical(after.heap, @heap) and every id: Id {
    after.color(id)
      == if @heap.variables.has(id) {
        :black
      } else {
        @shaded(id, @heap.is_held_by(@heap.variables, id))
      }
  }
}

// One object turns black, and whatever white it points at turns gray.
spec fn Collector.scans_to(self, after: Collector, scanned: Id) -> Bool {
  after.phase == :marking and identical(after.heap, @heap) and every id: Id {
    after.color(id)
      == if id == scanned { :black } else { @shaded(id, @heap.is_held_by([scanned], id)) }
  }
}

// Just the white objects go. The variables stay, and so does each reference between survivors.
spec fn Collector.sweeps_to(self, after: Collector) -> Bool {
  after.phase == :swept
    and after.heap.variables == @heap.variables
    and (every id: Id {
      after.heap.objects.has(id) == (@heap.objects.has(id) and @color(id) != :white)
    })
    and keeps_references(@heap, after.heap)
}

// A reference only goes if its holder or its target has gone, and none is added or redirected.
spec fn keeps_references(before: Heap, after: Heap) -> Bool {
  every slot: Slot {
    if before.links.get(slot) is some(target) and after.has(slot.holder) and after.has(target) {
      after.links.get(slot) == target
    } else {
      not after.links.has(slot)
    }
  }
}

// Turning the barrier on shades whatever anything black points at, and turning it off does nothing.
pub spec fn Collector.switches_to(self, after: Collector, is_on: Bool) -> Bool {
  after.phase == @phase and identical(after.heap, @heap) and every id: Id {
    after.color(id) == @shaded(id, is_on and @heap.is_held_by(@black, id))
  }
}

pub spec fn Collector.allows_change(self, change: Change) -> Bool {
  match change {
    :point(slot, target) => @may_touch(slot.holder)
      and @may_touch(target)
      and @heap.objects.has(target)
      and @heap.links.get(slot) != target
    :clear(slot) => @may_touch(slot.holder)
    :move(from, to) =>
      @may_touch(from.holder) and @may_touch(to.holder) and @heap.links.has(from) and from != to
    :create(slot, object) => @may_touch(slot.holder) and not @heap.has(object)
    :clone(slot, object, original, _) => @may_touch(slot.holder)
      and @may_touch(original)
      and @heap.objects.has(original)
      and not @heap.has(object)
  }
}

spec fn Collector.may_touch(self, id: Id) -> Bool {
  @heap.has(id) and (@phase == :idle or @heap.reaches(id))
}

// A change writes the slots that it names, and no others. An object that it makes during a
// collection is black, and the barrier shades the target of each reference that it stores.
pub spec fn Collector.changes_to(self, after: Collector, change: Change) -> Bool {
  is_watched = @has_barrier and @phase == :marking
  after.phase == @phase
    and after.heap.variables == @heap.variables
    and (every id: Id {
      after.heap.objects.has(id) == (@heap.objects.has(id) or change.makes(id))
    })
    and (every slot: Slot { after.heap.links.get(slot) == change.leaves_in(slot, @heap) })
    and every id: Id {
      after.color(id)
        == if change.makes(id) and @phase != :idle {
          :black
        } else {
          @shaded(id, is_watched and (change.stores(@heap) == id or change.copies(id, @heap)))
        }
    }
}

spec fn Change.makes(self, id: Id) -> Bool {
  self is :create(_, object) | :clone(_, object, _, _) and object == id
}

// It gives a copy a reference to `id`.
spec fn Change.copies(self, id: Id, heap: Heap) -> Bool {
  self is :clone(_, _, original, field_count) and any slot, target in heap.links {
    slot.holder == original and slot.field < field_count and target == id
  }
}

spec fn Change.stores(self, heap: Heap) -> Id? {
  match self {
    :point(_, target) | :create(_, target) | :clone(_, target, _, _) => target
    :move(from, _) => heap.links.get(from)
    :clear(_) => none
  }
}

spec fn Change.leaves_in(self, slot: Slot, heap: Heap) -> Id? {
  match self {
    :point(to, _) | :create(to, _) | :clone(to, _, _, _) | :move(_, to) if slot == to =>
      @stores(heap)
    :clone(_, object, original, field_count)
      if slot.holder == object and slot.field < field_count =>
        heap.links.get(Slot { holder: original, field: slot.field })
    :clear(from) | :move(from, _) if slot == from => none
    else => heap.links.get(slot)
  }
}

pub spec fn Collector.allows_sketch(self, sketch: Sketch) -> Bool {
  match sketch {
    :add_variable(id) => not @heap.has(id)
    :add_object(id) => @phase == :idle and not @heap.has(id)
    :erase(id) => @phase == :idle and @heap.has(id)
  }
}

// A sketch adds or removes the one thing that it names. A new variable is black in a collection.
pub spec fn Collector.sketches_to(self, after: Collector, sketch: Sketch) -> Bool {
  after.phase == @phase and keeps_references(@heap, after.heap) and every id: Id {
    (is_variable, is_object) = (sketch == :add_variable(id), sketch == :add_object(id))
    stays = sketch != :erase(id)
    after.heap.variables.has(id) == (is_variable or (stays and @heap.variables.has(id)))
      and after.heap.objects.has(id) == (is_object or (stays and @heap.objects.has(id)))
      and after.color(id) == if is_variable and @phase != :idle { :black } else { @color(id) }
  }
}

spec fn Collector.shaded(self, id: Id, is_found: Bool) -> Color {
  if is_found and @color(id) == :white { :gray } else { @color(id) }
}
