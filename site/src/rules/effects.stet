// What each event has to make of a moment. The code that does it shares nothing with these.
part of collector

pub spec fn Collector.steps_to(self, after: Collector) -> Bool {
  match @phase {
    :idle => @starts_to(after)
    :marking => if @gray.is_empty() { @sweeps_to(after) } else { @scans_to(after, @gray[0]) }
    :swept => after.phase == :idle and identical(after.heap, @heap)
  }
}

// The variables turn black, and what they hold turns gray.
spec fn Collector.starts_to(self, after: Collector) -> Bool {
  after.phase == :marking and identical(after.heap, @heap) and every id: Id {
    after.color(id)
      == if @heap.variables.has(id) {
        :black
      } else {
        @shaded(id, @heap.is_held_by(@heap.variables, id))
      }
  }
}

// One object turns black, and whatever white it points at turns gray.
spec fn Collector.scans_to(self, after: Collector, scanned: Id) -> Bool {
  after.phase == :marking and identical(after.heap, @heap) and every id: Id {
    after.color(id)
      == if id == scanned { :black } else { @shaded(id, @heap.is_held_by([scanned], id)) }
  }
}

// Just the white objects go. The variables stay, and so does each reference between survivors.
spec fn Collector.sweeps_to(self, after: Collector) -> Bool {
  after.phase == :swept
    and after.heap.variables == @heap.variables
    and (every id: Id {
      after.heap.objects.has(id) == (@heap.objects.has(id) and @color(id) != :white)
    })
    and keeps_references(@heap, after.heap)
}

// A reference only goes if its holder or its target has gone, and none is added or redirected.
spec fn keeps_references(before: Heap, after: Heap) -> Bool {
  every slot: Slot {
    if before.links.get(slot) is some(target) and after.has(slot.holder) and after.has(target) {
      after.links.get(slot) == target
    } else {
      not after.links.has(slot)
    }
  }
}

spec fn Collector.shaded(self, id: Id, is_found: Bool) -> Color {
  if is_found and @color(id) == :white { :gray } else { @color(id) }
}
