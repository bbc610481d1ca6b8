// What the teacher can do between the collector's steps.
part of collector

// What the running program does to its references. A clone is a new object whose first
// `field_count` fields point where those of the original do.
pub type Change =
  | point(slot: Slot, target: Id)
  | clear(slot: Slot)
  | move(from: Slot, to: Slot)
  | create(slot: Slot, object: Id)
  | clone(slot: Slot, object: Id, original: Id, field_count: FieldCount)

// What's drawn or rubbed out by hand, as no program could.
pub type Sketch = add_variable(Id) | add_object(Id) | erase(Id)

pub Change is Json
pub Sketch is Json

pub type Refusal =
  | out_of_reach(Id)  // A program can't get hold of garbage, so it can't bring it back either.
  | collecting
  | senseless  // It names something that isn't there, or would change nothing.

// Turning the barrier on in the middle of a collection has to make up for the changes that it
// missed, or it couldn't keep its promise. So it shades whatever anything black points at.
pub fn Collector.set_barrier(edit self, is_on: Bool) {
  claim (old self).switches_to(self, is_on)
  claim @has_barrier == is_on and @unscanned() == (old self).unscanned()
  claim hides_no_more(old self, self)

  if is_on { shade(edit @gray, @black, @heap.targets(@black)) }
  @has_barrier = is_on
  if is_on {
    proof hiding_takes_a_missed_reference(self)
  }
}

pub fn Collector.change(edit self, change: Change) {
  claim succeeds == (old self).allows_change(change)
  claim if fails { identical(self, old self) } else { (old self).changes_to(self, change) }
  claim if @phase == :marking { @unscanned() <= (old self).unscanned() }

  match change {
    :point(slot, target) => {
      @check_holder(slot)
      if not @heap.objects.has(target) or @heap.links.get(slot) == target { fail Refusal.senseless }
      @check_reach(target)
      @write(slot, target)
    }
    :clear(slot) => {
      @check_holder(slot)
      @heap.clear(slot)
    }
    :move(from, to) => {
      @check_holder(from)
      @check_holder(to)
      target = @heap.links.get(from) else fail Refusal.senseless
      if from == to { fail Refusal.senseless }
      @write(to, target)
      @heap.clear(from)
    }
    :create(slot, object) => {
      @check_holder(slot)
      if @heap.has(object) { fail Refusal.senseless }
      @allocate(object)
      @heap.point(slot, object)
    }
    :clone(slot, object, original, field_count) => {
      if not @heap.objects.has(original) or @heap.has(object) { fail Refusal.senseless }
      @check_reach(original)
      @check_holder(slot)
      @allocate(object)
      @copy_fields(original, object, field_count)

      // This comes last, since the slot may be one of the original's.
      @heap.point(slot, object)
    }
  }
}

pub fn Collector.sketch(edit self, sketch: Sketch) {
  claim succeeds == (old self).allows_sketch(sketch)
  claim if fails { identical(self, old self) } else { (old self).sketches_to(self, sketch) }
  claim if @phase == :marking { @unscanned() <= (old self).unscanned() }
  claim hides_no_more(old self, self)

  match sketch {
    :add_variable(id) => {
      if @heap.has(id) { fail Refusal.senseless }
      @heap.add_variable(id)
      if @phase != :idle { @black.push(id) }
      proof empty_variable_reaches_nothing(old @heap, @heap, id)
      proof scanning_loses_nothing(old self, self)
    }
    :add_object(id) => {
      if @phase != :idle { fail Refusal.collecting }
      if @heap.has(id) { fail Refusal.senseless }
      @heap.add_object(id)
    }
    :erase(id) => {
      if @phase != :idle { fail Refusal.collecting }
      if not @heap.has(id) { fail Refusal.senseless }
      @heap.remove([id])
    }
  }
}

// A new object is born black, since the collector may be done with its holder.
fn Collector.allocate(edit self, object: Id) {
  proved require not @heap.has(object)

  @heap.add_object(object)
  if @phase != :idle { @black.push(object) }
}

// A black copy is never scanned, so each of its references has to go through the barrier.
fn Collector.copy_fields(edit self, original: Id, object: Id, field_count: FieldCount) {
  proved require @heap.objects.has(object) and object != original and not @doomed.has(original)
  proved require every field: Field { not @heap.links.has(Slot { holder: object, field }) }
  claim @has_copied(old self, original, object, field_count)

  for field in 0..field_count {
    invariant @has_copied(old self, original, object, field)

    if @heap.links.get(Slot { holder: original, field }) is some(target) {
      @write(Slot { holder: object, field }, target)
    }
  }
}

// All that has happened since `before` is that the first `count` fields were copied.
spec fn Collector.has_copied(
  self,
  before: Collector,
  original: Id,
  object: Id,
  count: Int,
) -> Bool {
  links = before.heap.links
  (@phase, @has_barrier, @black, @doomed)
      == (before.phase, before.has_barrier, before.black, before.doomed)
    and @heap.variables == before.heap.variables
    and @heap.objects == before.heap.objects
    and (every slot: Slot {
      @heap.links.get(slot)
        == if slot.holder == object and slot.field < count {
          links.get(Slot { holder: original, field: slot.field })
        } else {
          links.get(slot)
        }
    })
    and every id: Id {
      @gray.has(id)
        == (before.gray.has(id)
          or (@has_barrier
            and @phase == :marking
            and not @black.has(id)
            and any slot, target in links {
              slot.holder == original and slot.field < count and target == id
            }))
    }
}

// Stores a reference, and then runs the write barrier, which is Dijkstra's.
fn Collector.write(edit self, slot: Slot, target: Id) {
  proved require @heap.has(slot.holder) and @heap.objects.has(target) and not @doomed.has(target)

  @heap.point(slot, target)
  if @has_barrier and @phase == :marking { shade(edit @gray, @black, [target]) }
}

fn Collector.check_holder(self, slot: Slot) {
  if not @heap.has(slot.holder) { fail Refusal.senseless }
  @check_reach(slot.holder)
}

// Between collections the teacher is only drawing, and may touch anything.
fn Collector.check_reach(self, id: Id) {
  claim fails == (@phase != :idle and not @heap.reaches(id))
  claim if succeeds { not @doomed.has(id) }

  proof chains_stay(@heap.links, @heap.variables, [], other => not @doomed.has(other))
  if @phase != :idle and not @heap.reachable().has(id) { fail Refusal.out_of_reach(id) }
}
