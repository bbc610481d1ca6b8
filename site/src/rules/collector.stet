// An incremental mark-and-sweep collector, with the usual three colors.
import json { Json }
import ./heap { Heap }
import ./paths { Field, FieldCount, Id, Slot, chains_grow, chains_stay, leads }

part changes, effects, hiding, covering

// `swept` is the pause after the sweep, while the survivors are still black.
pub type Phase = idle | marking | swept

pub type Color = white | gray | black

// What the collector's next step would be.
pub type Step = start | scan(Id) | sweep | finish

pub type Collector {
  pub readonly heap: Heap,
  pub readonly has_barrier: Bool,
  pub readonly phase: Phase = :idle,

  // What has been found and is waiting to be scanned, oldest first.
  pub readonly gray: List<Id> = [],

  // What has been scanned. That includes the variables, as soon as a collection starts.
  pub readonly black: List<Id> = [],

  // What was unreachable when this collection started. No step looks at it to decide anything.
  pub readonly doomed: List<Id> = [],
}
  claim if @phase == :idle { @black.is_empty() }
  claim if @phase != :marking { @gray.is_empty() and @doomed.is_empty() }
  claim if @phase != :idle {
    every id in @heap.variables { @black.has(id) }
  }
  claim if @phase == :swept {
    every id in @heap.objects { @black.has(id) }
  }
  claim every id in @gray { @heap.objects.has(id) and not @black.has(id) }
  claim every id in @black { @heap.has(id) }
  // With the barrier on, nothing black points at anything white.
  claim every slot, target in @heap.links {
    if @has_barrier and @black.has(slot.holder) { @black.has(target) or @gray.has(target) }
  }
  // The doomed stay white, since only they point at each other.
  claim every id in @doomed {
    @heap.objects.has(id) and not @black.has(id) and not @gray.has(id)
  }
  claim every slot, target in @heap.links {
    if @doomed.has(target) { @doomed.has(slot.holder) }
  }

pub fn Collector.new(take heap: Heap, has_barrier: Bool) -> Collector {
  Collector { heap, has_barrier }
}

pub fn Collector.color(self, id: Id) -> Color {
  if @black.has(id) { :black } else if @gray.has(id) { :gray } else { :white }
}

pub fn Collector.next_step(self) -> Step {
  match @phase {
    :idle => :start
    :marking => if @gray.first() is some(id) { :scan(id) } else { :sweep }
    :swept => :finish
  }
}

pub spec fn Collector.unscanned(self) -> Int { @heap.objects.count(id => not @black.has(id)) }

pub fn Collector.step(edit self) {
  claim @has_barrier == old @has_barrier
  claim (old self).steps_to(self)

  // Marking can't go on forever, since each step leaves less to scan, and no change leaves more.
  claim if old @phase == :marking { @phase == :swept or @unscanned() < (old self).unscanned() }

  // With the barrier on, no reachable object is freed.
  claim every id in old @heap.objects {
    if old @has_barrier and (old @heap).reaches(id) { @heap.objects.has(id) }
  }

  // A collection dooms what's unreachable as it starts, and frees all of that before it ends.
  claim if old @phase == :idle {
    every id in @heap.objects { @doomed.has(id) == not @heap.reaches(id) }
  }

  claim every id in old @doomed {
    if @phase == :marking { @doomed.has(id) } else { not @heap.has(id) }
  }

  // No step hides anything, and a reachable object is only freed if it's hidden.
  claim hides_no_more(old self, self)
  claim every id in old @heap.objects {
    if (old @heap).reaches(id) and not @heap.objects.has(id) { (old self).hides(id) }
  }

  if @has_barrier {
    proof hiding_takes_a_missed_reference(self)
  }

  match @next_step() {
    :start => @start()
    :scan(id) => @scan(id)
    :sweep => @sweep()
    :finish => self = Collector(@heap, @has_barrier)
  }
}

fn Collector.start(edit self) {
  proved require @phase == :idle
  claim every id: Id { not @hides(id) }

  proof chains_grow(@heap.links, @heap.variables, [])
  @phase = :marking
  @doomed = @heap.garbage()
  @black = @heap.variables
  shade(edit @gray, @black, @heap.targets(@heap.variables))
  proof hiding_takes_a_missed_reference(self)
}

fn Collector.scan(edit self, id: Id) {
  proved require @gray.has(id)
  claim @unscanned() < (old self).unscanned()
  claim hides_no_more(old self, self)

  @gray.retain(other => other != id)
  @black.push(id)
  shade(edit @gray, @black, @heap.targets([id]))
  proof scanning_loses_nothing(old self, self)
}

fn Collector.sweep(edit self) {
  proved require @phase == :marking and @gray.is_empty()
  claim (old self).sweeps_to(self)
  claim every id in old @heap.objects {
    if (old self).will_keep(id) { @heap.objects.has(id) }
  }

  proof chains_stay(@heap.links, @gray, @black, _ => false)
  white = @heap.objects.filter(id => not @black.has(id))
  @heap.remove(white)
  @doomed.clear()
  @phase = :swept
}

// Turns whichever of `found` are white to gray.
fn shade(edit gray: List<Id>, black: [Id], found: [Id]) {
  claim every id: Id {
    gray.has(id) == (old gray.has(id) or (found.has(id) and not black.has(id)))
  }

  for id in found {
    if not black.has(id) and not gray.has(id) { gray.push(id) }
  }
}
