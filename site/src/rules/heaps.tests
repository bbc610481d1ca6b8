// Heaps for other tests to start from.
import ./heap { Heap }
import ./paths { Field, Id, Slot }

// Makes a heap from a list of references, each of which is a holder, its field and the target.
pub fn heap_of(variables: [Id], objects: [Id], references: [(Id, Field, Id)]) -> Heap {
  var heap = Heap()
  for id in variables { heap.add_variable(id) }
  for id in objects { heap.add_object(id) }
  for (holder, field, target) in references { heap.point(Slot { holder, field }, target) }
  heap
}
