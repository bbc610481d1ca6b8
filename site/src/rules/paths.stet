// What it means for references to lead somewhere, and a search that finds where they lead.
import json { Json }

// Names an object or a variable.
pub type Id = Int

pub const most_fields = 4
pub type Field = Int where 0 <= it < most_fields
pub type FieldCount = Int where 0 <= it <= most_fields

// A place that can hold a reference. A variable has just one, which is its field 0.
pub data Slot { holder: Id, field: Field = 0 }
pub Slot is Json

// Where each slot points. A slot that isn't here points at no object.
pub type Links = Map<Slot, Id>

pub spec data Hops { count: Int }

pub spec fn leads_within(links: Links, starts: [Id], shut: [Id], end: Id, hops: Int) -> Bool {
  decreases max(hops, 0)

  starts.has(end)
    or (hops > 0 and any slot, target in links {
      target == end
        and not shut.has(slot.holder)
        and leads_within(links, starts, shut, slot.holder, hops - 1)
    })
}

// Some chain of references goes from one of `starts` to `end`, without using a reference that's
// held by one of `shut`.
pub spec fn leads(links: Links, starts: [Id], shut: [Id], end: Id) -> Bool {
  opaque
  any hops: Hops { leads_within(links, starts, shut, end, hops.count) }
}

// A chain can begin at any start, and can be made longer by any reference that isn't shut.
pub proof fn chains_grow(links: Links, starts: [Id], shut: [Id]) {
  claim every start in starts { leads(links, starts, shut, start) }
  claim every slot, target in links {
    if leads(links, starts, shut, slot.holder) and not shut.has(slot.holder) {
      leads(links, starts, shut, target)
    }
  }

  prove every start in starts { leads(links, starts, shut, start) } by {
    counted(links, starts, shut, start, Hops { count: 0 })
  }

  prove every slot, target in links {
    every hops: Hops {
      if leads_within(links, starts, shut, slot.holder, hops.count) and not shut.has(slot.holder) {
        leads(links, starts, shut, target)
      }
    }
  } by {
    counted(links, starts, shut, target, Hops { count: max(hops.count, 0) + 1 })
  }
}

proof fn counted(links: Links, starts: [Id], shut: [Id], end: Id, hops: Hops) {
  claim if leads_within(links, starts, shut, end, hops.count) { leads(links, starts, shut, end) }
}

// No chain gets out of a region that has all the starts and that no reference leaves.
pub proof fn chains_stay(links: Links, starts: [Id], shut: [Id], is_inside: fn(Id) -> Bool) {
  require every start in starts { is_inside(start) }
  require every slot, target in links {
    if is_inside(slot.holder) and not shut.has(slot.holder) { is_inside(target) }
  }

  claim every end: Id {
    if leads(links, starts, shut, end) { is_inside(end) }
  }

  prove every end: Id, hops: Hops {
    if leads_within(links, starts, shut, end, hops.count) { is_inside(end) }
  } by {
    stays_within(links, starts, shut, is_inside, end, hops.count)
  }
}

proof fn stays_within(
  links: Links,
  starts: [Id],
  shut: [Id],
  is_inside: fn(Id) -> Bool,
  end: Id,
  hops: Int,
) {
  require every start in starts { is_inside(start) }
  require every slot, target in links {
    if is_inside(slot.holder) and not shut.has(slot.holder) { is_inside(target) }
  }

  claim if leads_within(links, starts, shut, end, hops) { is_inside(end) }
  decreases max(hops, 0)

  if hops > 0 {
    prove every slot, _ in links {
      if leads_within(links, starts, shut, slot.holder, hops - 1) { is_inside(slot.holder) }
    } by {
      stays_within(links, starts, shut, is_inside, slot.holder, hops - 1)
    }
  }
}

// Lists all that `starts` lead to, including themselves.
pub fn search(links: Links, starts: [Id], shut: [Id]) -> List<Id> {
  claim every id: Id { result.has(id) == leads(links, starts, shut, id) }

  proof chains_grow(links, starts, shut)
  var found: List<Id> = starts
  while one_further(links, found, shut) is some(next) {
    invariant every id in found { leads(links, starts, shut, id) }
    decreases links.values().count(target => not found.has(target))

    found.push(next)
  }

  proof chains_stay(links, starts, shut, id => found.has(id))
  found
}

// Finds an object that's new, and one reference away from what has been found.
fn one_further(links: Links, found: [Id], shut: [Id]) -> Id? {
  for slot, target in links {
    if found.has(slot.holder) and not shut.has(slot.holder) and not found.has(target) {
      return target
    }
  }

  none
}
