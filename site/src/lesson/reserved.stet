// The cards and fields that an edit has to leave alone, though the lesson that's being edited may
// not use them. A correction's draft has only a drawing, so it reserves what its stories need.
// Nothing is reserved outside a correction.
import ../rules/paths { Id, Slot }
import ./tape { Tape }

// The stories as they were first told, by whether the correction reaches them. A change that's left
// out for now may come back with the next edit, so what it makes or uses counts too.
pub data Reserved { reached: List<Tape> = [], unreached: List<Tape> = [] }

// Every object and variable in the stories that are reached.
pub fn Reserved.ids(self) -> List<Id> { Set.of(@reached.flat_map(tape => tape.ids())).keys() }

// Those that aren't in the drawing, and are made or drawn later.
pub fn Reserved.later_ids(self) -> List<Id> {
  Set.of(@reached.flat_map(tape => tape.events.filter_map(event => event.newcomer()))).keys()
}

// The old drawing no longer holds on to a field, unless it's that of a story which isn't reached.
pub fn Reserved.has_field(self, field: Slot) -> Bool {
  @reached.any(tape => tape.changes_use(field)) or @unreached.any(tape => tape.uses(field))
}
