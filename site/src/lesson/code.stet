// Slots and changes, written as a program would have them.
import ../rules/collector { Change }
import ../rules/paths { Slot }
import ./figure { Figure }

pub fn slot_code(figures: [Figure], slot: Slot) -> Text {
  holder = figures[slot.holder]
  if holder.is_variable { holder.name } else { "{holder.name}.{holder.fields[slot.field]}" }
}

pub fn change_code(figures: [Figure], change: Change) -> Text {
  match change {
    :point(slot, target) => "{slot_code(figures, slot)} = {figures[target].name}"
    :clear(slot) => "{slot_code(figures, slot)} = null"
    :create(slot, object) => "{slot_code(figures, slot)} = new {figures[object].name}"
    :clone(slot, object, original, _) =>
      "{slot_code(figures, slot)} = new {figures[object].name}({figures[original].name})"
    :move(from, to) => {
      source = slot_code(figures, from)
      "{slot_code(figures, to)} = {source}; {source} = null"
    }
  }
}
