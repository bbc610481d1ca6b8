// How an object or a variable is shown. The collector knows nothing of this.
import json { Json }
import ../rules/paths { most_fields }

pub const board_width = 1200
pub const board_height = 600

pub const longest_name = 10
pub type Name = Text where not it.is_blank() and it.char_count() <= longest_name

// The top left corner of a card.
pub data Place { x: Int, y: Int } where 0 <= x <= board_width and 0 <= y <= board_height
pub Place is Json

// A variable has no named fields, and one slot.
pub data Figure { name: Name, place: Place, is_variable: Bool = false, fields: List<Name> = [] }
  where fields.size <= most_fields

pub Figure is Json

pub fn Figure.slot_count(self) -> Size {
  if @is_variable { 1 } else { @fields.size }
}

// Gives the first of these letters that isn't taken, and after them goes on with A2, B2 and so on.
pub fn unused_name(letters: Str, taken: [Name]) -> Name {
  var round = 1
  loop {
    for letter in letters.chars {
      name = Name(if round == 1 { "{letter}" } else { "{letter}{round}" })
      if not taken.has(name) { return name }
    }

    round += 1
  }
}

expect unused_name("ABC", ["A", "C"]) == "B"
expect unused_name("xy", ["x", "y", "x2"]) == "y2"
