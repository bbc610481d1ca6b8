// Getting the sound lessons out of a saved text that can't be read as a whole.
part of shelf

// There's no shelf if no lesson could be read.
pub data Salvage { shelf: Shelf?, unread_count: Size }

// As much of an entry as could be read.
data Remnant { id: Int?, lesson: Lesson? }

pub fn salvage(text: Str) -> Salvage {
  (remnants, open_id) = parse_entries(text) else search_for_entries(text)
  reshelve(remnants, open_id)
}

fn reshelve(remnants: [Remnant], open_id: Int?) -> Salvage {
  spec sound = remnants.filter_map(remnant => remnant.lesson)

  claim match result.shelf {
    some(shelf) => shelf.entries.map(entry => entry.lesson) == sound
    none => sound.is_empty()
  }

  claim result.unread_count == remnants.count(remnant => remnant.lesson is none)

  var entries = List<Entry>(), spare_id = 0
  for done, remnant in remnants {
    invariant entries.map(entry => entry.lesson) == remnants[..done].filter_map(one => one.lesson)

    lesson = remnant.lesson else continue
    if remnant.id is some(id) and not entries.any(entry => entry.id == id) {
      entries.push(Entry { id, lesson })
    } else {
      while open_id == spare_id or remnants.any(other => other.id == spare_id) { spare_id += 1 }
      entries.push(Entry { id: spare_id, lesson })
      spare_id += 1
    }
  }

  unread_count = remnants.size - entries.size
  first = entries.first() else return Salvage { shelf: none, unread_count }
  open = entries.first_where(entry => entry.id == open_id) else first
  Salvage { shelf: Shelf { open_id: open.id, entries }, unread_count }
}

// Gives the entries, and the id of the one that was open.
fn parse_entries(text: Str) -> (List<Remnant>, Int?)? {
  doc = json.parse(text) catch _ { return none }
  var remnants = List<Remnant>()
  for entry in try doc.at("entries").as_list() {
    remnants.push(Remnant {
      id: entry.at("id").as_int(),
      lesson: read_lesson(entry.at("lesson").json()),
    })
  }

  (remnants, doc.at("open_id").as_int())
}

// One stray quote in one lesson, and the whole text is no longer JSON. The others can still be
// found by the names that the page wrote around them. A title or a caption can't be mistaken for
// one of those, since its quotes are escaped.
fn search_for_entries(text: Str) -> (List<Remnant>, Int?) {
  pieces = text.split_text(`"lesson":`).list()
  remnants = List.filled_by(pieces.size - 1, n => Remnant {
    id: last_number_named(`"id":`, pieces[n]),
    lesson: read_lesson(first_value(pieces[n + 1])),
  })

  (remnants, last_number_named(`"open_id":`, text))
}

fn last_number_named(name: Str, text: Str) -> Int? {
  [_, .., last] = text.split_text(name).list() else return none
  json.try_decode<Int>(first_value(last))
}

// Leaves off whatever follows the JSON that `text` starts with.
fn first_value(text: Str) -> Str {
  text.first_bytes(json.find_error(text, false)?.offset else text.size)
}
