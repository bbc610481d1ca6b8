import messages
import ../board/scene { Scene }
import ./correction { Correction }
import ./examples { Example }
import ./lesson { Bookmark, Whereabouts }
import ./narration { account_at, headline_at }

with Intl = messages.English {}

test "a lesson that has been tampered with isn't read" {
  lesson = Example.lost_object.lesson()
  text = json.encode(lesson)
  expect read_lesson(text) == lesson
  for (from, to) in [
    (`"now":0`, `"now":7`),
    (`["next","last"]`, `["next"]`),
    (`"is_variable":true`, `"is_variable":false`),
    (`"objects":[1,2,3,4,5]`, `"objects":[1,2,3,4,5,6]`),
    (`"objects":[1,2,3,4,5]`, `"objects":[1,2,3,4,5,5]`),
    (`"objects":[1,2,3,4,5]`, `"objects":[1,2,3,4]`),
    (`{"clear":{"holder":2`, `{"clear":{"holder":4`),
    (`"id":1,`, `"id":0,`),
    (`"name":"A"`, `"name":" "`),
  ] {
    expect text.contains(from) and read_lesson(text.replace(from, to)) is none
  }
}

test "a file from before there were copies plays as it did, and is written back the same" {
  text =
    `{"title":"Old","figures":[{"name":"x","place":{"x":0,"y":0},"is_variable":true,"fields":[]},`
      + `{"name":"A","place":{"x":0,"y":0},"is_variable":false,"fields":["a","b"]},`
      + `{"name":"B","place":{"x":0,"y":0},"is_variable":false,"fields":["a","b"]},`
      + `{"name":"C","place":{"x":0,"y":0},"is_variable":false,"fields":["a","b"]}],`
      + `"tape":{"drawing":{"variables":[0],"objects":[1,2],`
      + `"links":[[{"holder":0,"field":0},1],[{"holder":1,"field":0},2]]},"has_barrier":true,`
      + `"events":["step",{"barrier":false},`
      + `{"change":{"move":[{"holder":1,"field":0},{"holder":0,"field":0}]}},`
      + `{"change":{"create":[{"holder":2,"field":0},3]}},"step","step"]},"now":6,"bookmarks":[]}`
  lesson = read_lesson(text) else panic("it's a sound lesson")
  played = lesson.tape.timeline()
  expect List.filled_by(5, n => headline_at(lesson.figures, played, n + 2))
    == ["Barrier off", "x = A.a; A.a = null", "B.a = new C", "Scan A", "Sweep"]
  expect played.lost_at_end() == [2] and json.encode(lesson) == text
}

test "a file isn't read if a copy in it fills a field that the object doesn't have" {
  var lesson = Example.lost_object.lesson()
  lesson.visit(1)
  perform(edit lesson, :clone(0, 1))
  expect lesson.figures[6].fields == ["next", "last"] and read_lesson(json.encode(lesson)) == lesson
  lesson.figures[6].fields.pop()
  expect read_lesson(json.encode(lesson)) is none
}

test "a lesson isn't read if only a bookmark's tape can't be played" {
  var lesson = Example.lost_object.lesson()
  lesson.bookmarks[6].tape.events.insert(1, :sketch(:erase(1)))
  expect read_lesson(json.encode(lesson)) is none
}

test "a file is read if it has two bookmarks for one moment" {
  var lesson = Example.lost_object.lesson()
  lesson.bookmarks[1].tape = lesson.bookmarks[0].tape
  expect read_lesson(json.encode(lesson)) == lesson
}

test "a file with any choice of bookmarks can be presented from end to end, both ways" (
  picks: [u8],
) {
  var lesson = Example.lost_object.lesson()
  slides = copy lesson.bookmarks
  lesson.bookmarks =
    List.filled_by(min(picks.size, 6), id => Bookmark { ..pick(slides, picks[id]), id })
  var opened = read_lesson(json.encode(lesson)) else panic("it's a sound lesson")
  for position in 0..opened.bookmarks.size {
    opened.visit(position)
    whereabouts = Whereabouts {}.showing(opened, position)
    expect whereabouts.here(opened) == position
    expect (whereabouts.next(opened) else opened.bookmarks.size) == position + 1
    expect Int(whereabouts.previous(opened) else -1) == Int(position) - 1
  }
}

test "a shelf isn't read whole if any lesson is damaged, or two share an id" {
  var shelf = Shelf.of(Lesson.blank("One"))
  shelf.add(Example.cycles.lesson())
  expect read_shelf(json.encode(shelf)) == shelf

  var damaged = copy shelf, twins = copy shelf
  damaged.entries[1].lesson.figures.pop()
  twins.entries[1].id = 0
  expect read_shelf(json.encode(damaged)) is none and read_shelf(json.encode(twins)) is none
}

fn titles(found: Salvage) -> List<Text> {
  (found.shelf else return []).entries.map(entry => entry.lesson.title)
}

// The second title looks like the text around a lesson.
const three_titles: List<Text> = ["Um", `"id":0,"lesson":{} "open_id":0`, "Três"]

fn three_lessons() -> Shelf {
  var shelf = Shelf.of(Lesson.blank(three_titles[0]))
  for title in three_titles[1..] { shelf.add(Lesson.blank(title)) }
  shelf
}

test "damage around the lessons loses none of them, and leaves a shelf that reads back" {
  for (from, to) in [
    (`{"id":1,`, `{"id":0,`),
    (`{"id":0,`, `{"id":"zero",`),
    (`{"id":1,`, `{`),
    (`"open_id":2`, `"open_id":null`),
    (`"entries"`, `"entradas"`),
    (`],"open_id":2}`, ""),
  ] {
    text = json.encode(three_lessons()).replace(from, to)
    found = salvage(text)
    expect read_shelf(text) is none and titles(found) == three_titles and found.unread_count == 0
    expect found.shelf is some(shelf) and read_shelf(json.encode(shelf)) == shelf
  }
}

test "wherever a saved text is cut off, each lesson before the cut is kept" {
  shelf = three_lessons()
  whole = json.encode(shelf)
  for size in 0..=whole.size {
    text = whole.first_bytes(size)
    complete = shelf.entries.filter(entry => text.contains(json.encode(entry.lesson)))
    expect titles(salvage(text)) == complete.map(entry => entry.lesson.title)
  }
}

test "removing the last lesson leaves the spare one" {
  var shelf = Shelf.of(Lesson.blank("One"))
  shelf.add(Lesson.blank("Two"))
  expect shelf.open().lesson.title == "Two"
  shelf.remove(1, Lesson.blank("Spare"))
  expect shelf.open().lesson.title == "One"
  shelf.remove(0, Lesson.blank("Spare"))
  expect shelf.entries.map(entry => entry.lesson.title) == ["Spare"]
}

// Numbers are taken modulo what there is to choose from.
type Deed =
  | forward
  | go_to(u8)
  | flip
  | point(u8, u8)
  | clear(u8)
  | move(u8, u8)
  | create(u8)
  | clone(u8, u8)
  | add(Bool)
  | erase(u8)
  | add_field(u8)
  | remove_field(u8)
  | bookmark
  | visit(u8)
  | drop_later

fn pick<T: Copy>(choices: [T], number: u8) -> T { choices[Int(number) % choices.size] }

fn perform(edit lesson: Lesson, deed: Deed) {
  now = lesson.tape.timeline().moments[lesson.now]
  cards = Scene(lesson.figures, lesson.tape.timeline(), lesson.now).cards
  (ids, slots) = (cards.map(card => card.id), cards.flat_map(card => card.slots()))
  if cards.is_empty() or slots.is_empty() { return }
  match deed {
    :forward => lesson.go_forward()
    :go_to(n) => lesson.go_to(Int(n) % (lesson.tape.events.size + 1))
    :flip => lesson.act(:barrier(not now.has_barrier))
    :point(slot, id) => lesson.act(:change(:point(pick(slots, slot), pick(ids, id))))
    :clear(slot) => lesson.act(:change(:clear(pick(slots, slot))))
    :move(from, to) => lesson.act(:change(:move(pick(slots, from), pick(slots, to))))
    :create(slot) => _ = lesson.add(lesson.new_figure(false), slot: pick(slots, slot))
    :clone(slot, id) => {
      original = pick(ids, id)
      figure = Figure { ..lesson.new_figure(false), fields: lesson.figures[original].fields }
      lesson.add_copy(figure, original, pick(slots, slot))
    }
    :add(is_variable) => _ = lesson.add(lesson.new_figure(is_variable))
    :erase(id) => lesson.act(:sketch(:erase(pick(ids, id))))
    :add_field(id) => lesson.add_field(pick(ids, id))
    :remove_field(id) => lesson.remove_field(pick(ids, id))
    :bookmark => lesson.add_bookmark()
    :visit(n) => lesson.visit(Int(n) % lesson.bookmarks.size)
    :drop_later => lesson.drop_later_moments()
  }
}

test "whatever the teacher does, every moment can be told and the lesson reads back" (
  deeds: List<Deed>,
) {
  var lesson = Example.lost_object.lesson()
  for deed in deeds[..min(deeds.size, 30)] {
    perform(edit lesson, deed) catch _ {}
    expect not headline_at(lesson.figures, lesson.tape.timeline(), lesson.now).is_empty()
    expect not account_at(lesson.figures, lesson.tape.timeline(), lesson.now).is_empty()
  }

  expect read_lesson(json.encode(lesson)) == lesson
}

// The page offers only the edits to a drawing, and has the correction name cards and keep fields.
fn revise(edit correction: Correction, deed: Deed) {
  var draft = copy correction.draft.lesson
  (ids, reserved) = (draft.tape.ids(), correction.reserved())
  match deed {
    :forward | :go_to(_) | :flip | :bookmark | :visit(_) | :drop_later => {}
    :add(is_variable) => _ = draft.add(draft.new_figure(is_variable, reserved: reserved))
    :remove_field(n) => if not ids.is_empty() {
      draft.remove_field(pick(ids, n), reserved: reserved)
    }
    else => perform(edit draft, deed)
  }

  correction.revise(draft)
}

test "whatever the teacher has done, and then corrects, the lesson reads back" (
  deeds: List<Deed>,
  edits: List<Deed>,
) {
  var lesson = Example.lost_object.lesson()
  for deed in deeds[..min(deeds.size, 15)] {
    perform(edit lesson, deed) catch _ {}
  }

  var correction = Correction(lesson)
  for deed in edits[..min(edits.size, 15)] {
    revise(edit correction, deed) catch _ {}
    corrected = correction.outcome().lesson
    expect read_lesson(json.encode(corrected)) == corrected
  }
}
