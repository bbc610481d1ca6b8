// Saved texts that couldn't be read whole. Each is kept to the letter until the teacher discards
// it.
import browser
import json
import ../lesson/shelf { Shelf, salvage }

pub const shelf_key = "gc-lessons"

// Stet won't save over a text that it can't read until it has copied that here.
const copy_key = "gc-lessons.unread"

// The next copy would replace that one, so each is moved on to a key of its own, if there's room.
const kept_prefix = "gc-lessons.damaged."

// A damaged text stays where it was found until the first save.
var in_place: Text? = none
var kept: List<Text> = []

pub live texts = Set.of(if @in_place is some(text) { @kept + [text] } else { @kept }).keys()
pub live salvaged: Shelf? = if @in_place is some(text) { salvage(text).shelf } else { none }

pub fn look(is_damaged: Bool) {
  @in_place = if is_damaged { Storage.get(:local, shelf_key) } else { none }
  @kept = kept_keys().filter_map(key => Storage.get(:local, key))
}

fn kept_keys() -> List<Text> {
  Storage.keys(:local).filter(key => key.starts_with(kept_prefix) or key == copy_key)
}

// Gives the text that it has moved, if any.
pub fn keep_the_copy() -> ignorable Text? {
  text = try Storage.get(:local, copy_key)
  var number = 1
  while Storage.get(:local, "{kept_prefix}{number}") is not none { number += 1 }
  if not Storage.set(:local, "{kept_prefix}{number}", text) { return none }
  _ = Storage.set(:local, copy_key, none)
  text
}

pub fn download(text: Str) { Files.download(File([text], "gc-lessons.txt")) }

// If the text is still in place, `shelf` is saved over it.
pub fn discard(text: Str, shelf: Shelf) {
  _ = Storage.set_if_unchanged(:local, shelf_key, text, json.encode(shelf))
  for key in kept_keys() {
    if Storage.get(:local, key) == text { _ = Storage.set(:local, key, none) }
  }
}
