// Opening the page when what the browser has saved is damaged.
import json
import test_tabs { BrowserTab, css, open_blank_tab, open_tab, role }
import ../lesson/lesson { Lesson }
import ./acting { choose }
import ./stories { steps, story }

with test_tabs

fn aula(number: Int) -> Lesson {
  Lesson { ..story("AB", [], steps(7)), title: "Aula {number}" }
}

// The text of a shelf, from the text of each of its lessons.
fn shelf_text(lessons: [Text], open_id: Int) -> Text {
  entries = List.filled_by(lessons.size, id => "\{\"id\":{id},\"lesson\":{lessons[id]}}")
  "\{\"entries\":[{entries.join(",")}],\"open_id\":{open_id}}"
}

// Three lessons, of which the second was open, and has `to` in place of `from`.
fn second_damaged(from: Str, to: Str) -> Text {
  shelf_text(
    [json.encode(aula(1)), json.encode(aula(2)).replace(from, to), json.encode(aula(3))],
    1,
  )
}

fn open_over(text: Str) -> BrowserTab {
  tab = open_blank_tab()
  tab.store(:local, "gc-lessons", text)
  tab.visit("/")
  tab
}

fn listed(tab: BrowserTab) -> List<Text> {
  tab.click("Lessons")
  titles = tab.texts(role(:menuitemradio))
  tab.press("escape")
  titles
}

const title = "Title of the lesson"
const download = "Download the saved text"
const discard = "Discard the saved text"

fn downloaded(tab: BrowserTab, button: Str = download) -> Text {
  tab.click(button)
  file = tab.downloads().last() else panic("there should be a download")
  file.body.utf8() else panic("it should be text")
}

test "a damaged lesson doesn't hide the others, and its text is on offer until it's discarded" {
  text = each(second_damaged(`"now":7`, `"now":99`), second_damaged(json.encode(aula(2).tape), "5"))
  tab = open_over(text)
  expect tab.value(title) == "Aula 1" and listed(tab) == ["Aula 1", "Aula 3"]
  expect tab.texts(css(".damage p")) == ["One lesson couldn't be read."]
  tab.type(title, "Nova")
  tab.reload()
  expect listed(tab) == ["Nova", "Aula 3"] and downloaded(tab) == text
  tab.click(discard)
  tab.reload()
  expect not tab.is_visible(download) and listed(tab) == ["Nova", "Aula 3"]
  expect tab.stored_keys(:local) == ["gc-lessons"]
}

test "if nothing can be read the page starts afresh, and still offers the text" {
  tab = open_over("[broken")
  expect tab.value(title) == "The lost object" and tab.has_text(role(:alert), "a fresh start")
  tab.click("Next")
  tab.reload()
  expect downloaded(tab) == "[broken"
  tab.click("Present")
  expect not tab.is_visible(download) and tab.count(role(:alert)) == 0
}

// Positions are taken modulo the text's size.
type Harm = spared | wrong_moment | wrong_type | wrong_field | cut_short(u16) | stray_quote(u16)
type Harms = List<Harm> where 1 <= it.size <= 4

fn harmed(text: Str, harm: Harm) -> Text {
  match harm {
    :spared => text
    :wrong_moment => text.replace(`"now":7`, `"now":99`)
    :wrong_type => "null"
    :wrong_field => text.replace(`"field":0`, `"field":1`)
    :cut_short(at) => text.first_bytes(Int(at) % text.size)
    :stray_quote(at) => "{text[..Int(at) % text.size]}\"{text[Int(at) % text.size..]}"
  }
}

test "however some lessons are damaged, the rest are kept in order, and so is the text" (
  harms: Harms,
  pick: u8,
) {
  open_id = Int(pick) % harms.size
  ids = List.filled_by(harms.size, id => id)
  text = shelf_text(ids.map(id => harmed(json.encode(aula(id)), harms[id])), open_id)
  var sound = ids.filter(id => harms[id] == :spared).map(id => "Aula {id}")
  lost = harms.size - sound.size
  if sound.is_empty() { sound.push("The lost object") }

  tab = open_over(text)
  for _ in 0..2 {
    expect listed(tab) == sound
    expect tab.value(title) == if harms[open_id] == :spared { "Aula {open_id}" } else { sound[0] }
    if lost == 0 {
      expect tab.count(role(:alert)) == 0
    } else {
      count = if lost == 1 { "One lesson" } else { "{lost} lessons" }
      expect tab.has_text(role(:alert), "{count} couldn't be read.") and downloaded(tab) == text
      expect tab.has_text(role(:alert), "a fresh start") == (lost == harms.size)
    }

    tab.click("Next")
    tab.reload()
  }
}

fn wrong_moment() -> Text { second_damaged(`"now":7`, `"now":99`) }

test "an offer that's discarded before any work stays gone, in every tab" {
  first = open_over(wrong_moment())
  second = open_tab("/")
  expect second.is_visible(download)
  first.click(discard)
  expect not first.is_visible(download) and not second.is_visible(download)
  first.reload()
  expect not first.is_visible(download) and listed(first) == ["Aula 1", "Aula 3"]
}

test "a second damaged text doesn't take the place of the first" {
  tab = open_over("[broken")
  tab.click("Next")
  tab.store(:local, "gc-lessons", wrong_moment())
  expect listed(tab) == ["Aula 1", "Aula 3"]
  tab.click("Next")
  tab.reload()
  expect downloaded(tab, css(".damage:nth-child(1) button", text: download)) == "[broken"
  tab.click(css(".damage:nth-child(1) button", text: discard))
  expect downloaded(tab) == wrong_moment()
}

test "a tab that didn't hear of the damage doesn't save over the sound lessons" {
  tab = open_over(shelf_text([json.encode(aula(1))], 0))
  tab.store(:local, "gc-lessons", wrong_moment(), is_heard: false)
  tab.type(title, "Nova")
  tab.reload()
  expect listed(tab) == ["Nova", "Aula 3"] and downloaded(tab) == wrong_moment()
}

test "a full browser loses neither the sound lessons nor the text" {
  tab = open_over(wrong_moment())
  tab.set_storage_full(true)
  tab.type(title, "Nova")
  tab.click("Next")
  expect listed(tab) == ["Nova", "Aula 3"] and downloaded(tab) == wrong_moment()
  tab.set_storage_full(false)
  tab.click("Next")
  tab.reload()
  expect listed(tab) == ["Nova", "Aula 3"] and downloaded(tab) == wrong_moment()
}

test "a text that's too large to copy stays where it is, and discarding it saves the work" {
  set_time_limit(120s)
  text = second_damaged(`"now":7`, "\"now\":\"{"x".repeat(3_000_000)}\"")
  tab = open_over(text)
  _ = tab.bounding_box(css(".board"))  // This moves the test to Chromium, whose room is real.
  tab.type(title, "N")
  expect tab.has_text(role(:alert), "couldn't be saved") and downloaded(tab) == text
  expect tab.stored(:local, "gc-lessons") == text
  tab.click(discard)
  expect not tab.is_visible(download)
  tab.reload()
  expect not tab.is_visible(download) and listed(tab) == ["N", "Aula 3"]
}

test "lessons that an earlier version of the page set aside come back, just once" {
  tab = open_blank_tab()
  tab.store(:local, "gc-lessons", shelf_text([json.encode(aula(4)), json.encode(aula(3))], 0))
  tab.store(:local, "gc-lessons.unread", wrong_moment())
  tab.visit("/")
  expect tab.value(title) == "Aula 4" and listed(tab) == ["Aula 4", "Aula 3", "Aula 1"]
  choose(tab, "Aula 1")
  tab.type(title, "Nova")
  tab.reload()
  expect listed(tab) == ["Aula 4", "Aula 3", "Nova"] and downloaded(tab) == wrong_moment()
}

test "the offer is in Portuguese too" {
  tab = open_over(wrong_moment())
  tab.click("Português")
  expect tab.texts(css(".damage p")) == ["Não foi possível ler uma aula."]
  expect downloaded(tab, "Baixar o texto salvo") == wrong_moment()
}
