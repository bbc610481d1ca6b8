// Opening the page when what the browser has saved is damaged.
import json
import test_tabs { BrowserTab, css, open_blank_tab, role }
import ./lesson/lesson { Lesson }
import ./stories { steps, story }

with test_tabs

fn aula(number: Int) -> Lesson {
  Lesson { ..story("AB", [], steps(7)), title: "Aula {number}" }
}

// The text of a shelf, from the text of each of its lessons.
fn shelf_text(lessons: [Text], open_id: Int) -> Text {
  entries = List.filled_by(lessons.size, id => "\{\"id\":{id},\"lesson\":{lessons[id]}}")
  "\{\"entries\":[{entries.join(",")}],\"open_id\":{open_id}}"
}

// Three lessons, of which the second was open, and has `to` in place of `from`.
fn second_damaged(from: Str, to: Str) -> Text {
  shelf_text(
    [json.encode(aula(1)), json.encode(aula(2)).replace(from, to), json.encode(aula(3))],
    1,
  )
}

fn open_over(text: Str) -> BrowserTab {
  tab = open_blank_tab()
  tab.store(:local, "gc-lessons", text)
  tab.visit("/")
  tab
}

fn listed(tab: BrowserTab) -> List<Text> {
  tab.click("Lessons")
  titles = tab.texts(role(:menuitemradio))
  tab.press("escape")
  titles
}

const title = "Title of the lesson"
const download = "Download the saved text"
const discard = "Discard the saved text"

fn downloaded(tab: BrowserTab, button: Str = download) -> Text {
  tab.click(button)
  file = tab.downloads().last() else panic("there should be a download")
  file.body.utf8() else panic("it should be text")
}

test "a damaged lesson doesn't hide the others, and its text is on offer until it's discarded" {
  text = each(second_damaged(`"now":7`, `"now":99`), second_damaged(json.encode(aula(2).tape), "5"))
  tab = open_over(text)
  expect tab.value(title) == "Aula 1" and listed(tab) == ["Aula 1", "Aula 3"]
  expect tab.texts(css(".damage p")) == ["One lesson couldn't be read."]
  tab.type(title, "Nova")
  tab.reload()
  expect listed(tab) == ["Nova", "Aula 3"] and downloaded(tab) == text
  tab.click(discard)
  tab.reload()
  expect not tab.is_visible(download) and listed(tab) == ["Nova", "Aula 3"]
  expect tab.stored_keys(:local) == ["gc-lessons"]
}

test "if nothing can be read the page starts afresh, and still offers the text" {
  tab = open_over("[broken")
  expect tab.value(title) == "The lost object" and tab.has_text(role(:alert), "a fresh start")
  tab.click("Next")
  tab.reload()
  expect downloaded(tab) == "[broken"
  tab.click("Present")
  expect not tab.is_visible(download) and tab.count(role(:alert)) == 0
}
