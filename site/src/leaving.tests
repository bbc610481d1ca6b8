// The language link loads the page again, so it asks first if that would lose anything.
import messages
import test_tabs { BrowserTab, css, open_tab, role }
import ./reading { click_times, colors, moment }

with test_tabs
with Intl = messages.English {}

const correction = "Your open correction would be lost."
const history = "What you can undo or redo would be lost."
const unsaved = "The changes that couldn't be saved would be lost."

fn question(tab: BrowserTab) -> Text { tab.texts(css("dialog")).join("") }
fn is_in_english(tab: BrowserTab) -> Bool { tab.count("Português") == 1 }

test "the link asks before it loses a correction" {
  tab = open_tab("/")
  tab.press("c")
  tab.click("Add an object")
  tab.click("Português")
  expect question(tab).contains(correction)
  tab.click(css("dialog button", text: "Cancel"))
  expect is_in_english(tab) and tab.is_visible("Correcting the drawing")
  expect colors(tab) == "A B C D E F |  | "

  tab.click("Português")
  tab.click("Change the language")
  expect tab.value("Título da aula") == "O objeto perdido" and colors(tab) == "A B C D E |  | "
}

test "the link asks before it empties Undo" {
  tab = open_tab("/")
  tab.click("Add an object")
  tab.click(role(:tab, "Bookmarks"))
  tab.click("Go to bookmark 2")
  tab.click("Português")
  expect question(tab).contains(history)
  tab.press("escape")
  tab.click("Undo")
  expect colors(tab) == "A B C D E F |  | "
}

test "the link doesn't ask after mere steps" {
  tab = open_tab("/")
  click_times(tab, "Next", 2)
  tab.click("Português")
  expect not is_in_english(tab) and moment(tab) == "2"
}
