// Making, captioning, ordering and going to bookmarks.
import test_tabs { BrowserTab, css, open_tab }
import ./acting { click_times, set_slot }
import ./reading { colors, fated, moment, stroke }

with test_tabs

fn summaries(tab: BrowserTab) -> List<Text> { tab.texts(css(".bookmark .summary")) }

test "bookmarks from two tellings of a story each show their own heap" {
  tab = open_tab("/")
  tab.click("Go to bookmark 7")
  expect colors(tab) == " |  | A B C" and tab.is_checked("Write barrier")
  expect tab.value("Caption") == "This time C survives, and only the garbage goes."
  tab.click("Go to bookmark 5")
  expect fated(tab, "lost") == "C" and not tab.is_checked("Write barrier")
  expect tab.count(css(".bookmark rect[data-fate=lost]")) == 1 and tab.count(css(".flag")) == 5
  expect tab.count(css(".toast")) == 0 and tab.is_disabled("Undo")
}

test "a new bookmark takes its place in the story, and is ready for a caption" {
  tab = open_tab("/")
  tab.click("Next")
  tab.click("Bookmark this moment")
  expect summaries(tab)[1] == "Start from the variables" and tab.is_focused("Caption")
  tab.type("Caption", "Começamos pelas raízes <b>")
  tab.click("Go to bookmark 4")
  tab.click("Go to bookmark 2")
  expect moment(tab) == "1" and tab.value("Caption") == "Começamos pelas raízes <b>"
  expect summaries(tab).size == 8
}

test "a bookmark that's removed comes back with Undo" {
  tab = open_tab("/")
  before = summaries(tab)
  tab.click("Remove bookmark 1")
  expect summaries(tab) == before[1..] and tab.is_visible("Bookmark this moment")
  tab.click("Undo")
  expect summaries(tab) == before
  click_times(tab, "Remove bookmark 1", 7)
  expect tab.has_text(css(".side-panel"), "There are no bookmarks yet.")
}

test "bookmarks are put in order from the keyboard" {
  tab = open_tab("/")
  before = summaries(tab)
  tab.press_in(css(".bookmark-list li:first-child > button"), "enter")
  tab.press("down")
  tab.press("enter")
  expect summaries(tab)[..2] == [before[1], before[0]] and moment(tab) == "0"
}

test "leaving a drawing that isn't bookmarked says so, and can be undone" {
  tab = open_tab("/")
  set_slot(tab, "C.next", "D")
  tab.click(css("[role=tab]", text: "Bookmarks"))
  tab.click("Go to bookmark 2")
  expect stroke(tab, "C.next → D") is none and tab.has_text(css(".toast"), "weren't bookmarked")
  tab.click("Undo")
  expect stroke(tab, "C.next → D") == "plain"
}
