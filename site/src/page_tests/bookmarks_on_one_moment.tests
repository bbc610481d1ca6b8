// Several bookmarks on one moment.
import messages
import test_tabs { css, open_tab }
import ./acting { choose, open_on, press_all, start_example }
import ./reading { saved, slide }
import ./stories { repeated_bookmarks }

with test_tabs
with Intl = messages.English {}

test "stepping onto a moment shows its bookmark that's nearest to the last shown" {
  tab = open_on(repeated_bookmarks())
  press_all(tab, ["right", "right"])
  expect tab.value("Caption") == "a"
  tab.click("Go to bookmark 4")
  tab.click(css("#moment-2"))
  expect tab.value("Caption") == "c"
  tab.click("Go to bookmark 5")
  press_all(tab, ["left", "right"])
  expect tab.value("Caption") == "e" and tab.count(css(".bookmark.here")) == 1
  tab.click("Remove bookmark 5")
  expect tab.value("Caption") == "c"
  tab.reload()
  expect tab.value("Caption") == "a"
}

test "what was shown in one lesson doesn't choose the bookmark in another" {
  var lesson = repeated_bookmarks()
  lesson.visit(0)
  tab = open_on(lesson)
  start_example(tab, "Cycles")
  tab.click("Go to bookmark 5")
  choose(tab, "The lost object")
  expect tab.value("Caption") == "a"
}

test "a moment is bookmarked again, and each of the two has its own caption and place" {
  tab = open_tab("/")
  tab.click("Go to bookmark 2")
  second = tab.value("Caption")
  tab.click("Bookmark again")
  expect tab.is_focused("Caption") and tab.value("Caption") == ""
  tab.type("Caption", "De novo")
  captions = tab.texts(css(".bookmark .summary"))
  expect captions.size == 8 and captions[1] == second and captions[7] == "De novo"

  tab.press_in("Move De novo", "enter")
  press_all(tab, ["up", "up", "enter"])
  expect tab.texts(css(".bookmark .summary"))[5] == "De novo" and tab.value("Caption") == "De novo"
  tab.click("Go to bookmark 5")
  press_all(tab, ["p", "right"])
  expect slide(tab) == "6 / 8 De novo" and saved(tab).now == 2
  press_all(tab, ["shift+left", "shift+right"])
  expect slide(tab) == "6 / 8 De novo" and saved(tab).now == 2
  tab.press("right")
  expect slide(tab).starts_with("7 / 8 Once more, with the write barrier on")

  tab.press("escape")
  tab.click("Go to bookmark 2")
  tab.click("Remove bookmark 2")
  expect tab.value("Caption") == "De novo" and tab.count(css(".bookmark")) == 7
}

test "M at a moment with several bookmarks adds none, and goes to the caption that's showing" {
  tab = open_on(repeated_bookmarks())
  tab.click("Go to bookmark 3")
  tab.press("m")
  expect tab.is_focused("Caption") and tab.value("Caption") == "c"
  expect saved(tab).bookmarks == repeated_bookmarks().bookmarks and tab.is_disabled("Undo")
}
