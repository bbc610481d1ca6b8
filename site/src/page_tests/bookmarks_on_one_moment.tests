// Several bookmarks on one moment.
import messages
import test_tabs { css, open_tab }
import ../lesson/examples { Example }
import ../lesson/lesson { Bookmark, Lesson }
import ./acting { choose, open_on, press_all, start_example }
import ./reading { saved, slide }

with test_tabs
with Intl = messages.English {}

// Its bookmarks are at moments 2, 3, 2, 4 and 2, and are captioned "a" to "e".
fn repeats() -> Lesson {
  var lesson = Example.lost_object.lesson()
  slides = copy lesson.bookmarks
  lesson.bookmarks = List.filled_by(5, id => Bookmark {
    id,
    tape: slides[[1, 2, 1, 3, 1][id]].tape,
    caption: "abcde"[id..id + 1],
  })

  lesson
}

test "a presentation goes through all of a moment's bookmarks, both ways" {
  tab = open_on(repeats())
  tab.press("p")
  slides = ["1 / 5 a", "2 / 5 b", "3 / 5 c", "4 / 5 d", "5 / 5 e"]
  for expected in slides {
    tab.press("right")
    expect slide(tab) == expected
  }

  for expected in slides.reversed() {
    expect slide(tab) == expected
    tab.press("left")
  }
}

test "stepping onto a moment shows its bookmark that's nearest to the last shown" {
  tab = open_on(repeats())
  press_all(tab, ["right", "right"])
  expect tab.value("Caption") == "a"
  tab.click("Go to bookmark 4")
  tab.click(css("#moment-2"))
  expect tab.value("Caption") == "c"
  tab.click("Go to bookmark 5")
  press_all(tab, ["left", "right"])
  expect tab.value("Caption") == "e" and tab.count(css(".bookmark.here")) == 1
  tab.click("Remove bookmark 5")
  expect tab.value("Caption") == "c"
  tab.reload()
  expect tab.value("Caption") == "a"
}

test "what was shown in one lesson doesn't choose the bookmark in another" {
  var lesson = repeats()
  lesson.visit(0)
  tab = open_on(lesson)
  start_example(tab, "Cycles")
  tab.click("Go to bookmark 5")
  choose(tab, "The lost object")
  expect tab.value("Caption") == "a"
}

test "a moment is bookmarked again, and each of the two has its own caption and place" {
  tab = open_tab("/")
  tab.click("Go to bookmark 2")
  second = tab.value("Caption")
  tab.click("Bookmark again")
  expect tab.is_focused("Caption") and tab.value("Caption") == ""
  tab.type("Caption", "De novo")
  captions = tab.texts(css(".bookmark .summary"))
  expect captions.size == 8 and captions[1] == second and captions[7] == "De novo"

  tab.press_in("Move De novo", "enter")
  press_all(tab, ["up", "up", "enter"])
  expect tab.texts(css(".bookmark .summary"))[5] == "De novo" and tab.value("Caption") == "De novo"
  tab.click("Go to bookmark 5")
  press_all(tab, ["p", "right"])
  expect slide(tab) == "6 / 8 De novo" and saved(tab).now == 2
  press_all(tab, ["shift+left", "shift+right"])
  expect slide(tab) == "6 / 8 De novo" and saved(tab).now == 2
  tab.press("right")
  expect slide(tab).starts_with("7 / 8 Once more, with the write barrier on")

  tab.press("escape")
  tab.click("Go to bookmark 2")
  tab.click("Remove bookmark 2")
  expect tab.value("Caption") == "De novo" and tab.count(css(".bookmark")) == 7
}

test "M at a moment with several bookmarks adds none, and goes to the caption that's showing" {
  tab = open_on(repeats())
  tab.click("Go to bookmark 3")
  tab.press("m")
  expect tab.is_focused("Caption") and tab.value("Caption") == "c"
  expect saved(tab).bookmarks == repeats().bookmarks and tab.is_disabled("Undo")
}
