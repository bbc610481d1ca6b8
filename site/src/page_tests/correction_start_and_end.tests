// Starting, applying and canceling a correction.
import json
import messages
import test_tabs { BrowserTab, css, open_tab, wait }
import ../lesson/examples { Example }
import ../lesson/shelf { Shelf }
import ./acting { choose, open_file, open_on, pick, press_all, select, start_example }
import ./reading { colors, moment, notices, saved, stroke }

with test_tabs
with Intl = messages.English {}

const other_lesson = "Your correction was canceled, because another lesson was opened."
const other_tab = "Your correction was canceled, because of a change in another tab."

fn is_correcting(tab: BrowserTab) -> Bool { tab.is_visible("Correcting the drawing") }

fn start_by_erasing(tab: BrowserTab, name: Str) {
  tab.click("Correct the drawing")
  select(tab, name)
  tab.click("Erase {name}")
}

fn add_x_and_rename_b(tab: BrowserTab) {
  tab.click("Correct the drawing")
  tab.click("Add a variable")
  pick(tab, "x", "C")
  select(tab, "B")
  tab.type("Name", "Bia")
}

test "a correction has its own Undo, and Cancel or a reload leaves the lesson as it was" {
  tab = open_tab("/")
  tab.click("Go to bookmark 3")
  before = saved(tab)
  add_x_and_rename_b(tab)
  expect is_correcting(tab) and colors(tab) == "A Bia C D E |  | " and saved(tab) == before

  press_all(tab, ["escape", "right", "b", "m", "p", "k", "down", "pagedown", "end", "c"])
  wait(5s)
  expect is_correcting(tab) and colors(tab) == "A Bia C D E |  | " and saved(tab) == before
  expect not tab.is_checked("Write barrier") and tab.is_disabled("Write barrier")
  expect tab.is_disabled("Present") and tab.count("Next") == 0 and tab.count(css(".toast")) == 0

  tab.click("Undo")
  expect colors(tab) == "A B C D E |  | " and stroke(tab, "x → C") == "plain"
  tab.click("Cancel")
  expect not is_correcting(tab) and saved(tab) == before and moment(tab) == "3"
  expect tab.value("Caption") == before.bookmarks[2].caption
  expect tab.is_disabled("Undo") and tab.is_disabled("Redo")

  add_x_and_rename_b(tab)
  tab.reload()
  expect not is_correcting(tab) and saved(tab) == before and colors(tab) == "C D E | B | A"
}

test "the lesson's own Undo waits out a correction, which then counts as one step" {
  tab = open_tab("/")
  tab.type("Title of the lesson", "Aula 3")
  before = saved(tab)
  tab.click("Correct the drawing")
  expect tab.is_disabled("Undo")
  tab.type("Title of the lesson", "Aula 4")
  tab.click("Add an object")
  tab.click("Apply")
  expect saved(tab).title == "Aula 4" and colors(tab) == "A B C D E F |  | "
  tab.click("Undo")
  expect saved(tab) == before
  start_by_erasing(tab, "D")
  tab.click("Cancel")
  expect tab.is_enabled("Redo")
  tab.click("Undo")
  expect saved(tab) == Example.lost_object.lesson()
}

test "applying no edits changes nothing, and another tab's change ends a correction" {
  first = open_tab("/")
  first.click("Correct the drawing")
  first.click("Apply")
  expect saved(first) == Example.lost_object.lesson() and first.is_disabled("Undo")

  start_by_erasing(first, "D")
  second = open_tab("/")
  expect is_correcting(first) and colors(second) == "A B C D E |  | "
  second.type("Title of the lesson", "Aula 3")
  expect not is_correcting(first) and notices(first) == [other_tab]
  for tab in [first, second] {
    expect tab.value("Title of the lesson") == "Aula 3" and colors(tab) == "A B C D E |  | "
  }

  expect saved(first).bookmarks == Example.lost_object.lesson().bookmarks
  expect first.is_disabled("Undo")
}

test "of two tabs that are correcting, the first to apply ends the other's correction" {
  (first, second) = (open_tab("/"), open_tab("/"))
  start_by_erasing(first, "D")
  start_by_erasing(second, "E")
  second.click("Apply")
  expect first.is_visible(other_tab) and second.count(css(".toast")) == 0
  expect colors(first) == "A B C D |  | " and colors(second) == "A B C D |  | "
}

test "a correction ends if one damaged text takes the place of another" {
  tab = open_tab("/")
  tab.store(:local, "gc-lessons", json.encode(Shelf.of(Example.lost_object.lesson())) + "!")
  start_by_erasing(tab, "D")
  expect tab.is_disabled("Discard the saved text")
  tab.store(:local, "gc-lessons", json.encode(Shelf.of(Example.cycles.lesson())) + "!")
  expect notices(tab) == [other_tab] and colors(tab) == "Ana Bia Eco X Y Z |  | "
}

type Leaving = listed | blank | file | deleting

test "opening another lesson cancels a correction, and says so" {
  leaving = each(Leaving.listed, Leaving.blank, Leaving.file, Leaving.deleting)
  tab = open_on(Example.cycles.lesson())
  start_example(tab, "The lost object")
  start_by_erasing(tab, "D")
  if leaving == :file {
    open_file(tab, "aula.json", json.encode(Example.cycles.lesson()).bytes)
  } else {
    choose(tab, match leaving {
      :listed => "Cycles"
      :blank => "New blank lesson"
      else => "Delete this lesson…"
    })
  }

  if leaving == :deleting { tab.click("Delete") }
  expect not is_correcting(tab) and tab.is_visible(other_lesson) and tab.is_disabled("Undo")
  expect colors(tab) == if leaving == :blank { " |  | " } else { "Ana Bia Eco X Y Z |  | " }
  if leaving == :deleting { return }
  choose(tab, "The lost object")
  expect saved(tab) == Example.lost_object.lesson()
}

test "a download during a correction is of the saved lesson" {
  tab = open_tab("/")
  start_by_erasing(tab, "D")
  choose(tab, "Download this lesson")
  expect tab.downloads()[0].body == json.encode(Example.lost_object.lesson()).bytes
  expect is_correcting(tab)
}

test "a correction stops the playing, and is made and ended from the keyboard" {
  tab = open_tab("/")
  press_all(tab, ["k", "c"])
  wait(1m)
  expect is_correcting(tab) and saved(tab).now == 1
  press_all(tab, ["tab", "tab"])
  expect tab.is_focused("Cancel")
  tab.press("enter")
  expect not is_correcting(tab) and tab.is_focused("Correct the drawing")
  press_all(tab, ["enter", "o", "v", "backspace", "escape", "ctrl+enter", "end"])
  expect saved(tab).tapes().all(tape => tape.ids().size == 7) and moment(tab) == "8"
  press_all(tab, ["p", "c"])
  expect not is_correcting(tab) and tab.count("Correct the drawing") == 0
}

test "a correction outlasts a no to deleting its lesson, and a yes opens the last lesson listed" {
  tab = open_tab("/")
  for example in ["Cycles", "Floating garbage"] { start_example(tab, example) }
  choose(tab, "The lost object")
  tab.click("Correct the drawing")
  tab.click("Add an object")
  choose(tab, "Delete this lesson…")
  tab.click(css("dialog button", text: "Cancel"))
  expect is_correcting(tab) and colors(tab) == "A B C D E F |  | "

  choose(tab, "Delete this lesson…")
  tab.click("Delete")
  expect tab.value("Title of the lesson") == "Floating garbage"
  expect not is_correcting(tab) and notices(tab) == [other_lesson]
}
