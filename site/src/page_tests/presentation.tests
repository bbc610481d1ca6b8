// Presenting a lesson, and the keys in both views.
import messages
import test_tabs { css, open_tab }
import ./acting { click_times, grab, press_all }
import ./reading { caption, card, colors, fated, head, moment, position, stroke }

with test_tabs
with Intl = messages.English {}

test "a presentation goes through the bookmarks by key, and stops at each end" {
  tab = open_tab("/")
  tab.click("Present")
  tab.press("left")
  expect position(tab) == "1 / 7" and caption(tab).starts_with("The program can reach A, B and C")
  press_all(tab, ["right", "space", "pagedown", "down"])
  expect position(tab) == "5 / 7" and tab.has_text(css(".losses"), "Hidden by B.next = null")
  tab.press("right")
  expect colors(tab) == "D E | B C | A" and tab.is_checked("Write barrier")
  press_all(tab, ["end", "right"])
  expect position(tab) == "7 / 7"
    and caption(tab) == "This time C survives, and only the garbage goes."
  expect tab.texts(css(".commentary strong")) == ["Sweep"] and tab.count(css(".losses")) == 0
  press_all(tab, ["pageup", "left"])
  expect fated(tab, "lost") == "C"
  press_all(tab, ["home", "escape"])
  expect moment(tab) == "0" and tab.is_focused("Present")
}

test "a lesson with no bookmarks is presented a step at a time" {
  tab = open_tab("/")
  click_times(tab, "Remove bookmark 1", 7)
  press_all(tab, ["p", "right", "right", "left", "home", "end"])
  expect colors(tab) == "B C D E | A | "
}

test "a lesson is made from the keyboard, and a caption's letters aren't commands" {
  tab = open_tab("/")
  press_all(tab, ["right", "m", "b", "o", "p", "escape", "right"])
  expect moment(tab) == "2" and not tab.is_checked("Write barrier")
  tab.press("up")
  expect moment(tab) == "1" and tab.value("Caption") == "bop"
  press_all(tab, ["home", "o", "v", "delete"])
  expect fated(tab, "garbage") == "D E F" and tab.count(css(".board .variable")) == 1
  press_all(tab, ["ctrl+z"])
  expect tab.count(css(".board .variable")) == 2
}

test "the arrow keys belong to the tabs while those have the focus" {
  tab = open_tab("/")
  tab.press_in(css("[role=tab]", text: "Bookmarks"), "right")
  expect moment(tab) == "0" and tab.is_visible("The colors")
}

test "the help sheet has the keys of the view that it's opened from" {
  tab = open_tab("/")
  tab.press("?")
  expect tab.has_text(css("dialog"), "Add an object")
  press_all(tab, ["escape", "p", "?"])
  expect tab.has_text(css("dialog"), "Full screen")
    and not tab.has_text(css("dialog"), "Add an object")
  tab.press("escape")
  expect position(tab) == "1 / 7"
}

test "a key calls off a drag, and Escape does nothing else" {
  tab = open_tab("/")
  tab.press("p")
  for (key, then) in [("escape", "1 / 7"), ("right", "2 / 7")] {
    grab(tab, head("A.next"))
    tab.hover(card("C"))
    tab.press(key)
    tab.pointer_up()
    expect stroke(tab, "A.next → B") is not none and position(tab) == then
  }
}

test "a drawing that a presentation leaves behind is mentioned afterward, off the recording" {
  tab = open_tab("/")
  press_all(tab, ["o", "p", "right"])
  expect colors(tab) == "A B C D E |  | " and tab.count(css(".toast")) == 0
  tab.press("escape")
  expect tab.is_visible("You left changes that weren't bookmarked. Undo brings them back.")
  tab.click("Undo")
  expect colors(tab) == "A B C D E F |  | "
}

test "what a presentation left behind isn't mentioned if it has been brought back" {
  tab = open_tab("/")
  press_all(tab, ["o", "p", "right", "ctrl+z", "escape"])
  expect colors(tab) == "A B C D E F |  | " and tab.count(css(".toast")) == 0
}

test "a lost object is still traced after its sweep, beside what has just happened" {
  tab = open_tab("/")
  click_times(tab, "Next", 7)
  tab.press("p")
  expect fated(tab, "lost") == "C"
    and tab.texts(css(".commentary strong")) == ["End the collection"]
  expect tab.count(css(".losses"), showing: "Hidden by B.next = null") == 1
}
