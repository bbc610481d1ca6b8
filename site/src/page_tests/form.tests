// Changing the heap from the form beside the board.
import test_tabs { css, open_tab, role }
import ../lesson/lesson { Lesson }
import ./acting { click_times, open_on, pick, select, set_slot }
import ./reading { colors, fated, moment, saved, stroke }

with test_tabs

test "a heap is drawn and changed with no pointer" {
  tab = open_tab("/")
  tab.click("Add a variable")
  tab.type("Name", "ring")
  pick(tab, "ring", "D")
  expect stroke(tab, "ring → D") == "plain" and fated(tab, "garbage") == ""
  set_slot(tab, "C.next", "a new object")
  tab.click("Move the reference in C.next")
  tab.click("Move to A.last")
  expect stroke(tab, "A.last → F") == "plain" and stroke(tab, "C.next → F") is none
  tab.click("Erase C")
  expect colors(tab) == "A B D E F |  | " and stroke(tab, "B.next → C") is none
}

test "a new name shows at every moment, is undone whole, and can't be blank" {
  tab = open_tab("/")
  select(tab, "C")
  tab.type("Name", "Jo")
  tab.type("Name", "João")
  tab.type("Name", " ")
  select(tab, "A")
  tab.type("Name of field 2", "último")
  click_times(tab, "Next", 3)
  expect tab.texts(css(".commentary strong")) == ["A.último = João"]
  click_times(tab, "Undo", 2)
  expect colors(tab) == "A B C D E |  | " and tab.is_disabled("Undo")
}

test "a new name that begins as the old one did can be undone" {
  tab = open_tab("/")
  select(tab, "A")
  tab.type("Name", "Ana")
  expect colors(tab) == "Ana B C D E |  | " and not tab.is_disabled("Undo")
  tab.click("Undo")
  expect colors(tab) == "A B C D E |  | "
}

test "a choice that's refused goes back to what's true, and says why" {
  tab = open_tab("/")
  tab.click("Next")
  set_slot(tab, "B.next", "E")
  expect tab.texts("What B.next points at") == ["C"]
    and tab.has_text(css(".toast"), "can't reach E")
  tab.click("Erase B")
  tab.click("Add an object")
  expect colors(tab) == "B C D E | A | " and tab.count(css(".toast"), showing: "has to wait") > 0
}

test "an object has up to four fields, and keeps those that are used" {
  tab = open_tab("/")
  select(tab, "A")
  expect tab.is_disabled("Remove the last field")
  click_times(tab, "Add a field", 2)
  expect tab.is_disabled("Add a field")
  tab.click("Remove the last field")
  expect tab.texts(css(".board [data-name=A] .field")) == ["next", "last", "a"]
}

test "a dangling reference can be cleared, which lays its ghost" {
  tab = open_tab("/")
  click_times(tab, "Next", 7)
  expect fated(tab, "lost") == "C" and fated(tab, "freed") == ""
  set_slot(tab, "A.last", "C (freed)")
  expect tab.texts("What A.last points at") == ["C (freed)"] and moment(tab) == "7"
  pick(tab, "A.last", "null")
  expect fated(tab, "lost") == "" and tab.count(css(".losses")) == 0
}

test "a change in the past says that it has dropped later ones, and Undo brings them back" {
  tab = open_tab("/")
  tab.click("Next")
  set_slot(tab, "C.next", "A")
  tab.click("Back")
  expect tab.count(css(".toast")) == 0
  pick(tab, "C.next", "B")
  expect tab.is_visible("Your later changes were dropped. Undo brings them back.")
  tab.click("Undo")
  tab.click("Next")
  expect stroke(tab, "C.next → A") == "written"
  tab.click("Back")
  tab.click("Drop the later moments")
  expect tab.texts(css(".beads button")) == ["0", "1"]
  tab.click("Undo")
  expect tab.texts(css(".beads button")) == ["0", "1", "2"] and moment(tab) == "1"
}

test "a board that's full says so" {
  tab = open_tab("/")
  click_times(tab, "Add an object", 16)
  expect tab.has_text(css(".toasts"), "The board is full.")
}

test "Backspace in a menu doesn't erase what's selected" {
  tab = open_tab("/")
  select(tab, "B")
  tab.click("Move the reference in B.next")
  tab.press("backspace")
  expect colors(tab) == "A B C D E |  | "
}

test "no shortcut changes the lesson while a menu is open" {
  letters = "abcdefghijklmnopqrstuvwxyz".chars.list().map(letter => "{letter}")
  keys = letters
    + ["delete", "backspace", "ctrl+z", "ctrl+shift+z"]
    + ["left", "right", "up", "down"].flat_map(arrow => ["{arrow}", "shift+{arrow}"])
    + ["home", "end", "pageup", "pagedown"]
  for menu in ["Lessons", "Move the reference in B.next"] {
    tab = open_tab("/", browser: menu)
    click_times(tab, "Add an object", 2)
    tab.click("Undo")
    select(tab, "B")
    before = saved(tab)
    for key in keys {
      if tab.count(role(:menu)) == 0 { tab.click(menu) }
      tab.press(key)
      expect saved(tab) == before
    }
  }
}

test "a card is moved with no pointer, stays on the board, and goes back with one Undo" {
  tab = open_tab("/")
  figure = css(".board [data-name=B]")
  select(tab, "B")
  for key in ["shift+right", "shift+right", "shift+down", "shift+left"] { tab.press(key) }
  expect tab.attribute(figure, "transform") == "translate(640 60)" and moment(tab) == "0"
  for _ in 0..6 { tab.press("shift+up") }
  expect tab.attribute(figure, "transform") == "translate(640 20)"
  tab.click("Undo")
  expect tab.attribute(figure, "transform") == "translate(630 50)" and tab.is_disabled("Undo")
}

test "new objects' names skip I, and new variables' go round again after q" {
  (button, names) =
    each(("Add an object", "A B C D E F G H J"), ("Add a variable", "x y z w p q x2"))
  tab = open_on(Lesson.blank(""))
  click_times(tab, button, names.words().list().size)
  expect tab.texts(css(".board .name")).join(" ") == names
}
