// Keeping the place in a presentation, whatever is changed live.
import messages
import test_tabs { BrowserTab, css, open_tab }
import ./lesson/lesson { Lesson }
import ./reading { arrows, caption, card, dot, open_on, pick, position, press_all, select }

with test_tabs
with Intl = messages.English {}

fn slide(tab: BrowserTab) -> Text { "{position(tab)} {caption(tab)}".trim() }

// A list that grows by one object with each of four slides, all at moment 0.
fn build_up_a_list() -> BrowserTab {
  tab = open_on(Lesson.blank(""))
  tab.click("Add a variable")
  for (holder, slot) in [("x", "x"), ("A", "A.a"), ("B", "B.a"), ("C", "C.a")] {
    select(tab, holder)
    pick(tab, slot, "a new object")
    tab.press_in(css("#page"), "m")
    tab.type("Caption", "Set {slot}")
  }

  tab
}

test "a switch or a change to the drawing keeps the place, and so do steps after it" {
  tab = build_up_a_list()
  tab.click("Present")
  press_all(tab, ["home", "right", "right"])
  expect slide(tab) == "3 / 4 Set B.a"
  for key in ["b", "shift+right", "shift+right"] {
    tab.press(key)
    expect slide(tab) == "3 / 4"
  }

  tab.press("right")
  expect slide(tab) == "4 / 4 Set C.a"
  tab.press("left")
  tab.drag(dot("C.b"), card("A"))
  expect slide(tab) == "3 / 4" and arrows(tab) == "A.a → B, B.a → C, C.b → A, x → A"
  tab.press("left")
  expect slide(tab) == "3 / 4 Set B.a" and arrows(tab) == "A.a → B, B.a → C, x → A"
}

test "a replay or a change keeps the place, unless it comes to a bookmark's own moment" {
  tab = open_tab("/")
  press_all(tab, ["p", "right", "right", "right", "right"])
  tab.click("Replay with the barrier on")
  expect slide(tab) == "5 / 7"
  tab.press("right")
  expect slide(tab).starts_with("6 / 7 Once more")

  tab.press("shift+left")
  tab.drag(dot("A.last"), card("B"))
  expect slide(tab) == "5 / 7" and arrows(tab).contains("A.last → B")
  tab.press("right")
  expect slide(tab).starts_with("6 / 7 Once more") and tab.is_checked("Write barrier")

  press_all(tab, ["home", "right"])
  tab.drag(dot("A.last"), card("C"))
  expect slide(tab).starts_with("3 / 7 The program gives A a reference to C.")
}
