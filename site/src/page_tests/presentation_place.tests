// The place in a presentation, through single steps, live changes and changes in another tab.
import messages
import random
import test_tabs { BrowserTab, css, open_tab, wait }
import ../lesson/examples { Example }
import ../lesson/lesson { Lesson }
import ./acting { bookmark, open_on, press_all, set_slot, start_example }
import ./reading { arrows, caption, card, colors, dot, position, saved, slide }
import ./stories { repeated_bookmarks }

with test_tabs
with Intl = messages.English {}

// A list that grows by one object with each of four slides, all at moment 0.
fn build_up_a_list() -> BrowserTab {
  tab = open_on(Lesson.blank(""))
  tab.click("Add a variable")
  for slot in ["x", "A.a", "B.a", "C.a"] {
    set_slot(tab, slot, "a new object")
    bookmark(tab)
    tab.type("Caption", "Set {slot}")
  }

  tab
}

test "a switch or a change to the drawing keeps the place, and so do steps after it" {
  tab = build_up_a_list()
  tab.click("Present")
  press_all(tab, ["home", "right", "right"])
  expect slide(tab) == "3 / 4 Set B.a"
  for key in ["b", "shift+right", "shift+right"] {
    tab.press(key)
    expect slide(tab) == "3 / 4"
  }

  tab.press("right")
  expect slide(tab) == "4 / 4 Set C.a"
  tab.press("left")
  tab.drag(dot("C.b"), card("A"))
  expect slide(tab) == "3 / 4" and arrows(tab) == "A.a → B, B.a → C, C.b → A, x → A"
  tab.press("left")
  expect slide(tab) == "3 / 4 Set B.a" and arrows(tab) == "A.a → B, B.a → C, x → A"
}

test "a replay or a change keeps the place, unless it comes to a bookmark's own moment" {
  tab = open_tab("/")
  press_all(tab, ["p", "right", "right", "right", "right"])
  tab.click("Replay with the barrier on")
  expect slide(tab) == "5 / 7"
  tab.press("right")
  expect slide(tab).starts_with("6 / 7 Once more")

  tab.press("shift+left")
  tab.drag(dot("A.last"), card("B"))
  expect slide(tab) == "5 / 7" and arrows(tab).contains("A.last → B")
  tab.press("right")
  expect slide(tab).starts_with("6 / 7 Once more") and tab.is_checked("Write barrier")

  press_all(tab, ["home", "right"])
  tab.drag(dot("A.last"), card("C"))
  expect slide(tab).starts_with("3 / 7 The program gives A a reference to C.")
}

table Deed | keys: Str? {
  forward  | "right"
  back     | "left"
  step     | "shift+right"
  unstep   | "shift+left"
  switch   | "b"
  undo     | "ctrl+z"
  replay   | none
  trace    | none
}

type Deeds = List<Deed> where it.size <= 8

fn perform(tab: BrowserTab, deed: Deed) {
  if deed.keys is some(keys) { return tab.press(keys) }
  if tab.count(css(".losses")) == 0 { return }
  tab.click(
    css(if deed == :replay { ".losses > button" } else { ".losses span:first-of-type button" })
  )
}

test "only coming to a bookmark, or stepping back from one, changes the place" (
  seed: u32,
  deeds: Deeds,
) {
  var lesson = Example.lost_object.lesson(), rng = random.new(seed)

  // Without its fourth slide, the report leads to a moment that has no bookmark.
  lesson.bookmarks.remove(3)
  rng.shuffle(edit lesson.bookmarks)
  var number = 1 + rng.below(6), is_at_slide = true
  lesson.visit(number - 1)
  tab = open_on(lesson)
  tab.press("p")
  for deed in deeds {
    before = saved(tab)
    perform(tab, deed)
    moment = saved(tab).so_far()
    found = lesson.bookmarks.find_where(bookmark => bookmark.tape == moment)
    named = if is_at_slide { number - 1 } else { number }
    if deed == :forward and number < 6 { expect found == number }
    if deed == :back and named > 0 { expect found == named - 1 }

    if found is some(index) {
      number = index + 1
    } else if deed == :unstep and is_at_slide and before.now > 0 {
      number -= 1
    }

    is_at_slide = found is not none
    expect position(tab) == "{number} / 6"
    expect caption(tab) == if is_at_slide { lesson.bookmarks[number - 1].caption } else { "" }
  }
}

test "playing on after a switch keeps the place, and a step back from no bookmark does too" {
  tab = open_tab("/")
  press_all(tab, ["p", "end", "left", "b", "k"])
  wait(1m)
  expect slide(tab) == "6 / 7" and tab.texts(css(".phase")) == ["Swept"]
  tab.press("shift+left")
  expect slide(tab) == "6 / 7" and tab.texts(css(".phase")) == ["Marking"]
}

test "a presentation that starts between bookmarks keeps that place" {
  tab = open_tab("/")
  press_all(tab, ["end", "left", "p"])
  expect slide(tab) == "6 / 7"
  for _ in 0..3 { tab.press("shift+right") }
  expect slide(tab) == "7 / 7"
  press_all(tab, ["escape", "home", "right", "p", "b", "ctrl+z"])
  expect slide(tab) == "1 / 7"
}

test "the place follows its bookmark when another tab removes some, and stays in its lesson" {
  (first, second) = (open_tab("/"), open_tab("/"))
  press_all(first, ["p", "end", "left", "b"])
  second.click("Remove bookmark 1")
  expect slide(first) == "5 / 6"
  second.click("Remove bookmark 5")
  expect slide(first) == "4 / 5"
  start_example(second, "Cycles")
  second.click("Next")
  expect slide(first) == "1 / 5"
}

test "a replay keeps the place through Undo and Redo, but not into the next presentation" {
  fifth = "5 / 7 The sweep rightly frees the cycle. It frees C too, and leaves A.last dangling."
  tab = open_tab("/")
  press_all(tab, ["p", "right", "right", "right", "right"])
  tab.click("Replay with the barrier on")
  tab.press("ctrl+z")
  expect slide(tab) == fifth
  tab.press("ctrl+shift+z")
  expect slide(tab) == "5 / 7"
  tab.click("Previous bookmark")
  expect slide(tab) == fifth

  for label in ["Replay with the barrier on", "Stop presenting", "Present"] { tab.click(label) }
  expect slide(tab) == "2 / 7"
  tab.click("Next bookmark")
  expect slide(tab).starts_with("3 / 7 The program gives A a reference to C.")
}

test "single steps between bookmarks show no caption, and don't lose the place" {
  tab = open_tab("/")
  press_all(tab, ["p", "shift+right"])
  expect colors(tab) == "B C D E | A | " and caption(tab) == "" and position(tab) == "1 / 7"
  tab.press("right")
  expect position(tab) == "2 / 7"
  press_all(tab, ["b", "right"])
  expect position(tab) == "3 / 7" and not tab.is_checked("Write barrier")
}

test "a step back in a story's second telling doesn't lose the place" {
  tab = open_tab("/")
  press_all(tab, ["p", "end", "left", "shift+left", "right"])
  expect position(tab) == "6 / 7" and tab.is_checked("Write barrier")
}

test "a step off any slide, in any order of slides, is between it and its neighbor" (
  example: Example,
  seed: u32,
  is_back: Bool,
) {
  var lesson = example.lesson(), rng = random.new(seed)
  rng.shuffle(edit lesson.bookmarks)
  count = lesson.bookmarks.size
  slide = rng.below(count) + 1
  tab = open_on(lesson)
  tab.press("p")
  for key in ["left", "right"] {
    tab.press("home")
    for _ in 1..slide { tab.press("right") }
    expect position(tab) == "{slide} / {count}"

    // A step that lands on a slide shows its caption, and that's then the place.
    tab.press(if is_back { "shift+left" } else { "shift+right" })
    if caption(tab) != "" { return }
    earlier = if is_back { slide - 1 } else { slide }
    expect position(tab) == "{earlier} / {count}"
    tab.press(key)
    expect position(tab)
      == "{if key == "left" { earlier } else { min(earlier + 1, count) }} / {count}"
  }
}

test "a presentation goes through all of a moment's bookmarks, both ways" {
  tab = open_on(repeated_bookmarks())
  tab.press("p")
  slides = ["1 / 5 a", "2 / 5 b", "3 / 5 c", "4 / 5 d", "5 / 5 e"]
  for expected in slides {
    tab.press("right")
    expect slide(tab) == expected
  }

  for expected in slides.reversed() {
    expect slide(tab) == expected
    tab.press("left")
  }
}
