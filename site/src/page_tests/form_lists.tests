// The form's lists of what a slot can point at.
import test_tabs { BrowserTab, css }
import ./acting { open_on, select }
import ./reading { saved }
import ./stories { point, steps, story }

with test_tabs

const list = "What A.b points at"

// A holds C and has been scanned, and nothing holds B.
fn open_list() -> BrowserTab {
  tab = open_on(story("ABC", [(1, 0, 3)], steps(2), has_barrier: true))
  select(tab, "A")
  tab.focus(list)
  tab
}

test "the arrow keys go past other choices to C, and only Enter makes the change" {
  tab = open_list()
  before = saved(tab)
  for last_key in ["escape", "enter"] {
    for _ in 0..4 {
      if tab.texts(css("[role=option]:focus")) != ["C"] { tab.press("down") }
      expect saved(tab) == before and tab.count(css(".toast")) == 0
    }

    tab.press(last_key)
    expect tab.texts(list) == [if last_key == "enter" { "C" } else { "null" }]
  }

  expect saved(tab).tape.events == steps(2) + [point(1, 1, 3)]
  tab.press("ctrl+z")
  expect saved(tab) == before and tab.is_disabled("Undo")
}

test "a letter moves the choice, and choosing what's already held records nothing" {
  tab = open_list()
  for key in ["enter", "enter", "b"] { tab.press(key) }
  expect tab.texts(css("[role=option]:focus")) == ["B"] and saved(tab).tape.events == steps(2)
  for key in ["down", "enter", "enter", "enter"] { tab.press(key) }
  expect saved(tab).tape.events == steps(2) + [point(1, 1, 3)] and tab.count(css(".toast")) == 0
}

// Outside a list, many of these are shortcuts.
type Key = down | up | left | right | home | end | pagedown | backspace | a | b | c | k | n | v
type Keys = List<Key> where 1 <= it.size <= 5
type Leaving = escape | tab | click_elsewhere

test "whatever is pressed in a list, open or closed, leaving it changes nothing" (
  is_open: Bool,
  keys: Keys,
  leaving: Leaving,
) {
  tab = open_list()
  before = saved(tab)
  if is_open { tab.click(list) }
  for key in keys { tab.press(key.name) }
  if leaving == :click_elsewhere {
    tab.click("Title of the lesson")
  } else {
    tab.press(leaving.name)
  }

  expect saved(tab) == before and tab.count(css(".toast")) == 0

  // Escape in a closed list lets go of the selection, as it does in any field.
  if tab.count(list) == 0 { select(tab, "A") }
  expect tab.texts(list) == ["null"]
}
