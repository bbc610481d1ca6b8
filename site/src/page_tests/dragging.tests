// Changing the heap by dragging, and doing the same by keyboard.
import test_tabs { BrowserTab, css, open_tab }
import ./acting { click_times, grab, hover_over_empty_space, select }
import ./reading { card, colors, dot, fated, head, report, saved, stroke }

with test_tabs

test "a reference that's moved by hand is lost without the barrier, and traced to that move" {
  tab = open_tab("/")
  click_times(tab, "Next", 2)
  grab(tab, dot("B.next"))
  tab.hover(dot("A.last"))
  expect tab.texts(css(".preview text")) == ["A.last = B.next; B.next = null"]
  tab.pointer_up()
  expect stroke(tab, "A.last → C") == "missed" and stroke(tab, "B.next → C") is none
  click_times(tab, "Next", 2)
  expect report(tab)
    == ["C was freed while still reachable. Hidden by A.last = B.next; B.next = null (moment 3)."]
}

test "with the barrier on, the same move shades its object" {
  tab = open_tab("/")
  click_times(tab, "Next", 2)
  tab.click("Write barrier")
  tab.drag(dot("B.next"), dot("A.last"))
  expect colors(tab) == "D E | B C | A"
}

test "empty space makes an object for an empty dot, and clears an arrow" {
  tab = open_tab("/")
  grab(tab, dot("C.next"))
  hover_over_empty_space(tab)
  tab.pointer_up()
  expect stroke(tab, "C.next → F") == "plain"
  tab.click("Undo")
  grab(tab, head("A.next"))
  hover_over_empty_space(tab)
  tab.pointer_up()
  expect fated(tab, "garbage") == "B C D E"
  tab.click("Undo")
  expect fated(tab, "garbage") == "D E" and tab.is_disabled("Undo")
  tab.click("Redo")
  expect fated(tab, "garbage") == "B C D E"
}

test "garbage can be linked to between collections, and not during one" {
  tab = open_tab("/")
  tab.click("Next")
  grab(tab, dot("C.next"))
  tab.hover(card("E"))
  expect tab.texts(css(".preview text")) == ["E is unreachable"]
  tab.pointer_up()
  expect tab.has_text(css(".toast"), "can't reach E") and stroke(tab, "C.next → E") is none
  tab.click("Back")
  tab.drag(dot("C.next"), card("E"))
  expect stroke(tab, "C.next → E") == "plain" and fated(tab, "garbage") == ""
}

test "a drag comes to nothing if it ends off the board, or the touch is canceled" {
  tab = open_tab("/")
  tab.drag(head("A.next"), "Add a variable")
  tab.finger_down(head("A.next"), 15.0, 15.0)
  tab.finger_move(card("E"), 15.0, 15.0)
  expect tab.texts(css(".preview text")) == ["A.next = E"]
  tab.cancel_touch()
  expect stroke(tab, "A.next → B") == "plain" and tab.is_disabled("Undo")
  expect tab.count(css(".preview")) == 0
}

test "a card that's moved stays moved at every moment" {
  tab = open_tab("/")
  figure = css(".board [data-name=E]")
  before = tab.attribute(figure, "transform")
  grab(tab, card("E"))
  hover_over_empty_space(tab)
  tab.pointer_up()
  after = tab.attribute(figure, "transform")
  click_times(tab, "Next", 3)
  expect after != before and tab.attribute(figure, "transform") == after
  expect stroke(tab, "A.last → C") == "missed"
}

test "a click selects a card and changes nothing, and a double click in open space draws one" {
  tab = open_tab("/")
  tab.click(dot("C.next"))
  expect tab.value("Name") == "C" and tab.is_disabled("Undo")
  tab.double_click(css(".board svg"))
  expect tab.value("Name") == "F" and fated(tab, "garbage") == "D E F"
}

test "a reference can be moved in the middle of a presentation" {
  tab = open_tab("/")
  tab.press("p")
  tab.press("right")
  tab.drag(dot("B.next"), dot("A.last"))
  expect fated(tab, "hidden") == "C"
}

// Each kind of drag.
type Gesture = point | repoint | clear | move | create | place

fn by_pointer(tab: BrowserTab, gesture: Gesture) {
  grab(tab, match gesture {
    :point | :create => dot("C.next")
    :repoint | :clear => head("A.next")
    :move => dot("B.next")
    :place => card("E")
  })

  match gesture {
    :point | :repoint => tab.hover(card("D"))
    :move => tab.hover(dot("A.last"))
    :clear | :create | :place => hover_over_empty_space(tab)
  }

  tab.pointer_up()
}

// This leaves the card that the drag made or moved selected.
fn by_keyboard(tab: BrowserTab, gesture: Gesture) {
  match gesture {
    :point => choose_target(tab, "C", "D")
    :repoint => choose_target(tab, "A", "D")
    :clear => choose_target(tab, "A", "null")
    :create => {
      choose_target(tab, "C", "a new object")
      select(tab, "F")
    }
    :move => {
      select(tab, "B")
      tab.press_in("Move the reference in B.next", "enter")
      tab.press_in("Move to A.last", "enter")
    }
    :place => select(tab, "E")
  }
}

fn choose_target(tab: BrowserTab, holder: Str, target: Str) {
  select(tab, holder)
  tab.press_in("What {holder}.next points at", "enter")
  tab.press_in(css("[role=option]", text: target), "enter")
}

test "whatever a drag does, the keyboard can make the same lesson" {
  set_time_limit(120s)
  for gesture in Gesture.all {
    mouse = open_tab("/", browser: "{gesture.name} by mouse")
    by_pointer(mouse, gesture)
    wanted = saved(mouse)

    keyboard = open_tab("/", browser: "{gesture.name} by keyboard")
    keyboard.press("home")  // Nothing is saved until something has been done.
    by_keyboard(keyboard, gesture)
    for id, figure in saved(keyboard).figures {
      (from, to) = (figure.place, wanted.figures[id].place)
      press_toward(keyboard, to.x - from.x, "shift+left", "shift+right")
      press_toward(keyboard, to.y - from.y, "shift+up", "shift+down")
    }

    expect saved(keyboard) == wanted
  }
}

fn press_toward(tab: BrowserTab, distance: Int, less: Str, more: Str) {
  for _ in 0..distance.abs() / 10 {
    tab.press(if distance < 0 { less } else { more })
  }
}
