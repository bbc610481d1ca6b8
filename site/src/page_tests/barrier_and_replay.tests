// Switching the barrier, and telling a story again with it the other way.
import test_tabs { BrowserTab, css, open_tab }
import ../rules/paths { Slot }
import ../rules/timeline { Event }
import ./acting { click_times, open_on, set_slot }
import ./reading { colors, fated, saved, stroke }
import ./stories { clear, point, steps, story }

with test_tabs

// What each moment from the third on is called.
fn told(tab: BrowserTab) -> List<Text> {
  List.filled_by(tab.count(css(".beads button")) - 3, n => {
    label = tab.name_of(css("#moment-{n + 3}"))
    label.replace("Moment {n + 3}: ", "")
  })
}

test "a replay keeps what was drawn after the collection" {
  events = steps(2) + [point(1, 1, 3), clear(2, 0)] + steps(3)
  tab = open_on(story("ABC", [(1, 0, 2), (2, 0, 3)], events))
  tab.click("Add an object")
  set_slot(tab, "B.b", "D")
  tab.click("Moment 6: Sweep")
  tab.click("Replay with the barrier on")
  expect told(tab) == [
    "Barrier on", "A.b = C", "B.a = null", "Scan B", "Scan C", "Sweep", "End the collection",
    "Draw D", "B.b = D",
  ]
  click_times(tab, "Next", 8)
  expect colors(tab) == "A B C D |  | " and tab.count(css(".toast")) == 0
}

test "in a replay, an object that was black when it took a reference is black again" {
  take_c = Event.change(:move(Slot { holder: 2 }, Slot { holder: 1, field: 1 }))
  take_f = Event.change(:move(Slot { holder: 5 }, Slot { holder: 4, field: 1 }))
  events = steps(2) + [take_c] + steps(2) + [take_f] + steps(2)
  tab = open_on(story("ABCDEF", [(1, 0, 2), (2, 0, 3), (2, 1, 4), (4, 0, 5), (5, 0, 6)], events))
  expect fated(tab, "lost") == "C F"
  tab.click("Replay with the barrier on")
  expect told(tab) == [
    "Barrier on",
    "A.b = B.a; B.a = null",
    "Scan B",
    "Scan C",
    "Scan D",
    "D.b = E.a; E.a = null",
  ]
  click_times(tab, "Next", 8)
  expect told(tab)[6..] == ["Scan E", "Scan F", "Sweep"] and colors(tab) == " |  | A B C D E F"
}

test "switching the barrier off drops a change to what would be freed by then, and says so" {
  events = steps(2) + [point(1, 1, 3), clear(2, 0)] + steps(2) + [point(2, 1, 1), Event.step]
  var lesson = story("ABC", [(1, 0, 2), (2, 0, 3)], events, has_barrier: true)
  lesson.add_bookmark()
  for change in [point(2, 0, 3), clear(1, 0)] { lesson.act(change) }
  tab = open_on(lesson)
  tab.click("Moment 2: Scan A")
  tab.click("Write barrier")
  expect told(tab) == ["Barrier off", "A.b = C", "B.a = null", "Scan B", "B.b = A"]
  expect tab.is_visible("Your later changes were dropped. Undo brings them back.")
  click_times(tab, "Next", 5)
  expect fated(tab, "lost") == "C" and tab.has_text(css(".losses"), "Hidden by B.a = null")
  expect saved(tab).bookmarks == lesson.bookmarks
  tab.click("Undo")
  expect saved(tab).tape == lesson.tape
}

test "replaying with the barrier on makes the same changes, and keeps C" {
  tab = open_tab("/")
  click_times(tab, "Next", 6)
  tab.click("Replay with the barrier on")
  expect tab.is_checked("Write barrier") and colors(tab) == "C D E | B | A"
  click_times(tab, "Next", 2)
  expect tab.texts(css(".queue li")) == ["B", "C"] and stroke(tab, "B.next → C") is none
  click_times(tab, "Next", 3)
  expect colors(tab) == " |  | A B C" and tab.count(css(".losses")) == 0
}

test "a replay can be undone" {
  tab = open_tab("/")
  click_times(tab, "Next", 6)
  tab.click("Replay with the barrier on")
  tab.click("Undo")
  expect fated(tab, "lost") == "C" and barrier(tab) == "off"
}

// What the barrier's label says, which its switch has to agree with.
fn barrier(tab: BrowserTab) -> Text {
  word = tab.texts(css(".barrier b")).join("")
  expect tab.is_checked("Write barrier") == (word == "on")
  word
}

test "the switch and its key turn the barrier both ways, and Undo turns it back" {
  tab = open_tab("/")
  click_times(tab, "Next", 2)
  for word in ["on", "off"] {
    tab.click("Write barrier")
    expect barrier(tab) == word and tab.texts(css(".commentary strong")) == ["Barrier {word}"]
  }

  tab.press("escape")
  for word in ["on", "off"] {
    tab.press("b")
    expect barrier(tab) == word and tab.texts(css(".commentary strong")) == ["Barrier {word}"]
  }

  for word in ["on", "off", "on", "off"] {
    tab.click("Undo")
    expect barrier(tab) == word
  }

  expect tab.is_disabled("Undo")
}

test "the barrier stays on through later collections and a reload" {
  tab = open_tab("/")
  tab.click("Write barrier")
  for _ in 0..10 {
    tab.click("Next")
    expect barrier(tab) == "on"
  }

  tab.reload()
  expect barrier(tab) == "on" and colors(tab) == " | B C | A"
}

test "a replay, or a switch to on, keeps a later change, and so has nothing to say" {
  for control in ["Replay with the barrier on", "Write barrier"] {
    tab = open_tab("/", browser: control)
    click_times(tab, "Next", 7)
    tab.click("Add an object")
    if control == "Write barrier" { tab.click("Moment 2: Scan A") }
    tab.click(control)
    expect tab.count("Moment 10: Draw F") == 1 and tab.count(css(".toast")) == 0
    tab.click("Undo")
    expect tab.count("Moment 8: Draw F") == 1
  }
}
