// Telling a story again, with the barrier the other way.
import test_tabs { BrowserTab, css }
import ../rules/paths { Slot }
import ../rules/timeline { Event }
import ./acting { click_times, open_on, set_slot }
import ./reading { colors, fated, saved }
import ./stories { clear, point, steps, story }

with test_tabs

// What each moment from the third on is called.
fn told(tab: BrowserTab) -> List<Text> {
  List.filled_by(tab.count(css(".beads button")) - 3, n => {
    label = tab.name_of(css("#moment-{n + 3}"))
    label.replace("Moment {n + 3}: ", "")
  })
}

test "a replay keeps what was drawn after the collection" {
  events = steps(2) + [point(1, 1, 3), clear(2, 0)] + steps(3)
  tab = open_on(story("ABC", [(1, 0, 2), (2, 0, 3)], events))
  tab.click("Add an object")
  set_slot(tab, "B.b", "D")
  tab.click("Moment 6: Sweep")
  tab.click("Replay with the barrier on")
  expect told(tab) == [
    "Barrier on", "A.b = C", "B.a = null", "Scan B", "Scan C", "Sweep", "End the collection",
    "Draw D", "B.b = D",
  ]
  click_times(tab, "Next", 8)
  expect colors(tab) == "A B C D |  | " and tab.count(css(".toast")) == 0
}

test "in a replay, an object that was black when it took a reference is black again" {
  take_c = Event.change(:move(Slot { holder: 2 }, Slot { holder: 1, field: 1 }))
  take_f = Event.change(:move(Slot { holder: 5 }, Slot { holder: 4, field: 1 }))
  events = steps(2) + [take_c] + steps(2) + [take_f] + steps(2)
  tab = open_on(story("ABCDEF", [(1, 0, 2), (2, 0, 3), (2, 1, 4), (4, 0, 5), (5, 0, 6)], events))
  expect fated(tab, "lost") == "C F"
  tab.click("Replay with the barrier on")
  expect told(tab) == [
    "Barrier on",
    "A.b = B.a; B.a = null",
    "Scan B",
    "Scan C",
    "Scan D",
    "D.b = E.a; E.a = null",
  ]
  click_times(tab, "Next", 8)
  expect told(tab)[6..] == ["Scan E", "Scan F", "Sweep"] and colors(tab) == " |  | A B C D E F"
}

test "switching the barrier off drops a change to what would be freed by then, and says so" {
  events = steps(2) + [point(1, 1, 3), clear(2, 0)] + steps(2) + [point(2, 1, 1), Event.step]
  var lesson = story("ABC", [(1, 0, 2), (2, 0, 3)], events, has_barrier: true)
  lesson.add_bookmark()
  for change in [point(2, 0, 3), clear(1, 0)] { lesson.act(change) }
  tab = open_on(lesson)
  tab.click("Moment 2: Scan A")
  tab.click("Write barrier")
  expect told(tab) == ["Barrier off", "A.b = C", "B.a = null", "Scan B", "B.b = A"]
  expect tab.is_visible("Your later changes were dropped. Undo brings them back.")
  click_times(tab, "Next", 5)
  expect fated(tab, "lost") == "C" and tab.has_text(css(".losses"), "Hidden by B.a = null")
  expect saved(tab).bookmarks == lesson.bookmarks
  tab.click("Undo")
  expect saved(tab).tape == lesson.tape
}
