// Stepping and playing through a lesson.
import test_tabs { css, open_tab, wait }
import ./acting { click_times, start_example }
import ./reading { colors, fated, moment, stroke }

with test_tabs

test "stepping through the first lesson shades the heap, and loses C" {
  tab = open_tab("/")
  expect colors(tab) == "A B C D E |  | " and fated(tab, "garbage") == "D E"
  expect tab.count(css(".board .arrow")) == 5 and tab.is_disabled("Back")
  click_times(tab, "Next", 2)
  expect colors(tab) == "C D E | B | A" and stroke(tab, "A.next → B") == "followed"
  click_times(tab, "Next", 2)
  expect stroke(tab, "A.last → C") == "missed" and stroke(tab, "B.next → C") is none
  expect fated(tab, "hidden") == "C"
  expect tab.texts(css(".board .fate")) == ["hidden!", "unreachable", "unreachable"]
  click_times(tab, "Next", 2)
  expect colors(tab) == " |  | A B" and fated(tab, "lost") == "C" and fated(tab, "freed") == "D E"
  expect stroke(tab, "A.last → C") == "dangling"
  expect tab.texts(css(".board .fate")) == ["wrongly freed!", "freed", "freed"]
  tab.click("Back")
  expect colors(tab) == "C D E |  | A B"
}

test "playing stops at the sweep, or as soon as the teacher takes over" {
  tab = open_tab("/")
  tab.click("Play")
  wait(1m)
  expect tab.texts(css(".phase")) == ["Swept"] and tab.is_visible("Play")
  tab.click("Moment 0: The drawing")
  tab.click("Play")
  wait(1500ms)
  tab.click("Back")
  wait(1m)
  expect tab.texts(css("[aria-current=step]")) == ["1"]
}

test "random clicking breaks nothing" {
  set_time_limit(240s)
  tab = open_tab("/")
  tab.run_random_steps(100)
}

test "Next says what it will do, and the beads say when something is hidden" {
  tab = open_tab("/")
  var promised = List<Text>()
  for _ in 0..7 {
    promised.extend(tab.texts(css(".next span")))
    tab.click("Next")
    expect tab.texts(css(".commentary strong")) == promised[promised.size - 1..]
  }

  expect promised == [
    "Start from the variables",
    "Scan A",
    "A.last = C",
    "B.next = null",
    "Scan B",
    "Sweep",
    "End the collection",
  ]
  expect tab.texts(css(".beads .hiding")) == ["4", "5"]
  expect tab.texts(css(".beads li:has(.flag)")) == ["0", "2", "3", "4", "6"]
}

test "playing stops at a change in another tab, and when another lesson is opened" {
  (first, second) = (open_tab("/"), open_tab("/"))
  first.click("Play")
  expect moment(first) == "1"
  second.type("Title of the lesson", "Aula 3")
  wait(1m)
  expect first.value("Title of the lesson") == "Aula 3"
  expect moment(first) == "1" and first.is_visible("Play")

  first.click("Play")
  start_example(first, "Cycles")
  wait(1m)
  expect first.value("Title of the lesson") == "Cycles" and moment(first) == "0"
}
