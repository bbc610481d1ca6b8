// The first lesson in README.md, step by step. Keep the two alike.
import test_tabs { BrowserTab, css, open_tab, role }
import ./acting { choose, click_times, pick }
import ./reading { arrows, card, colors, fated, moment, notices, report, slide }

with test_tabs

fn click_and_pick(tab: BrowserTab, slot: Str, choice: Str) {
  tab.click(card(slot.cut('.').0))
  pick(tab, slot, choice)
}

fn bookmark_as(tab: BrowserTab, caption: Str) {
  tab.click(role(:tab, "Bookmarks"))
  tab.click("Bookmark this moment")
  tab.type("Caption", caption)
}

test "a new teacher draws a heap, loses C, saves it with the barrier, and presents both" {
  set_time_limit(120s)
  tab = open_tab("/")
  choose(tab, "New blank lesson")
  tab.click(css(".toolbar button", text: "Variable"))
  pick(tab, "x", "a new object")
  for slot in ["A.a", "B.a"] { click_and_pick(tab, slot, "a new object") }
  expect arrows(tab) == "A.a → B, B.a → C, x → A"

  tab.click("Write barrier")
  click_times(tab, "Next", 2)
  expect colors(tab) == "C | B | A" and not tab.is_checked("Write barrier")

  click_and_pick(tab, "A.b", "C")
  click_and_pick(tab, "B.a", "null")
  expect tab.texts(css(".board .fate")) == ["hidden!"] and fated(tab, "hidden") == "C"

  click_times(tab, "Next", 2)
  expect report(tab) == [
    "C was freed while still reachable. Hidden by B.a = null (moment 4). The collector never saw A.b = C (moment 3).",
  ]
  bookmark_as(tab, "C is lost.")

  tab.click("Replay with the barrier on")
  tab.click("Next")
  expect colors(tab) == " | B C | A"
  click_times(tab, "Next", 4)
  expect tab.texts(css(".commentary strong")) == ["Sweep"] and colors(tab) == " |  | A B C"
  bookmark_as(tab, "The barrier saves C.")

  tab.click("Present")
  tab.press("left")
  expect slide(tab) == "1 / 2 C is lost." and fated(tab, "lost") == "C"
  tab.press("right")
  expect slide(tab) == "2 / 2 The barrier saves C." and report(tab).is_empty()
  tab.press("escape")
  expect moment(tab) == "8" and notices(tab).is_empty()
}
