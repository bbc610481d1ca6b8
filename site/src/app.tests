import test_tabs { css, open_tab }
import ./screen { click_times, colors, fated, stroke }

with test_tabs

test "stepping through the first lesson shades the heap, and loses C" {
  tab = open_tab("/")
  expect colors(tab) == "A B C D E |  | " and fated(tab, "garbage") == "D E"
  expect tab.count(css(".board .arrow")) == 5 and tab.is_disabled("Back")
  click_times(tab, "Next", 2)
  expect colors(tab) == "C D E | B | A" and stroke(tab, "A.next → B") == "followed"
  click_times(tab, "Next", 2)
  expect stroke(tab, "A.last → C") == "missed" and stroke(tab, "B.next → C") is none
  expect fated(tab, "hidden") == "C"
  click_times(tab, "Next", 2)
  expect colors(tab) == " |  | A B" and fated(tab, "lost") == "C" and fated(tab, "freed") == "D E"
  expect stroke(tab, "A.last → C") == "dangling"
  tab.click("Back")
  expect colors(tab) == "C D E |  | A B"
}
