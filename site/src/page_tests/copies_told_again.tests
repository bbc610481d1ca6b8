// What a copy takes when its story is told again, and how its fields part from the original's.
import messages
import test_tabs { BrowserTab, css, open_tab }
import ../lesson/lesson { Lesson }
import ./acting { bookmark, choose, click_times, copy_into, open_on, pick, select, set_slot }
import ./reading { arrows, fields, moment, saved, stroke, warnings }

with test_tabs
with Intl = messages.English {}

test "a corrected story's copy takes what the original now holds, but not a field added since" {
  tab = open_tab("/")
  tab.click("Go to bookmark 2")
  copy_into(tab, "A", "list")
  bookmark(tab)
  tab.click("Correct the drawing")
  set_slot(tab, "A.last", "B")
  tab.click("Add a field")
  pick(tab, "A.a", "B")
  expect warnings(tab).is_empty()
  tab.click("Apply")
  tab.click("Go to bookmark 8")
  expect moment(tab) == "3" and fields(tab, "F") == "next last"
  expect arrows(tab).ends_with("E.next → D, F.last → B, F.next → B, list → F")

  tab.click("Correct the drawing")
  select(tab, "A")
  tab.click("Erase A")
  expect warnings(tab)[0] == "list = new F(A), A.last = C, and B.next = null would be left out."
}

test "a copy that's made in a correction is in every story's drawing" {
  tab = open_tab("/")
  tab.click("Correct the drawing")
  copy_into(tab, "B", "A.last")
  expect stroke(tab, "F.next → C") == "plain" and fields(tab, "F") == "next"
  tab.click("Undo")
  expect stroke(tab, "F.next → C") is none and tab.is_disabled("Undo")
  tab.click("Redo")
  tab.click("Apply")
  expect saved(tab).tapes().all(tape => tape.drawing.objects.size == 6)
}

test "a replay fills the field that had dangled, unless the copy has lost it" {
  is_removed = each(false, true)
  tab = open_tab("/")
  tab.click("Go to bookmark 5")
  tab.click("Next")
  copy_into(tab, "A", "B.next")
  select(tab, "F")
  if is_removed { tab.click("Remove the last field") }
  tab.click("Replay with the barrier on")
  tab.click("Moment 10: B.next = new F(A)")
  tab.reload()
  expect fields(tab, "A") == "next last" and stroke(tab, "F.next → B") == "written"
  if is_removed {
    expect fields(tab, "F") == "next" and tab.count(css(".board .arrow")) == 5
  } else {
    expect stroke(tab, "F.last → C") == "written"
  }
}

// x holds A, whose field a holds itself. At moment 2, which is bookmarked, B is copied from it.
fn open_on_a_copy() -> BrowserTab {
  tab = open_on(Lesson.blank(""))
  tab.click("Add a variable")
  pick(tab, "x", "a new object")
  set_slot(tab, "A.a", "A")
  tab.click("Next")
  copy_into(tab, "A", "x")
  bookmark(tab)
  tab
}

fn renew_last_field(tab: BrowserTab, name: Str) {
  select(tab, name)
  tab.click("Remove the last field")
  tab.click("Add a field")
}

fn apply_with_a_second_loop(tab: BrowserTab) {
  set_slot(tab, "A.b", "A")
  tab.click("Apply")
  tab.reload()
  expect saved(tab).bookmarks[0].tape == saved(tab).tape
}

test "either object can lose a field that was null in the copy, but not one that was copied" {
  (changed, other) = each(("A", "B"), ("B", "A"))
  tab = open_on_a_copy()
  select(tab, changed)
  tab.click("Remove the last field")
  expect tab.is_disabled("Remove the last field")
  tab.reload()
  expect fields(tab, changed) == "a" and fields(tab, other) == "a b"
  expect arrows(tab) == "A.a → A, B.a → A, x → B"
}

test "a field that takes the place of a removed one isn't copied, or copied to" {
  (name, is_in_correction) = each(("A", false), ("B", false), ("A", true))
  tab = open_on_a_copy()
  if not is_in_correction { renew_last_field(tab, name) }
  tab.click("Correct the drawing")
  if is_in_correction { renew_last_field(tab, name) }
  apply_with_a_second_loop(tab)
  expect arrows(tab) == "A.a → A, A.b → A, B.a → A, x → B" and fields(tab, "B") == "a b"
}

test "a field whose removal is undone in a correction is still copied" {
  tab = open_on_a_copy()
  tab.click("Correct the drawing")
  renew_last_field(tab, "A")
  for _ in 0..2 { tab.click("Undo") }
  apply_with_a_second_loop(tab)
  expect arrows(tab) == "A.a → A, A.b → A, B.a → A, B.b → A, x → B"
}

test "a correction can't remove a field that a story's copy took a reference from" {
  tab = open_on_a_copy()
  tab.click("Correct the drawing")
  select(tab, "A")
  tab.click("Remove the last field")
  pick(tab, "A.a", "null")
  expect tab.is_disabled("Remove the last field")
}

test "a removal that's undone and redone in a correction stops the copying, until Apply is undone" {
  tab = open_on_a_copy()
  tab.click("Correct the drawing")
  renew_last_field(tab, "A")
  click_times(tab, "Undo", 2)
  click_times(tab, "Redo", 2)
  pick(tab, "A.b", "A")
  tab.click("Apply")
  expect moment(tab) == "2" and fields(tab, "B") == "a b"
  expect arrows(tab) == "A.a → A, A.b → A, B.a → A, x → B"

  tab.click("Undo")
  tab.click("Correct the drawing")
  apply_with_a_second_loop(tab)
  expect arrows(tab) == "A.a → A, A.b → A, B.a → A, B.b → A, x → B"
}

test "a removal in a correction that's canceled is in no download, and stops no copying" {
  tab = open_on_a_copy()
  choose(tab, "Download this lesson")
  tab.click("Correct the drawing")
  select(tab, "A")
  tab.click("Remove the last field")
  choose(tab, "Download this lesson")
  tab.click("Cancel")
  choose(tab, "Download this lesson")
  files = tab.downloads()
  expect files.size == 3
  expect files.all(file => file.name == "Untitled lesson.json" and file.body == files[0].body)

  tab.click("Correct the drawing")
  apply_with_a_second_loop(tab)
  expect arrows(tab) == "A.a → A, A.b → A, B.a → A, B.b → A, x → B"
}
