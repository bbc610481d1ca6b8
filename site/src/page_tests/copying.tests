// Copying an object from its form.
import messages
import test_tabs { BrowserTab, css, open_tab, role }
import ../board/layout { frame_of }
import ../lesson/examples { Example }
import ../lesson/lesson { Lesson }
import ./acting { click_times, copy_into, download_and_open_elsewhere, open_on, pick, select }
import ./reading { arrows, colors, fated, fields, moment, notices, saved, stroke }

with test_tabs
with Intl = messages.English {}

// A blank lesson in which x → A has been drawn.
fn open_on_one_object() -> BrowserTab {
  tab = open_on(Lesson.blank(""))
  tab.click("Add a variable")
  pick(tab, "x", "a new object")
  tab
}

fn tab_to(tab: BrowserTab, target: Str, key: Str) {
  for _ in 0..40 {
    if tab.is_focused(target) { return }
    tab.press(key)
  }

  panic("the keys lead to {target}")
}

fn copy_by_keys(tab: BrowserTab, original: Str, slot: Str) {
  tab_to(tab, css(".board [data-name={original}]"), "shift+tab")
  tab.press("enter")
  tab_to(tab, "Copy into…", "tab")
  tab.press("enter")
  tab_to(tab, role(:menuitem, slot), "down")
  tab.press("enter")
  expect tab.is_focused("Copy into…")
}

fn next_steps(tab: BrowserTab, count: Size) -> List<Text> {
  var headlines = List<Text>()
  for _ in 0..count {
    tab.click("Next")
    headlines.extend(tab.texts(css(".commentary strong")))
  }

  headlines
}

test "a list is drawn by copying its node, by keyboard alone" {
  tab = open_on_one_object()
  select(tab, "A")
  tab.type("Name of field 1", "next")
  tab.click("Remove the last field")
  copy_by_keys(tab, "A", "A.next")
  copy_by_keys(tab, "B", "B.next")
  expect arrows(tab) == "A.next → B, B.next → C, x → A" and moment(tab) == "0"
  expect ["A", "B", "C"].all(name => fields(tab, name) == "next")

  tab.press("ctrl+z")
  expect arrows(tab) == "A.next → B, x → A" and colors(tab) == "A B |  | "
  select(tab, "B")
  tab.type("Name of field 1", "prox")
  expect fields(tab, "A") == "next" and fields(tab, "B") == "prox"
}

test "a copy of an object that holds itself points back at it, and is an edit to the drawing" {
  tab = open_on(Example.cycles.lesson())
  copy_into(tab, "Eco", "Eco.self")
  expect stroke(tab, "Eco.self → A") == "plain" and stroke(tab, "A.self → Eco") == "plain"
  expect fated(tab, "garbage") == "A Eco X Y Z" and moment(tab) == "0"
  expect notices(tab).any(notice => notice.starts_with("The bookmarks keep their own drawing."))
  expect next_steps(tab, 4).last() == "Sweep" and fated(tab, "freed") == "A Eco X Y Z"
}

test "a copy that's made during a collection is born black, and outlives its original" {
  tab = open_tab("/")
  tab.click("Go to bookmark 2")
  copy_into(tab, "A", "list")
  expect moment(tab) == "3" and tab.texts(css(".commentary strong")) == ["list = new F(A)"]
  expect tab.has_text(css(".commentary"), "F is a copy of A.")
  expect colors(tab) == "C D E | B | A F" and fated(tab, "garbage") == "A D E"
  expect arrows(tab) == "A.next → B, B.next → C, D.next → E, E.next → D, F.next → B, list → F"
  expect fields(tab, "F") == "next last" and stroke(tab, "F.next → B") == "written"
  frames = saved(tab).figures.map(figure => frame_of(figure))
  expect frames.size == 7 and not frames[..6].any(frame => frame.overlaps(frames[6]))

  expect next_steps(tab, 3) == ["Scan B", "Scan C", "Sweep"]
  expect fated(tab, "freed") == "D E" and tab.count(css(".losses")) == 0
  expect next_steps(tab, 6).last() == "Sweep" and fated(tab, "freed") == "A"

  other = download_and_open_elsewhere(tab)
  lesson = saved(tab)
  tab.reload()
  for opened in [tab, other] {
    expect saved(opened) == lesson and moment(opened) == "12" and fated(opened, "freed") == "A"
    opened.click("Moment 3: list = new F(A)")
    expect colors(opened) == "C D E | B | A F" and stroke(opened, "F.next → B") == "written"
  }
}

test "a field that dangles is null in the copy, and a freed object takes no part" {
  tab = open_tab("/")
  tab.click("Go to bookmark 5")
  tab.click("Next")
  before = saved(tab)
  copy_into(tab, "A", "B.next")
  expect arrows(tab) == "A.last → C, A.next → B, B.next → F, F.next → B, list → A"
  expect stroke(tab, "A.last → C") == "dangling" and fields(tab, "F") == "next last"
  expect tab.has_text(css(".losses"), "C was freed while still reachable. Hidden by B.next = null")

  tab.click("Copy into…")
  expect tab.texts(role(:menuitem)) == ["list", "A.next", "A.last", "B.next", "F.next", "F.last"]
  tab.press("escape")
  for name in ["C", "list"] {
    select(tab, name)
    expect tab.count("Copy into…") == 0
  }

  tab.click("Undo")
  expect saved(tab) == before and arrows(tab) == "A.last → C, A.next → B, list → A"
}

test "a copy that has no room changes nothing, and says so" {
  tab = open_on_one_object()
  var full = saved(tab), last_but_one = saved(tab)
  loop {
    tab.click("Add an object")
    if saved(tab) == full { break }
    last_but_one = replace(edit full, saved(tab))
  }

  tab.click("Dismiss")
  copy_into(tab, "A", "x")
  expect notices(tab) == ["The board is full. Move or erase something first."]
  expect saved(tab) == full and arrows(tab) == "x → A"
  tab.click("Undo")
  expect saved(tab) == last_but_one
}

test "during a collection, garbage can't be copied or be given a copy, and a notice says why" {
  (original, slot) = each(("D", "list"), ("A", "D.next"))
  tab = open_tab("/")
  tab.click("Next")
  before = saved(tab)
  copy_into(tab, original, slot)
  expect notices(tab)
    == ["The program can't reach D. During a collection, you can only use what it can reach."]
  expect saved(tab) == before and tab.is_disabled("Undo")
}

test "a copy that loses an object is named in the report, and a replay saves it" {
  tab = open_tab("/")
  tab.click("Go to bookmark 2")
  copy_into(tab, "B", "B.next")
  expect fated(tab, "hidden") == "C" and stroke(tab, "F.next → C") == "missed"
  click_times(tab, "Next", 2)
  expect fated(tab, "lost") == "C" and stroke(tab, "F.next → C") == "dangling"
  expect tab.has_text(css(".losses"), "Hidden by B.next = new F(B) (moment 3)")
  tab.click("Replay with the barrier on")
  expect next_steps(tab, 4) == ["B.next = new F(B)", "Scan B", "Scan C", "Sweep"]
  expect fated(tab, "freed") == "D E" and tab.count(css(".losses")) == 0
}

test "copying is in Portuguese too" {
  tab = open_tab("/?lang=pt-BR")
  tab.click("Avançar")
  select(tab, "A")
  tab.click("Copiar para…")
  tab.click(role(:menuitem, "list"))
  expect tab.has_text(css(".commentary"), "F é uma cópia de A. F nasce preto")
}
