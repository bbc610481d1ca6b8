// Reading the board back, for the page's tests.
import json
import test_tabs { BrowserTab, css, open_tab, role }
import ./lesson/lesson { Lesson }
import ./lesson/shelf { Shelf, read_shelf }

pub fn open_on(lesson: Lesson, browser: Str = "tab") -> BrowserTab {
  tab = open_tab("/", browser: browser)
  tab.store(:local, "gc-lessons", json.encode(Shelf.of(lesson)))
  tab.reload()
  tab
}

// The open lesson, as the browser has it.
pub fn saved(tab: BrowserTab) -> Lesson {
  shelf = read_shelf(tab.stored(:local, "gc-lessons") else "") else panic("a shelf has been saved")
  shelf.open().lesson
}

// The names of the objects that are drawn with this fill, as in "A B".
pub fn filled(tab: BrowserTab, fill: Str) -> Text {
  tab.texts(css(".board .object[data-fill={fill}] .name")).sorted().join(" ")
}

pub fn fated(tab: BrowserTab, fate: Str) -> Text {
  tab.texts(css(".board .object[data-fate={fate}] .name")).sorted().join(" ")
}

// The white, gray and black objects, as in "C D | B | A".
pub fn colors(tab: BrowserTab) -> Text {
  ["white", "gray", "black"].map(fill => filled(tab, fill)).join(" | ")
}

// How the arrow with a label such as "A.next → B" is drawn, if it is.
pub fn stroke(tab: BrowserTab, label: Str) -> Text? {
  arrow = css(".board .arrow[aria-label='{label}']")
  if tab.count(arrow) == 0 { none } else { tab.attribute(arrow, "data-stroke") }
}

pub fn dot(slot: Str) -> Text { css(".board [data-slot='{slot}'] .handle") }
pub fn head(slot: Str) -> Text { css(".board [data-head='{slot}']") }
pub fn card(name: Str) -> Text { css(".board [data-name='{name}'] .name") }

// Presses the pointer on the middle of something, and holds it down.
pub fn grab(tab: BrowserTab, target: Str) {
  tab.hover(target)
  tab.pointer_down()
}

// Moves the pointer to a part of the first lesson's board that has nothing on it.
pub fn point_at_empty_space(tab: BrowserTab) {
  box = tab.bounding_box(card("C"))
  tab.point_at(card("C"), box.width / 2.0, box.height * 7.0)
}

pub fn select(tab: BrowserTab, name: Str) {
  tab.press_in(css(".board [data-name='{name}']"), "enter")
}

// Opens the form's list for a slot such as "A.next", and clicks a choice.
pub fn pick(tab: BrowserTab, slot: Str, choice: Str) {
  tab.click("What {slot} points at")
  tab.click(role(:option, choice))
}

// Copies an object into a slot such as "A.next", from its form.
pub fn copy_into(tab: BrowserTab, original: Str, slot: Str) {
  select(tab, original)
  tab.click("Copy into…")
  tab.click(role(:menuitem, slot))
}

// Every arrow on the board, as in "A.next → B, list → A".
pub fn arrows(tab: BrowserTab) -> Text {
  List
    .filled_by(
      tab.count(css(".board .arrow")),
      n => tab.name_of(css(".board .arrow:nth-child({n + 1} of .arrow)")),
    )
    .sorted()
    .join(", ")
}

pub fn fields(tab: BrowserTab, name: Str) -> Text {
  tab.texts(css(".board [data-name='{name}'] .field")).join(" ")
}

pub fn moment(tab: BrowserTab) -> Text { tab.texts(css(".beads [aria-current=step]")).join(" ") }

pub fn click_times(tab: BrowserTab, label: Str, count: Int) {
  for _ in 0..count { tab.click(label) }
}

pub fn press_all(tab: BrowserTab, keys: [Str]) {
  for key in keys { tab.press(key) }
}

// A presentation's caption, and its place, as in "2 / 7".
pub fn caption(tab: BrowserTab) -> Text { tab.texts(css(".caption")).join("") }
pub fn position(tab: BrowserTab) -> Text { tab.texts(css(".position")).join("") }

// Each without the button that dismisses it.
pub fn notices(tab: BrowserTab) -> List<Text> {
  tab.texts(css(".toast")).map(text => text.replace(" ×", ""))
}
