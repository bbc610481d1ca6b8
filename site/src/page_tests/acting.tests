// Doing what the teacher does, for the page's tests.
import json
import test_tabs { BrowserTab, css, open_tab, role }
import ../lesson/lesson { Lesson }
import ../lesson/shelf { Shelf }
import ./reading { card }

pub fn open_on(lesson: Lesson, browser: Str = "tab") -> BrowserTab {
  tab = open_tab("/", browser: browser)
  tab.store(:local, "gc-lessons", json.encode(Shelf.of(lesson)))
  tab.reload()
  tab
}

pub fn click_times(tab: BrowserTab, label: Str, count: Int) {
  for _ in 0..count { tab.click(label) }
}

pub fn press_all(tab: BrowserTab, keys: [Str]) {
  for key in keys { tab.press(key) }
}

// Presses the pointer on the middle of something, and holds it down.
pub fn grab(tab: BrowserTab, target: Str) {
  tab.hover(target)
  tab.pointer_down()
}

// Moves the pointer to a part of the first lesson's board that has nothing on it.
pub fn hover_over_empty_space(tab: BrowserTab) {
  box = tab.bounding_box(card("C"))
  tab.point_at(card("C"), box.width / 2.0, box.height * 7.0)
}

pub fn select(tab: BrowserTab, name: Str) {
  tab.press_in(css(".board [data-name='{name}']"), "enter")
}

// Opens the form's list for a slot such as "A.next", and clicks a choice.
pub fn pick(tab: BrowserTab, slot: Str, choice: Str) {
  tab.click("What {slot} points at")
  tab.click(role(:option, choice))
}

// Sets a slot such as "A.next" from its holder's form, to a card, "null" or "a new object".
pub fn set_slot(tab: BrowserTab, slot: Str, choice: Str) {
  select(tab, slot.cut('.').0)
  pick(tab, slot, choice)
}

// Copies an object into a slot such as "A.next", from its form.
pub fn copy_into(tab: BrowserTab, original: Str, slot: Str) {
  select(tab, original)
  tab.click("Copy into…")
  tab.click(role(:menuitem, slot))
}

// Presses M, wherever the focus was.
pub fn bookmark(tab: BrowserTab) { tab.press_in(css("#page"), "m") }

// Clicks an item in the menu of lessons.
pub fn choose(tab: BrowserTab, item: Str) {
  tab.click("Lessons")
  tab.click(item)
}

pub fn start_example(tab: BrowserTab, title: Str) {
  choose(tab, "New from an example")
  tab.click(title)
}

pub fn open_file(tab: BrowserTab, name: Str, body: [u8]) {
  tab.add_file(name, "application/json", body)
  tab.type(css("input[type=file]"), name)
}

// Downloads the lesson, and gives the tab of another browser that has been handed the file.
pub fn download_and_open_elsewhere(tab: BrowserTab, browser: Str = "school") -> BrowserTab {
  choose(tab, "Download this lesson")
  file = tab.downloads().last() else panic("there should be a download")
  other = open_tab("/", browser: browser)
  open_file(other, file.name, file.body)
  other
}
