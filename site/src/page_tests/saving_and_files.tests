// Saving lessons, sharing them between tabs, and downloading and opening their files.
import json
import test_tabs { BrowserTab, css, open_tab, role, wait }
import ../lesson/lesson { Lesson }
import ../lesson/shelf { read_shelf }
import ./acting {
  choose, click_times, download_and_open_elsewhere, open_file, open_on, start_example,
}
import ./reading { colors, fated, moment, notices, saved }

with test_tabs

test "a lesson is as it was left after a reload" {
  tab = open_tab("/")
  click_times(tab, "Next", 6)
  tab.type("Caption", "Perdemos o C.")
  tab.type("Title of the lesson", "Aula 3")
  tab.reload()
  expect fated(tab, "lost") == "C" and tab.value("Caption") == "Perdemos o C."
  expect tab.value("Title of the lesson") == "Aula 3"
}

test "a new lesson leaves the others alone, and so does its Undo" {
  tab = open_tab("/")
  tab.type("Caption", "Mine")
  choose(tab, "New blank lesson")
  expect colors(tab) == " |  | " and tab.is_disabled("Undo") and tab.is_visible("The colors")
  tab.click("Add an object")
  choose(tab, "The lost object")
  tab.click(role(:tab, "Bookmarks"))
  expect tab.value("Caption") == "Mine"
  choose(tab, "Untitled lesson")
  expect colors(tab) == "A |  | "
}

test "Undo can't bring in another lesson, after going to one or deleting one" {
  tab = open_tab("/")
  start_example(tab, "Cycles")
  tab.click("Add an object")
  expect colors(tab) == "A Ana Bia Eco X Y Z |  | " and not tab.is_disabled("Undo")
  choose(tab, "The lost object")
  expect tab.is_disabled("Undo")
  tab.click("Add an object")
  choose(tab, "Delete this lesson…")
  tab.click("Delete")
  expect tab.value("Title of the lesson") == "Cycles" and tab.is_disabled("Undo")
}

test "a lesson is only deleted after a yes" {
  tab = open_tab("/")
  choose(tab, "Delete this lesson…")
  tab.click("Cancel")
  expect colors(tab) == "A B C D E |  | "
  choose(tab, "Delete this lesson…")
  tab.click("Delete")
  tab.reload()
  expect colors(tab) == " |  | "
}

test "a lesson that's playing can be deleted" {
  tab = open_tab("/")
  tab.click("Play")
  choose(tab, "Delete this lesson…")
  wait(3s)
  tab.click("Delete")
  expect colors(tab) == " |  | "
}

test "a downloaded lesson opens in another browser, and a file that isn't one is refused" {
  tab = open_tab("/")
  tab.click("Go to bookmark 5")
  tab.type("Title of the lesson", "Aula 3")
  other = download_and_open_elsewhere(tab)
  [file] = tab.downloads() else panic("there should be one download")
  expect file.name == "Aula 3.json"
  expect fated(other, "lost") == "C" and other.count(css(".bookmark")) == 7

  open_file(tab, "notes.json", "[1, 2]".bytes)
  expect tab.is_visible("notes.json isn't a lesson that this page can open.")
  open_file(tab, file.name, file.body)
  expect lessons(tab) == [saved(other), saved(other)]
}

fn open_padded(tab: BrowserTab, title: Str, size: Int) {
  text = json.encode(Lesson.blank(title)).pad_end(size)
  open_file(tab, "{title}.json", text.bytes)
}

test "a file of 1 MB opens, and one with a byte more is refused as too large" {
  tab = open_tab("/")
  open_padded(tab, "Cabe", 1_000_000)
  before = lessons(tab)
  expect saved(tab) == Lesson.blank("Cabe")
  open_padded(tab, "Grande", 1_000_001)
  expect tab.is_visible("Grande.json is too large to open. The limit is 1 MB.")
  expect lessons(tab) == before and tab.value("Title of the lesson") == "Cabe"
}

// Its first caption, which is showing, is "a". The second pads its file to `size` bytes.
fn lesson_of_size(size: Int, filler: Str = "z") -> Lesson {
  var lesson = Lesson.blank("Grande")
  for _ in 0..2 { lesson.bookmark_again() }
  lesson.bookmarks[0].caption = "a"
  room = size - json.encode(lesson).size
  each_takes = json.encode(Text(filler)).size - 2
  lesson.bookmarks[1].caption = filler.repeat(room / each_takes) + "z".repeat(room % each_takes)
  lesson
}

// Downloads the lesson, and says whether another browser can open that file.
fn download_opens(tab: BrowserTab, size: Int) -> Bool {
  other = download_and_open_elsewhere(tab, browser: "school {size}")
  expect tab.downloads().last()?.body.size == size
  other.value("Title of the lesson") == "Grande"
}

const too_large =
  "Grande.json is too large to open again. The limit is 1 MB. Removing bookmarks makes it smaller."

test "a download of over 1 MB comes with a warning, which stays until it's dismissed" {
  tab = open_on(lesson_of_size(1_000_000))
  expect download_opens(tab, 1_000_000) and notices(tab).is_empty()
  tab.type("Caption", "ã")
  expect not download_opens(tab, 1_000_001)
  wait(1m)
  expect notices(tab) == [too_large]
  tab.click("Dismiss")
  expect notices(tab).is_empty()
}

test "a download has a warning just when it can't be opened, however its letters are written" {
  set_time_limit(120s)
  size = each(999_999, 1_000_000, 1_000_001, 1_250_000)
  tab = open_on(lesson_of_size(size, filler: each("z", "ã", "🗑", "\"", "\u{1}")))
  expect download_opens(tab, size) == notices(tab).is_empty()
}

test "two tabs share a lesson, and neither's Undo erases the other's work" {
  (first, second) = (open_tab("/"), open_tab("/"))
  first.click("Add an object")
  second.click("Add an object")
  first.click("Next")
  expect colors(second) == "B C D E F G | A | " and moment(second) == "1"
  expect first.is_disabled("Undo") and second.is_disabled("Undo")
}

test "a yes that comes late doesn't delete the lesson that has taken the old one's place" {
  (first, second) = (open_tab("/"), open_tab("/"))
  choose(first, "Delete this lesson…")
  choose(second, "Delete this lesson…")
  second.click("Delete")
  second.click("Add an object")
  first.click("Delete")
  expect colors(second) == "A |  | "
  expect first.is_visible("That lesson has changed in another tab, so nothing was deleted.")
}

type Meanwhile = draw | start_blank | delete
type Meanwhiles = List<Meanwhile> where it.size <= 4

fn lessons(tab: BrowserTab) -> List<Lesson> {
  shelf = read_shelf(tab.stored(:local, "gc-lessons") else "") else panic("a shelf has been saved")
  shelf.entries.map(entry => entry.lesson)
}

test "whatever another tab does meanwhile, a yes deletes nothing but what was asked about" (
  deeds: Meanwhiles,
) {
  (first, second) = (open_tab("/"), open_tab("/"))
  choose(first, "New blank lesson")
  first.type("Title of the lesson", "Old")
  asked_about = saved(first)
  choose(first, "Delete this lesson…")
  for deed in deeds {
    match deed {
      :draw => second.click("Add an object")
      :start_blank => choose(second, "New blank lesson")
      :delete => {
        choose(second, "Delete this lesson…")
        second.click("Delete")
      }
    }
  }

  others = lessons(second).filter(lesson => lesson != asked_about)
  first.click("Delete")
  expect lessons(second) == others
}

test "saved text that can't be read is reported, and set aside" {
  tab = open_tab("/")
  tab.store(:local, "gc-lessons", "[broken")
  tab.reload()
  expect tab.has_text(role(:alert), "can't be read")
  tab.click("Next")
  expect tab.stored(:local, "gc-lessons.damaged.1") == "[broken"
}

test "the page goes on working when nothing can be saved" {
  tab = open_tab("/")
  tab.set_storage_full(true)
  click_times(tab, "Next", 2)
  expect colors(tab) == "C D E | B | A"
}
