// How a lesson follows a correction, and what the page says of that beforehand.
import messages
import test_tabs { BrowserTab, css, open_tab, role, wait }
import ../board/layout { frame_of }
import ../lesson/examples { Example }
import ../lesson/lesson { Lesson }
import ../lesson/narration { headline_at }
import ./acting {
  bookmark, click_times, download_and_open_elsewhere, grab, open_on, pick, press_all, select,
  set_slot,
}
import ./reading {
  caption, card, colors, dot, fated, moment, notices, position, saved, stroke, warnings,
}
import ./stories { steps, story }

with test_tabs
with Intl = messages.English {}

fn reach(tab: BrowserTab) -> Text { tab.texts(css(".outcome .reach")).join("") }

fn moments(tab: BrowserTab) -> List<Int> {
  saved(tab).bookmarks.map(bookmark => Int(bookmark.tape.events.size))
}

fn captions(tab: BrowserTab) -> List<Text> { saved(tab).bookmarks.map(it => it.caption) }

// What led to each moment of the recording.
fn recording(tab: BrowserTab) -> List<Text> {
  lesson = saved(tab)
  List.filled_by(
    lesson.tape.events.size,
    n => headline_at(lesson.figures, lesson.tape.timeline(), n + 1),
  )
}

const loses_nothing = "Bookmark 5 would lose nothing where it lost C. Check its caption."

test "an object that's put at the head of the list is scanned first in both stories" {
  tab = open_tab("/")
  tab.click("Go to bookmark 5")
  before = saved(tab)
  tab.click("Correct the drawing")
  expect warnings(tab).is_empty()
    and reach(tab) == "Every change is kept. Every bookmark is reached."
  set_slot(tab, "list", "a new object")
  expect warnings(tab) == ["A.last = C and B.next = null would be left out.", loses_nothing]
  expect reach(tab) == "Every bookmark is reached."
  set_slot(tab, "F.a", "A")
  expect warnings(tab).is_empty()

  tab.click("Apply")
  expect recording(tab) == [
    "Start from the variables",
    "Scan F",
    "Scan A",
    "A.last = C",
    "B.next = null",
    "Scan B",
    "Sweep",
  ]
  expect moments(tab) == [0, 3, 4, 5, 7, 5, 9]
  expect captions(tab) == before.bookmarks.map(bookmark => bookmark.caption)
  expect moment(tab) == "7" and fated(tab, "lost") == "C"
  expect tab.has_text(css(".losses"), "Hidden by B.next = null (moment 5)")

  after = saved(tab)
  tab.click("Undo")
  expect saved(tab) == before and tab.is_disabled("Undo")
  tab.click("Redo")
  expect saved(tab) == after
}

test "an object that's put at the end of the list is lost with C, and the pictures show it" {
  tab = open_tab("/")
  tab.click("Correct the drawing")
  set_slot(tab, "C.next", "a new object")
  expect warnings(tab) == ["Bookmark 5 would lose C and F where it lost C. Check its caption."]
  expect tab.texts(css(".pictures .warned")) == ["5"]
  expect tab.count(css(".pictures rect")) == 7 * 7
  expect tab.count(css(".pictures .warned rect[data-fate=lost]")) == 2
  tab.click(role(:tab, "Bookmarks"))
  expect tab.count(css(".bookmark rect[data-fate=lost]")) == 2
  expect tab.count(css(".side-panel [role=tabpanel] :is(button, textarea)")) == 0

  tab.click("Apply")
  expect moments(tab) == [0, 2, 3, 4, 6, 4, 9]
  tab.click("Go to bookmark 7")
  expect recording(tab)[5..] == ["Scan B", "Scan C", "Scan F", "Sweep"]
  expect fated(tab, "freed") == "D E" and colors(tab) == " |  | A B C F"
}

test "a variable that holds C saves it, and the warning has the names as they are now" {
  tab = open_tab("/")
  tab.click("Correct the drawing")
  tab.click("Add a variable")
  pick(tab, "x", "C")
  expect warnings(tab) == [loses_nothing]
  select(tab, "C")
  tab.type("Name", "Cida")
  expect warnings(tab) == [loses_nothing.replace("C.", "Cida.")]
}

fn expect_every_slide(tab: BrowserTab) {
  slides = Example.lost_object.lesson().bookmarks.map(bookmark => bookmark.caption)
  press_all(tab, ["p", "home"])
  for n, words in slides {
    expect position(tab) == "{n + 1} / 7" and caption(tab) == words
    tab.press("right")
  }

  for n, words in reverse slides {
    expect position(tab) == "{n + 1} / 7" and caption(tab) == words
    tab.press("left")
  }

  tab.press("escape")
}

test "erasing C brings two bookmarks together, and all seven are still presented" {
  tab = open_tab("/")
  tab.click("Go to bookmark 3")
  tab.click("Correct the drawing")
  select(tab, "C")
  tab.click("Erase C")
  expect warnings(tab) == ["A.last = C would be left out.", loses_nothing]
  tab.click("Apply")
  expect moments(tab) == [0, 2, 2, 3, 5, 3, 6] and tab.value("Caption") == captions(tab)[2]
  expect_every_slide(tab)
  tab.reload()
  expect_every_slide(tab)

  other = download_and_open_elsewhere(tab)
  expect moments(other) == [0, 2, 2, 3, 5, 3, 6]
  expect_every_slide(other)
}

test "an erasing that's left out is named, even if it comes after the moment that's shown" {
  var lesson = story("AB", [(1, 0, 2)], steps(5) + [:sketch(:erase(2))])
  lesson.go_to(0)
  tab = open_on(lesson)
  tab.click("Correct the drawing")
  set_slot(tab, "A.a", "null")
  expect warnings(tab) == ["Erase B would be left out."] and reach(tab) == ""
}

test "the outcome is in Portuguese too" {
  tab = open_tab("/?lang=pt-BR")
  tab.click("Corrigir o desenho")
  select(tab, "C")
  tab.click("Apagar C")
  expect warnings(tab) == [
    "A.last = C ficaria de fora.",
    "O marcador 5 passaria a ter outras perdas. Antes: C. Depois: nenhuma. Confira a legenda.",
  ]
}

test "a new card takes neither the name nor the place of one that's made later" {
  tab = open_on(Example.floating_garbage.lesson())
  expect moments(tab) == [0, 3, 4, 8, 14] and tab.count(css(".later-card")) == 0
  tab.click("Correct the drawing")
  expect tab.texts(css(".later-card text")) == ["E", "comes later"]
  set_slot(tab, "C.left", "a new object")
  expect colors(tab) == "A B C D F |  | " and warnings(tab).is_empty()
  tab.click("Apply")
  [.., e, f] = saved(tab).figures else panic("both are kept")
  expect e.name == "E" and f.name == "F" and not frame_of(e).overlaps(frame_of(f))
  expect moments(tab) == [0, 3, 4, 9, 16]
  tab.click("Go to bookmark 5")
  expect recording(tab)[11..] == ["Scan A", "Scan C", "Scan F", "Scan E", "Sweep"]
  expect fated(tab, "freed") == "B D"
}

test "the board fills up around a card that only a bookmark's story makes" {
  var lesson = Example.floating_garbage.lesson()
  lesson.drop_later_moments()
  tab = open_on(lesson)
  tab.click("Correct the drawing")

  // The change that makes E is left out meanwhile.
  set_slot(tab, "A.right", "null")
  while tab.count(css(".toast")) == 0 { tab.click("Add an object") }
  set_slot(tab, "A.right", "C")
  tab.click("Apply")
  figures = saved(tab).figures
  expect figures.size > 8
  for added in figures[6..] {
    expect added.name != "E" and not frame_of(added).overlaps(frame_of(figures[5]))
  }
}

test "a correction can remove a field that only the old drawing used, and not one that a change does" {
  tab = open_tab("/")
  tab.click("Correct the drawing")
  set_slot(tab, "list", "null")
  select(tab, "A")
  expect tab.is_disabled("Remove the last field")
  select(tab, "D")
  expect tab.is_disabled("Remove the last field")
  pick(tab, "D.next", "null")
  tab.click("Remove the last field")
  tab.click("Apply")
  expect saved(tab).figures[4].fields.is_empty()
}

const parted = "The bookmarks keep their own drawing. For them to follow, undo this edit and choose “Correct the drawing”."

test "a drawing is built up slide by slide, and a correction reaches the slides that share it" {
  tab = open_on(Lesson.blank(""))
  tab.click("Add a variable")
  pick(tab, "x", "a new object")
  bookmark(tab)
  expect notices(tab).is_empty()
  tab.click("Add an object")
  expect notices(tab) == ["{parted} Got it"]
  wait(1m)
  set_slot(tab, "A.a", "B")
  expect notices(tab).is_empty()
  bookmark(tab)
  tab.click("Write barrier")
  click_times(tab, "Next", 2)
  bookmark(tab)

  tab.click("Correct the drawing")
  set_slot(tab, "B.a", "a new object")
  expect reach(tab)
    == "Every change is kept. One bookmark isn't reached, since it starts from another drawing."
  expect tab.texts(css(".pictures .unreached")) == ["1"] and notices(tab).is_empty()
  tab.click("Apply")
  tab.click("Go to bookmark 1")
  expect colors(tab) == "A |  | " and tab.count(css(".board .variable")) == 1
  tab.click("Go to bookmark 2")
  expect colors(tab) == "A B C |  | " and tab.is_checked("Write barrier")
  tab.click("Go to bookmark 3")
  expect colors(tab) == "C | B | A" and moment(tab) == "2" and not tab.is_checked("Write barrier")
}

test "nothing points to correcting in a presentation, or for a name or a later change" {
  tab = open_tab("/")
  select(tab, "B")
  tab.type("Name", "Bia")
  tab.click("Next")
  set_slot(tab, "C.next", "A")
  expect notices(tab).is_empty()
  tab.click("Undo")
  press_all(tab, ["escape", "p", "home"])
  tab.drag(dot("C.next"), card("D"))
  expect stroke(tab, "C.next → D") == "plain" and notices(tab).is_empty()
  tab.press("escape")
  expect notices(tab).is_empty()
}

test "the notice about correcting goes as a presentation or a correction starts" {
  tab = open_tab("/")
  tab.press("o")
  expect tab.is_visible(parted)
  press_all(tab, ["ctrl+z", each("p", "c")])
  expect notices(tab).is_empty()
}

test "a drag in a correction promises the name that the new object gets" {
  tab = open_on(Example.floating_garbage.lesson())
  tab.click("Correct the drawing")
  grab(tab, dot("C.left"))
  box = tab.bounding_box(card("D"))
  tab.point_at(card("D"), box.width / 2.0, box.height * 7.0)
  expect tab.texts(css(".preview text")) == ["C.left = new F"]
  tab.pointer_up()
  expect stroke(tab, "C.left → F") == "plain"
}
