// What fits the window. Long and short words mustn't push other things out of place, or hide them.
import json
import messages
import test_tabs { BoundingBox, BrowserTab, css, open_tab, role }
import ../lesson/examples { Example }
import ../lesson/figure { Figure, Name, Place }
import ../lesson/lesson { Lesson }
import ../lesson/shelf { Shelf }
import ../rules/paths { Field, Id, Slot }
import ../rules/timeline { Event }
import ./acting { click_times, open_on, set_slot }
import ./reading { card, position, report, saved, stroke }
import ./stories { clear, point, steps, story, swept_after }

with test_tabs
with Intl = messages.English {}

const long_title = "Estruturas de Dados, aula 12: coleta de lixo incremental e barreira de escrita"

fn right(box: BoundingBox) -> F64 { box.x + box.width }

test "under a long title, the queue and the counter can be read, and the switch clicked" {
  tab = open_tab("/?lang=pt-BR")
  for label in ["Aulas", "Nova a partir de um exemplo", "Lixo flutuante"] { tab.click(label) }
  tab.type("Título da aula", long_title)
  tab.click("Apresentar")
  for (width, height) in [(1024, 768), (1366, 768), (1920, 1080)] {
    tab.resize(width, height)
    tab.press_in(css("#presentation"), "home")
    tab.press("right")
    expect tab.texts(css(".queue li")) == ["B", "C"]
      and not tab.overflows_horizontally(css(".queue"))
    expect position(tab) == "2 / 5"
      and right(tab.bounding_box(css(".barrier"))) <= tab.bounding_box(css(".controls")).x
    expect tab.is_checked("Barreira de escrita")
    tab.click("Barreira de escrita")
    expect not tab.is_checked("Barreira de escrita") and saved(tab).title == long_title
  }
}

// Its one bookmark has this many gray objects, with the longest of names.
fn with_queue(count: Int, title: Str) -> Lesson {
  var lesson = Lesson.blank(title)
  for n in 0..count {
    place = Place { x: 20 + 120 * n, y: 20 }
    holder = lesson.add(Figure { name: Name("v{n}"), place, is_variable: true })
    _ = lesson.add(
      Figure { name: Name("Esperando{n}"), place: Place { ..place, y: 200 } },
      slot: Slot { holder },
    )
  }

  lesson.act(:barrier(false))
  lesson.go_forward()
  lesson.add_bookmark()
  lesson
}

// How much shows of each part of the top bar. They have to be in a row, and in the window.
fn widths_shown(tab: BrowserTab, window_width: Int) -> List<F64> {
  queue = tab.bounding_box(css(".queue"))
  last = tab.bounding_box(css(".queue li:last-child"))
  parts = [
    tab.bounding_box(css(".phase")),
    BoundingBox { ..queue, width: min(right(queue), right(last)) - queue.x },
  ] + tab.bounding_boxes(css(".barrier, .controls > *"))
  var edge = right(tab.bounding_box(css("h1")))
  for part in parts {
    expect part.x >= edge - 0.1
    edge = right(part)
  }

  expect edge <= F64(window_width)
  parts.map(part => part.width)
}

test "whatever the title and the queue, the top bar shows as much as with a title of one letter" {
  set_time_limit(240s)
  (language, count) = (each("en", "pt-BR"), each(1, 3, 9))
  tabs = ["i", long_title, "W".repeat(80)].map(title => {
    tab = open_on(with_queue(count, title), browser: title)
    tab.visit("/?lang={language}")
    tab.press("p")
    tab
  })

  for (width, height) in [
    (1024, 560), (1024, 1366), (1200, 900), (1366, 768), (1920, 1080), (3840, 2160),
  ] {
    for tab in tabs { tab.resize(width, height) }
    wanted = widths_shown(tabs[0], width)
    for tab in tabs[1..] {
      for n, shown in widths_shown(tab, width) { expect shown >= wanted[n] - 0.1 }
    }
  }
}

test "the bookmarks' pictures line up, whatever the captions, in a correction too" {
  tab = open_tab("/")
  for (number, words) in [(1, "Oi"), (2, ""), (3, "W".repeat(280))] {
    tab.click("Go to bookmark {number}")
    tab.type("Caption", words)
  }

  for control in ["Go to bookmark 1", "Correct the drawing"] {
    tab.click(control)
    for width in [360, 1280] {
      tab.resize(width, 800)
      pictures = tab.bounding_boxes(css(".bookmark .thumbnail"))
      expect pictures.size == 7 and pictures.all(box => box.x == pictures[6].x)
    }
  }
}

test "the editor and the presentation fit a phone, in the longer language" {
  set_time_limit(120s)
  tab = open_tab("/?lang=pt-BR")
  tab.resize(360, 740)
  click_times(tab, "Avançar", 6)
  expect tab.bounding_box(css(".board")).y > 0.0
  expect not tab.overflows_horizontally(css("html"))
  tab.click("Apresentar")
  expect not tab.overflows_horizontally(css("html"))
}

test "a correction fits a phone" {
  tab = open_on(Example.floating_garbage.lesson())
  tab.click("Correct the drawing")
  set_slot(tab, "C.left", "a new object")
  tab.click(role(:tab, "Bookmarks"))
  tab.resize(360, 740)
  expect stroke(tab, "C.left → F") == "plain" and not tab.overflows_horizontally(css("html"))
}

test "the barrier's switch is whole and clear of the side panel, and the board holds still" {
  set_time_limit(240s)
  language = each("en", "pt-BR")
  tab = open_tab("/?lang={language}")
  for width in [320, 360, 560, 641, 832, 833, 850, 870, 900, 920, 940, 960, 1280] {
    tab.resize(width, 700)
    var heights = Set<Int>()

    // These go through each phase with the barrier off, then with it on, and into a correction.
    for key in ["home", "down", "down", "down", "down", "down", "end", "home", "c"] {
      tab.press(key)
      (switch, stage) = (tab.bounding_box(css(".barrier")), tab.bounding_box(css(".stage")))
      expect switch.x >= 0.0 and switch.x + switch.width <= stage.width
      expect not switch.overlaps(tab.bounding_box(css(".side-panel")))
      heights.add(tab.bounding_box(css(".toolbar")).height.to_int_clamped(0, 700))
    }

    tab.press("ctrl+enter")
    expect width <= 832 or heights.size == 1
  }
}

test "in Portuguese at 850 pixels, the switch and the first tab can be clicked in each phase" {
  tab = open_tab("/?lang=pt-BR")
  tab.resize(850, 700)
  for (number, phase) in [(1, "Sem coleta"), (2, "Marcando"), (5, "Varrido")] {
    tab.click("Ir para o marcador {number}")
    expect tab.texts(css(".phase")) == [phase] and not tab.is_checked("Barreira de escrita")
    tab.click(role(:tab, "Marcadores"))
    tab.click("Barreira de escrita")
    expect tab.is_checked("Barreira de escrita")
    tab.click("Desfazer")
  }
}

test "the board is larger in a presentation, and holds still from one bookmark to the next" {
  tab = open_tab("/")
  tab.resize(1280, 720)
  small = tab.bounding_box(card("A"))
  tab.press("p")
  large = tab.bounding_box(card("A"))
  expect large.height > small.height * 1.2
  for _ in 0..6 {
    tab.press("right")
    expect tab.bounding_box(card("A")) == large
  }
}

test "a caption of four lines is shown whole" {
  tab = open_tab("/")
  tab.resize(1280, 720)
  tab.type("Caption", "Três cores:\nbranco: não visto\ncinza: na fila\npreto: examinado")
  tab.click("Present")
  expect tab.bounding_box(css(".caption")).height >= 4.0 * 29.0
}

// A takes C, D and E, and then their other holders let go of one at a time.
const three_culprits: List<Event> = [
  point(1, 1, 3), point(1, 2, 4), point(1, 3, 5), clear(3, 0), clear(2, 1), clear(2, 0),
]

test "a presentation shows the last line of a long report, with no scrolling" {
  tab = open_on(swept_after(three_culprits))
  tab.resize(900, 900)
  tab.press("p")
  (list, last) =
    (tab.bounding_box(css(".losses ul")), tab.bounding_box(css(".losses li:last-child")))
  expect report(tab).size == 3 and last.y + last.height <= list.y + list.height + 1.0
}

// All that `inner` matches is between the top and the bottom of `outer`.
fn fits(tab: BrowserTab, inner: Str, outer: Str) -> Bool {
  frame = tab.bounding_box(css(outer))
  tab.bounding_boxes(css(inner))
    .all(box => frame.y - 1.0 <= box.y and box.y + box.height <= frame.y + frame.height + 1.0)
}

test "whatever the caption and the window, a presentation shows all its words, and the board" {
  set_time_limit(120s)
  tab = open_on(swept_after(three_culprits))
  tab.press("m")
  var lesson = saved(tab)
  captions = [2, 3, 4, 6, 7, 8, 9, 140].map(count => "a\n".repeat(count))
    + [8, 26, 27, 56].map(count => "WWWW ".repeat(count))
    + [5, 7].map(count => "W".repeat(280 - 2 * count) + "\na".repeat(count))
  tab.press("escape")
  tab.press("p")
  for caption in captions {
    lesson.bookmarks[0].caption = caption
    tab.store(:local, "gc-lessons", json.encode(Shelf.of(lesson)))
    expect tab.texts(css(".caption")) == [caption.replace("\n", " ").trim()]
    for (width, height) in [(1280, 720), (1024, 768), (1920, 1080), (390, 800)] {
      tab.resize(width, height)
      expect fits(tab, ".caption span", ".caption") and fits(tab, ".losses li", ".losses ul")
      expect fits(tab, ".caption, .losses", ".presentation")
      expect tab.bounding_box(css(".presentation")).height == F64(height)
      expect tab.bounding_box(css(".board")).height >= F64(height) / 6.0
    }
  }
}

// D and E hold seven objects. Some of those go, one at a time, to A, B and C, which are black.
fn present_losses(count: Size, language: Str = "en") -> BrowserTab {
  held: List<(Id, Field, Id)> = [
    (4, 0, 6), (4, 1, 7), (4, 2, 8), (4, 3, 9), (5, 0, 10), (5, 1, 11), (5, 2, 12),
  ]
  takers: List<(Id, Field)> = [(1, 1), (1, 2), (1, 3), (2, 1), (2, 2), (2, 3), (3, 2)]
  var events = steps(4)
  for n, (holder, field, object) in held[..count] {
    events += [point(takers[n].0, takers[n].1, object), clear(holder, field)]
  }

  trunk: List<(Id, Field, Id)> = [(1, 0, 2), (2, 0, 3), (3, 0, 4), (3, 1, 5)]
  var lesson = story("ABCDEFGHJKLM", trunk + held, events + steps(3 + held.size - count))
  lesson.add_bookmark()
  lesson.bookmarks[0].caption = "Sete objetos perdidos."
  tab = open_on(lesson, browser: "{count} lost in {language}")
  tab.visit("/?lang={language}")
  tab.resize(1280, 720)
  tab.press("p")
  tab
}

test "a presentation shows seven traces whole, and leaves half the window for the board" {
  tab = present_losses(7)
  expect report(tab).size == 7 and fits(tab, ".losses li", ".losses ul")
  expect fits(tab, ".caption, .losses", ".presentation")
  expect tab.bounding_box(css(".board")).height >= 360.0
}

test "in either language, a report of up to seven traces is whole, legible and leaves the board half" {
  set_time_limit(240s)
  for language in ["en", "pt-BR"] {
    for count in 1..=7 {
      tab = present_losses(count, language: language)
      for (width, height) in [(1280, 720), (1366, 768), (1920, 1080)] {
        tab.resize(width, height)
        expect report(tab).size == count and fits(tab, ".losses li", ".losses ul")
        expect fits(tab, ".caption, .losses", ".presentation")
        expect not tab.overflows_horizontally(css(".losses ul"))
        expect tab.bounding_box(css(".board")).height >= F64(height) / 2.0

        // A line of 14-pixel type is 19.6 pixels high.
        expect tab.bounding_boxes(css(".losses li")).all(box => box.height >= 19.5)
      }

      tab.close()
    }
  }
}

// In SVG, what comes later is painted on top.
test "no arrow is painted over the words under a card" {
  tab = present_losses(7)
  expect tab.texts(css(".board .fate")) == List.filled(7, Text("wrongly freed!"))
  expect tab.count(css(".board .arrow")) == 12
  expect tab.count(css(".board :is(.fate, :has(.fate)) ~ .arrow")) == 0
}
