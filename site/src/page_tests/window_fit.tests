// Long and short words mustn't push other things out of place.
import messages
import test_tabs { BoundingBox, BrowserTab, css, open_tab }
import ../lesson/figure { Figure, Name, Place }
import ../lesson/lesson { Lesson }
import ../rules/paths { Slot }
import ./acting { open_on }
import ./reading { position, saved }

with test_tabs
with Intl = messages.English {}

const long_title = "Estruturas de Dados, aula 12: coleta de lixo incremental e barreira de escrita"

fn right(box: BoundingBox) -> F64 { box.x + box.width }

test "under a long title, the queue and the counter can be read, and the switch clicked" {
  tab = open_tab("/?lang=pt-BR")
  for label in ["Aulas", "Nova a partir de um exemplo", "Lixo flutuante"] { tab.click(label) }
  tab.type("Título da aula", long_title)
  tab.click("Apresentar")
  for (width, height) in [(1024, 768), (1366, 768), (1920, 1080)] {
    tab.resize(width, height)
    tab.press_in(css("#presentation"), "home")
    tab.press("right")
    expect tab.texts(css(".queue li")) == ["B", "C"]
      and not tab.overflows_horizontally(css(".queue"))
    expect position(tab) == "2 / 5"
      and right(tab.bounding_box(css(".barrier"))) <= tab.bounding_box(css(".controls")).x
    expect tab.is_checked("Barreira de escrita")
    tab.click("Barreira de escrita")
    expect not tab.is_checked("Barreira de escrita") and saved(tab).title == long_title
  }
}

// Its one bookmark has this many gray objects, with the longest of names.
fn with_queue(count: Int, title: Str) -> Lesson {
  var lesson = Lesson.blank(title)
  for n in 0..count {
    place = Place { x: 20 + 120 * n, y: 20 }
    holder = lesson.add(Figure { name: Name("v{n}"), place, is_variable: true })
    _ = lesson.add(
      Figure { name: Name("Esperando{n}"), place: Place { ..place, y: 200 } },
      slot: Slot { holder },
    )
  }

  lesson.act(:barrier(false))
  lesson.go_forward()
  lesson.add_bookmark()
  lesson
}

// How much shows of each part of the top bar. They have to be in a row, and in the window.
fn widths_shown(tab: BrowserTab, window_width: Int) -> List<F64> {
  queue = tab.bounding_box(css(".queue"))
  last = tab.bounding_box(css(".queue li:last-child"))
  parts = [
    tab.bounding_box(css(".phase")),
    BoundingBox { ..queue, width: min(right(queue), right(last)) - queue.x },
  ] + tab.bounding_boxes(css(".barrier, .controls > *"))
  var edge = right(tab.bounding_box(css("h1")))
  for part in parts {
    expect part.x >= edge - 0.1
    edge = right(part)
  }

  expect edge <= F64(window_width)
  parts.map(part => part.width)
}

test "whatever the title and the queue, the top bar shows as much as with a title of one letter" {
  set_time_limit(240s)
  (language, count) = (each("en", "pt-BR"), each(1, 3, 9))
  tabs = ["i", long_title, "W".repeat(80)].map(title => {
    tab = open_on(with_queue(count, title), browser: title)
    tab.visit("/?lang={language}")
    tab.press("p")
    tab
  })

  for (width, height) in [
    (1024, 560), (1024, 1366), (1200, 900), (1366, 768), (1920, 1080), (3840, 2160),
  ] {
    for tab in tabs { tab.resize(width, height) }
    wanted = widths_shown(tabs[0], width)
    for tab in tabs[1..] {
      for n, shown in widths_shown(tab, width) { expect shown >= wanted[n] - 0.1 }
    }
  }
}

test "the bookmarks' pictures line up, whatever the captions, in a correction too" {
  tab = open_tab("/")
  for (number, words) in [(1, "Oi"), (2, ""), (3, "W".repeat(280))] {
    tab.click("Go to bookmark {number}")
    tab.type("Caption", words)
  }

  for control in ["Go to bookmark 1", "Correct the drawing"] {
    tab.click(control)
    for width in [360, 1280] {
      tab.resize(width, 800)
      pictures = tab.bounding_boxes(css(".bookmark .thumbnail"))
      expect pictures.size == 7 and pictures.all(box => box.x == pictures[6].x)
    }
  }
}
