// The report on lost objects, for stories that are more tangled than the first lesson's.
import json
import test_tabs { BrowserTab, css }
import ../lesson/figure { Figure, Place }
import ../lesson/lesson { Lesson }
import ../lesson/shelf { Shelf }
import ../lesson/tape { Tape }
import ../rules/sessions { most_ids, session }
import ../rules/timeline { Event }
import ../rules/paths { Field, Id }
import ./acting { click_times, open_on }
import ./reading { colors, fated, moment, report, saved }
import ./stories { clear, point, steps, story }

with test_tabs

// x holds A, which holds B, which holds C and D, and C holds E. They're numbered from 0 in that
// order. At moment 2 only A has been scanned. Then come `changes`, and the collector runs on.
fn open_at_sweep(changes: [Event]) -> BrowserTab {
  var lesson = story("ABCDE", [(1, 0, 2), (2, 0, 3), (2, 1, 4), (3, 0, 5)], steps(2) + changes)
  while lesson.tape.timeline().moments[lesson.now].phase == :marking { lesson.go_forward() }
  open_on(lesson)
}

// A takes C and then D, and B lets go of D and then C.
const two_culprits: List<Event> = [point(1, 1, 3), point(1, 2, 4), clear(2, 1), clear(2, 0)]

test "objects that different changes hid are each traced to their own, in both views" {
  tab = open_at_sweep(two_culprits)
  traces: List<Text> = [
    "D was freed while still reachable. Hidden by B.b = null (moment 5). The collector never saw A.c = D (moment 4).",
    "C and E were freed while still reachable. Hidden by B.a = null (moment 6). The collector never saw A.b = C (moment 3).",
  ]
  expect fated(tab, "lost") == "C D E" and report(tab) == traces
  tab.press("p")
  expect tab.count(css(".presentation")) == 1 and report(tab) == traces
  tab.click("B.b = null (moment 5)")
  expect fated(tab, "hidden") == "D"
}

test "a replay starts before the first of the writes that lost anything" {
  tab = open_at_sweep(two_culprits)
  tab.click("Replay with the barrier on")
  expect moment(tab) == "3" and colors(tab) == "C D E | B | A"
  expect tab.texts(css(".next span")) == ["A.b = C"] and tab.count(css(".toast")) == 0
  click_times(tab, "Next", 9)
  expect colors(tab) == " |  | A B C D E" and report(tab).is_empty()
}

test "a change that hid several objects is shown with the missed write for each" {
  tab = open_at_sweep([point(1, 1, 3), point(1, 2, 5), clear(2, 0)])
  expect report(tab) == [
    "C and E were freed while still reachable. Hidden by B.a = null (moment 5). The collector never saw A.b = C (moment 3). The collector never saw A.c = E (moment 4).",
  ]
}

test "a replay starts before the first of two missed writes to one object" {
  tab = open_at_sweep([point(1, 1, 3), point(1, 2, 3), clear(2, 0)])
  tab.click("Replay with the barrier on")
  expect moment(tab) == "3" and tab.texts(css(".next span")) == ["A.b = C"]
}

// A takes C, D and E, and then their other holders let go of one at a time.
const three_culprits: List<Event> = [
  point(1, 1, 3), point(1, 2, 4), point(1, 3, 5), clear(3, 0), clear(2, 1), clear(2, 0),
]

test "a presentation shows the last line of a long report, with no scrolling" {
  tab = open_at_sweep(three_culprits)
  tab.resize(900, 900)
  tab.press("p")
  (list, last) =
    (tab.bounding_box(css(".losses ul")), tab.bounding_box(css(".losses li:last-child")))
  expect report(tab).size == 3 and last.y + last.height <= list.y + list.height + 1.0
}

// All that `inner` matches is between the top and the bottom of `outer`.
fn fits(tab: BrowserTab, inner: Str, outer: Str) -> Bool {
  frame = tab.bounding_box(css(outer))
  tab.bounding_boxes(css(inner))
    .all(box => frame.y - 1.0 <= box.y and box.y + box.height <= frame.y + frame.height + 1.0)
}

test "whatever the caption and the window, a presentation shows all its words, and the board" {
  set_time_limit(120s)
  tab = open_at_sweep(three_culprits)
  tab.press("m")
  var lesson = saved(tab)
  captions = [2, 3, 4, 6, 7, 8, 9, 140].map(count => "a\n".repeat(count))
    + [8, 26, 27, 56].map(count => "WWWW ".repeat(count))
    + [5, 7].map(count => "W".repeat(280 - 2 * count) + "\na".repeat(count))
  tab.press("escape")
  tab.press("p")
  for caption in captions {
    lesson.bookmarks[0].caption = caption
    tab.store(:local, "gc-lessons", json.encode(Shelf.of(lesson)))
    expect tab.texts(css(".caption")) == [caption.replace("\n", " ").trim()]
    for (width, height) in [(1280, 720), (1024, 768), (1920, 1080), (390, 800)] {
      tab.resize(width, height)
      expect fits(tab, ".caption span", ".caption") and fits(tab, ".losses li", ".losses ul")
      expect fits(tab, ".caption, .losses", ".presentation")
      expect tab.bounding_box(css(".presentation")).height == F64(height)
      expect tab.bounding_box(css(".board")).height >= F64(height) / 6.0
    }
  }
}

// D and E hold seven objects. Some of those go, one at a time, to A, B and C, which are black.
fn present_losses(count: Size, language: Str = "en") -> BrowserTab {
  held: List<(Id, Field, Id)> = [
    (4, 0, 6), (4, 1, 7), (4, 2, 8), (4, 3, 9), (5, 0, 10), (5, 1, 11), (5, 2, 12),
  ]
  takers: List<(Id, Field)> = [(1, 1), (1, 2), (1, 3), (2, 1), (2, 2), (2, 3), (3, 2)]
  var events = steps(4)
  for n, (holder, field, object) in held[..count] {
    events += [point(takers[n].0, takers[n].1, object), clear(holder, field)]
  }

  trunk: List<(Id, Field, Id)> = [(1, 0, 2), (2, 0, 3), (3, 0, 4), (3, 1, 5)]
  var lesson = story("ABCDEFGHJKLM", trunk + held, events + steps(3 + held.size - count))
  lesson.add_bookmark()
  lesson.bookmarks[0].caption = "Sete objetos perdidos."
  tab = open_on(lesson, browser: "{count} lost in {language}")
  tab.visit("/?lang={language}")
  tab.resize(1280, 720)
  tab.press("p")
  tab
}

test "a presentation shows seven traces whole, and leaves half the window for the board" {
  tab = present_losses(7)
  expect report(tab).size == 7 and fits(tab, ".losses li", ".losses ul")
  expect fits(tab, ".caption, .losses", ".presentation")
  expect tab.bounding_box(css(".board")).height >= 360.0
}

test "in either language, a report of up to seven traces is whole, legible and leaves the board half" {
  set_time_limit(240s)
  for language in ["en", "pt-BR"] {
    for count in 1..=7 {
      tab = present_losses(count, language: language)
      for (width, height) in [(1280, 720), (1366, 768), (1920, 1080)] {
        tab.resize(width, height)
        expect report(tab).size == count and fits(tab, ".losses li", ".losses ul")
        expect fits(tab, ".caption, .losses", ".presentation")
        expect not tab.overflows_horizontally(css(".losses ul"))
        expect tab.bounding_box(css(".board")).height >= F64(height) / 2.0

        // A line of 14-pixel type is 19.6 pixels high.
        expect tab.bounding_boxes(css(".losses li")).all(box => box.height >= 19.5)
      }

      tab.close()
    }
  }
}

// In SVG, what comes later is painted on top.
test "no arrow is painted over the words under a card" {
  tab = present_losses(7)
  expect tab.texts(css(".board .fate")) == List.filled(7, Text("wrongly freed!"))
  expect tab.count(css(".board .arrow")) == 12
  expect tab.count(css(".board :is(.fate, :has(.fate)) ~ .arrow")) == 0
}

test "in both views, each object that's drawn as wrongly freed is traced" (seed: u32, pick: u8) {
  played = session(seed)
  figures = List.filled_by(most_ids, id => {
    is_variable = played.moments.any(collector => collector.heap.variables.has(id))
    Figure {
      name: "N{id}",
      place: Place { x: 20 * id, y: 10 * id },
      is_variable,
      fields: if is_variable { [] } else { ["a", "b", "c", "d"] },
    }
  })

  tape = Tape { drawing: played.moments[0].heap, has_barrier: false, events: played.events }
  moments = List.filled_by(played.moments.size, n => n).filter(n => not played.report(n).is_empty())
  if moments.is_empty() { return }
  tab = open_on(Lesson { title: "Random", figures, tape, now: moments[Int(pick) % moments.size] })
  traces = report(tab)
  for name in tab.texts(css(".board [data-fate=lost] .name")) {
    expect tab.texts(css(".losses strong"))
      .any(line => line.replace(",", "").words().list().has(name))
  }

  tab.press("p")
  expect tab.count(css(".presentation")) == 1 and report(tab) == traces
}
