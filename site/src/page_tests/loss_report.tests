// The report on lost objects, and the replay that it offers.
import test_tabs { css, open_tab }
import ../lesson/figure { Figure, Place }
import ../lesson/lesson { Lesson }
import ../lesson/tape { Tape }
import ../rules/sessions { most_ids, session }
import ../rules/timeline { Event }
import ./acting { click_times, open_on }
import ./reading { colors, fated, moment, report }
import ./stories { clear, point, swept_after }

with test_tabs

// A takes C and then D, and B lets go of D and then C.
const two_culprits: List<Event> = [point(1, 1, 3), point(1, 2, 4), clear(2, 1), clear(2, 0)]

test "objects that different changes hid are each traced to their own, in both views" {
  tab = open_on(swept_after(two_culprits))
  traces: List<Text> = [
    "D was freed while still reachable. Hidden by B.b = null (moment 5). The collector never saw A.c = D (moment 4).",
    "C and E were freed while still reachable. Hidden by B.a = null (moment 6). The collector never saw A.b = C (moment 3).",
  ]
  expect fated(tab, "lost") == "C D E" and report(tab) == traces
  tab.press("p")
  expect tab.count(css(".presentation")) == 1 and report(tab) == traces
  tab.click("B.b = null (moment 5)")
  expect fated(tab, "hidden") == "D"
}

test "a replay starts before the first of the writes that lost anything" {
  tab = open_on(swept_after(two_culprits))
  tab.click("Replay with the barrier on")
  expect moment(tab) == "3" and colors(tab) == "C D E | B | A"
  expect tab.texts(css(".next span")) == ["A.b = C"] and tab.count(css(".toast")) == 0
  click_times(tab, "Next", 9)
  expect colors(tab) == " |  | A B C D E" and report(tab).is_empty()
}

test "a change that hid several objects is shown with the missed write for each" {
  tab = open_on(swept_after([point(1, 1, 3), point(1, 2, 5), clear(2, 0)]))
  expect report(tab) == [
    "C and E were freed while still reachable. Hidden by B.a = null (moment 5). The collector never saw A.b = C (moment 3). The collector never saw A.c = E (moment 4).",
  ]
}

test "a replay starts before the first of two missed writes to one object" {
  tab = open_on(swept_after([point(1, 1, 3), point(1, 2, 3), clear(2, 0)]))
  tab.click("Replay with the barrier on")
  expect moment(tab) == "3" and tab.texts(css(".next span")) == ["A.b = C"]
}

test "in both views, each object that's drawn as wrongly freed is traced" (seed: u32, pick: u8) {
  played = session(seed)
  figures = List.filled_by(most_ids, id => {
    is_variable = played.moments.any(collector => collector.heap.variables.has(id))
    Figure {
      name: "N{id}",
      place: Place { x: 20 * id, y: 10 * id },
      is_variable,
      fields: if is_variable { [] } else { ["a", "b", "c", "d"] },
    }
  })

  tape = Tape { drawing: played.moments[0].heap, has_barrier: false, events: played.events }
  moments = List.filled_by(played.moments.size, n => n).filter(n => not played.report(n).is_empty())
  if moments.is_empty() { return }
  tab = open_on(Lesson { title: "Random", figures, tape, now: moments[Int(pick) % moments.size] })
  traces = report(tab)
  for name in tab.texts(css(".board [data-fate=lost] .name")) {
    expect tab.texts(css(".losses strong"))
      .any(line => line.replace(",", "").words().list().has(name))
  }

  tab.press("p")
  expect tab.count(css(".presentation")) == 1 and report(tab) == traces
}

test "a lost object is traced to its change, which is a click away" {
  tab = open_tab("/")
  click_times(tab, "Next", 5)
  expect tab.count(css(".losses")) == 0
  tab.click("Next")
  expect report(tab) == [
    "C was freed while still reachable. Hidden by B.next = null (moment 4). The collector never saw A.last = C (moment 3).",
  ]
  tab.click("B.next = null (moment 4)")
  expect tab.texts(css("[aria-current=step]")) == ["4"] and fated(tab, "hidden") == "C"
}
