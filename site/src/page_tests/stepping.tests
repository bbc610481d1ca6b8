// Stepping and playing through a lesson.
import test_tabs { BrowserTab, css, open_tab, role, wait }
import ./acting { click_times, start_example }
import ./reading { colors, fated, moment, report, stroke }

with test_tabs

test "stepping through the first lesson shades the heap, and loses C" {
  tab = open_tab("/")
  expect colors(tab) == "A B C D E |  | " and fated(tab, "garbage") == "D E"
  expect tab.count(css(".board .arrow")) == 5 and tab.is_disabled("Back")
  click_times(tab, "Next", 2)
  expect colors(tab) == "C D E | B | A" and stroke(tab, "A.next → B") == "followed"
  click_times(tab, "Next", 2)
  expect stroke(tab, "A.last → C") == "missed" and stroke(tab, "B.next → C") is none
  expect fated(tab, "hidden") == "C"
  expect tab.texts(css(".board .fate")) == ["hidden!", "unreachable", "unreachable"]
  click_times(tab, "Next", 2)
  expect colors(tab) == " |  | A B" and fated(tab, "lost") == "C" and fated(tab, "freed") == "D E"
  expect stroke(tab, "A.last → C") == "dangling"
  expect tab.texts(css(".board .fate")) == ["wrongly freed!", "freed", "freed"]
  tab.click("Back")
  expect colors(tab) == "C D E |  | A B"
}

test "a lost object is traced to its change, which is a click away" {
  tab = open_tab("/")
  click_times(tab, "Next", 5)
  expect tab.count(css(".losses")) == 0
  tab.click("Next")
  expect report(tab) == [
    "C was freed while still reachable. Hidden by B.next = null (moment 4). The collector never saw A.last = C (moment 3).",
  ]
  tab.click("B.next = null (moment 4)")
  expect tab.texts(css("[aria-current=step]")) == ["4"] and fated(tab, "hidden") == "C"
}

test "replaying with the barrier on makes the same changes, and keeps C" {
  tab = open_tab("/")
  click_times(tab, "Next", 6)
  tab.click("Replay with the barrier on")
  expect tab.is_checked("Write barrier") and colors(tab) == "C D E | B | A"
  click_times(tab, "Next", 2)
  expect tab.texts(css(".queue li")) == ["B", "C"] and stroke(tab, "B.next → C") is none
  click_times(tab, "Next", 3)
  expect colors(tab) == " |  | A B C" and tab.count(css(".losses")) == 0
}

test "a replay can be undone" {
  tab = open_tab("/")
  click_times(tab, "Next", 6)
  tab.click("Replay with the barrier on")
  tab.click("Undo")
  expect fated(tab, "lost") == "C" and barrier(tab) == "off"
}

// What the barrier's label says, which its switch has to agree with.
fn barrier(tab: BrowserTab) -> Text {
  word = tab.texts(css(".barrier b")).join("")
  expect tab.is_checked("Write barrier") == (word == "on")
  word
}

test "the switch and its key turn the barrier both ways, and Undo turns it back" {
  tab = open_tab("/")
  click_times(tab, "Next", 2)
  for word in ["on", "off"] {
    tab.click("Write barrier")
    expect barrier(tab) == word and tab.texts(css(".commentary strong")) == ["Barrier {word}"]
  }

  tab.press("escape")
  for word in ["on", "off"] {
    tab.press("b")
    expect barrier(tab) == word and tab.texts(css(".commentary strong")) == ["Barrier {word}"]
  }

  for word in ["on", "off", "on", "off"] {
    tab.click("Undo")
    expect barrier(tab) == word
  }

  expect tab.is_disabled("Undo")
}

test "the barrier stays on through later collections and a reload" {
  tab = open_tab("/")
  tab.click("Write barrier")
  for _ in 0..10 {
    tab.click("Next")
    expect barrier(tab) == "on"
  }

  tab.reload()
  expect barrier(tab) == "on" and colors(tab) == " | B C | A"
}

test "playing stops at the sweep, or as soon as the teacher takes over" {
  tab = open_tab("/")
  tab.click("Play")
  wait(1m)
  expect tab.texts(css(".phase")) == ["Swept"] and tab.is_visible("Play")
  tab.click("Moment 0: The drawing")
  tab.click("Play")
  wait(1500ms)
  tab.click("Back")
  wait(1m)
  expect tab.texts(css("[aria-current=step]")) == ["1"]
}

test "the editor and the presentation fit a phone, in the longer language" {
  set_time_limit(120s)
  tab = open_tab("/?lang=pt-BR")
  tab.resize(360, 740)
  click_times(tab, "Avançar", 6)
  expect tab.bounding_box(css(".board")).y > 0.0
  expect not tab.overflows_horizontally(css("html"))
  tab.click("Apresentar")
  expect not tab.overflows_horizontally(css("html"))
}

test "the barrier's switch is whole and clear of the side panel, and the board holds still" {
  set_time_limit(240s)
  language = each("en", "pt-BR")
  tab = open_tab("/?lang={language}")
  for width in [320, 360, 560, 641, 832, 833, 850, 870, 900, 920, 940, 960, 1280] {
    tab.resize(width, 700)
    var heights = Set<Int>()

    // These go through each phase with the barrier off, then with it on, and into a correction.
    for key in ["home", "down", "down", "down", "down", "down", "end", "home", "c"] {
      tab.press(key)
      (switch, stage) = (tab.bounding_box(css(".barrier")), tab.bounding_box(css(".stage")))
      expect switch.x >= 0.0 and switch.x + switch.width <= stage.width
      expect not switch.overlaps(tab.bounding_box(css(".side-panel")))
      heights.add(tab.bounding_box(css(".toolbar")).height.to_int_clamped(0, 700))
    }

    tab.press("ctrl+enter")
    expect width <= 832 or heights.size == 1
  }
}

test "in Portuguese at 850 pixels, the switch and the first tab can be clicked in each phase" {
  tab = open_tab("/?lang=pt-BR")
  tab.resize(850, 700)
  for (number, phase) in [(1, "Sem coleta"), (2, "Marcando"), (5, "Varrido")] {
    tab.click("Ir para o marcador {number}")
    expect tab.texts(css(".phase")) == [phase] and not tab.is_checked("Barreira de escrita")
    tab.click(role(:tab, "Marcadores"))
    tab.click("Barreira de escrita")
    expect tab.is_checked("Barreira de escrita")
    tab.click("Desfazer")
  }
}

test "random clicking breaks nothing" {
  set_time_limit(240s)
  tab = open_tab("/")
  tab.run_random_steps(100)
}

test "the page and its example are in Portuguese too" {
  tab = open_tab("/")
  tab.click("Português")
  expect tab.value("Título da aula") == "O objeto perdido"
  click_times(tab, "Avançar", 6)
  expect tab.texts(css(".commentary span"))
    == ["Não há mais cinza, então tudo o que continua branco é liberado: C, D e E."]
  expect tab.has_text(css(".losses"), "Quem escondeu foi B.next = null (momento 4)")
  tab.click("English")
  expect tab.has_text(css(".losses"), "Hidden by B.next = null (moment 4)")
}

test "Next says what it will do, and the beads say when something is hidden" {
  tab = open_tab("/")
  var promised = List<Text>()
  for _ in 0..7 {
    promised.extend(tab.texts(css(".next span")))
    tab.click("Next")
    expect tab.texts(css(".commentary strong")) == promised[promised.size - 1..]
  }

  expect promised == [
    "Start from the variables",
    "Scan A",
    "A.last = C",
    "B.next = null",
    "Scan B",
    "Sweep",
    "End the collection",
  ]
  expect tab.texts(css(".beads .hiding")) == ["4", "5"]
  expect tab.texts(css(".beads li:has(.flag)")) == ["0", "2", "3", "4", "6"]
}

test "a replay, or a switch to on, keeps a later change, and so has nothing to say" {
  for control in ["Replay with the barrier on", "Write barrier"] {
    tab = open_tab("/", browser: control)
    click_times(tab, "Next", 7)
    tab.click("Add an object")
    if control == "Write barrier" { tab.click("Moment 2: Scan A") }
    tab.click(control)
    expect tab.count("Moment 10: Draw F") == 1 and tab.count(css(".toast")) == 0
    tab.click("Undo")
    expect tab.count("Moment 8: Draw F") == 1
  }
}

test "playing stops at a change in another tab, and when another lesson is opened" {
  (first, second) = (open_tab("/"), open_tab("/"))
  first.click("Play")
  expect moment(first) == "1"
  second.type("Title of the lesson", "Aula 3")
  wait(1m)
  expect first.value("Title of the lesson") == "Aula 3"
  expect moment(first) == "1" and first.is_visible("Play")

  first.click("Play")
  start_example(first, "Cycles")
  wait(1m)
  expect first.value("Title of the lesson") == "Cycles" and moment(first) == "0"
}
