// Cards that a new telling of a story brings together.
import messages
import test_tabs { BrowserTab, css, role, wait }
import ../board/company { expect_room_was_made, laid_out }
import ../board/layout { frame_of }
import ../lesson/figure { Figure }
import ../lesson/lesson { Lesson }
import ./acting { bookmark, click_times, copy_into, open_on, set_slot }
import ./reading { arrows, fated, moment, notices, saved, warnings }

with test_tabs
with Intl = messages.English {}

const c_stays = "C and B overlap. Move one of them to see both."

fn are_apart(figures: [Figure]) -> Bool {
  frames = figures.map(frame_of)
  frames.all(frame => frames.count(other => other.overlaps(frame)) == 1)
}

// The corner of each object in the correction's pictures.
fn pictured(tab: BrowserTab) -> List<Text> {
  List.filled_by(tab.count(css(".pictures rect:not(.variable)")), n => {
    rect = css(".pictures rect:nth-child({n + 1} of rect:not(.variable))")
    ["x", "y"].filter_map(name => tab.attribute(rect, name)).join(" ")
  })
}

fn corners(figures: [Figure]) -> List<Text> { figures.map(it => "{it.place.x} {it.place.y}") }

// B is freed, and C is then made where it was.
fn make_c_after_b() -> BrowserTab {
  tab = open_on(Lesson.blank(""))
  tab.click("Add a variable")
  set_slot(tab, "x", "a new object")
  tab.click("Add an object")
  click_times(tab, "Next", 4)
  set_slot(tab, "A.a", "a new object")
  bookmark(tab)
  expect saved(tab).figures[3].place == saved(tab).figures[2].place
  tab
}

fn fill_the_board(tab: BrowserTab) {
  while notices(tab).is_empty() { tab.click("Add an object") }
  expect notices(tab) == ["The board is full. Move or erase something first."]
  wait(1m)
}

test "a correction that saves B moves C off it, and shows that before Apply" {
  tab = make_c_after_b()
  before = saved(tab)
  tab.click("Correct the drawing")
  set_slot(tab, "A.b", "B")
  promised = pictured(tab)
  expect Set.of(promised).size == 3 and warnings(tab).is_empty() and saved(tab) == before

  tab.click("Apply")
  tab.click(role(:tab, "Bookmarks"))
  tab.click("Go to bookmark 1")
  figures = saved(tab).figures
  expect arrows(tab) == "A.a → C, A.b → B, x → A" and are_apart(figures)
  expect figures[..3] == before.figures[..3] and corners(figures[1..]) == promised
  tab.click("Undo")
  expect saved(tab) == before
}

test "a moved card's outline follows it, and a new card keeps clear of both its places" {
  tab = make_c_after_b()
  before = saved(tab)
  tab.click("Correct the drawing")
  set_slot(tab, "A.b", "B")
  outline = "translate({pictured(tab)[2]})"
  expect tab.attribute(css(".later-card"), "transform") == outline
  tab.click("Add an object")
  expect tab.attribute(css(".later-card"), "transform") == outline

  set_slot(tab, "A.b", "null")
  tab.click("Apply")
  figures = saved(tab).figures
  expect figures[..4] == before.figures and are_apart(figures[3..])
}

test "with no room for C, a correction names the two before Apply, and moves no card" {
  tab = make_c_after_b()
  fill_the_board(tab)
  before = saved(tab)
  tab.click("Correct the drawing")
  set_slot(tab, "A.b", "B")
  expect warnings(tab) == [c_stays]
  tab.click("Apply")
  expect saved(tab).figures == before.figures and saved(tab).tape != before.tape
}

// C is lost, and D is then made where it was.
fn make_d_after_losing_c() -> BrowserTab {
  tab = open_on(Lesson.blank(""))
  tab.click("Add a variable")
  for slot in ["x", "A.a", "B.a"] { set_slot(tab, slot, "a new object") }
  tab.click("Write barrier")
  click_times(tab, "Next", 2)
  set_slot(tab, "A.b", "C")
  set_slot(tab, "B.a", "null")
  click_times(tab, "Next", 3)
  set_slot(tab, "A.b", "null")
  copy_into(tab, "B", "A.b")
  expect saved(tab).figures[4].place == saved(tab).figures[3].place
  tab
}

test "a switch that saves C moves D off it" {
  tab = make_d_after_losing_c()
  before = saved(tab)
  tab.click(css("#moment-0"))
  tab.click("Write barrier")
  click_times(tab, "Next", 10)
  for _ in 0..2 {
    expect moment(tab) == "10" and fated(tab, "garbage") == "C"
    expect arrows(tab) == "A.a → B, A.b → D, x → A" and notices(tab).is_empty()
    expect saved(tab).figures[..4] == before.figures[..4] and are_apart(saved(tab).figures)
    tab.reload()
  }
}

test "a replay moves D too, and the same Undo takes that back" {
  tab = make_d_after_losing_c()
  tab.click("Moment 6: Sweep")
  before = saved(tab)
  tab.click("Replay with the barrier on")
  expect saved(tab).figures[..4] == before.figures[..4] and are_apart(saved(tab).figures)
  tab.click("Undo")
  expect saved(tab) == before
}

test "with no room for D, a switch or a replay names the two, even in a presentation" {
  tab = make_d_after_losing_c()
  fill_the_board(tab)
  tab.click("Moment 6: Sweep")
  control = each("Replay with the barrier on", "Write barrier")
  if control == "Write barrier" { tab.click(css("#moment-0")) }
  if each(false, true) { tab.click("Present") }
  before = saved(tab)
  tab.click(control)
  expect notices(tab) == ["D and C overlap. Move one of them to see both."]
  expect saved(tab).figures == before.figures
}

type Retelling = switch | replay | correction

// Gives what the page said of it.
fn retell(tab: BrowserTab, retelling: Retelling) -> List<Text> {
  match retelling {
    :switch => tab.click("Write barrier")
    :replay => {
      played = saved(tab).tape.timeline()
      loss = (List
          .filled_by(played.moments.size, n => n)
          .first_where(n => not played.report(n).is_empty()))
        else return []
      tab.click(css("#moment-{loss}"))
      tab.click("Replay with the barrier on")
    }
    :correction => {
      // This saves the drawing's cycle of garbage.
      tab.click("Correct the drawing")
      set_slot(tab, "N2.f1", "N7")
      cautions = warnings(tab)
      tab.click("Apply")
      return cautions
    }
  }

  notices(tab)
}

// The pairs in sentences such as "N9 and N7 overlap".
fn named_in(words: Str) -> List<(Int, Int)> {
  all = words.replace("N", "").words().list()
  List
    .filled_by(all.size, n => n)
    .filter(n => all[n] == "overlap.")
    .map(n => (all[n - 3].to_int() else panic("a name"), all[n - 1].to_int() else panic("a name")))
}

test "however a story is told again, it hides no card without a word, and moves no other" {
  set_time_limit(120s)
  before = laid_out(u32(each(0..12)))
  tab = open_on(before)
  said = retell(tab, each(Retelling.switch, Retelling.replay, Retelling.correction))
  expect_room_was_made(before, saved(tab), named_in(said.join(" ")))
}
