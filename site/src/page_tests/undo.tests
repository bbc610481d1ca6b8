// Undo and Redo, and the notices that point to them.
import messages
import test_tabs { BrowserTab, css, open_tab, role, wait }
import ../lesson/examples { Example }
import ./acting { bookmark, click_times, open_on }
import ./reading { moment, saved }

with test_tabs
with Intl = messages.English {}

table Field  | label: Str {
  title      | "Title of the lesson"
  caption    | "Caption"
  name       | "Name"
  field_name | "Name of field 1"
}

// What's typed over a field's text. Some of the keys change nothing.
type Typing = the_same | the_same_and_more | a_space_and_more | something_else | nothing
type Edit = type_in(Field, Typing) | add_object | add_field | switch_barrier | bookmark | step
type Edits = List<Edit> where it.size <= 8

// It goes by its place, since it gets renamed.
fn select_b(tab: BrowserTab) {
  tab.press_in(css(".board [transform='translate(630 50)']"), "enter")
}

fn perform(tab: BrowserTab, deed: Edit) {
  match deed {
    :type_in(field, typing) => {
      if field == :caption { tab.click(role(:tab, "Bookmarks")) } else { select_b(tab) }
      if tab.count(role(:field, field.label)) == 0 { return }
      text = tab.value(field.label)
      tab.type(field.label, match typing {
        :the_same => text
        :the_same_and_more => "{text}a"
        :a_space_and_more => " {text}2"
        :something_else => "z"
        :nothing => ""
      })
    }
    :add_object => tab.click("Add an object")
    :add_field => {
      select_b(tab)
      if tab.is_enabled("Add a field") { tab.click("Add a field") }
    }
    :switch_barrier => tab.click("Write barrier")
    :bookmark => bookmark(tab)
    :step => tab.click("Next")
  }
}

test "one Undo takes back just the latest edit, whatever it was, and Redo restores it" (
  edits: Edits,
) {
  tab = open_on(Example.lost_object.lesson())
  for deed in edits {
    before = saved(tab)
    perform(tab, deed)
    after = saved(tab)
    if deed == :step or after == before { continue }
    tab.click("Undo")
    expect saved(tab) == before
    tab.click("Redo")
    expect saved(tab) == after
  }
}

// Numbers are taken modulo what there is to choose from.
type Detour = switch_at(u8) | draw_at(u8) | replay | visit(u8) | present(u8)
type Detours = List<Detour> where it.size <= 4

fn take_detour(tab: BrowserTab, detour: Detour) {
  lesson = saved(tab)
  match detour {
    :switch_at(n) | :draw_at(n) => {
      tab.click(css("#moment-{Int(n) % (lesson.tape.events.size + 1)}"))
      tab.click(if detour is :switch_at(_) { "Write barrier" } else { "Add a variable" })
    }
    :replay => if tab.count(css(".losses")) > 0 { tab.click("Replay with the barrier on") }
    :visit(n) => {
      tab.click(role(:tab, "Bookmarks"))
      tab.click("Go to bookmark {1 + Int(n) % lesson.bookmarks.size}")
    }
    :present(n) => {
      tab.click("Present")
      click_times(tab, "Previous bookmark", Int(n) % 3)
      click_times(tab, "Next bookmark", Int(n) / 3 % 3)
      wait(10s)
      tab.click("Stop presenting")
    }
  }
}

test "no change that the teacher made goes from the lesson without a word" (detours: Detours) {
  tab = open_on(Example.lost_object.lesson())
  click_times(tab, "Next", 7)
  for control in ["Add a variable", "Add an object", "Write barrier"] { tab.click(control) }
  for detour in detours {
    wait(10s)
    made = saved(tab).tape.events.filter(event => event != :step)
    take_detour(tab, detour)
    kept = saved(tab).tapes().flat_map(tape => tape.events)
    expect made.all(event => kept.has(event))
      or tab.count(css(".toast"), showing: "Undo brings them back.") == 1
  }
}

test "a correction or a step ends a run of typing, which is otherwise undone whole" {
  tab = open_tab("/")
  title = Field.title.label
  tab.type(title, "Aula")
  tab.click("Correct the drawing")
  tab.click("Cancel")
  tab.type(title, "Aula 3")
  tab.click("Next")
  tab.type(title, "Aula 34")
  for (words, number) in [("Aula 3", "1"), ("Aula", "0"), ("The lost object", "0")] {
    tab.click("Undo")
    expect tab.value(title) == words and moment(tab) == number
  }

  expect tab.is_disabled("Undo")
}
