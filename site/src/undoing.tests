import messages
import test_tabs { BrowserTab, css, role }
import ./lesson/examples { Example }
import ./reading { open_on, saved }

with test_tabs
with Intl = messages.English {}

table Field  | label: Str {
  title      | "Title of the lesson"
  caption    | "Caption"
  name       | "Name"
  field_name | "Name of field 1"
}

// What's typed over a field's text. Some of the keys change nothing.
type Typing = the_same | the_same_and_more | a_space_and_more | something_else | nothing
type Edit = type_in(Field, Typing) | add_object | add_field | switch_barrier | bookmark | step
type Edits = List<Edit> where it.size <= 8

// It goes by its place, since it gets renamed.
fn select_b(tab: BrowserTab) {
  tab.press_in(css(".board [transform='translate(630 50)']"), "enter")
}

fn perform(tab: BrowserTab, deed: Edit) {
  match deed {
    :type_in(field, typing) => {
      if field == :caption { tab.click(role(:tab, "Bookmarks")) } else { select_b(tab) }
      if tab.count(role(:field, field.label)) == 0 { return }
      text = tab.value(field.label)
      tab.type(field.label, match typing {
        :the_same => text
        :the_same_and_more => "{text}a"
        :a_space_and_more => " {text}2"
        :something_else => "z"
        :nothing => ""
      })
    }
    :add_object => tab.click("Add an object")
    :add_field => {
      select_b(tab)
      if tab.is_enabled("Add a field") { tab.click("Add a field") }
    }
    :switch_barrier => tab.click("Write barrier")
    :bookmark => tab.press_in(css("#page"), "m")
    :step => tab.click("Next")
  }
}

test "one Undo takes back just the latest edit, whatever it was, and Redo restores it" (
  edits: Edits,
) {
  tab = open_on(Example.lost_object.lesson())
  for deed in edits {
    before = saved(tab)
    perform(tab, deed)
    after = saved(tab)
    if deed == :step or after == before { continue }
    tab.click("Undo")
    expect saved(tab) == before
    tab.click("Redo")
    expect saved(tab) == after
  }
}
