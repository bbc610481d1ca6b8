// The keyboard. One list of commands runs the keys and fills the help sheet.
import browser
import messages
import widgets/shortcuts { Command, Keys }
import ../board/geometry { Side }
import ./correcting
import ./desk
import ./edits
import ./hand
import ./history
import ./playing
import ./screen
import ./slides

pub table Action    | text: Literal? {
  next_moment       | `Next step`
  previous_moment   | `Step back`
  play              | `Play or pause`
  next_bookmark     | `Next bookmark`
  previous_bookmark | `Previous bookmark`
  first_bookmark    | `First bookmark`
  last_bookmark     | `Last bookmark`
  switch_barrier    | `Switch the write barrier`
  add_bookmark      | `Bookmark this moment`
  add_object        | `Add an object`
  add_variable      | `Add a variable`
  erase             | `Erase what's selected`
  move_left         | `Move what's selected left`
  move_right        | `Move what's selected right`
  move_up           | `Move what's selected up`
  move_down         | `Move what's selected down`
  deselect          | `Let go of the selection or the drag`
  correct           | `Correct the drawing`
  apply             | `Apply the correction`
  undo              | `Undo`
  redo              | `Redo`
  present           | `Present`
  full_screen       | `Full screen`
  stop_presenting   | `Stop presenting`
  show_keys         | `Keyboard shortcuts`
}

Action is translated

const drawing_keys: List<(Action, Keys)> = [
  (:add_object, "o"), (:add_variable, "v"), (:erase, "delete"), (:deselect, "escape"),
  (:move_left, "shift+left"), (:move_right, "shift+right"),
  (:move_up, "shift+up"), (:move_down, "shift+down"),
]

const editing_keys: List<(Action, Keys)> = [
  (:next_moment, "right"), (:previous_moment, "left"), (:play, "k"),
  (:next_bookmark, "down"), (:previous_bookmark, "up"), (:add_bookmark, "m"),
  (:correct, "c"), (:present, "p"),
]

const correcting_keys: List<(Action, Keys)> = [(:apply, "mod+enter")]

const presenting_keys: List<(Action, Keys)> = [
  (:next_bookmark, "right"), (:previous_bookmark, "left"),
  (:next_moment, "shift+right"), (:previous_moment, "shift+left"), (:play, "k"),
  (:full_screen, "f"), (:stop_presenting, "escape"),
]

const story_keys: List<(Action, Keys)> = [
  (:first_bookmark, "home"), (:last_bookmark, "end"), (:switch_barrier, "b"),
]

const shared_keys: List<(Action, Keys)> = [
  (:undo, "mod+z"), (:redo, "mod+shift+z"), (:show_keys, "?"),
]

// These aren't worth a line of help. A presenter's remote sends Page Down and Page Up.
const drawing_synonyms: List<(Action, Keys)> = [(:erase, "backspace")]

const editing_synonyms: List<(Action, Keys)> = [
  (:next_bookmark, "pagedown"), (:previous_bookmark, "pageup"),
]

const presenting_synonyms: List<(Action, Keys)> = [
  (:next_bookmark, "pagedown"), (:next_bookmark, "down"), (:next_bookmark, "space"),
  (:previous_bookmark, "pageup"), (:previous_bookmark, "up"),
]

pub live commands = commands_for(
  if screen.is_presenting {
    presenting_keys + story_keys + shared_keys
  } else if correcting.is_open {
    correcting_keys + drawing_keys + shared_keys
  } else {
    editing_keys + drawing_keys + story_keys + shared_keys
  }
)

live synonyms = commands_for(
  if screen.is_presenting {
    presenting_synonyms
  } else if correcting.is_open {
    drawing_synonyms
  } else {
    editing_synonyms + drawing_synonyms
  }
)

var listener = shortcuts.Listener()

fn commands_for(bindings: [(Action, Keys)]) -> List<Command<Action>> {
  bindings.map(((id, keys)) => Command { id, label: say(id), keys })
}

pub fn press(key: KeyEvent) {
  // The tabs and the list of bookmarks have their own uses for the arrow keys, and an open menu or
  // list has the whole keyboard.
  pressed = browser.event_of(key.handle) else panic("a key is handled as it's pressed")
  target = pressed.target_element
  if pressed.default_prevented or target?.closest("[role=menu], [role=listbox]") is not none {
    return
  }

  // A closed list is a field of the form, so it only passes on Escape, Undo, Redo and Apply.
  is_in_list = target?.closest("[role=combobox]") is not none
  if is_in_list and not (key.key == "Escape" or key.ctrl or key.meta) { return }

  if @listener.press(key, @commands + @synonyms) is some(id) { run(id) }
}

fn run(id: Action) {
  was_dragging = hand.drag is not none
  hand.cancel()
  if was_dragging and id is :deselect | :stop_presenting { return }

  match id {
    :next_moment => desk.go_forward()
    :previous_moment => slides.step_back()
    :play => playing.play_or_pause()
    :next_bookmark => slides.go_forward()
    :previous_bookmark => slides.go_back()
    :first_bookmark => if not slides.all.is_empty() { slides.visit(0) }
    :last_bookmark => if not slides.all.is_empty() { slides.visit(slides.all.size - 1) }
    :switch_barrier => edits.act(:barrier(not desk.collector.has_barrier))
    :add_bookmark => slides.add()
    :add_object => hand.select(edits.add(false))
    :add_variable => hand.select(edits.add(true))
    :erase => if hand.selected is some(selected) { edits.act(:sketch(:erase(selected))) }
    :move_left => nudge_selected(:left)
    :move_right => nudge_selected(:right)
    :move_up => nudge_selected(:top)
    :move_down => nudge_selected(:bottom)
    :deselect => {
      hand.select(none)
      Window.focus("page")
    }
    :correct => correcting.start()
    :apply => correcting.apply()
    :undo => history.undo()
    :redo => history.redo()
    :present => screen.present()
    :full_screen => screen.toggle_full_screen()
    :stop_presenting => screen.stop_presenting()
    :show_keys => screen.show_keys(true)
  }
}

fn nudge_selected(toward: Side) {
  if hand.selected is some(selected) { edits.nudge(selected, toward) }
}
