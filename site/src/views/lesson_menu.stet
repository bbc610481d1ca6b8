// The menu of the teacher's lessons, the examples and files.
import icons { Icon }
import messages
import widgets/menus
import ../lesson/examples { Example }
import ../lesson/lesson { Lesson }
import ../state/library
import ../state/saved
import ../state/screen

table Say  | text: Literal? {
  lessons  | `Lessons`
  blank    | `New blank lesson`
  examples | `New from an example`
  download | `Download this lesson`
  delete   | `Delete this lesson…`
}

Say is translated

pub view LessonMenu() {
  <menus.Menu class="ghost" aria-label={say(:lessons)}>
    view label() {
      <Icon name={icons.library_big}/><span class="wide-only">{say(:lessons)}</span>
    }
    for entry in saved.shelf.entries {
      <menus.RadioItem checked={entry.id == saved.lesson_id} on.click={saved.open_lesson(entry.id)}>
        {library.title_of(entry.lesson)}
      </menus.RadioItem>
    }
    <hr/>
    <menus.MenuItem on.click={start_blank()}>{say(:blank)}</menus.MenuItem>
    <menus.Submenu>
      view label() { {say(:examples)} }
      for example in Example.all {
        <menus.MenuItem on.click={start_example(example)}>{example.title()}</menus.MenuItem>
      }
    </menus.Submenu>
    <hr/>
    <menus.MenuItem on.click={library.download()}>{say(:download)}</menus.MenuItem>
    <menus.MenuItem on.click={library.delete_open_lesson()}>{say(:delete)}</menus.MenuItem>
  </menus.Menu>
}

fn start_blank() {
  saved.add_lesson(Lesson.blank(""))
  screen.show_panel(:editing)
}

fn start_example(example: Example) {
  saved.add_lesson(example.lesson())
  screen.show_panel(:bookmarks)
}
