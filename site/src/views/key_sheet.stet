// The help sheet for the keyboard.
import messages
import widgets/dialog
import widgets/shortcuts
import ../state/keys
import ../state/screen

table Say | text: Literal? {
  title   | `Keyboard shortcuts`
  close   | `Close`
}

Say is translated

pub view KeySheet() {
  <dialog.Dialog aria-label={say(:title)} on.close={screen.show_keys(false)}>
    <h2>{say(:title)}</h2>
    <shortcuts.Sheet commands={keys.commands}/>
    <footer><button on.click={screen.show_keys(false)}>{say(:close)}</button></footer>
  </dialog.Dialog>
}
