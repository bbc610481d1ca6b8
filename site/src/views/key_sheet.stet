// The help sheet for the keyboard.
import messages
import widgets/dialog
import widgets/shortcuts
import ../state/keys
import ../state/screen

table Say | text: Literal? {
  title   | `Keyboard shortcuts`
  close   | `Close`
}

Say is translated

pub view KeySheet() {
  <dialog.Dialog aria-label={say(:title)} on.close={screen.show_keys(false)}>
    <header class="row">
      <h2>{say(:title)}</h2>
      <button class="end" on.click={screen.show_keys(false)}>{say(:close)}</button>
    </header>
    <shortcuts.Sheet commands={keys.commands}/>
  </dialog.Dialog>
}
