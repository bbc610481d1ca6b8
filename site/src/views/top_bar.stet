// The bar along the top of the page.
import icons { Icon }
import messages
import ../state/desk
import ../state/screen

table Say | text: Literal? {
  undo    | `Undo`
  redo    | `Redo`
  keys    | `Keyboard shortcuts`
  present | `Present`
}

Say is translated

pub view TopBar() {
  <header class="top-bar dark">
    <button
      class="ghost icon"
      aria-label={say(:undo)}
      data-tip={say(:undo)}
      disabled={not desk.history.can_undo()}
      on.click={desk.undo()}
    >
      <Icon name={icons.undo_2}/>
    </button>
    <button
      class="ghost icon"
      aria-label={say(:redo)}
      data-tip={say(:redo)}
      disabled={not desk.history.can_redo()}
      on.click={desk.redo()}
    >
      <Icon name={icons.redo_2}/>
    </button>
    <button
      class="ghost icon wide-only"
      aria-label={say(:keys)}
      data-tip={say(:keys)}
      data-tip-keys="?"
      on.click={screen.show_keys(true)}
    >
      <Icon name={icons.keyboard}/>
    </button>
    <button id="present" class="present" on.click={screen.present()}>
      <Icon name={icons.presentation}/>{say(:present)}
    </button>
  </header>
}
