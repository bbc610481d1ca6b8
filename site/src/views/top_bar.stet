// The bar along the top of the page.
import icons { Icon }
import messages
import ../state/desk

table Say | text: Literal? {
  undo    | `Undo`
  redo    | `Redo`
}

Say is translated

pub view TopBar() {
  <header class="top-bar">
    <button
      class="ghost icon"
      aria-label={say(:undo)}
      data-tip={say(:undo)}
      disabled={not desk.history.can_undo()}
      on.click={desk.undo()}
    >
      <Icon name={icons.undo_2}/>
    </button>
    <button
      class="ghost icon"
      aria-label={say(:redo)}
      data-tip={say(:redo)}
      disabled={not desk.history.can_redo()}
      on.click={desk.redo()}
    >
      <Icon name={icons.redo_2}/>
    </button>
  </header>
}
