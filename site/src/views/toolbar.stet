// The buttons above the board.
import icons { Icon }
import messages
import ../state/edits
import ../state/hand
import ./status { Status }

table Say      | text: Literal? {
  object       | `Object`
  variable     | `Variable`
  add_object   | `Add an object`
  add_variable | `Add a variable`
}

Say is translated

pub view Toolbar() {
  <div class="toolbar">
    <button aria-label={say(:add_object)} on.click={hand.select(edits.add(false))}>
      <Icon name={icons.square_plus}/>
      {say(:object)}
    </button>
    <button aria-label={say(:add_variable)} on.click={hand.select(edits.add(true))}>
      <Icon name={icons.circle_plus}/>
      {say(:variable)}
    </button>
    <Status/>
  </div>
}
