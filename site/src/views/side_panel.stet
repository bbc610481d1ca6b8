// The panel beside the board.
import ../state/hand
import ./guide { Guide }
import ./inspector { Inspector }

pub view SidePanel() {
  <aside class="side-panel">
    if hand.selected is some(id) { <Inspector id={id} key={id}/> } else { <Guide/> }
  </aside>
}
