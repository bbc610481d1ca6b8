// The panel beside the board.
import messages
import widgets/tabs
import ../state/hand
import ../state/screen { Panel }
import ./algorithm { Algorithm }
import ./bookmarks { Bookmarks }
import ./guide { Guide }
import ./inspector { Inspector }

table Say             | text: Literal? {
  panels              | `Panels`
  panel(panel: Panel) | `{panel, select, bookmarks {Bookmarks} editing {Edit} other {Code}}`
}

Say is translated

pub view SidePanel() {
  <aside class="side-panel">
    <tabs.Tabs
      id="side"
      aria-label={say(:panels)}
      items={Panel.all}
      selected={screen.panel}
      on.select={screen.show_panel(value)}
    >
      view label(panel) { {say(:panel(panel))} }
    </tabs.Tabs>
    <tabs.Panel id="side" data-panel={screen.panel.name}>
      match screen.panel {
        :bookmarks => <Bookmarks/>
        :code => <Algorithm/>
        :editing => if hand.selected is some(id) { <Inspector id={id} key={id}/> } else { <Guide/> }
      }
    </tabs.Panel>
  </aside>
}
