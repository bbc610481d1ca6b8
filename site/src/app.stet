import site
import widgets/tooltips
import ./views/board { Board }
import ./views/commentary { Commentary, LossReport }
import ./views/status { Status }
import ./views/transport { Transport }

const config = site.Config { base: "./" }

view Page() {
  <main class="stage">
    <div class="toolbar"><Status/></div>
    <Board/>
    <LossReport/>
    <Commentary/>
    <Transport/>
    <tooltips.Tooltips/>
  </main>
}
