import site
import widgets/toasts
import widgets/tooltips
import ./views/board { Board }
import ./views/commentary { Commentary, LossReport }
import ./views/toolbar { Toolbar }
import ./views/top_bar { TopBar }
import ./views/transport { Transport }

const config = site.Config { base: "./" }

view Page() {
  <main class="stage">
    <TopBar/>
    <Toolbar/>
    <Board/>
    <LossReport/>
    <Commentary/>
    <Transport/>
    <toasts.ToastList/>
    <tooltips.Tooltips/>
  </main>
}
