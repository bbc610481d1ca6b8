import site
import widgets/toasts
import widgets/tooltips
import ./views/board { Board }
import ./views/commentary { Commentary, LossReport }
import ./views/side_panel { SidePanel }
import ./views/toolbar { Toolbar }
import ./views/top_bar { TopBar }
import ./views/transport { Transport }

const config = site.Config { base: "./" }

view Page() {
  <div class="editor">
    <TopBar/>
    <main class="stage">
      <Toolbar/>
      <Board/>
      <LossReport/>
      <Commentary/>
      <Transport/>
    </main>
    <SidePanel/>
    <toasts.ToastList/>
    <tooltips.Tooltips/>
  </div>
}
