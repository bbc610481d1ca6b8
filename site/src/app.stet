import site
import widgets/dialog
import widgets/toasts
import widgets/tooltips
import ./state/correcting
import ./state/damage
import ./state/keys
import ./state/screen
import ./views/board { Board }
import ./views/commentary { Commentary, LossReport }
import ./views/correction { CorrectionBar, CorrectionOutcome }
import ./views/damage_notice { DamageNotice }
import ./views/key_sheet { KeySheet }
import ./views/presentation { Presentation }
import ./views/side_panel { SidePanel }
import ./views/toolbar { Toolbar }
import ./views/top_bar { TopBar }
import ./views/transport { Transport }

const config = site.Config { base: "./" }

view Page() {
  <div id="page" tabindex="-1" on.keydown={keys.press(event)}>
    if screen.is_presenting { <Presentation/> } else { <Editor/> }
    if screen.shows_keys { <KeySheet/> }
    <dialog.ConfirmDialog/>
    <toasts.ToastList/>
    <tooltips.Tooltips/>
  </div>
}

view Editor() {
  <div class="editor">
    <TopBar/>
    <main class="stage">
      for text in damage.texts { <DamageNotice text={text}/> }
      if correcting.is_open { <CorrectionBar/> }
      <Toolbar/>
      <Board/>
      if correcting.is_open {
        <CorrectionOutcome/>
      } else {
        <LossReport/>
        <Commentary/>
        <Transport/>
      }
    </main>
    <SidePanel/>
  </div>
}
