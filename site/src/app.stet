import site
import ./state/desk
import ./views/board { Board }

const config = site.Config { base: "./" }

view Page() {
  <main class="stage">
    <Board/>
    <div class="row">
      <button disabled={desk.now == 0} on.click={desk.go_to(desk.now - 1)}>"Back"</button>
      <button class="primary" on.click={desk.go_forward()}>"Next"</button>
    </div>
  </main>
}
