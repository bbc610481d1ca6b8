// The large view that the teacher records. The board in it can still be changed by hand.
import icons { Icon }
import messages
import ../board/camera { close_up }
import ../state/desk
import ../state/screen
import ../state/slides
import ./board { Board }
import ./commentary { Commentary, LossReport }
import ./status { Status }

table Say                           | text: Literal? {
  previous                          | `Previous bookmark`
  next                              | `Next bookmark`
  position(number: Int, count: Int) | `{number} / {count}`
  keys                              | `Keyboard shortcuts`
  full_screen                       | `Full screen`
  leave                             | `Stop presenting`
  hint                              | `← → bookmarks · Shift ← → single steps · Esc to leave`
}

Say is translated

// More lines than this would leave no room for the board, so they're run together.
const most_caption_lines = 6

pub view Presentation() {
  live caption = if slides.here is some(position) {
    slides.all[position].caption.trim()
  } else {
    ""
  }

  live has_just_lost = desk.has_just_swept and not desk.timeline.losses(desk.now - 1).is_empty()

  <main id="presentation" class="presentation dark" tabindex="-1">
    <header>
      <h1>{desk.lesson.title}</h1>
      <Status/>
      <Controls/>
    </header>
    <div class="screen">
      <Board window={close_up(desk.lesson)}/>
      <p class="hint">{say(:hint)}</p>
    </div>
    <div class="account">
      <LossReport/>
      // At the sweep the report says it all, and so the board needn't make room for both.
      if not @has_just_lost { <Commentary/> }
    </div>
    <p
      class="caption"
      class.long={@caption.char_count() > 130 or @caption.lines().size > 2}
      class.run-together={@caption.lines().size > most_caption_lines}
      aria-live="polite"
    >
      <span>{@caption}</span>
    </p>
  </main>
}

view Controls() {
  <div class="controls">
    <button class="ghost icon" aria-label={say(:previous)} on.click={slides.go_back()}>
      <Icon name={icons.chevron_left}/>
    </button>
    if not slides.all.is_empty() {
      <span class="position">{say(:position(slides.place, slides.all.size))}</span>
    }
    <button class="ghost icon" aria-label={say(:next)} on.click={slides.go_forward()}>
      <Icon name={icons.chevron_right}/>
    </button>
    <button class="ghost icon" aria-label={say(:keys)} on.click={screen.show_keys(true)}>
      <Icon name={icons.keyboard}/>
    </button>
    <button
      class="ghost icon"
      aria-label={say(:full_screen)}
      on.click={screen.toggle_full_screen()}
    >
      <Icon name={icons.maximize}/>
    </button>
    <button class="ghost icon" aria-label={say(:leave)} on.click={screen.stop_presenting()}>
      <Icon name={icons.x}/>
    </button>
  </div>
}
