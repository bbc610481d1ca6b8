// The buttons that move through time, and a bead for each moment.
import icons { Icon }
import messages
import ../lesson/narration { actor_at, headline, headline_at }
import ../state/desk
import ../state/edits
import ../state/playing
import ../state/slides

table Say                         | text: Literal? {
  back                            | `Back`
  next                            | `Next`
  play                            | `Play`
  pause                           | `Pause`
  cut                             | `Drop the later moments`
  moments                         | `Moments`
  moment(number: Int, what: Text) | `Moment {number}: {what}`
}

Say is translated

pub view Transport() {
  live play_label = say(if playing.is_on { :pause } else { :play })

  <div class="transport">
    <button
      class="icon"
      aria-label={say(:back)}
      data-tip={say(:back)}
      data-tip-keys="←"
      disabled={desk.now == 0}
      on.click={slides.step_back()}
    >
      <Icon name={icons.step_back}/>
    </button>
    <button
      class="icon"
      aria-label={@play_label}
      data-tip={@play_label}
      on.click={playing.play_or_pause()}
    >
      <Icon name={if playing.is_on { icons.pause } else { icons.play }}/>
    </button>
    <button class="primary next" aria-label={say(:next)} on.click={desk.go_forward()}>
      <Icon name={icons.step_forward}/>
      <b>{say(:next)}</b>
      <span>{headline(desk.figures, desk.collector, desk.lesson.next_event())}</span>
    </button>
    <Beads/>
    if desk.now < desk.tape.events.size {
      <button
        class="ghost icon"
        aria-label={say(:cut)}
        data-tip={say(:cut)}
        on.click={edits.drop_later_moments()}
      >
        <Icon name={icons.scissors}/>
      </button>
    }
  </div>
}

view Beads() {
  live hidden_counts = desk.timeline.moments.map(collector => collector.hidden().size)

  live bookmarked = slides.all
    .filter(bookmark => desk.tape.passes(bookmark.tape))
    .map(bookmark => bookmark.tape.events.size)

  task keep_now_in_view {
    restart on desk.now

    await next_draw()
    Window.scroll_into_view("moment-{desk.now}")
  }

  <ol class="beads" aria-label={say(:moments)}>
    for moment, hidden_count in @hidden_counts key moment {
      label = say(:moment(moment, headline_at(desk.figures, desk.timeline, moment)))
      <li class.later={moment > desk.now} class.hiding={hidden_count > 0}>
        <button
          id="moment-{moment}"
          class="plain"
          data-actor={actor_at(desk.timeline, moment).name}
          aria-label={label}
          data-tip={label}
          aria-current={if moment == desk.now { "step" } else { "false" }}
          on.click={desk.go_to(moment)}
        >
          "{moment}"
        </button>
        if @bookmarked.has(moment) { <span class="flag"><Icon name={icons.bookmark}/></span> }
      </li>
    }
  </ol>
}
