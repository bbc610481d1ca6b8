// The lesson that's open, and every way to change it.
import ../lesson/examples { Example }
import ../lesson/lesson { Lesson }
import ../rules/timeline { Event, Loss }

const time_per_step = 1100ms

pub var lesson = Example.lost_object.lesson()
pub var is_playing = false

pub live tape = @lesson.tape
pub live now = @lesson.now
pub live figures = @lesson.figures
pub live timeline = @tape.timeline()
pub live collector = @timeline.moments[@now]

pub fn act(event: Event) {
  @is_playing = false
  @lesson.act(event) catch _ {}
}

pub fn go_forward() {
  @is_playing = false
  @lesson.go_forward()
}

pub fn go_to(moment: Int) {
  @is_playing = false
  @lesson.go_to(max(moment, 0))
}

pub fn play_or_pause() { @is_playing = not @is_playing }

// Playing goes on to the next sweep, so that there's time to look at what was freed.
task play {
  run while @is_playing

  loop {
    @lesson.go_forward()
    if @collector.phase == :swept { break }
    await sleep(time_per_step)
  }

  @is_playing = false
}

// Goes back to just before the first write that led to these losses, and turns the barrier on.
pub fn replay_with_barrier(losses: [Loss]) {
  first = losses.map(loss => @timeline.missed_write(loss) else loss.hidden_at).min() else return
  go_to(first - 1)
  act(:barrier(true))
}
