// The lesson that's on the board, and the way through its moments.
import ../board/scene { Scene }
import ../lesson/lesson { Lesson }
import ./correcting { Interruption }
import ./history
import ./playing
import ./saved

// During a correction, its draft stands in for the saved lesson.
pub live lesson = correcting.correction?.draft.lesson else saved.lesson
pub live tape = @lesson.tape
pub live now = @lesson.now
pub live figures = @lesson.figures
pub live timeline = @tape.timeline()
pub live collector = @timeline.moments[@now]
pub live has_just_swept = @collector.phase == :swept and @timeline.events[@now - 1] == :step
pub live scene = Scene(@figures, @timeline, @now)

// Replaces the lesson, and records no step for Undo. `history.commit` does both.
pub fn show(changed: Lesson) {
  settle()
  if correcting.is_open { correcting.revise(changed) } else { saved.save(changed) }
}

// Ends whatever was going on at the board: Play, and a run of keys that's undone together.
pub fn settle() {
  playing.pause()
  history.end_typing()
}

// Neither Undo nor a correction may put one lesson in another's place, or erase what another tab
// has done.
pub fn start_afresh(reason: Interruption) {
  correcting.call_off(reason)
  history.forget_lesson_steps()
  settle()
}

pub fn go_forward() { show(one_further()) }

pub fn go_to(moment: Int) {
  var moved = copy @lesson
  moved.go_to(max(moment, 0))
  show(moved)
}

pub fn one_further() -> Lesson {
  var moved = copy @lesson
  moved.go_forward()
  moved
}
