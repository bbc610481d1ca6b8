// The lesson that's open, and every way to change it.
import ../lesson/examples { Example }
import ../lesson/lesson { Lesson }
import ../rules/paths { Id }

pub var lesson = Example.lost_object.lesson()

pub live tape = @lesson.tape
pub live now = @lesson.now
pub live figures = @lesson.figures
pub live timeline = @tape.timeline()
pub live collector = @timeline.moments[@now]

pub fn go_forward() {
  @lesson.act(@lesson.next_event()) catch _ { panic("what's on the tape has happened before") }
}

pub fn go_to(moment: Int) { @lesson.go_to(max(moment, 0)) }
