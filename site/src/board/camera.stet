// How much of the board a presentation shows.
import ../lesson/lesson { Lesson }
import ./geometry { Frame, Point }
import ./layout { frame_of }
import ./scene { Scene }

// A small drawing is only enlarged this far.
const least_width = 760.0

// Frames all that the lesson draws, so that the picture needn't move between bookmarks.
pub fn close_up(lesson: Lesson) -> Frame {
  var points = List<Point>()
  for tape in lesson.tapes() {
    for id in tape.ids() { points.extend(corners(frame_of(lesson.figures[id]))) }
  }

  // An arrow can bow out beyond the cards.
  for tape in [lesson.so_far()] + lesson.bookmarks.map(bookmark => bookmark.tape) {
    scene = Scene(lesson.figures, tape.timeline(), tape.events.size)
    for arrow in scene.arrows { points.extend(arrow.curve.samples()) }
  }

  frame = (Frame.around(points) else return layout.bounds).grown(24.0)
  extra = max(least_width - frame.width, 0.0)
  Frame { ..frame, left: frame.left - extra / 2.0, width: frame.width + extra }
}

// The lower corner leaves room for the word under a card.
fn corners(frame: Frame) -> List<Point> {
  [Point { x: frame.left, y: frame.top }, Point { x: frame.right(), y: frame.bottom() + 24.0 }]
}
