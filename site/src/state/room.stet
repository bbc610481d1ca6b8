// Making room for a new telling. A switch, a replay and a correction all come through here.
import messages
import ../board/spacing { make_room }
import ../lesson/lesson { Lesson }
import ./saved

table Say                             | text: Literal? {
  overlap(later: Text, earlier: Text) | `{later} and {earlier} overlap. Move one of them to see both.`
}

Say is translated

// The lesson has its cards moved apart, and there's a sentence for each two that still overlap.
pub data Spaced { lesson: Lesson, overlaps: List<Text> }

// `retold` is the saved lesson with some of its stories told again.
pub fn make_for(retold: Lesson) -> Spaced {
  spacing = make_room(retold, saved.lesson)
  figures = spacing.figures
  Spaced {
    lesson: Lesson { ..retold, figures },
    overlaps: spacing.overlaps.map(
      pair => say(:overlap(figures[pair.later].name, figures[pair.earlier].name))
    ),
  }
}
