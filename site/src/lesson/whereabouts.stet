// Where the teacher is among the bookmarks.
part of lesson

// The lesson alone can't say, since a moment may have several bookmarks, or be in no bookmark's
// story. None of this is saved.
pub data Whereabouts {
  // The last bookmark that was shown, however the teacher came to it.
  last_shown: Mark? = none,

  // A live change can lead away from every bookmark's story, so a presentation holds its place.
  held_place: HeldPlace = :not_held,
}

pub type HeldPlace = not_held | at_start | past(Mark)

// Names a bookmark, since Undo or another tab can reorder them, and says where it was in the list,
// in case it's removed.
pub data Mark { id: Int, tape: Tape, position: Size }

fn Lesson.mark(self, position: Size) -> Mark {
  Mark { id: @bookmarks[position].id, tape: @bookmarks[position].tape, position }
}

// The positions that a mark's bookmark starts and ends at. One that has been removed leaves an
// empty span, between those that came before it and those that have moved up.
fn Lesson.span_of(self, mark: Mark) -> (Size, Size) {
  position = @position_of(mark.id) else return (mark.position, mark.position)
  (position, position + 1)
}

pub fn Whereabouts.showing(self, lesson: Lesson, position: Size) -> Whereabouts {
  Whereabouts { ..self, last_shown: lesson.mark(position) }
}

// Keeps up with the last shown, if it's still in the list.
pub fn Whereabouts.refreshed(self, lesson: Lesson) -> Whereabouts {
  if @last_shown is some(mark) and lesson.position_of(mark.id) is some(position) {
    return @showing(lesson, position)
  }

  self
}

pub fn Whereabouts.holding(self, lesson: Lesson, place: Size) -> Whereabouts {
  Whereabouts {
    ..self,
    held_place: if place == 0 { :at_start } else { :past(lesson.mark(place - 1)) },
  }
}

// The position of the bookmark for the moment that's being shown.
pub fn Whereabouts.here(self, lesson: Lesson) -> Size? { @bookmark_at(lesson, lesson.so_far()) }

// The place is how many bookmarks the teacher has been through, including one that's being shown.
// It's the number on a presentation's counter.
pub fn Whereabouts.place(self, lesson: Lesson) -> Size {
  if @here(lesson) is some(here) { return here + 1 }
  match @held_place {
    :not_held => @place_in_story(lesson)
    :at_start => 0
    :past(mark) => min(lesson.span_of(mark).1, lesson.bookmarks.size)
  }
}

pub fn Whereabouts.next(self, lesson: Lesson) -> Size? {
  place = @place(lesson)
  if place < lesson.bookmarks.size { place } else { none }
}

pub fn Whereabouts.previous(self, lesson: Lesson) -> Size? {
  before = @here(lesson) else @place(lesson)
  if before > 0 { before - 1 } else { none }
}

// Stories share their first moments, so this depends on which bookmark was shown last: after
// stepping back from it, the teacher is just before the one that's ahead.
fn Whereabouts.place_in_story(self, lesson: Lesson) -> Size {
  has_stepped_back = @last_shown is some(mark) and lesson.is_ahead(mark.tape)
  if has_stepped_back and @bookmark_ahead(lesson) is some(ahead) { return ahead }
  if @bookmark_passed(lesson) is some(passed) { passed + 1 } else { 0 }
}

// The position of the latest bookmark on the way to this moment.
fn Whereabouts.bookmark_passed(self, lesson: Lesson) -> Size? {
  here = lesson.so_far()
  var latest: Size? = none
  for position, bookmark in lesson.bookmarks {
    if not here.passes(bookmark.tape) { continue }
    if latest is some(other) and lesson.bookmarks[other].tape.passes(bookmark.tape) { continue }
    latest = position
  }

  @bookmark_at(lesson, lesson.bookmarks[try latest].tape)
}

// The position of the first bookmark that stepping on from this moment would come to.
fn Whereabouts.bookmark_ahead(self, lesson: Lesson) -> Size? {
  ahead = lesson.bookmarks.filter(bookmark => lesson.is_ahead(bookmark.tape))
  nearest = try ahead.min_by(bookmark => bookmark.tape.events.size)
  @bookmark_at(lesson, nearest.tape)
}

fn Lesson.is_ahead(self, tape: Tape) -> Bool { tape.events.size > @now and @tape.passes(tape) }

// If several bookmarks end where `tape` does, this is the nearest in the list to the last shown.
fn Whereabouts.bookmark_at(self, lesson: Lesson, tape: Tape) -> Size? {
  List
    .filled_by(lesson.bookmarks.size, position => position)
    .filter(position => lesson.bookmarks[position].tape == tape)
    .min_by(position => (@distance(lesson, position), position))
}

fn Whereabouts.distance(self, lesson: Lesson, position: Size) -> Int {
  (start, end) = lesson.span_of(@last_shown else return 0)
  if position < start { start - position } else { position + 1 - end }
}
