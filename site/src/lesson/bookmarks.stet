// Bookmarks, which are the lesson's slides.
part of lesson

// Each has its own tape, which ends at its moment. So the teacher can go back and try something
// else without harming it, and one lesson can show a story both with the barrier and without.
pub data Bookmark { key id: Int, tape: Tape, caption: Text = "" }
pub Bookmark is Json

// A bookmark that has been shown, and where it was in the list, in case it's removed.
pub data Shown { id: Int, tape: Tape, position: Size }

pub fn Lesson.shown(self, position: Size) -> Shown {
  Shown { id: @bookmarks[position].id, tape: @bookmarks[position].tape, position }
}

pub fn Lesson.position_of(self, id: Int) -> Size? {
  @bookmarks.find_where(bookmark => bookmark.id == id)
}

// The position of the bookmark for the moment that's being shown.
pub fn Lesson.bookmark_here(self, last_shown: Shown? = none) -> Size? {
  @bookmark_at(@so_far(), last_shown)
}

// If several bookmarks end where `tape` does, this is the nearest in the list to the last shown.
fn Lesson.bookmark_at(self, tape: Tape, last_shown: Shown?) -> Size? {
  List
    .filled_by(@bookmarks.size, position => position)
    .filter(position => @bookmarks[position].tape == tape)
    .min_by(position => (@distance(position, last_shown), position))
}

fn Lesson.distance(self, position: Size, last_shown: Shown?) -> Int {
  shown = last_shown else return 0
  if @position_of(shown.id) is some(other) { return (Int(position) - other).abs() }

  // It has been removed, and those after it have moved up.
  if position < shown.position { shown.position - position } else { position + 1 - shown.position }
}

// The position of the latest bookmark on the way to this moment.
fn Lesson.bookmark_passed(self, last_shown: Shown? = none) -> Size? {
  here = @so_far()
  var latest: Size? = none
  for position, bookmark in @bookmarks {
    if not here.passes(bookmark.tape) { continue }
    if latest is some(other) and @bookmarks[other].tape.passes(bookmark.tape) { continue }
    latest = position
  }

  @bookmark_at(@bookmarks[try latest].tape, last_shown)
}

// The position of the first bookmark that stepping on from this moment would come to.
fn Lesson.bookmark_ahead(self, last_shown: Shown?) -> Size? {
  ahead = @bookmarks.filter(bookmark => @is_ahead(bookmark.tape))
  nearest = try ahead.min_by(bookmark => bookmark.tape.events.size)
  @bookmark_at(nearest.tape, last_shown)
}

fn Lesson.is_ahead(self, tape: Tape) -> Bool { tape.events.size > @now and @tape.passes(tape) }

// How far a presentation has come. It names a bookmark, since Undo or another tab can reorder them.
pub type Progress = at_start | past(Shown)

pub fn Lesson.progress(self, done: Size) -> Progress {
  if done == 0 { :at_start } else { :past(@shown(done - 1)) }
}

fn Lesson.done_at(self, progress: Progress) -> Size {
  :past(shown) = progress else return 0
  if @position_of(shown.id) is some(position) { return position + 1 }

  // It has been removed, which leaves those that came before it.
  min(shown.position, @bookmarks.size)
}

// How many bookmarks the teacher has been through, including one that's being shown. Between
// bookmarks, a presentation has its own `progress`. Otherwise it's worked out from the story.
// Stories share their first moments, so that depends on which bookmark was shown last: after
// stepping back from it, the teacher is just before the one that's ahead.
pub fn Lesson.bookmarks_done(self, last_shown: Shown?, progress: Progress?) -> Size {
  if @bookmark_here(last_shown: last_shown) is some(here) { return here + 1 }
  if progress is some(held) { return @done_at(held) }
  has_stepped_back = last_shown is some(shown) and @is_ahead(shown.tape)
  if has_stepped_back and @bookmark_ahead(last_shown) is some(ahead) { return ahead }
  if @bookmark_passed(last_shown: last_shown) is some(passed) { passed + 1 } else { 0 }
}

pub fn Lesson.next_bookmark(self, last_shown: Shown? = none, progress: Progress? = none) -> Size? {
  done = @bookmarks_done(last_shown, progress)
  if done < @bookmarks.size { done } else { none }
}

pub fn Lesson.previous_bookmark(
  self,
  last_shown: Shown? = none,
  progress: Progress? = none,
) -> Size? {
  before = @bookmark_here(last_shown: last_shown) else @bookmarks_done(last_shown, progress)
  if before > 0 { before - 1 } else { none }
}

// Bookmarks this moment if it isn't already, and gives the bookmark's position. A new one goes
// before the first that comes later in the same story, or else last.
pub fn Lesson.add_bookmark(edit self) -> ignorable Size {
  claim result < @bookmarks.size and @bookmarks[result].tape == @so_far()
  claim identical(@tape, old @tape) and @now == old @now
  claim @bookmarks == old @bookmarks
    or @bookmarks[..result] + @bookmarks[result + 1..] == old @bookmarks

  if @bookmark_here() is some(position) { return position }
  tape = @so_far()
  position = @bookmarks.find_where(bookmark => bookmark.tape.passes(tape)) else @bookmarks.size
  @bookmarks.insert(position, Bookmark { id: @unused_id(), tape })
  position
}

// Adds a bookmark for this moment at the end of the list, even if it has one already.
pub fn Lesson.bookmark_again(edit self) {
  claim identical(@tape, old @tape) and @now == old @now
  claim @bookmarks.size == (old @bookmarks).size + 1 and @bookmarks.starts_with(old @bookmarks)
  claim @bookmarks.last() is some(added) and added.tape == @so_far() and added.caption == ""

  @bookmarks.push(Bookmark { id: @unused_id(), tape: @so_far() })
}

fn Lesson.unused_id(self) -> Int {
  var id = 0
  while @position_of(id) is not none { id += 1 }
  id
}

// Shows a bookmark's moment. Stepping on from there leads toward the next bookmarks, unless that
// would drop changes that no bookmark has.
pub fn Lesson.visit(edit self, position: Size) {
  require position < @bookmarks.size
  claim identical(@bookmarks, old @bookmarks)
  claim @so_far() == @bookmarks[position].tape

  target = @bookmarks[position].tape
  story = @story_from(position)
  is_kept = @tape.passes(story) or (@tape.passes(target) and not @has_bookmarked(@tape.handmade()))
  @load(if is_kept { @tape } else { story }, target.events.size)
}

// The tape that goes through a bookmark, and as many of the next ones as follow on from it.
fn Lesson.story_from(self, position: Size) -> Tape {
  require position < @bookmarks.size
  claim result.passes(@bookmarks[position].tape)

  var last = position
  while @bookmarks.get(last + 1) is some(next) and next.tape.passes(@bookmarks[last].tape) {
    last += 1
  }

  @bookmarks[last].tape
}

fn Lesson.has_bookmarked(self, tape: Tape) -> Bool {
  @bookmarks.any(bookmark => bookmark.tape.passes(tape))
}

// Whether all that the teacher did on `tape` can still be found in this lesson.
pub fn Lesson.remembers(self, tape: Tape) -> Bool {
  handmade = tape.handmade()
  @tape.passes(handmade) or @has_bookmarked(handmade)
}

// Whether something that the teacher did since the drawing, on `tape`, has gone from this lesson.
// A change that a switch of the barrier has only put at another moment hasn't.
pub fn Lesson.has_dropped_from(self, tape: Tape) -> Bool {
  if @remembers(tape) { return false }
  tape.events
    .filter(event => event != :step)
    .any(event => @tape.events.count(it => it == event) < tape.events.count(it => it == event))
}

// Whether some bookmark starts from the drawing of `tape`, and the recording no longer does.
pub fn Lesson.has_parted_from(self, tape: Tape) -> Bool {
  not @tape.drawing.is_like(tape.drawing)
    and @bookmarks.any(bookmark => bookmark.tape.drawing.is_like(tape.drawing))
}
