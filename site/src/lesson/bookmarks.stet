// Bookmarks, which are the lesson's slides.
part of lesson

// Each has its own tape, which ends at its moment. So the teacher can go back and try something
// else without harming it, and one lesson can show a story both with the barrier and without.
pub data Bookmark { key id: Int, tape: Tape, caption: Text = "" }
pub Bookmark is Json

fn Lesson.position_of(self, id: Int) -> Size? {
  @bookmarks.find_where(bookmark => bookmark.id == id)
}

// Bookmarks this moment if it isn't already, and gives the bookmark's position. A new one goes
// before the first that comes later in the same story, or else last.
pub fn Lesson.add_bookmark(edit self) -> ignorable Size {
  claim result < @bookmarks.size and @bookmarks[result].tape == @so_far()
  claim identical(@tape, old @tape) and @now == old @now
  claim @bookmarks == old @bookmarks
    or @bookmarks[..result] + @bookmarks[result + 1..] == old @bookmarks

  tape = @so_far()
  if @bookmarks.find_where(bookmark => bookmark.tape == tape) is some(position) { return position }
  position = @bookmarks.find_where(bookmark => bookmark.tape.passes(tape)) else @bookmarks.size
  @bookmarks.insert(position, Bookmark { id: @unused_id(), tape })
  position
}

// Adds a bookmark for this moment at the end of the list, even if it has one already.
pub fn Lesson.bookmark_again(edit self) {
  claim identical(@tape, old @tape) and @now == old @now
  claim @bookmarks.size == (old @bookmarks).size + 1 and @bookmarks.starts_with(old @bookmarks)
  claim @bookmarks.last() is some(added) and added.tape == @so_far() and added.caption == ""

  @bookmarks.push(Bookmark { id: @unused_id(), tape: @so_far() })
}

fn Lesson.unused_id(self) -> Int {
  var id = 0
  while @position_of(id) is not none { id += 1 }
  id
}

// Shows a bookmark's moment. Stepping on from there leads toward the next bookmarks, unless that
// would drop changes that no bookmark has.
pub fn Lesson.visit(edit self, position: Size) {
  require position < @bookmarks.size
  claim identical(@bookmarks, old @bookmarks)
  claim @so_far() == @bookmarks[position].tape

  target = @bookmarks[position].tape
  story = @story_from(position)
  is_kept = @tape.passes(story) or (@tape.passes(target) and not @has_bookmarked(@tape.handmade()))
  @load(if is_kept { @tape } else { story }, target.events.size)
}

// The tape that goes through a bookmark, and as many of the next ones as follow on from it.
fn Lesson.story_from(self, position: Size) -> Tape {
  require position < @bookmarks.size
  claim result.passes(@bookmarks[position].tape)

  var last = position
  while @bookmarks.get(last + 1) is some(next) and next.tape.passes(@bookmarks[last].tape) {
    last += 1
  }

  @bookmarks[last].tape
}

fn Lesson.has_bookmarked(self, tape: Tape) -> Bool {
  @bookmarks.any(bookmark => bookmark.tape.passes(tape))
}

// Whether all that the teacher did on `tape` can still be found in this lesson.
pub fn Lesson.remembers(self, tape: Tape) -> Bool {
  handmade = tape.handmade()
  @tape.passes(handmade) or @has_bookmarked(handmade)
}

// Whether something that the teacher did since the drawing, on `tape`, has gone from this lesson.
// A change that a switch of the barrier has only put at another moment hasn't.
pub fn Lesson.has_dropped_from(self, tape: Tape) -> Bool {
  if @remembers(tape) { return false }
  tape.events
    .filter(event => event != :step)
    .any(event => @tape.events.count(it => it == event) < tape.events.count(it => it == event))
}

// Whether some bookmark starts from the drawing of `tape`, and the recording no longer does.
pub fn Lesson.has_parted_from(self, tape: Tape) -> Bool {
  not @tape.drawing.is_like(tape.drawing)
    and @bookmarks.any(bookmark => bookmark.tape.drawing.is_like(tape.drawing))
}
