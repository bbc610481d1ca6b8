// The teacher's changes to the heap, and what he's told when one can't be made.
import messages
import widgets/toasts
import ../board/geometry { Point, Side }
import ../board/layout
import ../lesson/figure { Figure, Name }
import ../lesson/lesson { Lesson }
import ../rules/collector { Refusal }
import ../rules/paths { Id, Slot }
import ../rules/timeline { Event }
import ./correcting
import ./desk
import ./history
import ./room
import ./screen

table Say                  | text: Literal? {
  out_of_reach(name: Text) | `The program can't reach {name}. During a collection, you can only use what it can reach.`
  collecting               | `That has to wait until this collection is over. To make an object now, drag from an empty dot.`
  senseless                | `That wouldn't change anything.`
  full                     | `The board is full. Move or erase something first.`
  dropped                  | `Your later changes were dropped. Undo brings them back.`
  parted                   | `The bookmarks keep their own drawing. For them to follow, undo this edit and choose “Correct the drawing”.`
  understood               | `Got it`
}

Say is translated

pub fn act(event: Event) {
  var changed = copy desk.lesson
  changed.act(event) catch refusal { return explain(refusal) }
  if event is :barrier(_) { commit_retold(changed) } else { commit_branch(changed) }
}

// Draws an object or a variable, at a point or wherever there's room. An object that's made for a
// slot is the program's doing, and so can be made during a collection.
pub fn add(is_variable: Bool, at: Point? = none, slot: Slot? = none) -> ignorable Id? {
  add_card(new_figure(is_variable), at, (edit lesson, figure) => _ = lesson.add(figure, slot: slot))
}

pub fn copy_into(original: Id, slot: Slot) {
  unplaced = Figure { ..new_figure(false), fields: desk.figures[original].fields }
  _ = add_card(unplaced, none, (edit lesson, figure) => lesson.add_copy(figure, original, slot))
}

// Places a new card, and has `add_to` put it in the lesson. Gives its id, or else tells the teacher
// why there's no such card.
fn add_card(unplaced: Figure, at: Point?, add_to: fn(edit Lesson, Figure) fails Refusal) -> Id? {
  figure = place(unplaced, at) else {
    toasts.show(say(:full), kind: :warning)
    return none
  }

  var changed = copy desk.lesson
  id = changed.figures.size
  add_to(edit changed, figure) catch refusal {
    explain(refusal)
    return none
  }

  commit_branch(changed)
  id
}

pub fn new_figure(is_variable: Bool) -> Figure {
  desk.lesson.new_figure(is_variable, reserved: correcting.reserved)
}

fn place(figure: Figure, at: Point?) -> Figure? {
  if at is some(center) { return layout.centered(figure, center) }
  taken = desk.scene.cards.map(card => card.figure) + correcting.cards_to_keep_clear()
  layout.in_free_space(figure, taken.map(layout.frame_of))
}

pub fn move_card(id: Id, figure: Figure) {
  var changed = copy desk.lesson
  changed.figures[id] = figure
  history.commit(changed)
}

pub fn nudge(id: Id, toward: Side) {
  var changed = copy desk.lesson
  changed.figures[id] = layout.nudged(desk.figures[id], toward)
  history.commit_typing("place {id}", changed)
}

pub fn rename(id: Id, name: Name) {
  var changed = copy desk.lesson
  changed.figures[id] = layout.settled(Figure { ..desk.figures[id], name })
  history.commit_typing("name {id}", changed)
}

pub fn rename_field(slot: Slot, name: Name) {
  var changed = copy desk.lesson
  changed.figures[slot.holder].fields[slot.field] = name
  history.commit_typing("field {slot.holder} {slot.field}", changed)
}

pub fn add_field(id: Id) {
  var changed = copy desk.lesson
  changed.add_field(id)
  changed.figures[id] = layout.settled(changed.figures[id])
  history.commit(changed)
}

pub fn can_remove_field(id: Id) -> Bool {
  desk.lesson.can_remove_field(id, reserved: correcting.reserved)
}

pub fn remove_field(id: Id) {
  var changed = copy desk.lesson
  changed.remove_field(id, reserved: correcting.reserved)
  if changed != desk.lesson { history.commit(changed) }
}

pub fn drop_later_moments() {
  var changed = copy desk.lesson
  changed.drop_later_moments()
  history.commit(changed)
}

pub fn replay_with_barrier() {
  var changed = copy desk.lesson
  changed.replay_with_barrier()
  commit_retold(changed)
}

fn commit_retold(retold: Lesson) {
  spaced = room.make_for(retold)
  if not spaced.overlaps.is_empty() {
    toasts.show(spaced.overlaps.join(" "), kind: :warning, duration: 10s)
  }

  commit_branch(spaced.lesson)
}

// Going another way in the past can drop what came after, which is worth a word if it was made by
// hand. So is an edit to the drawing that the bookmarks won't follow.
fn commit_branch(changed: Lesson) {
  if changed.has_dropped_from(desk.tape) { toasts.show(say(:dropped)) }
  if changed.has_parted_from(desk.tape) and not screen.is_presenting { point_to_correcting() }
  history.commit(changed)
}

// Only a toast that has a button can be taken away, and this one mustn't stay into a presentation.
action point_to_correcting() {
  restart if running

  _ = await toasts.show_with_button(say(:parted), say(:understood))
}

task stop_pointing {
  run while screen.is_presenting or correcting.is_open

  point_to_correcting.stop()
}

fn explain(refusal: Refusal) {
  toasts.show(say(match refusal {
    :out_of_reach(id) => Say.out_of_reach(desk.figures[id].name)
    :collecting => Say.collecting
    :senseless => Say.senseless
  }))
}
