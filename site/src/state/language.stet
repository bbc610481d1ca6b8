// Changing the language, which loads the page again and so loses whatever isn't saved.
import browser
import messages
import widgets/dialog
import ./correcting
import ./history
import ./saved

table Say    | text: Literal? {
  question   | `Change the language?`
  reloads    | `That loads the page again.`
  correction | `Your open correction would be lost.`
  history    | `What you can undo or redo would be lost.`
  unsaved    | `The changes that couldn't be saved would be lost.`
  change     | `Change the language`
}

Say is translated

pub fn follow_link(click: PointerEvent, to: Href) {
  var losses = List<Say>()
  if correcting.is_open { losses.push(:correction) }
  if history.has_lesson_steps { losses.push(:history) }
  if saved.has_failed { losses.push(:unsaved) }
  if losses.is_empty() { return }
  click.prevent_default()
  ask(losses, to)
}

action ask(losses: List<Say>, to: Href) {
  skip if running

  is_sure = await dialog.confirm(
    say(:question),
    detail: ([Say.reloads] + losses).map(words => say(words)).join(" "),
    accept: say(:change),
    is_destructive: true,
  )

  if is_sure { window.location.assign(to) }
}
