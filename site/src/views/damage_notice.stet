// Says what couldn't be read of a saved text, and offers that text as it was found.
import messages
import ../lesson/shelf { salvage }
import ../state/correcting
import ../state/damage
import ../state/saved

table Say            | text: Literal? {
  unread(count: Int) | `{count, plural, one {One lesson couldn't be read.} other {# lessons couldn't be read.}}`
  fresh_start        | `The lessons that were saved in this browser can't be read, so this is a fresh start.`
  all_found          | `The text that was saved in this browser is damaged, but every lesson that was found in it was read.`
  download           | `Download the saved text`
  discard            | `Discard the saved text`
}

Say is translated

pub view DamageNotice(text: Text) {
  live found = salvage(text)

  <div class="damage alert warning" role="alert">
    <div class="words">
      if @found.unread_count > 0 { <p>{say(:unread(@found.unread_count))}</p> }
      if @found.shelf is none {
        <p>{say(:fresh_start)}</p>
      } else if @found.unread_count == 0 {
        <p>{say(:all_found)}</p>
      }
    </div>
    <button class="small" on.click={damage.download(text)}>{say(:download)}</button>
    <button
      class="danger small"
      disabled={correcting.is_open}
      on.click={saved.discard_damaged(text)}
    >
      {say(:discard)}
    </button>
  </div>
}
