// What's around the board while the drawing is being corrected.
import icons { Icon }
import locale
import messages
import ../lesson/correction { Warning }
import ../lesson/narration { headline, names }
import ../rules/paths { Id }
import ../state/correcting
import ../state/desk
import ./bookmarks { Thumbnail }

table Say                             | text: Literal? {
  title                               | `Correcting the drawing`
  hint                                | `Nothing is saved until you apply.`
  apply                               | `Apply`
  cancel                              | `Cancel`
  outcome                             | `What applying would do`
  left_out(count: Int, changes: Text) | `{count, plural, one {{changes} would be left out.} other {{changes} would be left out.}}`
  warning(number: Int, after: Text, before: Text) | `Bookmark {number} would lose {after} where it lost {before}. Check its caption.`
  nothing                             | `nothing`
  all_kept                            | `Every change is kept.`
  unreached(count: Int)               | `{count, plural, =0 {Every bookmark is reached.} one {One bookmark isn't reached, since it starts from another drawing.} other {# bookmarks aren't reached, since they start from other drawings.}}`
}

Say is translated

pub view CorrectionBar() {
  <section id="correction" class="correction-bar" aria-label={say(:title)} tabindex="-1">
    <Icon name={icons.pencil}/>
    <p><strong>{say(:title)}</strong> " " <span>{say(:hint)}</span></p>
    <button class="primary" on.click={correcting.apply()}>{say(:apply)}</button>
    <button on.click={correcting.cancel()}>{say(:cancel)}</button>
  </section>
}

// The pictures are here as well as in the side panel, where the form covers them.
pub view CorrectionOutcome() {
  correction = correcting.correction else return
  forecast = correcting.forecast else return

  <section class="outcome" aria-label={say(:outcome)}>
    <div class="findings" role="status" tabindex="0">
      if not forecast.left_out.is_empty() {
        changes =
          locale.list(forecast.left_out.map(event => headline(desk.figures, desk.collector, event)))
        <p class="caution">{say(:left_out(forecast.left_out.size, changes))}</p>
      }
      for warning in forecast.warnings { <p class="caution">{words_for(warning)}</p> }
      for n, overlap in forecast.overlaps key n { <p class="caution">{overlap}</p> }
      <p class="reach">
        if forecast.left_out.is_empty() { "{say(:all_kept)} " }
        if not forecast.lesson.bookmarks.is_empty() {
          {say(:unreached(correction.unreached_count()))}
        }
      </p>
    </div>
    <ol class="pictures" aria-hidden="true" tabindex="-1">
      for position, bookmark in forecast.lesson.bookmarks {
        <li
          class.warned={forecast.warnings.any(warning => warning.position == position)}
          class.unreached={not correction.reaches(correction.as_saved.bookmarks[position].tape)}
        >
          <b>"{position + 1}"</b>
          <Thumbnail figures={forecast.lesson.figures} tape={bookmark.tape}/>
        </li>
      }
    </ol>
  </section>
}

fn words_for(warning: Warning) -> Text {
  say(:warning(warning.position + 1, lost(warning.lost_after), lost(warning.lost_before)))
}

fn lost(objects: [Id]) -> Text {
  if objects.is_empty() { say(:nothing) } else { names(desk.figures, objects) }
}
