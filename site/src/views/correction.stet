// What's around the board while the drawing is being corrected.
import icons { Icon }
import messages
import ../state/correcting

table Say | text: Literal? {
  title   | `Correcting the drawing`
  hint    | `Nothing is saved until you apply.`
  apply   | `Apply`
  cancel  | `Cancel`
}

Say is translated

pub view CorrectionBar() {
  <section id="correction" class="correction-bar" aria-label={say(:title)} tabindex="-1">
    <Icon name={icons.pencil}/>
    <p><strong>{say(:title)}</strong> " " <span>{say(:hint)}</span></p>
    <button class="primary" on.click={correcting.apply()}>{say(:apply)}</button>
    <button on.click={correcting.cancel()}>{say(:cancel)}</button>
  </section>
}
