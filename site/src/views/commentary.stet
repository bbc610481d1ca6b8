// The words under the board: what has just happened, and why anything was lost.
import icons { Icon }
import messages
import ../lesson/narration { account_at, actor_at, headline_at, names }
import ../rules/timeline { Culprit }
import ../state/desk
import ../state/edits

table Say                       | text: Literal? {
  lost(count: Int, names: Text) | `{count, plural, one {{names} was freed while still reachable.} other {{names} were freed while still reachable.}}`
  hidden_by                     | `Hidden by`
  missed                        | `The collector never saw`
  moment(number: Int)           | `moment {number}`
  replay                        | `Replay with the barrier on`
}

Say is translated

pub view Commentary() {
  <p class="commentary" role="status">
    <strong data-actor={actor_at(desk.timeline, desk.now).name}>
      {headline_at(desk.figures, desk.timeline, desk.now)}
    </strong>
    <span>{account_at(desk.figures, desk.timeline, desk.now)}</span>
  </p>
}

// Objects that one change hid are reported together.
pub view LossReport() {
  live culprits = desk.timeline.report(desk.now)

  if not @culprits.is_empty() {
    <div
      class="losses"
      class.long={@culprits.sum(culprit => culprit.missed_writes.size) > 3}
      role="alert"
    >
      <Icon name={icons.triangle_alert}/>
      <ul>
        for culprit in @culprits {
          <Trace culprit={culprit}/>
        }
      </ul>
      <button on.click={edits.replay_with_barrier()}>
        <Icon name={icons.shield_check}/>{say(:replay)}
      </button>
    </div>
  }
}

view Trace(culprit: Culprit) {
  objects = culprit.losses.map(loss => loss.object)

  <li>
    <strong>{say(:lost(objects.size, names(desk.figures, objects)))}</strong>
    " "
    <span>"{say(:hidden_by)} " <MomentLink moment={culprit.hidden_at}/> "."</span>
    for missed in culprit.missed_writes {
      if missed == culprit.hidden_at { continue }
      " "
      <span>"{say(:missed)} " <MomentLink moment={missed}/> "."</span>
    }
  </li>
}

view MomentLink(moment: Size) {
  <button class="link" on.click={desk.go_to(moment)}>
    <code>{headline_at(desk.figures, desk.timeline, moment)}</code>
    " ({say(:moment(moment))})"
  </button>
}
