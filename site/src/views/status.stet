// The collector's state at a glance, and the switch for its write barrier.
import icons { Icon }
import messages
import ../rules/collector { Phase }
import ../state/correcting
import ../state/desk
import ../state/edits

table Say             | text: Literal? {
  phase(phase: Phase) | `{phase, select, idle {Not collecting} marking {Marking} other {Swept}}`
  queue               | `Waiting to be scanned`
  barrier             | `Write barrier`
  on                  | `on`
  off                 | `off`
}

Say is translated

pub view Status() {
  <div class="collector-status">
    <span class="phase" data-phase={desk.collector.phase.name}>
      {say(:phase(desk.collector.phase))}
    </span>
    <ol class="queue" aria-label={say(:queue)}>
      for id in desk.collector.gray { <li>{desk.figures[id].name}</li> }
    </ol>
    is_on = desk.collector.has_barrier
    <label class="barrier" class.is-on={is_on}>
      <Icon name={if is_on { icons.shield_check } else { icons.shield_off }}/>
      {say(:barrier)}
      <b aria-hidden="true">
        {say(if is_on { :on } else { :off })}
      </b>
      <input
        type="checkbox"
        role="switch"
        aria-label={say(:barrier)}
        checked={is_on}
        disabled={correcting.is_open}
        on.change={edits.act(:barrier(checked))}
      />
    </label>
  </div>
}
