// A form for whatever is selected. It can make any change that dragging can, from the keyboard.
import icons { Icon }
import messages
import widgets/menus
import ../lesson/code { slot_code }
import ../lesson/figure { Name, longest_name }
import ../rules/paths { Id, Slot, most_fields }
import ../state/desk
import ../state/edits

table Say                 | text: Literal? {
  name                    | `Name`
  field_name(number: Int) | `Name of field {number}`
  target(slot: Text)      | `What {slot} points at`
  new_object              | `a new object`
  dangling(name: Text)    | `{name} (freed)`
  move(slot: Text)        | `Move the reference in {slot}`
  move_to(slot: Text)     | `Move to {slot}`
  add_field               | `Add a field`
  remove_field            | `Remove the last field`
  field_in_use            | `The last field stays while any moment or bookmark uses it.`
  copy_into               | `Copy into…`
  erase(name: Text)       | `Erase {name}`
}

Say is translated

pub view Inspector(id: Id) {
  live figure = desk.figures[id]

  <div class="inspector stack">
    <label>
      {say(:name)}
      <NameField name={@figure.name} on.rename={edits.rename(id, value)}/>
    </label>
    for field in 0..@figure.slot_count() { <SlotRow slot={Slot { holder: id, field }}/> }
    if not @figure.is_variable {
      can_remove = edits.can_remove_field(id)
      <div class="row">
        <button
          class="small"
          disabled={@figure.fields.size == most_fields}
          on.click={edits.add_field(id)}
        >
          {say(:add_field)}
        </button>
        <button class="small" disabled={not can_remove} on.click={edits.remove_field(id)}>
          {say(:remove_field)}
        </button>
      </div>
      if not can_remove and not @figure.fields.is_empty() {
        <small class="muted">{say(:field_in_use)}</small>
      }
      <CopyMenu original={id}/>
    }
    <button class="danger small" on.click={edits.act(:sketch(:erase(id)))}>
      <Icon name={icons.eraser}/>
      {say(:erase(@figure.name))}
    </button>
  </div>
}

// The board follows each letter that's typed. A name can't be blank, so an empty field changes
// nothing, and goes back to the name when it's left.
view NameField(name: Text, on.rename: Name, ...input) {
  var draft: Text? = none

  <input
    value={@draft else name}
    maxlength={longest_name}
    autocomplete="off"
    spellcheck="false"
    on.input={
      @draft = value
      if Name.of(value.trim()) is some(valid) { on.rename(valid) }
    }
    on.blur={@draft = none}
    ...
  />
}

view SlotRow(slot: Slot) {
  live holder = desk.figures[slot.holder]
  live code = slot_code(desk.figures, slot)
  live target = desk.scene.arrow(slot)?.target
  live is_dangling = desk.scene.arrow(slot)?.stroke == :dangling

  <div class="slot">
    if @holder.is_variable {
      <code>{@code}</code>
    } else {
      <NameField
        name={@holder.fields[slot.field]}
        aria-label={say(:field_name(slot.field + 1))}
        on.rename={edits.rename_field(slot, value)}
      />
    }
    "="
    <TargetList slot={slot} target={@target} is_dangling={@is_dangling}/>
    <menus.Menu
      class="ghost icon"
      aria-label={say(:move(@code))}
      data-tip={say(:move(@code))}
      disabled={@target is none or @is_dangling}
    >
      view label() { <Icon name={icons.arrow_right_left}/> }
      for other in living_slots().filter(it => it != slot) key other {
        <menus.MenuItem on.click={edits.act(:change(:move(slot, other)))}>
          {say(:move_to(slot_code(desk.figures, other)))}
        </menus.MenuItem>
      }
    </menus.Menu>
  </div>
}

// The browser's own <select> won't do. It reports a change for each choice that the keys pass while
// it's closed, and for the last of them when Escape closes it.
view TargetList(slot: Slot, target: Id?, is_dangling: Bool) {
  live held: Text = match target {
    none => "null"
    some(id) if is_dangling => say(:dangling(desk.figures[id].name))
    some(id) => desk.figures[id].name
  }

  <menus.Select class="target" aria-label={say(:target(slot_code(desk.figures, slot)))}>
    view label() { <span>{@held}</span> }
    <menus.Option
      selected={target is none}
      on.click={if target is not none { edits.act(:change(:clear(slot))) }}
    >
      "null"
    </menus.Option>
    if is_dangling { <menus.Option selected={true}>{@held}</menus.Option> }
    for object in desk.collector.heap.objects {
      <menus.Option
        selected={target == object}
        on.click={if target != object { edits.act(:change(:point(slot, object))) }}
      >
        {desk.figures[object].name}
      </menus.Option>
    }
    <menus.Option selected={false} on.click={edits.add(false, slot: slot)}>
      {say(:new_object)}
    </menus.Option>
  </menus.Select>
}

view CopyMenu(original: Id) {
  live slots = living_slots()

  <menus.Menu class="small" disabled={@slots.is_empty()}>
    view label() { <Icon name={icons.copy_plus}/> {say(:copy_into)} }
    for slot in @slots key slot {
      <menus.MenuItem on.click={edits.copy_into(original, slot)}>
        {slot_code(desk.figures, slot)}
      </menus.MenuItem>
    }
  </menus.Menu>
}

fn living_slots() -> List<Slot> {
  desk.scene.cards.filter(card => card.fill != :freed).flat_map(card => card.slots())
}
