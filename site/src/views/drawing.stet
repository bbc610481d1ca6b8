// Cards and arrows, in SVG.
import messages
import ../board/geometry { Curve }
import ../board/layout { frame_of, header_height, row_height }
import ../board/scene { Card, Fate, Fill, Stroke }
import ../lesson/figure { Figure }

table Say                        | text: Literal? {
  object(name: Text, fill: Fill) | `{name}, {fill, select, white {white} gray {gray} black {black} other {freed}}`
  variable(name: Text)           | `Variable {name}`
  later                          | `comes later`
  fate(fate: Fate)               | `{fate, select, garbage {unreachable} hidden {hidden!} lost {wrongly freed!} other {freed}}`
}

Say is translated

pub view CardShape(card: Card, is_selected: Bool, ...g) {
  live frame = frame_of(card.figure)
  live name = card.figure.name

  <g
    class="figure {if card.figure.is_variable { "variable" } else { "object" }}"
    class.selected={is_selected}
    class.scanned={card.is_scanned_now}
    data-name={@name}
    data-fill={card.fill.name}
    data-fate={card.fate.name}
    aria-label={say(
      if card.figure.is_variable { :variable(@name) } else { :object(@name, card.fill) }
    )}
    transform="translate({@frame.left} {@frame.top})"
    ...
  >
    corner = if card.figure.is_variable { 25.0 } else { 12.0 }
    <rect
      class="halo"
      x="-7"
      y="-7"
      width={@frame.width + 14.0}
      height={@frame.height + 14.0}
      rx={corner + 6.0}
    />
    <rect class="body" width={@frame.width} height={@frame.height} rx={corner}/>
    <text
      class="name"
      class.long={@name.char_count() > 7}
      x={@frame.width / 2.0}
      y={header_height / 2.0}
    >
      {@name}
    </text>
    for field, field_name in card.figure.fields key field {
      top = header_height + row_height * F64(field)
      <line x1="0" x2={@frame.width} y1={top} y2={top}/>
      <text class="field" x={@frame.width / 2.0} y={top + row_height / 2.0}>{field_name}</text>
    }
  </g>
}

// The words under a card. They're apart from it so that they can be painted over the arrows.
pub view FateLabel(card: Card) {
  live frame = frame_of(card.figure)

  if card.fate != :in_use {
    <text
      class="fate"
      aria-hidden="true"
      data-fate={card.fate.name}
      x={@frame.center().x}
      y={@frame.bottom() + 24.0}
    >
      {say(:fate(card.fate))}
    </text>
  }
}

// The place of a card that isn't there yet, so that another isn't put over it unawares.
pub view LaterCard(figure: Figure) {
  live frame = frame_of(figure)

  <g class="later-card" aria-hidden="true" transform="translate({@frame.left} {@frame.top})">
    <rect width={@frame.width} height={@frame.height} rx="12"/>
    <text x={@frame.width / 2.0} y={header_height / 2.0}>{figure.name}</text>
    <text class="when" x={@frame.width / 2.0} y={@frame.height + 24.0}>{say(:later)}</text>
  </g>
}

pub view ArrowShape(curve: Curve, stroke: Stroke, ...g) {
  <g class="arrow" data-stroke={stroke.name} ...>
    <path class="casing" d={curve.line_svg()}/>
    <path class="line" d={curve.line_svg()}/>
    <path class="head" d={curve.head_svg()}/>
  </g>
}
