// While a reference is dragged, the arrow and the line of code that letting go would make.
import messages
import ../board/geometry { Curve, Point, Side }
import ../board/layout { bounds, frame_of, row_center }
import ../lesson/code { change_code }
import ../lesson/figure { Figure }
import ../rules/collector { Change }
import ../rules/paths { Slot }
import ../rules/timeline
import ../state/desk
import ../state/edits
import ../state/hand
import ./drawing { ArrowShape }

table Say                  | text: Literal? {
  out_of_reach(name: Text) | `{name} is unreachable`
}

Say is translated

pub view Preview() {
  drag = hand.drag else return
  slot = match drag.grip {
    :dot(slot) | :head(slot) => slot
    :card(_, _) => return
  }

  <g class="preview" pointer-events="none">
    match hand.drop {
      :change(change) => {
        <ArrowShape curve={curve_for(change) else loose_curve(slot, drag.at)} stroke={:written}/>
        <Label change={change} figures={desk.figures} at={drag.at}/>
      }
      :create(_, at) => {
        figure = layout.centered(edits.new_figure(false), at)
        frame = frame_of(figure)
        <rect
          class="outline"
          x={frame.left}
          y={frame.top}
          width={frame.width}
          height={frame.height}
          rx="12"
        />
        <ArrowShape curve={curve_to(slot, figure)} stroke={:written}/>
        <Label change={:create(slot, desk.figures.size)} figures={desk.figures + [figure]} at={at}/>
      }
      else => <ArrowShape curve={loose_curve(slot, drag.at)} stroke={:severed}/>
    }
  </g>
}

view Label(change: Change, figures: List<Figure>, at: Point) {
  live objection = objection_to(change)
  live text = @objection else change_code(figures, change)
  live width = 28.0 + 13.4 * F64(@text.char_count())
  live left = min(max(at.x - @width / 2.0, 0.0), bounds.width - @width)
  live top = if at.y < 110.0 { at.y + 60.0 } else { at.y - 100.0 }

  <g class="label" class.refused={@objection is not none} transform="translate({@left} {@top})">
    <rect width={@width} height="42" rx="10"/>
    <text x={@width / 2.0} y="21">{@text}</text>
  </g>
}

fn objection_to(change: Change) -> Text? {
  _ = timeline.apply(desk.collector, :change(change)) catch refusal {
    if refusal is :out_of_reach(id) { return say(:out_of_reach(desk.figures[id].name)) }
    return none
  }

  none
}

fn curve_for(change: Change) -> Curve? {
  match change {
    :point(slot, target) => curve_to(slot, desk.figures[target])
    :move(from, to) => curve_to(to, desk.figures[try desk.collector.heap.links.get(from)])
    else => none
  }
}

fn curve_to(slot: Slot, target: Figure) -> Curve {
  (leaves, enters) = layout.sides(desk.figures[slot.holder], target)
  Curve.between(origin(slot, leaves), leaves, layout.landing(target, enters, 0, 1), enters)
}

fn loose_curve(slot: Slot, pointer: Point) -> Curve {
  is_left = pointer.x < frame_of(desk.figures[slot.holder]).center().x
  (leaves, enters) = if is_left { (Side.left, Side.right) } else { (Side.right, Side.left) }
  Curve.between(origin(slot, leaves), leaves, pointer, enters)
}

fn origin(slot: Slot, side: Side) -> Point {
  holder = desk.figures[slot.holder]
  frame_of(holder).edge(side, row_center(holder, slot.field))
}
