// The board, with the heap as it is at this moment.
import messages
import ../board/geometry { Frame, Point }
import ../board/gesture
import ../board/layout { bounds }
import ../board/scene { Scene }
import ../lesson/code { slot_code }
import ../lesson/figure { Figure }
import ../state/correcting
import ../state/desk
import ../state/edits
import ../state/hand
import ../state/screen
import ./drawing { ArrowShape, CardShape, FateLabel, LaterCard }
import ./preview { Preview }

table Say | text: Literal? {
  heap    | `The heap`
  tip     | `Drag a dot or an arrow's head to change a reference, even between the collector's steps.`
}

Say is translated

// `window` is the part of the board to show.
pub view Board(window: Frame = bounds) {
  live scene = if hand.drop is :place(id, figure) { scene_with(id, figure) } else { desk.scene }
  live held_slot = match hand.drag?.grip {
    some(:dot(slot)) | some(:head(slot)) => some(slot)
    else => none
  }

  <div
    class="board"
    class.moving={hand.drag?.grip is some(:dot(slot)) and desk.collector.heap.links.has(slot)}
  >
    <svg
      viewBox="{window.left} {window.top} {window.width} {window.height}"
      role="group"
      aria-label={say(:heap)}
      on.pointerdown={if event.button == 0 { hand.press(event.id, board_point(event, window)) }}
      on.pointermove={hand.move(event.id, board_point(event, window), is_inside(event))}
      on.pointerup={hand.release(event.id)}
      on.pointercancel={hand.cancel()}
      on.dblclick={add_object_at(board_point(event, window))}
    >
      for n, figure in correcting.later_cards key n { <LaterCard figure={figure}/> }
      for card in @scene.cards {
        <CardShape
          card={card}
          is_selected={hand.selected == card.id and not screen.is_presenting}
          role="button"
          tabindex={if card.fill == :freed { -1 } else { 0 }}
          on.keydown.enter={hand.select(card.id)}
        />
      }
      for arrow in @scene.arrows {
        <ArrowShape
          curve={arrow.curve}
          stroke={arrow.stroke}
          opacity={if @held_slot == arrow.slot { 0.2 } else { 1.0 }}
          role="img"
          aria-label="{slot_code(desk.figures, arrow.slot)} → {desk.figures[arrow.target].name}"
        />
      }
      for card in @scene.cards { <FateLabel card={card}/> }
      <Handles scene={@scene}/>
      <Preview/>
    </svg>
    if not screen.is_presenting { <p class="tip">{say(:tip)}</p> }
    if desk.has_just_swept { <div class="broom"></div> }
  </div>
}

// The dots and the arrows' heads, which light up to show that they can be dragged.
view Handles(scene: Scene) {
  for card in scene.cards {
    if card.fill == :freed { continue }
    for slot in card.slots() key slot.field {
      dot = scene.dot(card, slot.field)
      <g
        class="dot"
        class.vacant={scene.arrow(slot) is none}
        data-slot={slot_code(desk.figures, slot)}
      >
        <circle class="handle" cx={dot.x} cy={dot.y} r="19"/>
        <circle class="pin" cx={dot.x} cy={dot.y} r="8"/>
      </g>
    }
  }
  for arrow in scene.arrows {
    if arrow.stroke == :severed { continue }
    head = arrow.grab_point()
    <circle
      class="handle"
      data-head={slot_code(desk.figures, arrow.slot)}
      cx={head.x}
      cy={head.y}
      r="19"
    />
  }
}

fn scene_with(id: Int, figure: Figure) -> Scene {
  var figures = copy desk.figures
  figures[id] = figure
  Scene(figures, desk.timeline, desk.now)
}

fn add_object_at(point: Point) {
  if gesture.grip_at(desk.scene, point) is none { hand.select(edits.add(false, at: point)) }
}

// The drawing keeps its shape and is centered, so it may not fill the element.
fn board_point(event: PointerEvent, window: Frame) -> Point {
  scale = max(min(event.width / window.width, event.height / window.height), 0.01)
  window.center()
    .plus((event.x - event.width / 2.0) / scale, (event.y - event.height / 2.0) / scale)
}

fn is_inside(event: PointerEvent) -> Bool {
  0.0 <= event.x <= event.width and 0.0 <= event.y <= event.height
}
