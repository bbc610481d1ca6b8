// The board, with the heap as it is at this moment.
import messages
import ../board/scene { Scene }
import ../lesson/code { slot_code }
import ../lesson/figure { board_height, board_width }
import ../rules/paths { Slot }
import ../state/desk
import ./drawing { ArrowShape, CardShape }

table Say | text: Literal? {
  heap    | `The heap`
}

Say is translated

pub view Board() {
  live scene = Scene(desk.figures, desk.timeline, desk.now)

  <div class="board">
    <svg viewBox="0 0 {board_width} {board_height}" role="group" aria-label={say(:heap)}>
      for card in @scene.cards { <CardShape card={card} scene={@scene}/> }
      for arrow in @scene.arrows {
        <ArrowShape
          curve={arrow.curve}
          stroke={arrow.stroke}
          role="img"
          aria-label="{slot_code(desk.figures, arrow.slot)} → {desk.figures[arrow.target].name}"
        />
      }
      for card in @scene.cards {
        for field in 0..card.figure.slot_count() {
          slot = Slot { holder: card.id, field }
          dot = @scene.dot(card, field)
          <g
            class="dot"
            class.empty-slot={@scene.arrow(slot) is none}
            class.faded={card.fill == :freed}
            data-slot={slot_code(desk.figures, slot)}
          >
            <circle cx={dot.x} cy={dot.y} r="8"/>
          </g>
        }
      }
    </svg>
  </div>
}
