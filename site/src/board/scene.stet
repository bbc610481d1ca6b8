// All that's drawn for one moment, as plain data.
import ../lesson/figure { Figure }
import ../rules/collector { Collector }
import ../rules/paths { Id, Slot }
import ../rules/timeline { Aftermath, Timeline }
import ./geometry { Curve, Point, Side }
import ./layout { frame_of, row_center }

pub type Fill = white | gray | black | freed

// What the audience knows about an object, and the collector doesn't.
pub type Fate = in_use | garbage | hidden | freed | lost

pub data Card { key id: Id, figure: Figure, fill: Fill, fate: Fate, is_scanned_now: Bool }

pub fn Card.slots(self) -> List<Slot> {
  List.filled_by(@figure.slot_count(), field => Slot { holder: @id, field })
}

// An arrow is `followed` or `written` if that has only just happened.
pub type Stroke = plain | followed | written | missed | dangling | severed

pub data Arrow { key slot: Slot, target: Id, stroke: Stroke, curve: Curve }

// The middle of its head.
pub fn Arrow.grab_point(self) -> Point { @curve.behind_tip(12.0, 0.0) }

pub data Scene { cards: List<Card>, arrows: List<Arrow> }

pub fn Scene.new(figures: [Figure], timeline: Timeline, now: Size) -> Scene {
  collector = timeline.moments[now]
  aftermath = timeline.aftermath(now)
  scanned = scanned_at(timeline, now)
  written = if now > 0 { timeline.events[now - 1].slots() } else { [] }

  var references = List<Reference>()
  for slot, target in aftermath.severed {
    references.push(Reference { slot, target, stroke: :severed })
  }

  for slot, target in aftermath.dangling {
    references.push(Reference { slot, target, stroke: :dangling })
  }

  for slot, target in collector.heap.links {
    stroke = stroke_for(collector.is_missed(slot), written.has(slot), scanned.has(slot.holder))
    references.push(Reference { slot, target, stroke })
  }

  cards = cards_for(figures, collector, aftermath, scanned)
  references.sort_by(reference => (reference.slot.holder, reference.slot.field))
  Scene { arrows: references.map(reference => route(reference, references, figures, cards)), cards }
}

pub fn Scene.card(self, id: Id) -> read Card? { @cards.first_where(card => card.id == id) }

pub fn Scene.arrow(self, slot: Slot) -> read Arrow? {
  @arrows.first_where(arrow => arrow.slot == slot)
}

// Where a slot's dot is. That's where its arrow leaves, or on the right if it has none.
pub fn Scene.dot(self, card: Card, field: paths.Field) -> Point {
  if @arrow(Slot { holder: card.id, field }) is some(arrow) { return arrow.curve.start }
  frame_of(card.figure).edge(:right, row_center(card.figure, field))
}

// The holders whose references the collector has just followed.
fn scanned_at(timeline: Timeline, now: Size) -> List<Id> {
  if now == 0 or timeline.events[now - 1] != :step { return [] }
  timeline.moments[now].black.filter(id => timeline.moments[now - 1].color(id) != :black)
}

table stroke_for(is_missed: Bool, is_written: Bool, is_followed: Bool) -> Stroke {
  true | _    | _    => :missed
  _    | true | _    => :written
  _    | _    | true => :followed
  _    | _    | _    => :plain
}

fn cards_for(
  figures: [Figure],
  collector: Collector,
  aftermath: Aftermath,
  scanned: [Id],
) -> List<Card> {
  (garbage, hidden) = (collector.heap.garbage(), collector.hidden())
  ghosts = aftermath.ghosts.map(id => {
    is_lost = aftermath.losses.any(loss => loss.object == id)
    Card {
      id,
      figure: figures[id],
      fill: :freed,
      fate: if is_lost { :lost } else { :freed },
      is_scanned_now: false,
    }
  })

  ghosts + (collector.heap.variables + collector.heap.objects).map(id => Card {
    id,
    figure: figures[id],
    fill: match collector.color(id) {
      :white => :white
      :gray => :gray
      :black => :black
    },
    fate: if hidden.has(id) { :hidden } else if garbage.has(id) { :garbage } else { :in_use },
    is_scanned_now: scanned.has(id),
  })
}

data Reference { slot: Slot, target: Id, stroke: Stroke }

fn Reference.sides(self, figures: [Figure]) -> (Side, Side) {
  layout.sides(figures[@slot.holder], figures[@target])
}

fn Reference.origin(self, figures: [Figure]) -> Point {
  row_center(figures[@slot.holder], @slot.field)
}

fn route(reference: Reference, all: [Reference], figures: [Figure], cards: [Card]) -> Arrow {
  (slot, target) = (reference.slot, reference.target)
  (leaves, enters) = reference.sides(figures)

  // Arrows that come to the same side land in the order of their origins, so that they don't cross.
  sharing = all
    .filter(other => other.target == target and other.sides(figures).1 == enters)
    .sorted_by(other => if enters.dx == 0.0 {
      other.origin(figures).x
    } else {
      other.origin(figures).y
    })

  position = sharing.find(reference) else panic("an arrow shares its own side")

  start = frame_of(figures[slot.holder]).edge(leaves, reference.origin(figures))
  end = layout.landing(figures[target], enters, position, sharing.size)
  obstacles = cards
    .filter(card => card.id != slot.holder and card.id != target)
    .map(card => frame_of(card.figure).grown(12.0))
  curve = Curve.between(start, leaves, end, enters).around(obstacles, layout.bounds)
  Arrow { slot, target, stroke: reference.stroke, curve }
}
