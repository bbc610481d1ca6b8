// How to draw, and what the board's colors mean.
import messages

table Say  | text: Literal? {
  drawing  | `Changing the heap`
  point    | `<b>Drag from a dot</b> to an object to point at it, or from an empty dot to open space to make a new object.`
  move     | `<b>Drag from one dot to another</b> to move the reference there.`
  clear    | `<b>Drag an arrow's head</b> to another object, or to open space for null.`
  select   | `<b>Click a card</b> to name it and its fields, and drag it to tidy up. Shift and the arrow keys move it too.`
  colors   | `The colors`
  white    | `<b>White</b> hasn't been found, and is freed if it never is.`
  gray     | `<b>Gray</b> has been found, and is waiting to be scanned.`
  black    | `<b>Black</b> has been scanned, and won't be again.`
  variable | `<b>Blue</b> is a variable, where every collection starts.`
  missed   | `<b>A red arrow</b> goes from black to white, so the collector will never follow it.`
}

Say is translated

pub view Guide() {
  <div class="guide">
    <h2>{say(:drawing)}</h2>
    for tip in [Say.point, Say.move, Say.clear, Say.select] key tip {
      <p><Sentence words={tip}/></p>
    }
    <h2>{say(:colors)}</h2>
    <p class="key white"><Sentence words={:white}/></p>
    <p class="key gray"><Sentence words={:gray}/></p>
    <p class="key black"><Sentence words={:black}/></p>
    <p class="key variable"><Sentence words={:variable}/></p>
    <p class="key missed"><Sentence words={:missed}/></p>
  </div>
}

view Sentence(words: Say) {
  for i, piece in say_parts(words) key i {
    if piece.tag == "b" { <b>{piece.text}</b> } else { {piece.text} }
  }
}
