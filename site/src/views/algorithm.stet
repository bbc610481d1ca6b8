// The collector as a few lines of Python, with those that have just run marked.
import messages
import extra/code_view
import ../rules/timeline { Timeline }
import ../state/desk

table Say | text: Literal? {
  about   | `The collector, in outline. The marked lines have just run, and the program can run at each yield.`
}

Say is translated

const source = """
  def collect():
    for v in variables:
      shade(v)
    yield
    while gray:
      obj = gray.pop(0)
      obj.color = BLACK
      for ref in obj.fields:
        shade(ref)
      yield
    for obj in heap:
      if obj.color == WHITE:
        free(obj)
    yield
    for obj in heap:
      obj.color = WHITE

  def shade(obj):
    if obj and obj.color == WHITE:
      obj.color = GRAY
      gray.append(obj)

  def write(slot, obj):
    slot.value = obj
    if barrier and marking:
      shade(obj)
  """

pub view Algorithm() {
  <div class="stack">
    <small class="muted">{say(:about)}</small>
    <code_view.Lines
      text={source}
      language="python"
      line_numbers={false}
      marked={lines_run(desk.timeline, desk.now)}
    />
  </div>
}

// The first and last lines that led to this moment.
fn lines_run(timeline: Timeline, now: Size) -> (Int, Int)? {
  if now == 0 { return none }
  before = timeline.moments[now - 1]
  match timeline.events[now - 1] {
    :step => match before.next_step() {
      :start => (2, 3)
      :scan(_) => (5, 9)
      :sweep => (11, 13)
      :finish => (15, 16)
    }
    :change(_) => (24, if before.has_barrier and before.phase == :marking { 26 } else { 24 })
    :barrier(_) | :sketch(_) => none
  }
}
