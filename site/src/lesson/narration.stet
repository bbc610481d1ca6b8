// Says what happened at each moment, in the reader's language.
import locale
import messages
import ../rules/collector { Change, Collector, Sketch }
import ../rules/paths { Id }
import ../rules/timeline { Event, Timeline }
import ./code { change_code }
import ./figure { Figure }

table Say                                      | text: Literal? {
  drawing                                      | `The drawing`
  start                                        | `Start from the variables`
  scan(name: Text)                             | `Scan {name}`
  sweep                                        | `Sweep`
  finish                                       | `End the collection`
  barrier_on                                   | `Barrier on`
  barrier_off                                  | `Barrier off`
  draw(name: Text)                             | `Draw {name}`
  erase(name: Text)                            | `Erase {name}`

  nothing_drawn                                | `There's nothing here yet. Add a variable, and drag from its dot to make an object.`
  all_white                                    | `Every object is white, since the collector hasn't looked at any of them yet.`
  started(count: Int, names: Text)             | `{count, plural, =0 {The variables hold nothing, so nothing turns gray.} one {The variables hold {names}, which turns gray.} other {The variables hold {names}, which turn gray.}}`
  scanned(name: Text, count: Int, names: Text) | `{name} turns black. {count, plural, =0 {It points at nothing white.} one {It points at {names}, which turns gray.} other {It points at {names}, which turn gray.}}`
  swept(count: Int, names: Text)               | `{count, plural, =0 {Nothing is gray or white, so nothing is freed.} one {Nothing is gray, so what's still white is freed: {names}.} other {Nothing is gray, so all that's still white is freed: {names}.}}`
  floating(count: Int, names: Text)            | `{count, plural, one {{names} is unreachable but black, so it waits for the next collection.} other {{names} are unreachable but black, so they wait for the next collection.}}`
  finished                                     | `The survivors turn white again, ready for the next collection.`
  watching                                     | `From now on, the collector hears of each reference that's written while it marks.`
  caught_up(names: Text)                       | `It first makes up for what it missed, and shades {names} gray.`
  not_watching                                 | `From now on, references can change behind the collector's back.`
  not_marking                                  | `The collector isn't marking, so there's nothing to tell it.`
  copied(name: Text, original: Text)           | `{name} is a copy of {original}.`
  born_black(name: Text)                       | `{name} is born black, so this collection will leave it alone.`
  shaded(names: Text)                          | `The write barrier tells the collector, which shades {names} gray.`
  nothing_to_shade                             | `The write barrier has nothing white to shade.`
  unheard                                      | `The barrier is off, so the collector isn't told.`
  hid(count: Int, names: Text)                 | `{count, plural, one {{names} is now hidden: the program can reach it, but the collector can't find it.} other {{names} are now hidden: the program can reach them, but the collector can't find them.}}`
  revealed(names: Text)                        | `Luckily, the collector can find {names} again.`
  sketched                                     | `The drawing is changed by hand.`
}

Say is translated

pub type Actor = teacher | collector | program | barrier

pub fn actor_at(timeline: Timeline, moment: Size) -> Actor {
  if moment == 0 { return :teacher }
  match timeline.events[moment - 1] {
    :step => :collector
    :change(_) => :program
    :barrier(_) => :barrier
    :sketch(_) => :teacher
  }
}

// A few words for what led to a moment.
pub fn headline_at(figures: [Figure], timeline: Timeline, moment: Size) -> Text {
  if moment == 0 { return say(:drawing) }
  headline(figures, timeline.moments[moment - 1], timeline.events[moment - 1])
}

pub fn headline(figures: [Figure], before: Collector, event: Event) -> Text {
  match event {
    :step => match before.next_step() {
      :start => say(:start)
      :scan(id) => say(:scan(figures[id].name))
      :sweep => say(:sweep)
      :finish => say(:finish)
    }
    :change(change) => change_code(figures, change)
    :barrier(is_on) => say(if is_on { :barrier_on } else { :barrier_off })
    :sketch(:erase(id)) => say(:erase(figures[id].name))
    :sketch(:add_object(id)) | :sketch(:add_variable(id)) => say(:draw(figures[id].name))
  }
}

// A sentence or two on what came of it.
pub fn account_at(figures: [Figure], timeline: Timeline, moment: Size) -> Text {
  after = timeline.moments[moment]
  if moment == 0 {
    return say(if after.heap.objects.is_empty() { :nothing_drawn } else { :all_white })
  }

  before = timeline.moments[moment - 1]
  sentences: List<Say> = match timeline.events[moment - 1] {
    :step => about_step(figures, before, after)
    :change(change) =>
      about_change(figures, before, change, after) + about_hiding(figures, before, after)
    :barrier(false) => [:not_watching]
    :barrier(true) => {
      shaded = newly_gray(before, after)
      if shaded.is_empty() { [:watching] } else { [:watching, :caught_up(names(figures, shaded))] }
    }
    :sketch(_) => [:sketched]
  }

  sentences.map(sentence => say(sentence)).join(" ")
}

pub fn names(figures: [Figure], ids: [Id]) -> Text {
  locale.list(ids.map(id => Text(figures[id].name)))
}

fn newly_gray(before: Collector, after: Collector) -> List<Id> {
  after.gray.filter(id => not before.gray.has(id))
}

fn about_step(figures: [Figure], before: Collector, after: Collector) -> List<Say> {
  shaded = newly_gray(before, after)
  match before.next_step() {
    :start => [:started(shaded.size, names(figures, shaded))]
    :scan(id) => [:scanned(figures[id].name, shaded.size, names(figures, shaded))]
    :sweep => {
      freed = before.heap.objects.filter(id => not after.heap.has(id))
      floating = before.heap.garbage().filter(id => after.heap.has(id))
      var sentences: List<Say> = [:swept(freed.size, names(figures, freed))]
      if not floating.is_empty() {
        sentences.push(:floating(floating.size, names(figures, floating)))
      }

      sentences
    }
    :finish => [:finished]
  }
}

fn about_change(
  figures: [Figure],
  before: Collector,
  change: Change,
  after: Collector,
) -> List<Say> {
  barrier = about_barrier(figures, before, after)
  match change {
    :create(_, id) if after.phase != :idle => [:born_black(figures[id].name)]
    :clone(_, id, original, _) => {
      copied = Say.copied(figures[id].name, figures[original].name)
      if after.phase == :idle {
        [copied, barrier]
      } else {
        [copied, :born_black(figures[id].name), barrier]
      }
    }
    else => [barrier]
  }
}

fn about_barrier(figures: [Figure], before: Collector, after: Collector) -> Say {
  if after.phase != :marking { return :not_marking }
  if not after.has_barrier { return :unheard }
  shaded = newly_gray(before, after)
  if shaded.is_empty() { :nothing_to_shade } else { :shaded(names(figures, shaded)) }
}

fn about_hiding(figures: [Figure], before: Collector, after: Collector) -> List<Say> {
  (was_hidden, hidden, garbage) = (before.hidden(), after.hidden(), after.heap.garbage())
  hid = hidden.filter(id => not was_hidden.has(id))
  revealed = was_hidden.filter(id => not hidden.has(id) and not garbage.has(id))
  var sentences = List<Say>()
  if not hid.is_empty() { sentences.push(:hid(hid.size, names(figures, hid))) }
  if not revealed.is_empty() { sentences.push(:revealed(names(figures, revealed))) }
  sentences
}
