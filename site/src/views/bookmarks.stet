// The caption for this moment, and the list of bookmarks.
import icons { Icon }
import messages
import extra/sortable { Sortable }
import ../board/layout { bounds, frame_of }
import ../board/scene { Scene }
import ../lesson/figure { Figure }
import ../lesson/lesson { Bookmark }
import ../lesson/narration { headline_at }
import ../lesson/tape { Tape }
import ../state/correcting
import ../state/desk
import ../state/slides

table Say             | text: Literal? {
  add                 | `Bookmark this moment`
  add_hint            | `A bookmark keeps its own copy of the moment, so you can go back and try something else without losing it.`
  again               | `Bookmark again`
  caption             | `Caption`
  caption_hint        | `What should your students notice here?`
  list                | `Bookmarks`
  none_yet            | `There are no bookmarks yet. They become the slides of your presentation.`
  waiting             | `You can use the bookmarks again once you apply or cancel the correction.`
  visit(number: Int)  | `Go to bookmark {number}`
  remove(number: Int) | `Remove bookmark {number}`
}

Say is translated

pub view Bookmarks() {
  if correcting.forecast is some(forecast) {
    <div class="bookmark-list" tabindex="0">
      <p class="waiting muted">{say(:waiting)}</p>
      for bookmark in forecast.lesson.bookmarks {
        <div class="bookmark">
          <div class="visit">
            <Thumbnail figures={forecast.lesson.figures} tape={bookmark.tape}/>
            <span class="summary">{summary(bookmark)}</span>
          </div>
        </div>
      }
    </div>
    return
  }

  <div class="this-moment">
    if slides.here is some(position) and slides.all.get(position) is some(bookmark) {
      <label>
        {say(:caption)}
        <textarea
          id="caption"
          key={bookmark.id}
          maxlength="280"
          placeholder={say(:caption_hint)}
          value={bookmark.caption}
          on.input={slides.write_caption(bookmark.id, value)}
        ></textarea>
      </label>
      <button class="again ghost small" on.click={slides.add_again()}>
        <Icon name={icons.bookmark_plus}/>{say(:again)}
      </button>
    } else {
      <button on.click={slides.add()}><Icon name={icons.bookmark_plus}/>{say(:add)}</button>
      <small class="muted">{say(:add_hint)}</small>
    }
  </div>
  <div class="bookmark-list">
    if slides.all.is_empty() { <p class="empty">{say(:none_yet)}</p> }
    <Sortable
      items={slides.all}
      id={bookmark => bookmark.id}
      name={bookmark => summary(bookmark)}
      label={say(:list)}
      by_handle_only
      on.move={slides.reorder(value)}
    >
      view row(bookmark) { <Row bookmark={bookmark}/> }
    </Sortable>
  </div>
}

// A bookmark with no caption goes by what happened at its moment.
fn summary(bookmark: Bookmark) -> Text {
  if not bookmark.caption.is_blank() { return bookmark.caption }
  headline_at(desk.figures, bookmark.tape.timeline(), bookmark.tape.events.size)
}

view Row(bookmark: Bookmark) {
  live position = slides.all.find_where(other => other.id == bookmark.id) else 0
  live is_here = slides.here == @position

  task stay_in_view {
    run while @is_here

    // On a narrow screen the whole page would scroll, and take the board out of sight.
    if Window.matches_media("(max-width: 52rem)") { return }
    await next_draw()
    Window.scroll_into_view("bookmark-{bookmark.id}")
  }

  <div class="bookmark" id="bookmark-{bookmark.id}" class.here={@is_here}>
    <button
      class="plain visit"
      aria-label={say(:visit(@position + 1))}
      aria-current={if @is_here { "true" } else { "false" }}
      on.click={slides.visit(@position)}
    >
      <Thumbnail figures={desk.figures} tape={bookmark.tape}/>
      <span class="summary">{summary(bookmark)}</span>
    </button>
    <button
      class="ghost icon small"
      aria-label={say(:remove(@position + 1))}
      on.click={slides.remove(bookmark.id)}
    >
      <Icon name={icons.x}/>
    </button>
  </div>
}

// A small picture of the moment at which `tape` ends.
pub view Thumbnail(figures: List<Figure>, tape: Tape) {
  live scene = Scene(figures, tape.timeline(), tape.events.size)

  <svg class="thumbnail" viewBox="0 0 {bounds.width} {bounds.height}" aria-hidden="true">
    for arrow in @scene.arrows {
      <path data-stroke={arrow.stroke.name} d={arrow.curve.line_svg()}/>
    }
    for card in @scene.cards {
      frame = frame_of(card.figure)
      <rect
        class.variable={card.figure.is_variable}
        data-fill={card.fill.name}
        data-fate={card.fate.name}
        x={frame.left}
        y={frame.top}
        width={frame.width}
        height={frame.height}
        rx="22"
      />
    }
  </svg>
}
