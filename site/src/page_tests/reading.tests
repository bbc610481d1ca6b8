// Reading the page back, for its tests. Nothing here changes it.
import test_tabs { BrowserTab, css }
import ../lesson/lesson { Lesson }
import ../lesson/shelf { read_shelf }

// The open lesson, as the browser has it.
pub fn saved(tab: BrowserTab) -> Lesson {
  shelf = read_shelf(tab.stored(:local, "gc-lessons") else "") else panic("a shelf has been saved")
  shelf.open().lesson
}

// The names of the objects that are drawn with this fill, as in "A B".
pub fn filled(tab: BrowserTab, fill: Str) -> Text {
  tab.texts(css(".board .object[data-fill={fill}] .name")).sorted().join(" ")
}

pub fn fated(tab: BrowserTab, fate: Str) -> Text {
  tab.texts(css(".board .object[data-fate={fate}] .name")).sorted().join(" ")
}

// The white, gray and black objects, as in "C D | B | A".
pub fn colors(tab: BrowserTab) -> Text {
  ["white", "gray", "black"].map(fill => filled(tab, fill)).join(" | ")
}

// How the arrow with a label such as "A.next → B" is drawn, if it is.
pub fn stroke(tab: BrowserTab, label: Str) -> Text? {
  arrow = css(".board .arrow[aria-label='{label}']")
  if tab.count(arrow) == 0 { none } else { tab.attribute(arrow, "data-stroke") }
}

pub fn dot(slot: Str) -> Text { css(".board [data-slot='{slot}'] .handle") }
pub fn head(slot: Str) -> Text { css(".board [data-head='{slot}']") }
pub fn card(name: Str) -> Text { css(".board [data-name='{name}'] .name") }

// Every arrow on the board, as in "A.next → B, list → A".
pub fn arrows(tab: BrowserTab) -> Text {
  List
    .filled_by(
      tab.count(css(".board .arrow")),
      n => tab.name_of(css(".board .arrow:nth-child({n + 1} of .arrow)")),
    )
    .sorted()
    .join(", ")
}

pub fn fields(tab: BrowserTab, name: Str) -> Text {
  tab.texts(css(".board [data-name='{name}'] .field")).join(" ")
}

pub fn moment(tab: BrowserTab) -> Text { tab.texts(css(".beads [aria-current=step]")).join(" ") }

// A presentation's caption, and its place, as in "2 / 7".
pub fn caption(tab: BrowserTab) -> Text { tab.texts(css(".caption")).join("") }
pub fn position(tab: BrowserTab) -> Text { tab.texts(css(".position")).join("") }

// Both of those, as in "2 / 7 Black is finished".
pub fn slide(tab: BrowserTab) -> Text { "{position(tab)} {caption(tab)}".trim() }

// The report's line for each change that lost something.
pub fn report(tab: BrowserTab) -> List<Text> { tab.texts(css(".losses li")) }

// What a correction cautions against before Apply.
pub fn warnings(tab: BrowserTab) -> List<Text> { tab.texts(css(".outcome .caution")) }

// Each without the button that dismisses it.
pub fn notices(tab: BrowserTab) -> List<Text> {
  tab.texts(css(".toast")).map(text => text.replace(" ×", ""))
}
