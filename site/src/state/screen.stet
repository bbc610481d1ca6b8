// Which parts of the page are showing.
import browser

pub type Panel = bookmarks | editing | code

pub var panel = Panel.bookmarks

pub fn show_panel(shown: Panel) { @panel = shown }

pub var is_presenting = false
pub var shows_keys = false

pub fn show_keys(is_shown: Bool) { @shows_keys = is_shown }

pub fn present() {
  @is_presenting = true
  Window.focus("presentation")
}

pub fn stop_presenting() {
  @is_presenting = false
  if document.fullscreen_element is not none { toggle_full_screen() }
  Window.focus("present")
}

// A browser may refuse, and the presentation fills the window all the same.
pub action toggle_full_screen() {
  skip if running

  if document.fullscreen_element is not none {
    await document.exit_fullscreen() catch _ {}
  } else {
    await document.document_element.request_fullscreen() catch _ {}
  }
}
