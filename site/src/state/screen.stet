// Which parts of the page are showing.

pub type Panel = bookmarks | editing

pub var panel = Panel.bookmarks

pub fn show_panel(shown: Panel) { @panel = shown }
