// Starting, deleting, downloading and opening lessons.
import browser
import json
import messages
import widgets/dialog
import widgets/toasts
import ../lesson/lesson { Lesson }
import ../lesson/shelf { read_lesson }
import ./history
import ./playing
import ./saved
import ./desk

table Say                   | text: Literal? {
  untitled                  | `Untitled lesson`
  delete_title(title: Text) | `Delete “{title}”?`
  delete_detail             | `Its drawing, bookmarks and captions will be gone from this browser.`
  delete                    | `Delete`
  changed_elsewhere         | `That lesson has changed in another tab, so nothing was deleted.`
  not_a_lesson(name: Text)  | `{name} isn't a lesson that this page can open.`
  too_large(name: Text)     | `{name} is too large to open. The limit is 1 MB.`
  wont_open(name: Text)     | `{name} is too large to open again. The limit is 1 MB. Removing bookmarks makes it smaller.`
}

Say is translated

// A browser keeps about five times as much in all, so a lesson can outgrow this.
const largest_file = 1_000_000

fn is_too_large(file: File) -> Bool { Files.size(file) > largest_file }

pub fn title_of(lesson: Lesson) -> Text {
  if lesson.title.is_blank() { say(:untitled) } else { lesson.title.trim() }
}

pub fn retitle(title: Str) {
  history.commit_typing("title", Lesson { ..desk.lesson, title })
}

pub action delete_open_lesson() {
  skip if running

  playing.pause()
  asked_about = copy saved.shelf.open()
  is_sure = await dialog.confirm(
    say(:delete_title(title_of(asked_about.lesson))),
    detail: say(:delete_detail),
    accept: say(:delete),
    is_destructive: true,
  )

  if not is_sure { return }

  // Meanwhile another tab may have added to the lesson, or given its id to a new one.
  if not saved.shelf.entries.has(asked_about) { return toasts.show(say(:changed_elsewhere)) }
  saved.remove_lesson(asked_about.id)
}

pub fn download() {
  file = File([json.encode(saved.lesson)], "{title_of(saved.lesson)}.json")
  Files.download(file)
  if is_too_large(file) {
    toasts.show(say(:wont_open(Files.name(file))), kind: :warning, duration: 0s)
  }
}

pub action open_file(file: File) {
  queue if running

  if is_too_large(file) {
    return toasts.show(say(:too_large(Files.name(file))), kind: :error)
  }

  text = await Files.read_text(file)
  lesson = read_lesson(text else "")
    else return toasts.show(say(:not_a_lesson(Files.name(file))), kind: :error)
  saved.add_lesson(lesson)
}
