// Starting, deleting, downloading and opening lessons.
import browser
import json
import messages
import widgets/dialog
import widgets/toasts
import ../lesson/lesson { Lesson }
import ../lesson/shelf { read_lesson }
import ./desk

table Say                   | text: Literal? {
  untitled                  | `Untitled lesson`
  delete_title(title: Text) | `Delete “{title}”?`
  delete_detail             | `Its drawing, bookmarks and captions will be gone from this browser.`
  delete                    | `Delete`
  not_a_lesson(name: Text)  | `{name} isn't a lesson that this page can open.`
}

Say is translated

// A long lesson's file is a small part of this, and a browser keeps about five times as much in
// all.
const largest_file = 1_000_000

pub fn title_of(lesson: Lesson) -> Text {
  if lesson.title.is_blank() { say(:untitled) } else { lesson.title.trim() }
}

pub fn retitle(title: Str) { desk.commit_typing("title", Lesson { ..desk.lesson, title }) }

pub action delete_open_lesson() {
  skip if running

  id = desk.lesson_id
  question = say(:delete_title(title_of(desk.lesson)))
  if await dialog.confirm(
    question,
    detail: say(:delete_detail),
    accept: say(:delete),
    is_destructive: true,
  ) {
    desk.remove_lesson(id)
  }
}

pub fn download() {
  Files.download(File([json.encode(desk.lesson)], "{title_of(desk.lesson)}.json"))
}

pub action open_file(file: File) {
  queue if running

  text: Text? = if Files.size(file) <= largest_file { await Files.read_text(file) } else { none }
  lesson = read_lesson(text else "")
    else return toasts.show(say(:not_a_lesson(Files.name(file))), kind: :error)
  desk.add_lesson(lesson)
}
