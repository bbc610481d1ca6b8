// The bar along the top of the page.
import icons { Icon }
import locale
import messages
import uploads
import ../state/correcting
import ../state/desk
import ../state/history
import ../state/language
import ../state/library
import ../state/screen
import ./lesson_menu { LessonMenu }

table Say  | text: Literal? {
  undo     | `Undo`
  redo     | `Redo`
  title    | `Title of the lesson`
  untitled | `Untitled lesson`
  open     | `Open a lesson from a file`
  name     | `Garbage Collection for Lessons`
  keys     | `Keyboard shortcuts`
  correct  | `Correct the drawing`
  present  | `Present`
}

Say is translated

pub view TopBar() {
  <header class="top-bar dark">
    <h1 aria-label={say(:name)}><Icon name={icons.recycle}/><span>{say(:name)}</span></h1>
    <LessonMenu/>
    <input
      class="title"
      aria-label={say(:title)}
      placeholder={say(:untitled)}
      maxlength="80"
      value={desk.lesson.title}
      on.input={library.retitle(value)}
    />
    <uploads.FileButton
      class="ghost icon"
      aria-label={say(:open)}
      data-tip={say(:open)}
      accept=".json,application/json"
      on.files={for file in value { library.open_file(file) }}
    >
      <Icon name={icons.folder_open}/>
    </uploads.FileButton>
    <button
      class="ghost icon"
      aria-label={say(:undo)}
      data-tip={say(:undo)}
      disabled={not history.can_undo}
      on.click={history.undo()}
    >
      <Icon name={icons.undo_2}/>
    </button>
    <button
      class="ghost icon"
      aria-label={say(:redo)}
      data-tip={say(:redo)}
      disabled={not history.can_redo}
      on.click={history.redo()}
    >
      <Icon name={icons.redo_2}/>
    </button>
    <button
      class="ghost icon wide-only"
      aria-label={say(:keys)}
      data-tip={say(:keys)}
      data-tip-keys="?"
      on.click={screen.show_keys(true)}
    >
      <Icon name={icons.keyboard}/>
    </button>
    <LanguageLink/>
    <button
      id="correct"
      class="ghost"
      data-tip={say(:correct)}
      data-tip-keys="C"
      disabled={correcting.is_open}
      on.click={correcting.start()}
    >
      <Icon name={icons.pencil}/>{say(:correct)}
    </button>
    <button id="present" class="present" disabled={correcting.is_open} on.click={screen.present()}>
      <Icon name={icons.presentation}/>{say(:present)}
    </button>
  </header>
}

// A host that only serves files goes by the file's name, and Stet's own server by the query.
view LanguageLink() {
  if locale.language() == "pt-BR" {
    <LinkTo to="./index.html?lang=en" lang="en" aria-label="English">"EN"</LinkTo>
  } else {
    <LinkTo to="./index.pt-BR.html?lang=pt-BR" lang="pt-BR" aria-label="Português">"PT"</LinkTo>
  }
}

view LinkTo(to: Href, children: view(), ...a) {
  <a class="button ghost" href={to} on.click={language.follow_link(event, to)} ...>children()</a>
}
