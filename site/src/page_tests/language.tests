// Changing the language. Its link loads the page again, so it asks first if anything would be lost.
import messages
import test_tabs { BrowserTab, css, open_tab, role }
import ./acting { click_times }
import ./reading { colors, moment }

with test_tabs
with Intl = messages.English {}

const correction = "Your open correction would be lost."
const history = "What you can undo or redo would be lost."
const unsaved = "The changes that couldn't be saved would be lost."

fn question(tab: BrowserTab) -> Text { tab.texts(css("dialog")).join("") }
fn is_in_english(tab: BrowserTab) -> Bool { tab.count("Português") == 1 }

test "the link asks before it loses a correction" {
  tab = open_tab("/")
  tab.press("c")
  tab.click("Add an object")
  tab.click("Português")
  expect question(tab).contains(correction)
  tab.click(css("dialog button", text: "Cancel"))
  expect is_in_english(tab) and tab.is_visible("Correcting the drawing")
  expect colors(tab) == "A B C D E F |  | "

  tab.click("Português")
  tab.click("Change the language")
  expect tab.value("Título da aula") == "O objeto perdido" and colors(tab) == "A B C D E |  | "
}

test "the link asks before it empties Undo" {
  tab = open_tab("/")
  tab.click("Add an object")
  tab.click(role(:tab, "Bookmarks"))
  tab.click("Go to bookmark 2")
  tab.click("Português")
  expect question(tab).contains(history)
  tab.press("escape")
  tab.click("Undo")
  expect colors(tab) == "A B C D E F |  | "
}

test "the link doesn't ask after mere steps" {
  tab = open_tab("/")
  click_times(tab, "Next", 2)
  tab.click("Português")
  expect not is_in_english(tab) and moment(tab) == "2"
}

type Past = nothing | to_undo | to_redo
type Save = succeeded | failed | failed_earlier
type Correcting = no | begun | edited

test "the link names just what would be lost, and declining changes nothing" {
  set_time_limit(120s)
  (past, save, correcting) = (each(Past.all), each(Save.all), each(Correcting.all))
  tab = open_tab("/")
  if past != :nothing { tab.click("Remove bookmark 7") }
  if past == :to_redo { tab.click("Undo") }
  tab.set_storage_full(save != :succeeded)
  tab.click("Next")
  tab.set_storage_full(false)
  if save == :failed_earlier { tab.click("Next") }
  if correcting != :no { tab.click("Correct the drawing") }
  if correcting == :edited { tab.click("Add an object") }

  at_stake = [
    (correction, correcting != :no),
    (history, past != :nothing),
    (unsaved, save == :failed),
  ]
  (screen, stored) = (tab.screen(), tab.stored(:local, "gc-lessons"))
  tab.click("Português")
  for (words, is_at_stake) in at_stake { expect question(tab).contains(words) == is_at_stake }
  if at_stake.any(it => it.1) {
    tab.click(css("dialog button", text: "Cancel"))
    expect tab.screen() == screen and tab.stored(:local, "gc-lessons") == stored
    tab.click("Português")
    tab.click("Change the language")
  }

  expect not is_in_english(tab) and tab.browser_messages().is_empty()
}

test "the link back to English asks in Portuguese" {
  tab = open_tab("/?lang=pt-BR")
  tab.click("Adicionar um objeto")
  tab.click("English")
  expect question(tab).contains("O que você pode desfazer ou refazer seria perdido.")
  tab.click("Mudar o idioma")
  expect is_in_english(tab) and colors(tab) == "A B C D E F |  | "
}

test "the page and its example are in Portuguese too" {
  tab = open_tab("/")
  tab.click("Português")
  expect tab.value("Título da aula") == "O objeto perdido"
  click_times(tab, "Avançar", 6)
  expect tab.texts(css(".commentary span"))
    == ["Não há mais cinza, então tudo o que continua branco é liberado: C, D e E."]
  expect tab.has_text(css(".losses"), "Quem escondeu foi B.next = null (momento 4)")
  tab.click("English")
  expect tab.has_text(css(".losses"), "Hidden by B.next = null (moment 4)")
}
