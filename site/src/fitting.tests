// Long and short words mustn't push other things out of place.
import messages
import test_tabs { BoundingBox, BrowserTab, css, open_tab }
import ./reading { position, saved }

with test_tabs
with Intl = messages.English {}

const long_title = "Estruturas de Dados, aula 12: coleta de lixo incremental e barreira de escrita"

fn right(box: BoundingBox) -> F64 { box.x + box.width }

test "under a long title, the queue and the counter can be read, and the switch clicked" {
  tab = open_tab("/?lang=pt-BR")
  for label in ["Aulas", "Nova a partir de um exemplo", "Lixo flutuante"] { tab.click(label) }
  tab.type("Título da aula", long_title)
  tab.click("Apresentar")
  for (width, height) in [(1024, 768), (1366, 768), (1920, 1080)] {
    tab.resize(width, height)
    tab.press_in(css("#presentation"), "home")
    tab.press("right")
    expect tab.texts(css(".queue li")) == ["B", "C"]
      and not tab.overflows_horizontally(css(".queue"))
    expect position(tab) == "2 / 5"
      and right(tab.bounding_box(css(".barrier"))) <= tab.bounding_box(css(".controls")).x
    expect tab.is_checked("Barreira de escrita")
    tab.click("Barreira de escrita")
    expect not tab.is_checked("Barreira de escrita") and saved(tab).title == long_title
  }
}
