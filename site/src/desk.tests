import test_tabs { BrowserTab }
import ./views/fixture { column, open_office }

with test_tabs

fn open_case(tab: BrowserTab, name: Str) {
  tab.click("New case")
  tab.type("Constituent", name)
  tab.type("Matter", "Lost passport")
  tab.click("Open case")
}

test "two cases that are undone by stray keys can both be brought back" {
  tab = open_office("/")
  for name in ["First", "Second"] { open_case(tab, name) }
  for _ in 0..2 { tab.press("ctrl+z") }
  tab.click("Redo")
  tab.press("ctrl+shift+z")
  expect column(tab, "intake") == ["Ivy Intake", "First", "Second"]
}
