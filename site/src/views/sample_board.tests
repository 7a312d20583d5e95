// Keeping real people apart from the sample's.
import test_tabs { BrowserTab, css, open_tab }
import ./fixture { column }

with test_tabs

fn open_case(tab: BrowserTab, name: Str) {
  tab.type("Constituent", name)
  tab.type("Matter", "Lost passport")
  tab.click("Open case")
}

test "a real case isn't opened among the samples" {
  tab = open_tab("/")
  tab.click("New case")
  if tab.is_visible("Clear it") { tab.click("Clear it") }
  open_case(tab, "Omar")
  expect column(tab, "intake") == ["Omar"]
}

test "a sample card can't be rewritten as a real person" {
  tab = open_tab("/")
  name = copy column(tab, "intake")[0]
  tab.click(name)
  tab.click("Edit details")
  tab.type("Constituent", "Rita Real")
  tab.click("Save")
  expect tab.count(css(".case h3", text: "Rita Real")) == 0
}
