import test_tabs { BrowserTab, css }
import ./fixture { open_imported }

with test_tabs

const field = "Agencies it covers"

fn offered(tab: BrowserTab) -> List<Text> { tab.texts(css("[role=option]")) }

test "typing IRS and Enter gives the permission to IRS, though VA's name has those letters" {
  tab = open_imported()
  tab.click("Record permission for Di")
  tab.type(field, "veterans")
  expect offered(tab) == ["Department of Veterans Affairs (VA)"]
  tab.type(field, each("IRS", "irs"))
  for _ in 0..2 { tab.press("enter") }
  expect tab.texts(css("[data-stage=permitted] .latest")) == ["May ask IRS"]
}
