import test_tabs { BrowserTab, css, wait }
import ./views/fixture { open_office }

with test_tabs

// It's March 2, but the page hasn't looked at the clock yet, as on a laptop that has just woken.
fn open_with_stale_date(address: Str) -> BrowserTab {
  tab = open_office(address)
  wait(20h - 20s)
  tab.reload()
  wait(30s)
  tab
}

test "an answer that's recorded as soon as the day has turned is dated today" {
  tab = open_with_stale_date("/")
  tab.click("Record answer for Lee Late")
  tab.click("Save answer")
  expect tab.texts(css("[data-stage=answered] .latest")) == ["SSA answered Mar 2"]
}
