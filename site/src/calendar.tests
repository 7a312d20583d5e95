import test_tabs { BrowserTab, css, wait }
import ./views/fixture { open_office }

with test_tabs

// It's March 2, but the page hasn't looked at the clock yet, as on a laptop that has just woken.
fn open_with_stale_date(address: Str) -> BrowserTab {
  tab = open_office(address)
  wait(20h - 20s)
  tab.reload()
  wait(30s)
  tab
}

test "an answer that's recorded as soon as the day has turned is dated today" {
  tab = open_with_stale_date("/")
  tab.click("Record answer for Lee Late")
  tab.click("Save answer")
  expect tab.texts(css("[data-stage=answered] .latest")) == ["SSA answered Mar 2"]
}

test "every form offers today's date, and allows it" {
  (name, button, field) = each(
    ("", "New case", "Opened on"),
    ("Ivy Intake", "Record permission", "Signed on"),
    ("Pat Permitted", "Record inquiry", "Sent on"),
    ("Lee Late", "Record answer", "Answered on"),
    ("Lee Late", "Close case", "Closed on"),
  )
  tab = open_with_stale_date("/")
  if not name.is_empty() { tab.click(name) }
  tab.click(button)
  expect tab.value(field) == "2027-03-02"
  expect tab.attribute(field, "max") == "2027-03-02"
}

test "a backup is named with today's date" {
  tab = open_with_stale_date("/settings")
  tab.click("Download a backup")
  expect tab.downloads()[0].name == "casework-2027-03-02.json"
}
