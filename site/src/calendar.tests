// The page uses today's date, even just after midnight or after its clock was wrong.
import test_tabs { BrowserTab, css, wait }
import ./rules/cases { Step }
import ./rules/permission { Permission }
import ./views/driver { go, held_back, hint, numbered }
import ./views/fixture { add_waiting, empty_office, open_office, record, ssa, today }

with test_tabs

// It's March 2, but the page hasn't looked at the clock yet, as on a laptop that has just woken.
fn open_with_stale_date(address: Str) -> BrowserTab {
  tab = open_office(address)
  wait(20h - 20s)
  tab.reload()
  wait(30s)
  tab
}

test "an answer that's recorded as soon as the day has turned is dated today" {
  tab = open_with_stale_date("/")
  tab.click("Record answer for Lee Late")
  tab.click("Save answer")
  expect tab.texts(css("[data-stage=answered] .latest")) == ["SSA answered Mar 2"]
}

test "every form offers today's date, and allows it" {
  (name, button, field) = each(
    ("", "New case", "Opened on"),
    ("Ivy Intake", "Record permission", "Signed on"),
    ("Pat Permitted", "Record inquiry", "Sent on"),
    ("Lee Late", "Record answer", "Answered on"),
    ("Lee Late", "Close case", "Closed on"),
  )
  tab = open_with_stale_date("/")
  if not name.is_empty() { tab.click(name) }
  tab.click(button)
  expect tab.value(field) == "2027-03-02"
  expect tab.attribute(field, "max") == "2027-03-02"
}

test "a backup is named with today's date" {
  tab = open_with_stale_date("/settings")
  tab.click("Download a backup")
  expect tab.downloads()[0].name == "casework-2027-03-02.json"
}

// The page looks at the clock once a minute, so it's a day behind just after midnight, as it is on
// a laptop that has just woken. Here Eve's permission runs out in 20 seconds.
fn open_just_before_midnight() -> BrowserTab {
  var books = empty_office()
  for name in ["Eve", "Olga"] { add_waiting(edit books, name, ssa, 40) }
  until_today = Permission { agencies: [ssa], signed: today - 40, last_day: today }
  record(edit books, "Eve", :permit(until_today))
  tab = open_office("/follow-ups", books: books)
  wait(20h - 20s)
  tab.reload()
  expect numbered(tab) == ["Eve (your reference R-40)", "Olga (your reference R-40)"]
  tab
}

test "a permission that has only just run out keeps its case out of what's copied or printed" {
  tab = open_just_before_midnight()
  wait(30s)
  tab.click(each("Copy", "Print"))
  expect tab.copied() is none
  expect numbered(tab) == ["Olga (your reference R-40)"]
  expect tab.is_visible("The date has changed. Check today's letter, and press again.")
  expect hint(tab).starts_with("1 case is still to be sent.")

  tab.click("Copy")
  copied = tab.copied() else ""
  expect copied.starts_with("March 2, 2027") and copied.contains("1. Olga")
  expect not copied.contains("Eve")
}

test "it's kept out of a printout from the browser's own menu too" {
  tab = open_just_before_midnight()
  wait(30s)
  tab.set_printing(true)
  expect tab.screen().contains("Olga") and not tab.screen().contains("Eve")
}

test "a letter that's marked just past midnight reminds only those still covered, on the new day" {
  tab = open_just_before_midnight()
  tab.click("Copy")
  wait(30s)
  tab.click("Mark as sent")
  expect tab.is_visible("Recorded 1 reminder to SSA.")
  expect tab.texts(css(".resting li")) == ["Olga Waiting 41 days, due again in 14 days"]
  expect held_back(tab) == ["Eve"]
}

test "a single reminder is refused too, though its button was drawn while it was allowed" {
  tab = open_just_before_midnight()
  go(tab, "/")
  tab.click("Eve")
  wait(30s)
  tab.click("I reminded SSA today")
  expect tab.is_visible("The permission doesn't cover SSA on that date.")
}

test "a reminder and an update from a clock that ran a year ahead don't put a case to sleep" {
  var books = empty_office()
  add_waiting(edit books, "Ann", ssa, 100)
  for step in [Step.remind(ssa), :tell] { record(edit books, "Ann", step, days_ago: -365) }
  tab = open_office("/follow-ups", books: books)
  expect numbered(tab) == ["Ann (your reference R-100)"]
  expect not tab.has_text(css(".paper"), "2028")

  tab.visit("/updates")
  tab.click("Draft update for Ann")
  expect not tab.value("Message").contains("2028")
  tab.click("Cancel")
  tab.click("Ann")
  expect tab.count(css(".remark")) == 0
  tab.click("Close case")
  tab.click("Close it")
  expect tab.is_visible("Reopen case")
}
