import test_tabs { css, role }
import ../rules/permission { Permission }
import ./driver { column, held_back }
import ./fixture { open_office, record, small_office, ssa, today, va }

with test_tabs

test "the sheet tells a case's story, latest first" {
  tab = open_office("/")
  tab.click("Past 12")
  expect tab.texts(css(".result")) == ["Answered in 12 days."]
  expect tab.texts(css(".permission")) == ["Covers SSA, with no end date."]
  expect tab.texts(css(".history li")) == [
    "Mar 1 Constituent updated",
    "Feb 11 Case closed",
    "Jan 12 SSA answered",
    "Dec 31, 2026 Inquiry sent to SSA",
    "Dec 21, 2026 Permission signed",
    "Dec 21, 2026 Case opened",
  ]
}

test "a reminder is recorded once, and the days waited stay as they were" {
  tab = open_office("/")
  tab.click("Lee Late")
  tab.click("I reminded SSA today")
  expect tab.is_disabled("I reminded SSA today")
  expect tab.texts(css("dialog .wait p")) == ["SSA · 30 days 6 days late", "Reminded today"]
}

test "withdrawing permission stops reminders, and a new permission allows them again" {
  tab = open_office("/")
  tab.click("Lee Late")
  tab.click("Withdraw")
  expect tab.is_disabled("I reminded SSA today")
  tab.click("Record permission")
  tab.type("Agencies it covers", "SSA")
  tab.click(role(:option))
  tab.type("Last day, if it has one", "2027-04-01")
  tab.click("Save permission")
  expect tab.texts(css(".permission")) == ["Covers SSA through Apr 1."]
  expect tab.is_enabled("I reminded SSA today")
}

test "a case that's closed unanswered says so, and can be reopened" {
  tab = open_office("/")
  tab.click("Lee Late")
  tab.click("Close case")
  tab.type("Closed on", "2027-02-24")
  tab.click("Close it")
  expect tab.texts(css(".result")) == ["Still unanswered after 25 days, when the case was closed."]
  tab.click("Reopen case")
  expect tab.texts(css("dialog .waited")) == ["SSA · 30 days"]
}

test "clearing a hardship date lowers the card, and keeps the other details" {
  tab = open_office("/")
  tab.click("Una Urgent")
  tab.click("Edit details")
  tab.type("Hardship date, if any", "")
  tab.type("What happens then", "")
  tab.click("Save")
  expect tab.texts(css(".notes")) == ["A private note"]
  tab.press("escape")
  expect column(tab, "sent") == ["Wes Withdrawn", "Lee Late", "Fay Fresh", "Una Urgent"]
}

test "an inquiry's reference, its answer and the inquiry itself can each be corrected" {
  tab = open_office("/")
  tab.click("Lee Late")
  tab.click("Correct the inquiry to SSA")
  tab.click("Edit the reference")
  tab.type("Agency's reference", "NEW-1")
  tab.click("Save")
  expect tab.texts(css(".inquiry > .muted")) == ["Sent Jan 30 · NEW-1"]

  tab.click("Record answer")
  tab.click("Save answer")
  expect column(tab, "answered") == ["Lee Late"]
  tab.click("Correct the inquiry to SSA")
  tab.click("It wasn't answered")
  expect tab.texts(css("dialog .waited")) == ["SSA · 30 days"]

  tab.click("Correct the inquiry to SSA")
  tab.click("It was recorded by mistake")
  expect column(tab, "permitted") == ["Lee Late", "Pat Permitted"]
}

test "a case is deleted only after a yes, and Undo brings it back" {
  tab = open_office("/")
  tab.click("Ivy Intake")
  tab.click("Delete case")
  tab.click("Cancel")
  expect column(tab, "intake") == ["Ivy Intake"]
  tab.click("Delete case")
  tab.click("Delete")
  expect column(tab, "intake").is_empty()
  tab.click("Undo")
  expect column(tab, "intake") == ["Ivy Intake"] and tab.count(css("dialog")) == 0
}

test "narrowing a permission takes the case out of that agency's letter, and keeps its dates" {
  var books = small_office()
  given = Permission { agencies: [ssa, va], signed: today - 40, last_day: today + 10 }
  record(edit books, "Lee Late", :permit(given))
  tab = open_office("/follow-ups?to=1", books: books)
  expect tab.has_text(css(".paper"), "Lee Late")

  tab.visit("/")
  tab.click("Lee Late")
  tab.click("Record permission")
  tab.click("Remove: Social Security Administration (SSA)")
  tab.click("Save permission")
  expect tab.texts(css(".permission")) == ["Covers VA through Mar 11."]
  expect tab.texts(css(".history li")).has("Jan 20 Permission signed")

  tab.visit("/follow-ups?to=1")
  expect tab.count(css(".paper")) == 0
  expect held_back(tab) == ["Lee Late", "Wes Withdrawn"]
}

test "a waiting case says so once its permission has run out, and can't be reminded" {
  var books = small_office()
  ended = Permission { agencies: [ssa], signed: today - 40, last_day: today - 1 }
  record(edit books, "Lee Late", :permit(ended))
  tab = open_office("/", books: books)
  tab.click("Lee Late")
  expect tab.texts(css("dialog .remark")) == ["No permission to contact SSA"]
  expect tab.is_disabled("I reminded SSA today")
}

test "the day on which a case was opened can be corrected either way" {
  (typed, entry) = each(("2027-02-20", "Feb 20 Case opened"), ("2027-02-28", "Feb 28 Case opened"))
  tab = open_office("/")
  tab.click("Ivy Intake")
  tab.click("Edit details")
  tab.type("Opened on", typed)
  tab.click("Save")
  expect tab.texts(css(".history li")) == [entry]
}

test "taking an answer back says that the inquiry is waiting just if its case is open" {
  is_open = each(false, true)
  tab = open_office("/")
  tab.click("Past 12")
  if is_open { tab.click("Reopen case") }
  tab.click("Correct the inquiry to SSA")
  tab.click("It wasn't answered")
  expect column(tab, "sent").has("Past 12") == is_open
  expect tab.is_visible("The inquiry is waiting again.") == is_open
  expect tab.is_visible("Took back the answer. To chase it, reopen the case.") != is_open
}
