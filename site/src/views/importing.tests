// Importing a spreadsheet, from choosing the file to what the screens then show.
import test_tabs { BrowserTab, css, open_tab }
import ./fixture { choose_spreadsheet, column, empty_office, open_office, saved, ssa, va }

with test_tabs

const old_answers = """
  Name,Matter,Opened,Covers,Signed,Agency,Sent,Reference,Answered,Closed
  P1,Benefits,2026-11-01,,,SSA,2026-11-01,,2026-11-11,2026-12-15
  P2,Benefits,2026-11-01,,,SSA,2026-11-01,,2026-11-13,2026-12-15
  P3,Benefits,2026-11-01,,,SSA,2026-11-01,,2026-11-15,2026-12-15
  P4,Benefits,2026-11-01,,,SSA,2026-11-01,,2026-11-17,2026-12-15
  P5,Benefits,2026-11-01,,,SSA,2026-11-01,,2026-11-19,2026-12-15
  Ann,Back pay,2/1/2027,ssa,2/1/2027,Social Security Administration,2/4/2027,A-1,,
  """

fn open_empty(address: Str = "/") -> BrowserTab { open_office(address, books: empty_office()) }

// All that the preview says, line by line, and then its buttons.
fn preview(tab: BrowserTab) -> List<Text> {
  tab.texts(css("dialog :is(h2, h3, p:not(.muted), li, footer button)"))
}

// A link keeps Undo's history, which a visit would forget.
fn go(tab: BrowserTab, address: Str) { tab.click(css("nav [href='{address}']")) }

test "old answers teach the board, which then finds Ann late" {
  tab = open_empty()
  choose_spreadsheet(tab, old_answers)
  expect preview(tab) == [
    "Import this spreadsheet?",
    "It adds 6 cases, 1 waiting inquiry and 5 answers.",
    "Cancel",
    "Import",
  ]
  tab.click("Import")
  expect not tab.is_visible("Import a spreadsheet")
  expect column(tab, "sent") == ["Ann"] and column(tab, "closed") == ["P1", "P2", "P3", "P4", "P5"]
  expect tab.texts(css(".verdict")) == ["7 days late"]
  expect tab.texts(css(".tally b")) == ["1", "1", "0", "1", "0"]
  tab.visit("/agencies")
  expect tab.texts(css(".words dd")) == ["14 days", "18 days"]
  tab.visit("/follow-ups")
  expect tab.texts(css(".paper li > b")) == ["Ann (your reference A-1)"]
  expect tab.has_text(css(".paper li"), "Sent February 4, 2027, and waiting 25 days.")
}

test "an import clears the sample, and one Undo brings it back" {
  tab = open_tab("/settings")
  choose_spreadsheet(tab, old_answers)
  expect preview(tab)[2] == "The sample cases and their reply times will go. The agencies stay."
  tab.click("Cancel")
  expect tab.stored(:unsent, "casework") is none and tab.is_disabled("Undo the last change")

  choose_spreadsheet(tab, old_answers)
  tab.click("Import")
  go(tab, "/")
  expect saved(tab).cases.size == 6 and not saved(tab).has_samples()
  expect tab.texts(css(".verdict")) == ["7 days late"] and tab.count(css(".banner")) == 0
  tab.click("Undo the last change")
  expect saved(tab).cases.size == 480 and saved(tab).cases.all(it => it.details.name != "Ann")
  expect tab.count(css(".banner")) == 1 and tab.is_disabled("Undo the last change")
}

test "every fault is listed with its row, column and reason, and nothing is imported" {
  tab = open_empty()
  choose_spreadsheet(tab, """
    Name,Matter,Opened,Agency,Sent,Answered,Answer,Contact
    Gus,Visa,2027-01-05,SSA,2027-01-06,,,555-0101
    Hal,Visa,2027-01-05,SSA,2027-01-06,pending,,
    ,,,,,,,
    Ida,Visa,2/30/2027,,,,,
    Jo,Visa,2027-01-05,FEMA,2027-01-06,,,
    Kit,Visa,2027-01-05,VA,2027-01-06,,Approved,
    Lu,Visa,2027-01-05,VA,2027-03-02,,,
    Gus,Visa,2027-01-05,SSA,2027-02-06,,,
    Gus,Visa,2027-01-05,,,,,555-0199
    """)
  expect preview(tab) == [
    "This spreadsheet has 7 faults",
    "Nothing was imported. Correct the file, and choose it again.",
    "Close",
  ]
  expect faults(tab) == [
    "3 | Answered | “pending” isn't a date, such as 2027-03-01 or 3/1/2027.",
    "5 | Opened | “2/30/2027” isn't a date, such as 2027-03-01 or 3/1/2027.",
    "6 | Agency | The board doesn't list “FEMA”. You can add it under Agencies.",
    "7 | Answer | This is filled in, but Answered isn't.",
    "8 | Sent | March 2, 2027 is after today.",
    "9 | Agency | Row 2 is the same case, and already has an unanswered inquiry to this agency.",
    "10 | Contact | Row 2 is the same case, and has “555-0101”.",
  ]
  tab.click("Close")
  expect saved(tab) == empty_office() and tab.is_disabled("Undo the last change")
}

fn faults(tab: BrowserTab) -> List<Text> {
  tab.texts(css("dialog tbody :is(th, td)")).chunks(3).map(cells => cells.join(" | "))
}
