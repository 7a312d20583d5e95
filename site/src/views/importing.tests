// Importing a spreadsheet, from choosing the file to what the screens then show.
import json
import test_tabs { BrowserTab, css, open_tab }
import ../rules/backup
import ../rules/office { Office }
import ./driver {
  choose_spreadsheet, column, go, held_back, import_file, numbered, open_case, resting,
  save_in_another_tab, saved, saved_text, set_saved_text,
}
import ./fixture {
  add_waiting, empty_office, four_rows, open_office, small_office, spreadsheet_of, ssa, va,
}

with test_tabs

const old_answers = """
  Name,Matter,Opened,Covers,Signed,Agency,Sent,Reference,Answered,Closed
  P1,Benefits,2026-11-01,,,SSA,2026-11-01,,2026-11-11,2026-12-15
  P2,Benefits,2026-11-01,,,SSA,2026-11-01,,2026-11-13,2026-12-15
  P3,Benefits,2026-11-01,,,SSA,2026-11-01,,2026-11-15,2026-12-15
  P4,Benefits,2026-11-01,,,SSA,2026-11-01,,2026-11-17,2026-12-15
  P5,Benefits,2026-11-01,,,SSA,2026-11-01,,2026-11-19,2026-12-15
  Ann,Back pay,2/1/2027,ssa,2/1/2027,Social Security Administration,2/4/2027,A-1,,
  """

fn open_empty(address: Str = "/") -> BrowserTab { open_office(address, books: empty_office()) }

// All that the preview says, line by line, and then its buttons.
fn preview(tab: BrowserTab) -> List<Text> {
  tab.texts(css("dialog :is(h2, h3, p:not(.muted), li, footer button)"))
}

test "old answers teach the board, which then finds Ann late" {
  tab = open_empty()
  choose_spreadsheet(tab, old_answers)
  expect preview(tab) == [
    "Import this spreadsheet?",
    "It adds 6 cases, 1 waiting inquiry and 5 answers.",
    "Cancel",
    "Import",
  ]
  tab.click("Import")
  expect not tab.is_visible("Import a spreadsheet")
  expect column(tab, "sent") == ["Ann"] and column(tab, "closed") == ["P1", "P2", "P3", "P4", "P5"]
  expect tab.texts(css(".verdict")) == ["7 days late"]
  expect tab.texts(css(".tally b")) == ["1", "1", "0", "1", "0"]
  tab.visit("/agencies")
  expect tab.texts(css(".words dd")) == ["14 days", "18 days"]
  tab.visit("/follow-ups")
  expect numbered(tab) == ["Ann (your reference A-1)"]
  expect tab.has_text(css(".paper li"), "Sent February 4, 2027, and waiting 25 days.")
}

test "an import clears the sample, and one Undo brings it back" {
  tab = open_tab("/settings")
  choose_spreadsheet(tab, old_answers)
  expect preview(tab)[2] == "The sample cases and their reply times will go. The agencies stay."
  tab.click("Cancel")
  expect saved_text(tab) is none and tab.is_disabled("Undo the last change")

  import_file(tab, old_answers)
  go(tab, "/")
  expect saved(tab).cases.size == 6 and not saved(tab).has_samples()
  expect tab.texts(css(".verdict")) == ["7 days late"] and tab.count(css(".banner")) == 0
  tab.click("Undo the last change")
  expect saved(tab).cases.size == 480 and saved(tab).cases.all(it => it.details.name != "Ann")
  expect tab.count(css(".banner")) == 1 and tab.is_disabled("Undo the last change")
}

test "every fault is listed with its row, column and reason, and nothing is imported" {
  tab = open_empty()
  choose_spreadsheet(tab, """
    Name,Matter,Opened,Agency,Sent,Answered,Answer,Contact
    Gus,Visa,2027-01-05,SSA,2027-01-06,,,555-0101
    Hal,Visa,2027-01-05,SSA,2027-01-06,pending,,
    ,,,,,,,
    Ida,Visa,2/30/2027,,,,,
    Jo,Visa,2027-01-05,FEMA,2027-01-06,,,
    Kit,Visa,2027-01-05,VA,2027-01-06,,Approved,
    Lu,Visa,2027-01-05,VA,2027-03-02,,,
    Gus,Visa,2027-01-05,SSA,2027-02-06,,,
    Gus,Visa,2027-01-05,,,,,555-0199
    """)
  expect preview(tab) == [
    "This spreadsheet has 7 faults",
    "Nothing was imported. Correct the file, and choose it again.",
    "Close",
  ]
  expect faults(tab) == [
    "3 | Answered | “pending” isn't a date, such as 2027-03-01 or 3/1/2027.",
    "5 | Opened | “2/30/2027” isn't a date, such as 2027-03-01 or 3/1/2027.",
    "6 | Agency | The board doesn't list “FEMA”. You can add it under Agencies.",
    "7 | Answer | This is filled in, but Answered isn't.",
    "8 | Sent | March 2, 2027 is after today.",
    "9 | Agency | Row 2 is the same case, and already has an unanswered inquiry to this agency.",
    "10 | Contact | Row 2 is the same case, and has “555-0101”.",
  ]
  tab.click("Close")
  expect saved(tab) == empty_office() and tab.is_disabled("Undo the last change")
}

test "a short year is one fault, which says that the year needs four digits" {
  tab = open_empty()
  choose_spreadsheet(tab, "Name,Matter,Opened\nAl,Visa,5/24/26")
  expect faults(tab) == [
    "2 | Opened | “5/24/26” isn't a date, such as 2027-03-01 or 3/1/2027. The year needs four digits.",
  ]
}

fn faults(tab: BrowserTab) -> List<Text> {
  tab.texts(css("dialog tbody :is(th, td)")).chunks(3).map(cells => cells.join(" | "))
}

const four_waiting = """
  Name,Matter,Opened,Covers,Signed,Last day,Agency,Sent,Reminded
  Bo,Card,2027-01-20,,,,SSA,2027-01-20,
  Cy,Pension,2027-01-20,,,,SSA,2027-01-20,
  Di,Appeal,2027-01-20,SSA; VA,2027-01-20,2027-02-28,SSA,2027-01-20,
  cy,pension,1/20/2027,VA,2027-01-20,,VA,2027-01-20,2027-02-01;2027-02-10
  Ed,Refund,2027-01-20,SSA,2027-01-20,,SSA,2027-01-20,2027-02-25
  """

fn names(tab: BrowserTab) -> List<Text> { saved(tab).cases.map(case => case.details.name) }

test "an inquiry that isn't covered comes in and counts, but is in no letter" {
  tab = open_empty()
  choose_spreadsheet(tab, four_waiting)
  expect preview(tab)[1..6] == [
    "It adds 4 cases, 5 waiting inquiries and 0 answers.",
    "Not covered today",
    "Bo: SSA",
    "Cy: SSA",
    "Di: SSA",
  ]
  expect tab.count(css("dialog li")) == 3
  tab.click("Import")
  expect column(tab, "sent") == ["Bo", "Cy", "Di", "Ed"]
  expect tab.texts(css(".verdict")) == List.filled(5, Text("10 days late"))
  tab.click("Bo")
  expect tab.is_disabled("I reminded SSA today")

  tab.visit("/follow-ups?to={ssa}")
  expect tab.is_visible("Nothing to send to SSA today")
  expect held_back(tab) == ["Bo", "Cy", "Di"]
  expect resting(tab) == ["Ed"]
  tab.visit("/follow-ups?to={va}")
  expect numbered(tab) == ["Cy"]
  expect tab.has_text(css(".paper li"), "waiting 40 days. We have sent 2 reminders")
}

test "a case that's on the board is skipped whole, so a withdrawal stands" {
  tab = open_empty()
  import_file(tab, four_waiting)
  tab.click("Ed")
  tab.click("Withdraw")
  tab.click("Edit details")
  tab.type("Matter", "Second refund")
  tab.click("Save")
  tab.click("Back to the page")
  before = saved(tab)

  go(tab, "/settings")
  choose_spreadsheet(tab, four_waiting)
  expect preview(tab) == [
    "There's nothing to import",
    "It adds 0 cases, 0 waiting inquiries and 0 answers.",
    "Skipped",
    "Bo, opened Jan 20",
    "Cy, opened Jan 20",
    "Di, opened Jan 20",
    "Ed, opened Jan 20",
    "Close",
  ]
  tab.click("Close")

  permitted = four_waiting.replace("Card,2027-01-20,,", "Card,2027-01-20,SSA,2027-01-20")
  import_file(tab, "{permitted}\nFlo,Passport,2027-02-01")
  go(tab, "/")
  expect column(tab, "intake") == ["Flo"] and saved(tab).cases[..4] == before.cases
  expect before.cases.map(case => case.permission is none) == [true, false, false, true]
  tab.click("Undo the last change")
  expect saved(tab) == before
}

test "who's owed an update follows from Last update and Closed" {
  tab = open_empty()
  choose_spreadsheet(tab, """
    Name,Matter,Opened,Agency,Sent,Answered,Last update,Closed,Hardship date
    Max,Visa,2027-01-05,VA,2027-01-06,2027-02-20,2027-02-20,,
    Ned,Visa,2027-01-05,VA,2027-01-06,2027-02-20,2027-02-19,,
    Oz,Visa,2027-01-05,VA,2027-01-06,,2027-01-30,,2027-03-10
    Pia,Visa,2027-01-05,VA,2027-01-06,,,2027-02-05,
    """)
  expect preview(tab)[1] == "It adds 4 cases, 1 waiting inquiry and 2 answers."
  tab.click("Import")
  expect tab.texts(css(".is-urgent h3")) == ["Oz"]
  tab.click("Pia")
  expect tab.is_visible("Still unanswered after 30 days, when the case was closed.")

  tab.visit("/updates")
  expect tab.texts(css("tbody tr > :nth-child(-n+4)")) == [
    "Oz",
    "Visa",
    "Nothing heard from us",
    "30 days ago",
    "Ned",
    "Visa",
    "An answer came",
    "9 days ago",
  ]
  tab.visit("/agencies")
  expect tab.texts(css("tbody tr > :nth-child(-n+3)"))[3..]
    == ["Department of Veterans Affairs", "2", "1"]
  tab.visit("/follow-ups?to={va}")
  expect held_back(tab) == ["Oz"] and tab.count(css(".paper")) == 0
}

test "a file as a spreadsheet saves it comes in with its accents, quotes and line breaks" {
  file = "\u{feff}opened, NAME ,Matter,District,Notes\r\n"
    + "2/26/2027,\"Núñez, José\",Passport,4,\"Said \"\"urgent\"\".\r\nCall after 5.\"\r\n"
  tab = open_empty()
  choose_spreadsheet(tab, "{file}2/26/2027,,Passport,4,\r\n")
  expect faults(tab) == ["3 | Name | This can't be blank."]
  tab.click("Close")

  choose_spreadsheet(tab, file)
  expect preview(tab)[1..3]
    == ["It adds 1 case, 0 waiting inquiries and 0 answers.", "Ignored columns: District"]
  tab.click("Import")
  expect column(tab, "intake") == ["Núñez, José"]
  expect saved(tab).cases[0].details.notes == "Said \"urgent\".\nCall after 5."
}

test "the blank spreadsheet has nothing to add, and leaves the sample alone" {
  tab = if each(true, false) { open_empty() } else { open_tab("/settings") }
  tab.click("Download a blank spreadsheet")
  file = tab.downloads()[0]
  expect file.name == "casework-blank.csv" and file.body.split(',').list().size == 19
  choose_spreadsheet(tab, file.body)
  expect preview(tab)
    == ["There's nothing to import", "It adds 0 cases, 0 waiting inquiries and 0 answers.", "Close"]
}

test "a backup is refused, and so is a file that isn't in UTF-8" {
  tab = open_empty()
  (contents, why) = each(
    (concat([backup.encode(empty_office())]), "That file isn't a CSV spreadsheet: on line 1"),
    (concat(["Name,Matter,Opened\nJos", [0xe9], ",Visa,1/5/2027"]), "That file isn't in UTF-8."),
  )
  choose_spreadsheet(tab, contents, is_readable: false)
  expect tab.has_text(css(".toast"), why) and tab.has_text(css(".toast"), "Nothing was imported.")
  expect saved(tab) == empty_office() and tab.count(css("dialog")) == 0
}

test "Escape and going Back are both a no" {
  tab = open_empty()
  go(tab, "/settings")
  choose_spreadsheet(tab, four_waiting)
  if each(true, false) { tab.press("escape") } else { tab.back() }
  expect tab.count(css("dialog")) == 0 and saved(tab) == empty_office()
  import_file(tab, four_waiting)
  expect names(tab).size == 4
}

test "a case that another tab opens during the preview is skipped" {
  tab = open_empty()
  choose_spreadsheet(tab, four_waiting)
  other = open_tab("/")
  open_case(other, "Bo", opened: "2027-01-20")
  bo = copy saved(other).cases[0]

  expect preview(tab)[1] == "It adds 3 cases, 4 waiting inquiries and 0 answers."
  tab.click("Import")
  expect names(tab) == ["Bo", "Cy", "Di", "Ed"] and saved(tab).cases[0] == bo
  tab.click("Undo the last change")
  expect saved(tab).cases == [bo]
}

test "Import goes by the newest saved board, even if this tab hasn't heard of it" {
  tab = open_empty()
  choose_spreadsheet(tab, four_waiting)

  // The agencies have each other's ids here.
  var other = Office()
  for name in ["VA", "SSA"] { _ = other.add_agency(name, name) }
  add_waiting(edit other, "Bo", 1, 40)
  save_in_another_tab(tab, other, is_heard: false)
  tab.click("Import")
  expect names(tab) == ["Bo", "Cy", "Di", "Ed"] and saved(tab).cases[0] == other.cases[0]
  expect saved(tab).cases[1..].map(it => it.permission?.agencies else []) == [[1], [1, 2], [2]]
}

test "an agency that another tab removes during the preview stops the import" {
  tab = open_empty()
  choose_spreadsheet(tab, four_waiting)
  var other = empty_office()
  other.remove_agency(va)
  is_heard = each(true, false)
  save_in_another_tab(tab, other, is_heard: is_heard)
  if is_heard {
    expect preview(tab)[0] == "This spreadsheet has 3 faults" and preview(tab)[2..] == ["Close"]
  } else {
    tab.click("Import")
    expect tab.has_text(css(".toast"), "The board has changed since that preview.")
  }

  expect saved(tab) == other
}

test "with no room, the page says so and the board stays as it was" {
  tab = open_office("/settings")
  tab.set_storage_full(true)
  import_file(tab, four_waiting)
  expect tab.is_visible("This browser has no room for those cases. Nothing was imported.")
  expect saved(tab) == small_office() and tab.is_disabled("Undo the last change")
  expect not tab.screen().contains("couldn't be saved")
  go(tab, "/")
  expect tab.count(css(".case")) == 14

  // The tab still follows the others, and its next save doesn't bring the cases in after all.
  tab.set_storage_full(false)
  save_in_another_tab(tab, empty_office())
  import_file(tab, old_answers)
  expect saved(tab).cases.size == 6
}

test "with no room, a first visit stays unsaved, and a board that can't be read stays as it is" {
  set_time_limit(120s)
  tab = open_tab("/settings")
  stored: Text? = if each(true, false) { "\{" } else { none }
  set_saved_text(tab, stored)
  tab.reload()

  // This is more than a browser's 5 MB.
  import_file(tab, "Name,Matter,Opened,Notes\nAl,Visa,1/5/2027,{"x".repeat(6_000_000)}")
  expect tab.is_visible("This browser has no room for those cases. Nothing was imported.")
  expect saved_text(tab) == stored and tab.count(css(".banner")) == 1
  expect tab.is_visible("Download what was saved") == (stored is not none)
  import_file(tab, old_answers)
  expect saved(tab).cases.size == 6 and tab.stored(:unsent, "casework.unread") == stored
}

test "an import that finds no room doesn't get in the way of undoing an earlier one" {
  tab = open_empty("/settings")
  import_file(tab, old_answers)
  tab.set_storage_full(true)
  import_file(tab, four_waiting)
  tab.set_storage_full(false)
  tab.click("Undo the last change")
  expect saved(tab) == empty_office()
  tab.click("Redo what was undone")
  expect saved(tab).cases.size == 6
}

test "3,000 more cases come in, and are all there after a reload" {
  set_time_limit(120s)
  tab = open_empty("/settings")
  import_file(tab, four_waiting)

  // One in fifteen is still waiting.
  rows = List.filled_by(3000, number => {
    ending = if number % 15 == 0 { "" } else { "12/{number % 28 + 1}/2026,1/5/2027" }
    "Person {number},Visa,11/1/2026,SSA,11/1/2026,SSA,11/2/2026,{ending}"
  })

  import_file(
    tab,
    "Name,Matter,Opened,Covers,Signed,Agency,Sent,Answered,Closed\n{rows.join("\n")}",
  )
  tab.reload()
  go(tab, "/")
  expect tab.texts(css(".total")) == ["0", "0", "204", "0", "2800"]
}

test "the last of many faults can be reached, and they fit a phone" {
  set_time_limit(120s)
  tab = open_empty()
  choose_spreadsheet(tab, "Name,Matter,Opened\n" + "Al,Visa,soon\n".repeat(60))
  while tab.is_enabled("Next page") { tab.click("Next page") }
  expect faults(tab).last()?.starts_with("61 | Opened") == true
  tab.resize(360, 740)
  expect not tab.overflows_horizontally(css("html"))
    and not tab.overflows_horizontally(css(".findings"))
}

test "a date before 1990 is a fault" {
  (written, instead, expected): (Str, Str, List<Text>) = each(
    ("1/21/2027", "1/21/0027", ["3 | Sent | January 21, 27 is before 1990."]),
    ("Refund,1/4/2027", "Refund,12/31/1989", ["5 | Opened | December 31, 1989 is before 1990."]),
    ("Refund,1/4/2027", "Refund,1/1/1990", []),
  )
  tab = open_empty()
  choose_spreadsheet(tab, spreadsheet_of(four_rows).replace(written, instead))
  expect faults(tab) == expected and preview(tab).has("Import") == expected.is_empty()
}
