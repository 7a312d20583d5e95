// A letter's list of the other inquiries that are waiting, and the box that asks for it.
import test_tabs { BrowserTab, css, open_tab, role, wait }
import ./driver { go, import_file, numbered, offices, restore, saved, warning }
import ./fixture { empty_office, list_box, open_office, today }

with test_tabs

// On March 1 only Ann is due. Cy turns late at SSA on March 2, and Di was chased lately.
const caseload = """
  Name,Matter,Opened,Covers,Signed,Agency,Sent,Reference,Reminded,Answered,Closed
  Ann,Back pay,1/4/2027,SSA,1/4/2027,SSA,1/20/2027,A-1,,,
  Bo,Card,1/4/2027,SSA,1/4/2027,SSA,2/24/2027,,,,
  Cy,Pension,1/4/2027,SSA;VA,1/4/2027,SSA,1/30/2027,C-3,,,
  Cy,Pension,1/4/2027,,,VA,2/10/2027,V-7,,,
  Di,Appeal,1/4/2027,SSA,1/4/2027,SSA,1/10/2027,D-4,2/25/2027,,
  Ed,Refund,1/4/2027,SSA,1/4/2027,SSA,1/12/2027,E-5,,2/1/2027,
  Flo,Visa,1/4/2027,SSA,1/4/2027,SSA,2/1/2027,F-6,,,2/20/2027
  Abe,Records,1/4/2027,SSA,1/4/2027,SSA,2/24/2027,B-8,,,
  """

fn open_caseload() -> BrowserTab {
  tab = open_office("/", books: empty_office())
  import_file(tab, caseload)
  tab
}

fn open_form(tab: BrowserTab, short_name: Str) {
  go(tab, "/agencies")
  tab.click(role(:tab, short_name))
  tab.click("Edit agency")
}

fn toggle_box(tab: BrowserTab, short_name: Str) {
  open_form(tab, short_name)
  tab.click(list_box)
  tab.click("Save")
}

// The agencies whose forms open with the box ticked.
fn ticked(tab: BrowserTab) -> List<Text> {
  go(tab, "/agencies")
  var found = List<Text>()
  for short_name in tab.texts(role(:tab)) {
    open_form(tab, short_name)
    if tab.is_checked(list_box) { found.push(short_name) }
    tab.click("Cancel")
  }

  found
}

test "an agency's box is undone, redone, saved and backed up with it" {
  tab = open_caseload()
  expect ticked(tab).is_empty()
  toggle_box(tab, "SSA")
  expect ticked(tab) == ["SSA"]
  tab.click("Undo the last change")
  expect ticked(tab).is_empty()
  tab.click("Redo what was undone")
  expect ticked(tab) == ["SSA"]
  tab.reload()
  expect ticked(tab) == ["SSA"]

  go(tab, "/settings")
  tab.click("Download a backup")
  toggle_box(tab, "SSA")
  expect ticked(tab).is_empty()
  go(tab, "/settings")
  restore(tab, tab.downloads()[0].body)
  expect ticked(tab) == ["SSA"]
}

test "a new agency's box starts unticked, and a tick outlasts a change of its name" {
  tab = open_office("/agencies", books: empty_office())
  tab.click("Add an agency")
  expect not tab.is_checked(list_box)
  tab.type("Full name", "Medicare")
  tab.type("Short name", "MED")
  tab.click(list_box)
  tab.click("Save")
  open_form(tab, "MED")
  tab.type("Short name", "CMS")
  tab.click("Save")
  expect ticked(tab) == ["CMS"]
}

test "a form that was left open doesn't take away another tab's tick" {
  (first, second) = (open_office("/", books: empty_office()), open_tab("/"))
  open_form(first, "SSA")
  toggle_box(second, "SSA")
  first.click("Save")
  expect first.is_visible("That has just been changed in another tab.")
  expect ticked(second) == ["SSA"]
}

const signature = "Sincerely, Constituent Services"

const lead =
  "These inquiries are also waiting with you. Please tell us if you have no record of one."

const ann = "Ann (your reference A-1), sent January 20, 2027"
const bo = "Bo, sent February 24, 2027"
const cy = "Cy (your reference C-3), sent January 30, 2027"
const di = "Di (your reference D-4), sent January 10, 2027"
const abe = "Abe (your reference B-8), sent February 24, 2027"

fn open_ticked() -> BrowserTab {
  tab = open_caseload()
  toggle_box(tab, "SSA")
  go(tab, "/follow-ups")
  tab
}

// The letter's parts after its request.
fn ending(tab: BrowserTab) -> List<Text> { tab.texts(css(".paper ol + p ~ *")) }

fn listing(lines: [Text]) -> List<Text> { [signature, lead, lines.join(" ")] }

fn reminded_on(tab: BrowserTab, day: Int) -> List<Text> {
  saved(tab).cases
    .filter(case => case.inquiries.any(it => it.reminders.has(day)))
    .map(case => case.details.name)
}

test "a ticked agency's letter ends with the list, on the screen, in Copy and in Print" {
  set_time_limit(120s)
  tab = open_caseload()
  go(tab, "/follow-ups")
  expect numbered(tab) == ["Ann (your reference A-1)"] and ending(tab) == [signature]
  tab.click("Copy")
  before = tab.copied() else ""

  toggle_box(tab, "SSA")
  go(tab, "/follow-ups")
  expect tab.is_visible("Re: Follow-up on 1 unanswered inquiry")
  expect offices(tab) == ["SSA 1 case", "VA Nothing due"]
  expect numbered(tab) == ["Ann (your reference A-1)"] and ending(tab) == listing([di, cy, bo, abe])
  expect tab.texts(css(".paper > :last-child > *")) == [di, cy, bo, abe]
  tab.click("Copy")
  expect tab.copied() == "{before}\n\n{lead}\n\n{di}\n{cy}\n{bo}\n{abe}"
  tab.set_printing(true)
  expect tab.screen().words().list().join(" ").ends_with(listing([di, cy, bo, abe]).join(" "))
}

test "marking reminds just the numbered case, and the list alone is nothing to send" {
  tab = open_ticked()
  tab.click("Copy")
  tab.click("Mark as sent")
  expect tab.is_visible("Recorded 1 reminder to SSA.") and reminded_on(tab, today) == ["Ann"]
  expect tab.is_visible("Nothing to send to SSA today") and tab.count(css(".paper")) == 0
  expect offices(tab) == ["SSA Nothing due", "VA Nothing due"] and not tab.is_visible("Copy")
}

test "someone who was in the copy's list, and has since turned late, is still to be sent" {
  first_day = open_ticked()
  first_day.click("Copy")
  first_day.close()
  wait(24h)
  tab = open_tab("/follow-ups")
  expect numbered(tab) == ["Ann (your reference A-1)", "Cy (your reference C-3)"]
  expect ending(tab) == listing([di, bo, abe])
  expect tab.texts(css(".next-step"))
    == ["1 case wasn't in what you last copied or printed, and will stay in the letter."]

  tab.click("Mark as sent")
  expect tab.is_visible("Recorded 1 reminder to SSA, leaving 1 still to be sent.")
  expect numbered(tab) == ["Cy (your reference C-3)"] and ending(tab) == listing([di, ann, bo, abe])
  expect reminded_on(tab, today + 1) == ["Ann"]
  expect saved(tab).cases[2].inquiries.all(it => it.reminders.is_empty())
}

test "a hardship moves a case from the list to the numbers, and an empty list leaves no trace" {
  tab = open_ticked()
  toggle_box(tab, "VA")
  tab.visit("/follow-ups?to=2")
  expect tab.is_visible("Nothing to send to VA today")

  go(tab, "/")
  tab.click("Cy")
  tab.click("Edit details")
  tab.type("Hardship date, if any", "2027-03-10")
  tab.click("Save")
  tab.visit("/follow-ups?to=2")
  expect numbered(tab) == ["Cy (your reference V-7)"] and ending(tab) == [signature]
  tab.visit("/follow-ups?to=1")
  expect numbered(tab) == ["Cy (your reference C-3)", "Ann (your reference A-1)"]
  expect ending(tab) == listing([di, bo, abe])
}

test "someone who withdraws leaves the list, and a copy that lists them is warned of" {
  set_time_limit(120s)
  (letter, board) = (open_ticked(), open_tab("/"))
  letter.click(each("Copy", "Print"))
  board.click("Bo")
  board.click("Withdraw")
  expect ending(letter) == listing([di, cy, abe])
  expect letter.texts(css(".draft .alert")) == [warning("Bo", "SSA")]

  letter.click("Copy")
  expect letter.count(css(".draft .alert")) == 0 and letter.copied()?.contains("Bo") == false
}

test "the question before a deletion says if the case is in a copy's list" {
  name = each("Bo", "Ed")
  tab = open_ticked()
  tab.click("Copy")
  go(tab, "/")
  tab.click(name)
  tab.click("Delete case")
  expect tab.screen().contains("If that hasn't gone, don't send it.") == (name == "Bo")
}

test "a form can still be saved after another tab has copied a list that has its case" {
  (letter, board) = (open_ticked(), open_tab("/"))
  board.click("Bo")
  board.click("Edit details")
  board.type("Phone or email", "555-0100")
  letter.click("Copy")
  board.click("Save")
  expect saved(board).cases[1].details.contact == "555-0100"
}
