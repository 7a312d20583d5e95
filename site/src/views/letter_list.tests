// A letter's list of the other inquiries that are waiting, and the box that asks for it.
import test_tabs { BrowserTab, css, open_tab, role, wait }
import ./driver {
  edit_agency, go, list_box, numbered, offices, restore, saved, toggle_list_box, withdraw,
}
import ./fixture { empty_office, open_caseload, open_office, open_ticked, today }

with test_tabs

// The agencies whose forms open with the box ticked.
fn ticked(tab: BrowserTab) -> List<Text> {
  go(tab, "/agencies")
  var found = List<Text>()
  for short_name in tab.texts(role(:tab)) {
    edit_agency(tab, short_name)
    if tab.is_checked(list_box) { found.push(short_name) }
    tab.click("Cancel")
  }

  found
}

test "an agency's box is undone, redone, saved and backed up with it" {
  tab = open_caseload()
  expect ticked(tab).is_empty()
  toggle_list_box(tab, "SSA")
  expect ticked(tab) == ["SSA"]
  tab.click("Undo the last change")
  expect ticked(tab).is_empty()
  tab.click("Redo what was undone")
  expect ticked(tab) == ["SSA"]
  tab.reload()
  expect ticked(tab) == ["SSA"]

  go(tab, "/settings")
  tab.click("Download a backup")
  toggle_list_box(tab, "SSA")
  expect ticked(tab).is_empty()
  go(tab, "/settings")
  restore(tab, tab.downloads()[0].body)
  expect ticked(tab) == ["SSA"]
}

test "a new agency's box starts unticked, and a tick outlasts a change of its name" {
  tab = open_office("/agencies", books: empty_office())
  tab.click("Add an agency")
  expect not tab.is_checked(list_box)
  tab.type("Full name", "Medicare")
  tab.type("Short name", "MED")
  tab.click(list_box)
  tab.click("Save")
  edit_agency(tab, "MED")
  tab.type("Short name", "CMS")
  tab.click("Save")
  expect ticked(tab) == ["CMS"]
}

test "a form that was left open doesn't take away another tab's tick" {
  (first, second) = (open_office("/", books: empty_office()), open_tab("/"))
  edit_agency(first, "SSA")
  toggle_list_box(second, "SSA")
  first.click("Save")
  expect first.is_visible("That has just been changed in another tab.")
  expect ticked(second) == ["SSA"]
}

const signature = "Sincerely, Constituent Services"

const lead =
  "These inquiries are also waiting with you. Please tell us if you have no record of one."

const ann = "Ann (your reference A-1), sent January 20, 2027"
const bo = "Bo, sent February 24, 2027"
const cy = "Cy (your reference C-3), sent January 30, 2027"
const di = "Di (your reference D-4), sent January 10, 2027"
const abe = "Abe (your reference B-8), sent February 24, 2027"

// The letter's parts after its request.
fn ending(tab: BrowserTab) -> List<Text> { tab.texts(css(".paper ol + p ~ *")) }

fn listing(lines: [Text]) -> List<Text> { [signature, lead, lines.join(" ")] }

fn reminded_on(tab: BrowserTab, day: Int) -> List<Text> {
  saved(tab).cases
    .filter(case => case.inquiries.any(it => it.reminders.has(day)))
    .map(case => case.details.name)
}

test "a ticked agency's letter ends with the list, on the screen, in Copy and in Print" {
  set_time_limit(120s)
  tab = open_caseload()
  go(tab, "/follow-ups")
  expect numbered(tab) == ["Ann (your reference A-1)"] and ending(tab) == [signature]
  tab.click("Copy")
  before = tab.copied() else ""

  toggle_list_box(tab, "SSA")
  go(tab, "/follow-ups")
  expect tab.is_visible("Re: Follow-up on 1 unanswered inquiry")
  expect offices(tab) == ["SSA 1 case", "VA Nothing due"]
  expect numbered(tab) == ["Ann (your reference A-1)"] and ending(tab) == listing([di, cy, bo, abe])
  expect tab.texts(css(".paper > :last-child > *")) == [di, cy, bo, abe]
  tab.click("Copy")
  expect tab.copied() == "{before}\n\n{lead}\n\n{di}\n{cy}\n{bo}\n{abe}"
  tab.set_printing(true)
  expect tab.screen().words().list().join(" ").ends_with(listing([di, cy, bo, abe]).join(" "))
}

test "marking reminds just the numbered case, and the list alone is nothing to send" {
  tab = open_ticked()
  tab.click("Copy")
  tab.click("Mark as sent")
  expect tab.is_visible("Recorded 1 reminder to SSA.") and reminded_on(tab, today) == ["Ann"]
  expect tab.is_visible("Nothing to send to SSA today") and tab.count(css(".paper")) == 0
  expect offices(tab) == ["SSA Nothing due", "VA Nothing due"] and not tab.is_visible("Copy")
}

test "someone who was in the copy's list, and has since turned late, is still to be sent" {
  first_day = open_ticked()
  first_day.click("Copy")
  first_day.close()
  wait(24h)
  tab = open_tab("/follow-ups")
  expect numbered(tab) == ["Ann (your reference A-1)", "Cy (your reference C-3)"]
  expect ending(tab) == listing([di, bo, abe])
  expect tab.texts(css(".next-step"))
    == ["1 case wasn't in what you last copied or printed, and will stay in the letter."]

  tab.click("Mark as sent")
  expect tab.is_visible("Recorded 1 reminder to SSA, leaving 1 still to be sent.")
  expect numbered(tab) == ["Cy (your reference C-3)"] and ending(tab) == listing([di, ann, bo, abe])
  expect reminded_on(tab, today + 1) == ["Ann"]
  expect saved(tab).cases[2].inquiries.all(it => it.reminders.is_empty())
}

test "a hardship moves a case from the list to the numbers, and an empty list leaves no trace" {
  tab = open_ticked()
  toggle_list_box(tab, "VA")
  tab.visit("/follow-ups?to=2")
  expect tab.is_visible("Nothing to send to VA today")

  go(tab, "/")
  tab.click("Cy")
  tab.click("Edit details")
  tab.type("Hardship date, if any", "2027-03-10")
  tab.click("Save")
  tab.visit("/follow-ups?to=2")
  expect numbered(tab) == ["Cy (your reference V-7)"] and ending(tab) == [signature]
  tab.visit("/follow-ups?to=1")
  expect numbered(tab) == ["Cy (your reference C-3)", "Ann (your reference A-1)"]
  expect ending(tab) == listing([di, bo, abe])
}

test "someone who withdraws leaves the list, on the screen and in the next copy" {
  set_time_limit(120s)
  (letter, board) = (open_ticked(), open_tab("/"))
  letter.click(each("Copy", "Print"))
  withdraw(board, "Bo")
  expect ending(letter) == listing([di, cy, abe])
  letter.click("Copy")
  expect letter.copied()?.contains("Bo") == false
}
