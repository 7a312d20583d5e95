// A form can stay open for hours, while the same record is changed in another tab.
import test_tabs { BrowserTab, open_tab, wait }
import ../rules/cases { Details }
import ../rules/letters
import ../rules/office { Office }
import ../rules/pace { Outlook }
import ./driver { held_back, save_in_another_tab, saved }
import ./fixture {
  add_waiting, empty_office, open_imported, open_office, open_ticked, record, ssa, today,
}

with test_tabs

test "a form that was left open doesn't bring back a permission that has been withdrawn since" {
  (first, second) = (open_office("/"), open_tab("/"))
  for tab in [first, second] { tab.click("Lee Late") }
  first.click("Record permission")
  second.click("Withdraw")
  first.click("Save permission")
  second.visit("/follow-ups?to=1")
  expect held_back(second) == ["Lee Late", "Wes Withdrawn"]
}

const changed_elsewhere = "That has just been changed in another tab."

table Edit   | opens: Str           | field: Str?               | typed: Str   | saves: Str {
  details    | "Edit details"       | "Phone or email"          | "555-0100"   | "Save"
  permission | "Record permission"  | "Last day, if it has one" | "2027-06-01" | "Save permission"
  answer     | "Record answer"      | "What they said"          | "Approved"   | "Save answer"
  closing    | "Close case"         | "Outcome"                 | "Resolved"   | "Close it"
  update     | "Draft update"       | "Message"                 | "My words"   | "Mark as told"
  reference  | "Edit the reference" | "Agency's reference"      | "A-99"       | "Save"
  deletion   | "Delete case"        | none                      | ""           | "Delete"
}

fn open_form(tab: BrowserTab, form: Edit) {
  tab.click("Ann")
  if form == :reference { tab.click("Correct the inquiry to SSA") }
  tab.click(form.opens)
}

// What the other tab does meanwhile. The last two leave the open form as true as it was.
type Meanwhile = notes | withdrawal | answer | deletion | someone_else | chasing | another_case

fn office_with(name: Str) -> Office {
  var books = empty_office()
  add_waiting(edit books, name, ssa, 40)
  books
}

fn after(meanwhile: Meanwhile) -> Office {
  var books = office_with("Ann")
  match meanwhile {
    :notes => books.apply(1, :revise(Details { ..books.cases[0].details, notes: "New" }), today)
    :withdrawal => record(edit books, "Ann", :withdraw_permission)
    :answer => record(edit books, "Ann", :answer(ssa, today, "Denied"))
    :deletion => books.delete_case(1)
    // After Undo or a restore, Ann's id can be someone else's.
    :someone_else => books = office_with("Bo")
    :chasing => {
      letter = letters.draft(books, ssa, Outlook(books, today))
      letters.record_copying(edit books, letter)
      record(edit books, "Ann", :remind(ssa))
    }
    :another_case => add_waiting(edit books, "Bo", ssa, 40)
  }

  books
}

test "a form is saved just if its case is as it was seen, and otherwise keeps what was typed" {
  (form, meanwhile) = (each(Edit.all), each(Meanwhile.all))
  tab = open_office("/", books: office_with("Ann"))
  open_form(tab, form)
  if form.field is some(field) { tab.type(field, form.typed) }

  save_in_another_tab(tab, after(meanwhile))
  tab.click(form.saves)
  is_refused = meanwhile is not (:chasing | :another_case)
  expect (saved(tab) == after(meanwhile)) == is_refused
  expect tab.is_visible(changed_elsewhere) == is_refused
  if is_refused and form.field is some(field) { expect tab.value(field) == form.typed }

  // Saving keeps the other tab's copy and reminder.
  if meanwhile == :chasing and saved(tab).case(1) is some(ann) {
    expect ann.inquiries[0].is_numbered_in_copy and ann.inquiries[0].reminders == [today]
  }
}

test "an agency's form doesn't save over another tab's change to it, or remove it unseen" {
  (first, second) = (open_office("/agencies", books: empty_office()), open_tab("/agencies"))
  for tab in [first, second] { tab.click("Edit agency") }
  second.type("Address letters to", "Ms. Ito")
  second.click("Save")
  first.type("Short name", "SocSec")
  first.click(each("Save", "Remove this agency"))
  expect saved(first).agencies[0].liaison == "Ms. Ito"
  expect first.is_visible(changed_elsewhere) and first.value("Short name") == "SocSec"
}

test "an update's draft says at once that news has come in another tab" {
  tab = open_office("/updates", books: office_with("Ann"))
  tab.click("Draft update for Ann")
  expect not tab.is_visible(changed_elsewhere)
  save_in_another_tab(tab, after(:answer))
  expect tab.is_visible(changed_elsewhere)
}

test "no form loses what was typed when the date, the signature and the office's rules change" {
  form = each(Edit.all)
  field = form.field else return
  var books = office_with("Ann")
  tab = open_office("/", books: books)
  open_form(tab, form)
  tab.type(field, form.typed)

  books.sender.name = "Jo March"
  books.policy.fallback_days = 60
  save_in_another_tab(tab, books)
  wait(24h)
  expect tab.value(field) == form.typed
}

test "a reference is saved after another tab has sent a letter, but not after an answer" {
  set_time_limit(120s)
  (first, second) = (open_imported(browser: "office"), open_tab("/", browser: "office"))
  for target in ["Ann", "Correct the inquiry to SSA", "Edit the reference"] { first.click(target) }
  first.type("Agency's reference", "A-99")
  is_answered = each(false, true)
  if is_answered {
    for target in ["Record answer for Ann", "Save answer"] { second.click(target) }
  } else {
    second.visit("/follow-ups")
    for target in ["Copy", "Mark as sent"] { second.click(target) }
  }

  first.click("Save")
  expect first.is_visible(changed_elsewhere) == is_answered
  inquiry = copy saved(first).cases[0].inquiries[0]
  expect inquiry.reference == if is_answered { "A-1" } else { "A-99" }
  expect inquiry.reminders.has(today) != is_answered
}

test "a form can still be saved after another tab has copied a list that has its case" {
  (letter, board) = (open_ticked(), open_tab("/"))
  board.click("Bo")
  board.click("Edit details")
  board.type("Phone or email", "555-0100")
  letter.click("Copy")
  board.click("Save")
  expect saved(board).cases[1].details.contact == "555-0100"
}

test "an agency that another tab has just put to use isn't removed" {
  tab = open_office("/agencies", books: empty_office())
  tab.click("Edit agency")
  save_in_another_tab(tab, office_with("Ann"), is_heard: false)
  tab.click("Remove this agency")
  expect tab.is_visible(changed_elsewhere) and saved(tab) == office_with("Ann")
}
