// The warning not to send a copy that names someone who's no longer covered.
import test_tabs { becomes_true, css, open_tab }
import ../rules/backup
import ../rules/cases { Step }
import ../rules/permission { Permission }
import ./driver {
  choose_backup, download_backup, edit_agency, go, hint, numbered_names, offices, remove_inquiry,
  resting, restore, restore_boxes, save_in_another_tab, saved, turn_to, warning, warnings, withdraw,
}
import ./fixture {
  add_waiting, empty_office, four_rows, open_imported, open_office, open_ticked, record, ssa, today,
  va,
}

with test_tabs

test "a copy that names someone who has since withdrawn isn't passed off as this letter" {
  var books = empty_office()
  for name in ["Ann", "Bo"] { add_waiting(edit books, name, ssa, 40) }
  (letter, board) = (open_office("/follow-ups", books: books), open_tab("/"))
  letter.click("Copy")
  board.click("Bo")
  board.click("Withdraw")
  expect hint(letter) == warning("Bo", "SSA")
}

test "a copy is warned of just while it names someone who isn't covered, and never on paper" {
  set_time_limit(120s)
  signed = today - 40
  (steps, is_warned): (List<Step>, Bool) = each(
    ([:withdraw_permission], true),
    ([:permit(Permission { agencies: [va], signed })], true),
    ([:permit(Permission { agencies: [ssa], signed, last_day: today - 1 })], true),
    ([:withdraw_permission, :answer(ssa, today, ""), :close(today, "")], true),
    ([:permit(Permission { agencies: [ssa], signed, last_day: today })], false),
    ([:answer(ssa, today, "")], false),
  )
  var books = empty_office()
  for name in ["Bo", "Never copied"] { add_waiting(edit books, name, ssa, 40) }
  record(edit books, "Never copied", :withdraw_permission)
  if each("alone", "with another") == "with another" { add_waiting(edit books, "Ann", ssa, 40) }
  tab = open_office("/follow-ups", books: books)
  tab.click("Copy")

  books = saved(tab)
  for step in steps { record(edit books, "Bo", step) }
  save_in_another_tab(tab, books)
  expect tab.texts(css(".draft .alert")) == if is_warned { [warning("Bo", "SSA")] } else { [] }
  tab.set_printing(true)
  expect not is_warned or not tab.screen().contains("Bo")
  expect not tab.screen().contains("Discard")
}

test "a copy that has someone only in its list is warned of, until there's a new copy" {
  set_time_limit(120s)
  (letter, board) = (open_ticked(), open_tab("/"))
  letter.click(each("Copy", "Print"))
  withdraw(board, "Bo")
  expect letter.texts(css(".draft .alert")) == [warning("Bo", "SSA")]
  letter.click("Copy")
  expect letter.count(css(".draft .alert")) == 0
}

test "the warning outlasts the inquiry's removal and a reload, until there's a new copy" {
  set_time_limit(120s)
  tab = open_imported()
  go(tab, "/follow-ups")
  tab.click("Print")
  withdraw(tab, "Bo")
  tab.click("Bo")
  tab.click("Correct the inquiry to SSA")
  tab.click("It was recorded by mistake")
  tab.click("Delete case")
  expect tab.screen().contains("If that hasn't gone, don't send it.")
  tab.click("Cancel")
  tab.visit("/follow-ups")
  expect warnings(tab) == [warning("Bo", "SSA")]

  tab.click("Print")
  expect warnings(tab).is_empty()
  tab.click("Mark as sent")
  expect tab.is_visible("Recorded 1 reminder to SSA.")
  expect resting(tab) == ["Ann"]
}

test "it outlasts the Undo of a renaming, and gives the present name" {
  set_time_limit(120s)
  tab = open_imported()
  tab.click("Bo")
  tab.click("Edit details")
  tab.type("Constituent", "Bo Lee")
  tab.click("Save")
  tab.click("Back to the page")
  go(tab, "/follow-ups")
  tab.click("Print")
  tab.click("Undo the last change")
  withdraw(tab, "Bo")
  go(tab, "/follow-ups")
  expect warnings(tab) == [warning("Bo", "SSA")]
}

test "it outlasts the Undo of the inquiry" {
  set_time_limit(120s)
  tab = open_imported(rows: four_rows[..3] + ["Di,Refund,1/4/2027,SSA,1/4/2027,,,"])
  tab.click("Record inquiry for Di")
  tab.type("Sent on", "2027-01-25")
  tab.click("Save inquiry")
  go(tab, "/follow-ups")
  tab.click("Copy")
  tab.click("Undo the last change")
  withdraw(tab, "Di")
  go(tab, "/follow-ups")
  expect warnings(tab) == [warning("Di", "SSA")]
}

test "a copy outlasts a restore though an inquiry was answered in between" {
  set_time_limit(120s)
  tab = open_imported()
  file = backup.encode(saved(tab))
  go(tab, "/follow-ups")
  tab.click("Print")
  go(tab, "/")
  tab.click("Record answer for Bo")
  tab.click("Save answer")
  has_withdrawn = each(true, false)
  if has_withdrawn { withdraw(tab, "Bo") }
  go(tab, "/settings")
  restore(tab, file)
  go(tab, "/follow-ups")
  expect warnings(tab) == if has_withdrawn { [warning("Bo", "SSA")] } else { [] }
  tab.click("Mark as sent")
  expect resting(tab) == if has_withdrawn { ["Ann"] } else { ["Ann", "Bo"] }
}

test "the warning outlasts the Undo or Redo of a restore that put the cases in another order" {
  set_time_limit(120s)
  file = backup.encode(saved(open_imported(rows: four_rows.reversed(), browser: "home")))
  tab = open_imported()
  go(tab, "/settings")
  restore(tab, file)
  go(tab, "/follow-ups")
  is_redone = each(false, true)
  if is_redone { tab.click("Undo the last change") }
  tab.click("Copy")
  tab.click(if is_redone { "Redo what was undone" } else { "Undo the last change" })
  withdraw(tab, "Bo")
  go(tab, "/follow-ups")
  expect warnings(tab) == [warning("Bo", "SSA")]
}

test "an agency's button shows its warning, which goes when the copy is discarded" {
  set_time_limit(120s)
  tab = open_imported()
  tab.visit("/follow-ups?to=2")
  tab.click("Print")
  withdraw(tab, "Cy")
  go(tab, "/follow-ups")
  expect tab.has_text(css(".paper"), "Social Security") and warnings(tab).is_empty()
  expect offices(tab)[..2] == ["SSA 2 cases", "VA Don't send the copy"]

  turn_to(tab, 2)
  tab.click("Discard that copy")
  expect warnings(tab).is_empty() and offices(tab)[..2] == ["SSA 2 cases", "VA Nothing due"]
  expect saved(tab).cases[2].inquiries[0].reminders.is_empty()
  if each("reload", "undo") == "reload" {
    tab.reload()
    expect warnings(tab).is_empty() and offices(tab)[1] == "VA Nothing due"
  } else {
    tab.click("Undo the last change")
    expect warnings(tab) == [warning("Cy", "VA")] and offices(tab)[1] == "VA Don't send the copy"
  }
}

test "the question before a deletion says if the case is in a letter that may not have gone" {
  name = each("Lee Late", "Fay Fresh")
  tab = open_office("/follow-ups")
  tab.click("Copy")
  tab.visit("/")
  tab.click(name)
  tab.click("Delete case")
  expect tab.screen().contains("If that hasn't gone, don't send it.") == (name == "Lee Late")
}

test "the question before a deletion says if the case is in a copy's list" {
  name = each("Bo", "Ed")
  tab = open_ticked()
  tab.click("Copy")
  go(tab, "/")
  tab.click(name)
  tab.click("Delete case")
  expect tab.screen().contains("If that hasn't gone, don't send it.") == (name == "Bo")
}

test "a copy that was discarded can't be marked, and Undo doesn't bring it back over a newer one" {
  set_time_limit(120s)
  tab = open_imported()
  go(tab, "/follow-ups")
  tab.click("Print")
  withdraw(tab, "Bo")
  go(tab, "/follow-ups")
  tab.click("Discard that copy")
  tab.click("Mark as sent")
  expect tab.is_visible("Nothing was recorded. Copy or print the letter to SSA first.")
  expect resting(tab).is_empty()

  tab.click("Copy")
  tab.click("Undo the last change")
  expect warnings(tab).is_empty()
  expect hint(tab) == "You've copied or printed this letter. Mark it as sent once it has gone."
  tab.click("Undo the last change")
  expect numbered_names(tab) == ["Ann", "Bo"]
  tab.click("Mark as sent")
  expect tab.is_visible("Recorded 1 reminder to SSA, leaving 1 still to be sent.")
  expect resting(tab) == ["Ann"]
}

test "discarding a copy that another tab has just discarded says so" {
  set_time_limit(120s)
  tab = open_imported()
  go(tab, "/follow-ups")
  tab.click("Print")
  withdraw(tab, "Bo")
  go(tab, "/follow-ups")
  var other = saved(tab)
  other.discard_copy(ssa)
  save_in_another_tab(tab, other, is_heard: false)
  tab.click("Discard that copy")
  expect tab.is_visible("That has just been changed in another tab.") and saved(tab) == other
}

test "an agency whose copy names someone can be removed only once that's discarded" {
  set_time_limit(120s)
  tab = open_imported()
  tab.visit("/follow-ups?to={va}")
  tab.click("Print")
  withdraw(tab, "Cy")
  remove_inquiry(tab, "Cy", "VA")
  edit_agency(tab, "VA")
  expect not tab.is_visible("Remove this agency")
  tab.click("Cancel")

  tab.visit("/follow-ups?to={va}")
  tab.click("Discard that copy")
  edit_agency(tab, "VA")
  tab.click("Remove this agency")
  expect saved(tab).agencies.size == 5 and saved(tab).agency(va) is none
}

test "a backup that doesn't list an agency drops its warning, and Undo brings that back" {
  set_time_limit(120s)
  tab = open_imported()
  file = download_backup(tab)
  go(tab, "/agencies")
  tab.click("Add an agency")
  tab.type("Full name", "Postal Service")
  tab.type("Short name", "USPS")
  tab.click("Save")
  go(tab, "/")
  tab.click("Record permission for Di")
  tab.type("Agencies it covers", "USPS")
  tab.press_in("Agencies it covers", "enter")
  tab.type("Signed on", "2027-01-04")
  tab.click("Save permission")
  tab.click("Record inquiry for Di")
  tab.type("Sent on", "2027-01-25")
  tab.click("Save inquiry")
  go(tab, "/follow-ups")
  turn_to(tab, 7)
  tab.click("Print")
  withdraw(tab, "Di")
  go(tab, "/follow-ups")
  expect offices(tab)[6..] == ["USPS Don't send the copy"]

  go(tab, "/settings")
  choose_backup(tab, file)
  expect becomes_true(10s, () => tab.is_visible("Replace")) and restore_boxes(tab).is_empty()
  tab.click("Replace")
  go(tab, "/follow-ups")
  expect offices(tab).size == 6 and not offices(tab).any(it => it.contains("Don't send"))
  tab.click("Undo the last change")
  expect offices(tab)[6..] == ["USPS Don't send the copy"]
}
