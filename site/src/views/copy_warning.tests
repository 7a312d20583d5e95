// The warning not to send a copy that names someone who's no longer covered.
import test_tabs { BrowserTab, css }
import ../rules/backup
import ./driver { go, offices, resting, restore, saved, turn_to, warning, warnings, withdraw }
import ./fixture { four_rows, open_imported }

with test_tabs

test "the warning outlasts the inquiry's removal and a reload, until there's a new copy" {
  set_time_limit(120s)
  tab = open_imported()
  go(tab, "/follow-ups")
  tab.click("Print")
  withdraw(tab, "Bo")
  tab.click("Bo")
  tab.click("Correct the inquiry to SSA")
  tab.click("It was recorded by mistake")
  tab.click("Delete case")
  expect tab.screen().contains("If that hasn't gone, don't send it.")
  tab.click("Cancel")
  tab.visit("/follow-ups")
  expect warnings(tab) == [warning("Bo", "SSA")]

  tab.click("Print")
  expect warnings(tab).is_empty()
  tab.click("Mark as sent")
  expect tab.is_visible("Recorded 1 reminder to SSA.")
  expect resting(tab) == ["Ann"]
}

test "it outlasts the Undo of a renaming, and gives the present name" {
  set_time_limit(120s)
  tab = open_imported()
  tab.click("Bo")
  tab.click("Edit details")
  tab.type("Constituent", "Bo Lee")
  tab.click("Save")
  tab.click("Back to the page")
  go(tab, "/follow-ups")
  tab.click("Print")
  tab.click("Undo the last change")
  withdraw(tab, "Bo")
  go(tab, "/follow-ups")
  expect warnings(tab) == [warning("Bo", "SSA")]
}

test "it outlasts the Undo of the inquiry" {
  set_time_limit(120s)
  tab = open_imported(rows: four_rows[..3] + ["Di,Refund,1/4/2027,SSA,1/4/2027,,,"])
  tab.click("Record inquiry for Di")
  tab.type("Sent on", "2027-01-25")
  tab.click("Save inquiry")
  go(tab, "/follow-ups")
  tab.click("Copy")
  tab.click("Undo the last change")
  withdraw(tab, "Di")
  go(tab, "/follow-ups")
  expect warnings(tab) == [warning("Di", "SSA")]
}

test "a copy outlasts a restore though an inquiry was answered in between" {
  set_time_limit(120s)
  tab = open_imported()
  file = backup.encode(saved(tab))
  go(tab, "/follow-ups")
  tab.click("Print")
  go(tab, "/")
  tab.click("Record answer for Bo")
  tab.click("Save answer")
  has_withdrawn = each(true, false)
  if has_withdrawn { withdraw(tab, "Bo") }
  go(tab, "/settings")
  restore(tab, file)
  go(tab, "/follow-ups")
  expect warnings(tab) == if has_withdrawn { [warning("Bo", "SSA")] } else { [] }
  tab.click("Mark as sent")
  expect resting(tab) == if has_withdrawn { ["Ann"] } else { ["Ann", "Bo"] }
}

test "the warning outlasts the Undo or Redo of a restore that put the cases in another order" {
  set_time_limit(120s)
  file = backup.encode(saved(open_imported(rows: four_rows.reversed(), browser: "home")))
  tab = open_imported()
  go(tab, "/settings")
  restore(tab, file)
  go(tab, "/follow-ups")
  is_redone = each(false, true)
  if is_redone { tab.click("Undo the last change") }
  tab.click("Copy")
  tab.click(if is_redone { "Redo what was undone" } else { "Undo the last change" })
  withdraw(tab, "Bo")
  go(tab, "/follow-ups")
  expect warnings(tab) == [warning("Bo", "SSA")]
}

test "an agency's button shows its warning, which goes when the copy is discarded" {
  set_time_limit(120s)
  tab = open_imported()
  tab.visit("/follow-ups?to=2")
  tab.click("Print")
  withdraw(tab, "Cy")
  go(tab, "/follow-ups")
  expect tab.has_text(css(".paper"), "Social Security") and warnings(tab).is_empty()
  expect offices(tab)[..2] == ["SSA 2 cases", "VA Don't send the copy"]

  turn_to(tab, 2)
  tab.click("Discard that copy")
  expect warnings(tab).is_empty() and offices(tab)[..2] == ["SSA 2 cases", "VA Nothing due"]
  expect saved(tab).cases[2].inquiries[0].reminders.is_empty()
  if each("reload", "undo") == "reload" {
    tab.reload()
    expect warnings(tab).is_empty() and offices(tab)[1] == "VA Nothing due"
  } else {
    tab.click("Undo the last change")
    expect warnings(tab) == [warning("Cy", "VA")] and offices(tab)[1] == "VA Don't send the copy"
  }
}
