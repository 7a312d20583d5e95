// What restoring a backup does to the permissions on the board.
import json
import test_tabs { BrowserTab, becomes_true, css, open_tab, wait }
import ../rules/backup
import ../rules/cases { Details, Step }
import ../rules/office { Office }
import ../rules/permission { Permission }
import ./driver {
  choose_backup, column, go, held_back, numbered_names, open_case, restore_boxes,
  save_in_another_tab, saved,
}
import ./fixture {
  add_waiting, empty_office, four_rows, open_imported, open_office, record, ssa, today, va,
}

with test_tabs

fn ann_and_bo() -> Office {
  var books = empty_office()
  for name in ["Ann", "Bo"] { add_waiting(edit books, name, ssa, 40) }
  books
}

fn letter_to(tab: BrowserTab, agency: Int) -> List<Text> {
  tab.visit("/follow-ups?to={agency}")
  numbered_names(tab)
}

fn held_back_from(tab: BrowserTab, agency: Int) -> List<Text> {
  tab.visit("/follow-ups?to={agency}")
  held_back(tab)
}

fn without_bo() -> Office {
  var books = ann_and_bo()
  record(edit books, "Bo", :withdraw_permission)
  books
}

fn permit(agencies: List<Int>, last_day: Int? = none) -> Step {
  :permit(Permission { agencies, signed: today - 40, last_day })
}

// Chooses the backup, and gives the lines that its question lists.
fn offer(tab: BrowserTab, books: Office) -> List<Text> {
  choose_backup(tab, backup.encode(books))
  expect becomes_true(10s, () => tab.is_visible("Replace"))
  restore_boxes(tab)
}

test "restoring a backup doesn't bring back a permission that has been withdrawn since" {
  tab = open_office("/settings", books: ann_and_bo())
  tab.click("Download a backup")
  file = tab.downloads()[0]
  tab.visit("/")
  tab.click("Bo")
  tab.click("Withdraw")
  tab.visit("/settings")
  choose_backup(tab, file.body)
  expect becomes_true(10s, () => restore_boxes(tab) == ["Bo: SSA"])
  tab.click("Replace")
  expect letter_to(tab, ssa) == ["Ann"] and held_back_from(tab, ssa) == ["Bo"]
  expect saved(tab) == without_bo()
  tab.visit("/")
  expect tab.has_text(css(".case.is-late", showing: "Bo"), "10 days late")
  tab.visit("/settings")
  expect offer(tab, ann_and_bo()) == ["Bo: SSA"]
}

test "a tick brings a permission back, but not after Cancel, and one Undo takes it away again" {
  tab = open_office("/settings", books: without_bo())
  _ = offer(tab, ann_and_bo())
  tab.click("Bo: SSA")
  if each("button", "key") == "button" { tab.click("Cancel") } else { tab.press("escape") }
  expect saved(tab) == without_bo() and tab.is_disabled("Undo the last change")

  _ = offer(tab, ann_and_bo())
  expect not tab.is_checked("Bo: SSA")
  tab.click("Bo: SSA")
  tab.click("Replace")
  go(tab, "/follow-ups")
  expect numbered_names(tab) == ["Ann", "Bo"]
  tab.click("Undo the last change")
  expect numbered_names(tab) == ["Ann"] and saved(tab) == without_bo()
}

test "a permission that was narrowed stays narrow, in its agencies and its last day" {
  var older = empty_office()
  add_waiting(edit older, "Cy", ssa, 40)
  record(edit older, "Cy", permit([ssa, va]))
  record(edit older, "Cy", :ask(va, today - 40, ""))
  var board = copy older
  record(edit board, "Cy", permit([va], last_day: today + 9))

  tab = open_office("/settings", books: board)
  expect offer(tab, older) == ["Cy: SSA and VA"]
  tab.click("Replace")
  expect saved(tab) == board
  expect letter_to(tab, va) == ["Cy"]
    and letter_to(tab, ssa).is_empty()
    and held_back_from(tab, ssa) == ["Cy"]
  tab.visit("/")
  tab.click("Cy")
  expect tab.is_visible("Covers VA through Mar 10.")

  tab.close()
  wait(240h)
  later = open_tab("/")
  expect held_back_from(later, va) == ["Cy"] and held_back_from(later, ssa) == ["Cy"]
}

test "a narrower permission, one that has run out, and a deleted case come back unasked" {
  var older = empty_office()
  for name in ["Di", "Ed", "Flo"] { add_waiting(edit older, name, ssa, 40) }
  record(edit older, "Ed", permit([ssa], last_day: today - 1))
  var board = copy older
  record(edit board, "Di", permit([ssa, va]))
  record(edit board, "Ed", :withdraw_permission)
  board.delete_case(3)

  tab = open_office("/settings", books: board)
  _ = offer(tab, older)
  expect tab.texts(css("dialog")) == [
    "Replace the board with this backup? The board has 2 cases, and the backup has 3. Cancel Replace",
  ]
  expect tab.is_focused("Cancel")
  tab.click("Replace")
  expect saved(tab) == older
}

test "a newer backup's permission is used just for the cases that are ticked" {
  var board = empty_office()
  for name in ["Gus", "Hal"] {
    _ = board.open_case(Details { name, matter: "Visa", opened: today }, today)
  }

  var newer = copy board
  for name in ["Gus", "Hal"] { record(edit newer, name, permit([ssa])) }

  tab = open_office("/settings", books: board)
  expect offer(tab, newer) == ["Gus: SSA", "Hal: SSA"]
  for box in ["Hal: SSA", "Gus: SSA", "Hal: SSA"] { tab.click(box) }
  tab.click("Replace")
  tab.visit("/")
  expect column(tab, "permitted") == ["Gus"] and column(tab, "intake") == ["Hal"]
}

test "a withdrawal in another tab stands, though the question was already open" {
  tab = open_office("/settings", books: ann_and_bo())
  expect offer(tab, ann_and_bo()).is_empty()
  is_heard = each(true, false)
  save_in_another_tab(tab, without_bo(), is_heard: is_heard)
  if is_heard { expect restore_boxes(tab) == ["Bo: SSA"] }
  tab.click("Replace")
  expect saved(tab) == without_bo()
}

test "going Back declines the question" {
  tab = open_office("/", books: without_bo())
  tab.click("Settings")
  _ = offer(tab, ann_and_bo())
  tab.click("Bo: SSA")
  tab.back()
  expect tab.count(css("dialog")) == 0 and tab.is_disabled("Undo the last change")
  tab.forward()
  expect offer(tab, ann_and_bo()) == ["Bo: SSA"] and not tab.is_checked("Bo: SSA")
}

test "a withdrawal stands though the cases came in another order, or the name has other capitals" {
  set_time_limit(120s)
  (is_reordered, is_ticked) = (each(true, false), each(false, true))
  older = saved(open_imported())
  var rows = copy four_rows
  if is_reordered { rows.swap(0, 1) }
  tab = open_imported(rows: rows, browser: "home")
  tab.click("Bo")
  tab.click("Withdraw")
  if not is_reordered {
    tab.click("Edit details")
    tab.type("Constituent", "BO")
    tab.click("Save")
  }

  tab.visit("/settings")
  expect offer(tab, older) == ["Bo: SSA"]
  if is_ticked { tab.click("Bo: SSA") }
  tab.click("Replace")
  expect letter_to(tab, ssa) == if is_ticked { ["Ann", "Bo"] } else { ["Ann"] }
  expect held_back_from(tab, ssa) == if is_ticked { [] } else { ["Bo"] }
}

test "one person's two matters aren't taken for each other when they came in another order" {
  var rows = four_rows + ["Ann,Passport,1/4/2027,State,1/4/2027,,,"]
  older = saved(open_imported(rows: rows))
  rows.swap(0, 4)
  tab = open_imported(rows: rows, browser: "home")
  tab.visit("/settings")
  expect offer(tab, older).is_empty()
  tab.click("Replace")
  expect saved(tab) == older and letter_to(tab, ssa) == ["Ann", "Bo"]
}

test "one's own backup asks about a case that's like another, whose permission is narrower" {
  set_time_limit(120s)
  tab = open_imported()
  open_case(tab, "BO", matter: "card", opened: "2027-01-04")
  own = saved(tab)
  go(tab, "/settings")
  expect offer(tab, own) == ["Bo: SSA"]
  tab.click("Replace")
  go(tab, "/follow-ups")
  expect numbered_names(tab) == ["Ann"] and held_back(tab) == ["Bo"]

  tab.click("Undo the last change")
  go(tab, "/settings")
  expect offer(tab, own) == ["Bo: SSA"]
  tab.click("Bo: SSA")
  tab.click("Replace")
  expect letter_to(tab, ssa) == ["Ann", "Bo"]
}
