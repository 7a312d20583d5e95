import test_tabs { BrowserTab, css, open_tab, wait }
import ../rules/cases { Step }
import ../rules/permission { Permission }
import ./driver {
  go, held_back, hint, numbered, offices, resting, save_in_another_tab, saved, turn_to, warning,
}
import ./fixture { add_waiting, empty_office, open_office, record, ssa, today, va }

with test_tabs

test "each agency has one letter, which leaves out a late case that has no permission" {
  tab = open_office("/follow-ups")
  expect offices(tab) == ["SSA 1 case", "VA 1 case, 1 urgent"]
  expect tab.texts(css("nav [href='/follow-ups'] .count")) == ["2"]
  expect numbered(tab) == ["Lee Late (your reference R-30)"]
  expect tab.texts(css(".held-back li")) == ["Wes Withdrawn Waiting 40 days"]

  turn_to(tab, 2)
  expect numbered(tab) == ["Una Urgent (your reference R-6)"]
  expect tab.texts(css(".urgency")) == ["Urgent: the hardship date is March 5, 2027 (Eviction)."]
  expect tab.count(css(".held-back")) == 0
}

test "what's copied is what's shown" {
  tab = open_office("/follow-ups")
  tab.click("Copy")
  copied = tab.copied() else ""
  expect copied.contains("Sent January 30, 2027, and waiting 30 days.")
  expect copied.replace("1. Lee", "Lee").words().list()
    == tab.texts(css(".paper"))[0].words().list()
}

test "a printout has the letter, and not the names that were held back" {
  tab = open_office("/follow-ups")
  expect tab.screen().contains("Wes Withdrawn") and tab.screen().contains("still to be sent")
  tab.set_printing(true)
  expect tab.screen().contains("Lee Late") and not tab.screen().contains("Wes Withdrawn")
  expect not tab.screen().contains("still to be sent")
}

test "marking a letter as sent rests its cases, and keeps their days" {
  tab = open_office("/follow-ups")
  tab.click("Copy")
  tab.click("Mark as sent")
  expect offices(tab) == ["SSA Nothing due", "VA 1 case, 1 urgent"]
  expect tab.is_visible("Nothing to send to SSA today")
  expect tab.texts(css(".resting li")) == ["Lee Late Waiting 30 days, due again in 14 days"]
  expect held_back(tab) == ["Wes Withdrawn"]

  tab.close()
  wait(24h * 14)
  later = open_tab("/follow-ups")
  expect later.has_text(css(".paper"), "waiting 44 days. We sent a reminder on March 1, 2027.")
}

test "a permission that's withdrawn in another tab takes the case out of the open letter" {
  (letter, board) = (open_office("/follow-ups?to=1"), open_tab("/"))
  board.click("Lee Late")
  board.click("Withdraw")
  expect numbered(letter).is_empty()
  expect held_back(letter) == ["Lee Late", "Wes Withdrawn"]
}

test "someone who turns late after the letter was copied isn't marked as reminded" {
  var books = empty_office()
  add_waiting(edit books, "Olga", ssa, 40)
  add_waiting(edit books, "Ed", ssa, 30)
  first_day = open_office("/follow-ups", books: books)
  expect numbered(first_day) == ["Olga (your reference R-40)"]
  first_day.click("Copy")
  first_day.close()

  wait(24h)
  tab = open_tab("/follow-ups")
  expect numbered(tab) == ["Olga (your reference R-40)", "Ed (your reference R-30)"]
  expect hint(tab)
    == "1 case wasn't in what you last copied or printed, and will stay in the letter."
  tab.click("Mark as sent")
  expect tab.texts(css(".resting li")) == ["Olga Waiting 41 days, due again in 14 days"]
  expect numbered(tab) == ["Ed (your reference R-30)"]
  expect tab.is_visible("Recorded 1 reminder to SSA, leaving 1 still to be sent.")
  expect hint(tab).starts_with("1 case is still to be sent. Copy or print the letter first")

  tab.click("Mark as sent")
  expect resting(tab) == ["Olga"]
  tab.click("Print")
  tab.click("Mark as sent")
  expect resting(tab) == ["Olga", "Ed"] and tab.is_visible("Recorded 1 reminder to SSA.")
}

test "those who have left the letter since it was copied aren't reminded, and Undo frees the copy" {
  var books = empty_office()
  for name in ["Ann", "Bo", "Cy"] { add_waiting(edit books, name, ssa, 40) }
  tab = open_office("/follow-ups", books: books)
  tab.click("Copy")
  go(tab, "/")
  tab.click("Record answer for Ann")
  tab.click("Save answer")
  tab.click("Bo")
  tab.click("Withdraw")
  tab.press("escape")
  go(tab, "/follow-ups")
  tab.click("Mark as sent")
  expect resting(tab) == ["Cy"] and tab.is_visible("Recorded 1 reminder to SSA.")

  tab.click("Undo the last change")
  expect resting(tab).is_empty() and numbered(tab) == ["Cy (your reference R-40)"]
  tab.click("Mark as sent")
  expect resting(tab) == ["Cy"]
  for name in ["Ann", "Bo", "Cy"] {
    tab.visit("/")
    tab.click(name)
    expect tab.texts(css(".history li")).has("Mar 1 Reminded SSA") == (name == "Cy")
  }
}

test "copying one agency's letter doesn't let another's be marked" {
  tab = open_office("/follow-ups")
  tab.click("Copy")
  turn_to(tab, 2)
  expect hint(tab).contains("Copy or print the letter first")
  tab.click("Mark as sent")
  expect tab.is_visible("Nothing was recorded. Copy or print the letter to VA first.")
  expect tab.is_disabled("Undo the last change")

  turn_to(tab, 1)
  expect hint(tab) == "You've copied or printed this letter. Mark it as sent once it has gone."
  tab.click("Mark as sent")
  expect offices(tab) == ["SSA Nothing due", "VA 1 case, 1 urgent"]
}

test "neither Undo nor Redo brings back a copy that has been replaced" {
  tab = open_office("/settings")
  tab.type("Always chase after", "4")
  tab.click("Save rules")
  go(tab, "/follow-ups")
  expect numbered(tab) == ["Lee Late (your reference R-30)", "Fay Fresh (your reference R-5)"]
  tab.click("Copy")
  tab.click("Undo the last change")
  expect hint(tab).starts_with("You've copied or printed this letter.")
  tab.click("Copy")
  tab.click("Redo")
  tab.click("Mark as sent")
  expect resting(tab) == ["Lee Late"] and numbered(tab) == ["Fay Fresh (your reference R-5)"]
}

test "a copy that's made in one tab is marked in another, and only once" {
  (first, second) = (open_office("/follow-ups?to=1"), open_tab("/follow-ups?to=1"))
  first.click("Copy")
  second.click("Mark as sent")
  expect resting(first) == ["Lee Late"]

  for tab in [first, second] { tab.close() }
  wait(24h * 14)
  later = open_tab("/follow-ups?to=1")
  later.click("Mark as sent")
  expect later.is_visible("Nothing was recorded. Copy or print the letter to SSA first.")
  expect resting(later).is_empty()
}

// The page looks at the clock once a minute, so it's a day behind just after midnight, as it is on
// a laptop that has just woken. Here Eve's permission runs out in 20 seconds.
fn open_just_before_midnight() -> BrowserTab {
  var books = empty_office()
  for name in ["Eve", "Olga"] { add_waiting(edit books, name, ssa, 40) }
  until_today = Permission { agencies: [ssa], signed: today - 40, last_day: today }
  record(edit books, "Eve", :permit(until_today))
  tab = open_office("/follow-ups", books: books)
  wait(20h - 20s)
  tab.reload()
  expect numbered(tab) == ["Eve (your reference R-40)", "Olga (your reference R-40)"]
  tab
}

test "a permission that has only just run out keeps its case out of what's copied or printed" {
  tab = open_just_before_midnight()
  wait(30s)
  tab.click(each("Copy", "Print"))
  expect tab.copied() is none
  expect numbered(tab) == ["Olga (your reference R-40)"]
  expect tab.is_visible("The date has changed. Check today's letter, and press again.")
  expect hint(tab).starts_with("1 case is still to be sent.")

  tab.click("Copy")
  copied = tab.copied() else ""
  expect copied.starts_with("March 2, 2027") and copied.contains("1. Olga")
  expect not copied.contains("Eve")
}

test "it's kept out of a printout from the browser's own menu too" {
  tab = open_just_before_midnight()
  wait(30s)
  tab.set_printing(true)
  expect tab.screen().contains("Olga") and not tab.screen().contains("Eve")
}

test "a letter that's marked just past midnight reminds only those still covered, on the new day" {
  tab = open_just_before_midnight()
  tab.click("Copy")
  wait(30s)
  tab.click("Mark as sent")
  expect tab.is_visible("Recorded 1 reminder to SSA.")
  expect tab.texts(css(".resting li")) == ["Olga Waiting 41 days, due again in 14 days"]
  expect held_back(tab) == ["Eve"]
}

test "a single reminder is refused too, though its button was drawn while it was allowed" {
  tab = open_just_before_midnight()
  go(tab, "/")
  tab.click("Eve")
  wait(30s)
  tab.click("I reminded SSA today")
  expect tab.is_visible("The permission doesn't cover SSA on that date.")
}

test "a copy that names someone who has since withdrawn isn't passed off as this letter" {
  var books = empty_office()
  for name in ["Ann", "Bo"] { add_waiting(edit books, name, ssa, 40) }
  (letter, board) = (open_office("/follow-ups", books: books), open_tab("/"))
  letter.click("Copy")
  board.click("Bo")
  board.click("Withdraw")
  expect hint(letter) == warning("Bo", "SSA")
}

test "a copy is warned of just while it names someone who isn't covered, and never on paper" {
  set_time_limit(120s)
  signed = today - 40
  (steps, is_warned): (List<Step>, Bool) = each(
    ([:withdraw_permission], true),
    ([:permit(Permission { agencies: [va], signed })], true),
    ([:permit(Permission { agencies: [ssa], signed, last_day: today - 1 })], true),
    ([:withdraw_permission, :answer(ssa, today, ""), :close(today, "")], true),
    ([:permit(Permission { agencies: [ssa], signed, last_day: today })], false),
    ([:answer(ssa, today, "")], false),
  )
  var books = empty_office()
  for name in ["Bo", "Never copied"] { add_waiting(edit books, name, ssa, 40) }
  record(edit books, "Never copied", :withdraw_permission)
  if each("alone", "with another") == "with another" { add_waiting(edit books, "Ann", ssa, 40) }
  tab = open_office("/follow-ups", books: books)
  tab.click("Copy")

  books = saved(tab)
  for step in steps { record(edit books, "Bo", step) }
  save_in_another_tab(tab, books)
  expect tab.texts(css(".draft .alert")) == if is_warned { [warning("Bo", "SSA")] } else { [] }
  tab.set_printing(true)
  expect not is_warned or not tab.screen().contains("Bo")
  expect not tab.screen().contains("Discard")
}

test "a double click marks one letter, even at the address of an agency that has gone" {
  tab = open_office("/follow-ups?to={va}")
  tab.click("Copy")
  tab.visit("/follow-ups?to=9")
  tab.click("Copy")
  tab.double_click("Mark as sent")
  expect offices(tab) == ["SSA Nothing due", "VA 1 case, 1 urgent"]
}

test "the letter that's up stays up once it's empty, whatever the address was" {
  tab = open_office("/follow-ups" + each("", "?to=1", "?to=0", "?to=9", "?to=-1"))
  var books = saved(tab)
  record(edit books, "Lee Late", :remind(ssa))
  save_in_another_tab(tab, books)
  expect tab.texts(css(".draft h2")) == ["Nothing to send to SSA today"]
}

test "a reminder and an update from a clock that ran a year ahead don't put a case to sleep" {
  var books = empty_office()
  add_waiting(edit books, "Ann", ssa, 100)
  for step in [Step.remind(ssa), :tell] { record(edit books, "Ann", step, days_ago: -365) }
  tab = open_office("/follow-ups", books: books)
  expect numbered(tab) == ["Ann (your reference R-100)"]
  expect not tab.has_text(css(".paper"), "2028")

  tab.visit("/updates")
  tab.click("Draft update for Ann")
  expect not tab.value("Message").contains("2028")
  tab.click("Cancel")
  tab.click("Ann")
  expect tab.count(css(".remark")) == 0
  tab.click("Close case")
  tab.click("Close it")
  expect tab.is_visible("Reopen case")
}

test "the screen says just once to copy or print first" {
  tab = open_office("/follow-ups")
  expect tab.screen().split_text("Copy or print").list().size == 2
  expect tab.is_visible("This page sends nothing.")
}
