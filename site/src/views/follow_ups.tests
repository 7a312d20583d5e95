// What Follow-ups shows, copies and prints. Marking is in marking.tests, the warning about a copy
// in copy_warning.tests, and a letter's list in letter_list.tests.
import test_tabs { css, open_tab }
import ./driver { held_back, numbered, offices, save_in_another_tab, saved, turn_to }
import ./fixture { open_office, record, ssa }

with test_tabs

test "each agency has one letter, which leaves out a late case that has no permission" {
  tab = open_office("/follow-ups")
  expect offices(tab) == ["SSA 1 case", "VA 1 case, 1 urgent"]
  expect tab.texts(css("nav [href='/follow-ups'] .count")) == ["2"]
  expect numbered(tab) == ["Lee Late (your reference R-30)"]
  expect tab.texts(css(".held-back li")) == ["Wes Withdrawn Waiting 40 days"]

  turn_to(tab, 2)
  expect numbered(tab) == ["Una Urgent (your reference R-6)"]
  expect tab.texts(css(".urgency")) == ["Urgent: the hardship date is March 5, 2027 (Eviction)."]
  expect tab.count(css(".held-back")) == 0
}

test "what's copied is what's shown" {
  tab = open_office("/follow-ups")
  tab.click("Copy")
  copied = tab.copied() else ""
  expect copied.contains("Sent January 30, 2027, and waiting 30 days.")
  expect copied.replace("1. Lee", "Lee").words().list()
    == tab.texts(css(".paper"))[0].words().list()
}

test "a printout has the letter, and not the names that were held back" {
  tab = open_office("/follow-ups")
  expect tab.screen().contains("Wes Withdrawn") and tab.screen().contains("still to be sent")
  tab.set_printing(true)
  expect tab.screen().contains("Lee Late") and not tab.screen().contains("Wes Withdrawn")
  expect not tab.screen().contains("still to be sent")
}

test "a permission that's withdrawn in another tab takes the case out of the open letter" {
  (letter, board) = (open_office("/follow-ups?to=1"), open_tab("/"))
  board.click("Lee Late")
  board.click("Withdraw")
  expect numbered(letter).is_empty()
  expect held_back(letter) == ["Lee Late", "Wes Withdrawn"]
}

test "the letter that's up stays up once it's empty, whatever the address was" {
  tab = open_office("/follow-ups" + each("", "?to=1", "?to=0", "?to=9", "?to=-1"))
  var books = saved(tab)
  record(edit books, "Lee Late", :remind(ssa))
  save_in_another_tab(tab, books)
  expect tab.texts(css(".draft h2")) == ["Nothing to send to SSA today"]
}

test "the screen says just once to copy or print first" {
  tab = open_office("/follow-ups")
  expect tab.screen().split_text("Copy or print").list().size == 2
  expect tab.is_visible("This page sends nothing.")
}
