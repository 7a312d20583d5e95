import test_tabs { css }
import ./fixture { open_office }

with test_tabs

test "the signature goes on the letters" {
  tab = open_office("/settings")
  tab.type("Your name", "Jo March")
  tab.type("Office", "Office of Senator Vale")
  tab.click("Save signature")
  tab.visit("/follow-ups")
  expect tab.texts(css(".paper > div:last-child > div"))
    == ["Sincerely,", "Jo March", "Office of Senator Vale"]
}

test "each of the office's rules changes what it says it does" {
  tab = open_office("/settings")
  tab.type("Chase a new agency after", "5")
  tab.type("Raise a hardship", "3")
  tab.type("Between reminders", "9")
  tab.type("Update constituents every", "8")
  tab.click("Save rules")

  // Una is now late and not urgent, and she and Fay are owed updates as well as Pat.
  tab.visit("/")
  expect tab.texts(css(".tally b")) == ["6", "3", "0", "2", "3"]
  tab.visit("/follow-ups")
  tab.click("Copy")
  tab.click("Mark as sent")
  expect tab.has_text(css(".resting li"), "due again in 9 days")
}

test "a rule of no days isn't saved, and Undo puts a saved one back in its field" {
  tab = open_office("/settings")
  tab.type("Between reminders", "0")
  tab.press_in("Between reminders", "enter")
  expect tab.is_disabled("Undo the last change")
  tab.type("Between reminders", "7")
  tab.click("Save rules")
  tab.click("Undo the last change")
  expect tab.value("Between reminders") == "14"
}

test "the limit is 90 days at first, and may be from 1 to 365" {
  (typed, saved) = each(("0", "90"), ("1", "1"), ("365", "365"), ("366", "90"))
  tab = open_office("/settings")
  expect tab.value("Always chase after") == "90"
  tab.type("Between reminders", "7")
  tab.type("Always chase after", typed)
  tab.click("Save rules")
  expect tab.is_enabled("Undo the last change") == (typed == saved)
  tab.reload()
  expect tab.value("Always chase after") == saved
}
