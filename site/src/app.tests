import test_tabs { css, open_tab }
import ./views/driver { fill_in_case }
import ./views/fixture { large_office, open_office }

with test_tabs

test "every screen fits a phone and a tablet" {
  set_time_limit(120s)
  tab = open_office("/")
  tab.resize(each(360, 700, 770), 740)
  for address in ["/", "/follow-ups", "/updates", "/agencies", "/settings"] {
    tab.visit(address)
    expect not tab.overflows_horizontally(css("html"))
  }
}

test "on a phone, the late cases are in sight as soon as they're asked for" {
  set_time_limit(120s)
  tab = open_office("/")
  tab.resize(360, 740)
  tab.click(css("[data-focus=late]"))
  expect tab.bounding_box("Wes Withdrawn").x < 100.0
}

test "an unknown address leads back to the board" {
  tab = open_tab("/nowhere")
  tab.click("Go to the board")
  expect tab.address() == "/"
}

test "the keys open a case, undo it and search, but leave typing alone" {
  tab = open_office("/settings")
  tab.press("n")
  fill_in_case(tab, "Nia New")
  tab.press_in("Matter", "enter")
  expect tab.is_enabled("Undo the last change")
  tab.press("ctrl+z")
  expect tab.is_disabled("Undo the last change")

  tab.press("/")
  expect tab.is_focused("Search")
  tab.press("n")
  expect tab.count(css("dialog")) == 0
}

test "no screen panics under random use" {
  set_time_limit(300s)
  tab = open_office(each("/", "/follow-ups", "/updates", "/agencies", "/settings"))
  tab.run_random_steps(40)
}

test "a board with years of closed cases still loads and saves" {
  set_time_limit(120s)
  tab = open_office("/", books: large_office(3000))
  expect tab.texts(css("button.tally b")) == ["200", "20", "0"]
  tab.click("Record answer for Open 10")
  tab.click("Save answer")
  tab.reload()
  expect tab.texts(css(".total")) == ["0", "0", "199", "1", "2800"]

  tab.visit("/follow-ups")
  tab.click("Copy")
  tab.click("Mark as sent")
  expect tab.is_visible("Recorded 19 reminders to SSA.")
}
