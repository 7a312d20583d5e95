import test_tabs { BrowserTab, css, open_tab, role }
import ./driver { column, fill_in_case, open_case }
import ./fixture { open_office }

with test_tabs

test "a new case lands in Intake, raised by its hardship date, and outlasts a reload" {
  tab = open_office("/")
  tab.click("New case")
  fill_in_case(tab, "  Nia New ")
  tab.type("Hardship date, if any", "2027-03-02")
  tab.type("What happens then", "Flight")
  tab.double_click("Open case")
  tab.reload()
  expect column(tab, "intake") == ["Nia New", "Ivy Intake"]
  expect tab.texts(css("[data-stage=intake] .flag")) == ["Flight tomorrow"]
}

test "a form that's half filled says what's missing, and saves nothing" {
  tab = open_office("/")
  open_case(tab, " ")
  expect tab.texts(css("form .alert")) == ["Enter the constituent's name."]
  tab.type("Constituent", "Nia New")
  tab.type("What happens then", "Flight")
  tab.click("Open case")
  expect tab.texts(css("form .alert")) == ["Give the hardship a date, or clear its reason."]
  tab.type("What happens then", "")
  for date in ["2027-03-02", "0027-03-01", ""] {
    tab.type("Opened on", date)
    tab.click("Open case")
  }

  tab.click("Cancel")
  expect column(tab, "intake") == ["Ivy Intake"]
  tab.click("New case")
  expect tab.value("Constituent") == "" and tab.count(css("form .alert")) == 0
}

test "Undo takes back the latest change, and then the one before" {
  tab = open_office("/")
  expect tab.is_disabled("Undo the last change")
  open_case(tab, "First")
  open_case(tab, "Second")
  tab.click(role(:button, "Undo"))
  expect column(tab, "intake") == ["Ivy Intake", "First"]
  tab.click("Undo the last change")
  tab.reload()
  expect column(tab, "intake") == ["Ivy Intake"]
}

test "two tabs keep each other's cases, and neither can undo the other's" {
  first = open_office("/")
  second = open_tab("/")
  second.click("New case")
  fill_in_case(second, "From the second")
  open_case(first, "From the first")
  expect first.is_visible(role(:button, "Undo"))
  second.click("Open case")
  expect column(first, "intake") == ["Ivy Intake", "From the first", "From the second"]
  expect first.is_disabled("Undo the last change") and not first.is_visible(role(:button, "Undo"))
}
