import test_tabs { css }
import ./driver { column, fill_in_case, open_case }
import ./fixture { open_office }

with test_tabs

test "a new case lands in Intake, raised by its hardship date, and outlasts a reload" {
  tab = open_office("/")
  tab.click("New case")
  fill_in_case(tab, "  Nia New ")
  tab.type("Hardship date, if any", "2027-03-02")
  tab.type("What happens then", "Flight")
  tab.double_click("Open case")
  tab.reload()
  expect column(tab, "intake") == ["Nia New", "Ivy Intake"]
  expect tab.texts(css("[data-stage=intake] .flag")) == ["Flight tomorrow"]
}

test "a form that's half filled says what's missing, and saves nothing" {
  tab = open_office("/")
  open_case(tab, " ")
  expect tab.texts(css("form .alert")) == ["Enter the constituent's name."]
  tab.type("Constituent", "Nia New")
  tab.type("What happens then", "Flight")
  tab.click("Open case")
  expect tab.texts(css("form .alert")) == ["Give the hardship a date, or clear its reason."]
  tab.type("What happens then", "")
  for date in ["2027-03-02", "0027-03-01", ""] {
    tab.type("Opened on", date)
    tab.click("Open case")
  }

  tab.click("Cancel")
  expect column(tab, "intake") == ["Ivy Intake"]
  tab.click("New case")
  expect tab.value("Constituent") == "" and tab.count(css("form .alert")) == 0
}
