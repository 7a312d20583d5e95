import json
import test_tabs { BrowserTab, css, open_tab, role }
import ../rules/permission { Permission }
import ./driver { column, saved, set_saved_text }
import ./fixture { open_imported, open_office, record, small_office, ssa, today, va }

with test_tabs

fn cover(tab: BrowserTab, typed: Str) {
  tab.type("Agencies it covers", typed)
  tab.click(role(:option))
}

fn problems(tab: BrowserTab) -> List<Text> { tab.texts(css("form [role=alert]")) }

test "a card is moved through every stage by its arrow" {
  tab = open_office("/")
  tab.click("Record permission for Ivy Intake")
  cover(tab, "social")
  tab.type("Signed on", "2027-01-05")
  tab.click("Save permission")
  expect column(tab, "permitted").has("Ivy Intake")

  tab.click("Record inquiry for Ivy Intake")
  tab.type("Sent on", "2027-02-19")
  tab.click("Save inquiry")
  expect column(tab, "sent")[3] == "Ivy Intake" and tab.texts(css(".waited"))[3] == "SSA · 10 days"

  tab.click("Record answer for Ivy Intake")
  tab.type("Answered on", "2027-02-27")
  tab.click("Save answer")
  expect tab.texts(css("[data-stage=answered] .latest")) == ["SSA answered Feb 27"]

  tab.click("Close case for Ivy Intake")
  tab.click("Close it")
  expect column(tab, "closed")[0] == "Ivy Intake"
}

test "a permission has to name an agency, and can't end before it begins" {
  tab = open_office("/")
  tab.click("Record permission for Ivy Intake")
  tab.click("Save permission")
  expect problems(tab) == ["Choose at least one agency."]
  cover(tab, "va")
  tab.type("Last day, if it has one", "2027-02-28")
  tab.click("Save permission")
  expect problems(tab) == ["It can't end before it was signed."]
}

test "an inquiry can go only to a covered agency, and not before the permission was signed" {
  tab = open_office("/")
  tab.click("Record inquiry for Pat Permitted")
  expect tab.texts(css("form option")) == ["Department of Veterans Affairs"]
  tab.type("Sent on", "2026-12-20")
  tab.click("Save inquiry")
  expect problems(tab) == ["The permission doesn't cover VA on that date."]
}

test "an answer can't come before its inquiry" {
  tab = open_office("/")
  tab.click("Record answer for Fay Fresh")
  tab.type("Answered on", "2027-02-23")
  tab.click("Save answer")
  expect problems(tab) == ["That date can't be before Feb 24."]
}

test "an answer that another tab has just recorded isn't recorded again" {
  (first, second) = (open_office("/"), open_tab("/"))
  for tab in [first, second] { tab.click("Record answer for Fay Fresh") }
  first.click("Save answer")
  second.click("Save answer")
  expect problems(second) == ["That has just been changed in another tab."]
}

fn drop(tab: BrowserTab, name: Str, stage: Str) {
  tab.drag(name, css("[data-stage={stage}] .cards"))
}

test "a dropped card moves only once its form is saved" {
  set_time_limit(120s)
  tab = open_office("/")
  drop(tab, "Lee Late", "answered")
  tab.click("Cancel")
  expect column(tab, "answered").is_empty() and column(tab, "sent").has("Lee Late")
  drop(tab, "Lee Late", "answered")
  tab.click("Save answer")
  expect column(tab, "answered") == ["Lee Late"]
}

test "a card can't be dragged past permission, and is reopened when it's dragged out of Closed" {
  set_time_limit(120s)
  tab = open_office("/")
  drop(tab, "Ivy Intake", "sent")
  expect tab.is_visible("Record the constituent's permission first.")
  expect column(tab, "intake") == ["Ivy Intake"] and tab.count(css("dialog")) == 0
  drop(tab, "Past 24", "sent")
  expect column(tab, "answered") == ["Past 24"]
}

test "with two agencies to hear from, the caseworker has to say which one answered" {
  var books = small_office()
  record(edit books, "Fay Fresh", :permit(Permission { agencies: [ssa, va], signed: today - 9 }))
  record(edit books, "Fay Fresh", :ask(va, today - 2, ""))
  tab = open_office("/", books: books)
  tab.click("Record answer for Fay Fresh")
  tab.click("Save answer")
  expect problems(tab) == ["Choose the agency that answered."]
  tab.type("Agency", "Department of Veterans Affairs")
  tab.click("Save answer")
  expect column(tab, "sent")[3] == "Fay Fresh"
    and tab.texts(css(".waited"))[3..] == ["SSA · 5 days"]
}

test "no form puts a closing before its opening" {
  tab = open_imported()
  tab.click("Di")
  tab.click("Close case")
  tab.type("Closed on", "2027-01-03")
  tab.click("Close it")
  expect problems(tab) == ["That date can't be before Jan 4."]
  tab.type("Closed on", "2027-01-04")
  tab.click("Close it")
  expect column(tab, "closed") == ["Di"]

  tab.click("Edit details")
  tab.type("Opened on", "2027-01-05")
  tab.click("Save")
  expect problems(tab) == ["The case was closed on Jan 4, so it can't have been opened after that."]
}

test "a board that already has a closing before its opening still opens, and can be edited" {
  var books = small_office()
  record(edit books, "Ivy Intake", :close(today, ""))
  tab = open_office("/")
  in_year_27 = json.encode(books).replace(`"day":` + "{today}", `"day":-709646`)
  set_saved_text(tab, in_year_27)
  tab.click("Ivy Intake")
  tab.click("Edit details")
  tab.type("Phone or email", "555-0100")
  tab.click("Save")
  ivy = copy saved(tab).cases[8]
  expect ivy.details.contact == "555-0100" and ivy.closing?.day == -709_646
}
