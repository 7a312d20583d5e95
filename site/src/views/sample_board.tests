// Keeping real people apart from the sample's.
import json
import test_tabs { BrowserTab, css, open_blank_tab, open_tab }
import ../rules/backup
import ../sample/sample
import ./driver {
  column, fill_in_case, numbered, open_case, restore, save_in_another_tab, saved, saved_text,
}
import ./fixture { empty_office, mixed_office, open_office, today }

with test_tabs

fn case_count(tab: BrowserTab) -> Int {
  tab.texts(css(".total")).sum(total => total.to_int() else panic("it's a number"))
}

test "a real case isn't opened among the samples" {
  tab = open_tab("/")
  open_case(tab, "Omar", clears_sample: true)
  expect column(tab, "intake") == ["Omar"]
}

test "a first case asks to clear the sample, and is then judged by no invented reply times" {
  tab = open_blank_tab()
  tab.set_time_zone("America/New_York")
  tab.visit("/")
  tab.click("New case")
  expect tab.has_text(css("dialog"), "invented people would be in its letters")
  tab.click("Cancel")
  expect case_count(tab) == 480 and tab.count(css("dialog")) == 0
  expect saved_text(tab) is none

  tab.press("n")
  tab.click("Clear it")
  expect case_count(tab) == 0 and saved(tab).agencies.size == 6
  fill_in_case(tab, "Nia", opened: "2026-12-31")
  tab.click("Open case")
  tab.click("Record permission for Nia")
  tab.type("Agencies it covers", "USCIS")
  tab.press_in("Agencies it covers", "enter")
  tab.type("Signed on", "2026-12-31")
  tab.click("Save permission")
  tab.click("Record inquiry for Nia")
  tab.type("Sent on", "2026-12-31")
  tab.click("Save inquiry")
  expect tab.texts(css(".case.is-late")) == ["Nia Lost passport USCIS · 60 days 30 days late"]
  tab.visit("/follow-ups")
  expect numbered(tab) == ["Nia"]

  tab.click("New case")
  expect tab.is_visible("Open a case") and not tab.is_visible("Clear it")
}

test "a board or a backup that has both kinds opens as it is, and its real case outlasts the sample" {
  is_backup = each(false, true)
  tab = open_office("/settings", books: if is_backup { empty_office() } else { mixed_office() })
  if is_backup { restore(tab, backup.encode(mixed_office())) }

  tab.visit("/")
  expect case_count(tab) == 481
  tab.click("Omar")
  tab.click("Edit details")
  tab.type("Constituent", "Omar Aziz")
  tab.click("Save")
  tab.click("Back to the page")
  tab.click("New case")
  tab.click("Clear it")
  expect tab.texts(css(".case h3")) == ["Omar Aziz"] and tab.is_visible("Open a case")
}

test "a form that's open when another tab brings the sample back is refused, and keeps its text" {
  tab = open_office("/", books: empty_office())
  tab.click("New case")
  save_in_another_tab(tab, sample.office(today), is_heard: each(true, false))
  fill_in_case(tab, "Omar")
  tab.click("Open case")
  expect tab.has_text(css("form .alert"), "The sample is back on the board")
  expect tab.value("Constituent") == "Omar" and saved(tab) == sample.office(today)
}

test "a sample card can't be rewritten as a real person, but its notes can be changed" {
  tab = open_tab("/")
  name = copy column(tab, "intake")[0]
  tab.click(name)
  tab.click("Edit details")
  tab.type("Constituent", "Rita Real")
  tab.click("Save")
  expect tab.count(css(".case h3", text: "Rita Real")) == 0
  expect tab.has_text(css("form .alert"), "Start my own board")
  expect tab.value("Constituent") == "Rita Real" and saved_text(tab) is none

  tab.type("Constituent", name)
  tab.type("Notes", "Just trying it")
  tab.click("Save")
  expect saved(tab).cases
    .any(it => it.details.name == name and it.details.notes == "Just trying it")
}

test "starting one's own board keeps a case that was opened among the samples" {
  tab = open_office("/", books: mixed_office())
  tab.click("Start my own board")
  tab.click("Clear it")
  tab.reload()
  expect tab.texts(css(".case h3")) == ["Omar"] and tab.count(css(".banner")) == 0
}
