// What the page tests do on the page, and how they read it back. Their offices are in
// fixture.tests.
import json
import test_tabs { BrowserTab, becomes_true, css, role }
import ../rules/office { Office }

// A link keeps Undo's history, which a visit would forget.
pub fn go(tab: BrowserTab, address: Str) { tab.click(css("nav [href='{address}']")) }

// The board.

// The names in one of the board's columns, from the top.
pub fn column(tab: BrowserTab, stage: Str) -> List<Text> {
  tab.texts(css("[data-stage={stage}] h3"))
}

// Fills in the form for a new case, which has to be open, and doesn't save it.
pub fn fill_in_case(tab: BrowserTab, name: Str, matter: Str = "Lost passport", opened: Str = "") {
  tab.type("Constituent", name)
  tab.type("Matter", matter)
  if not opened.is_empty() { tab.type("Opened on", opened) }
}

pub fn open_case(
  tab: BrowserTab,
  name: Str,
  matter: Str = "Lost passport",
  opened: Str = "",
  clears_sample: Bool = false,
) {
  tab.click("New case")
  if clears_sample { tab.click("Clear it") }
  fill_in_case(tab, name, matter: matter, opened: opened)
  tab.click("Open case")
}

// Withdraws this constituent's permission, and ends on the board.
pub fn withdraw(tab: BrowserTab, name: Str) {
  go(tab, "/")
  tab.click(name)
  tab.click("Withdraw")
  tab.click("Back to the page")
}

// Removes this constituent's inquiry as a mistake, and ends on the board.
pub fn remove_inquiry(tab: BrowserTab, name: Str, agency: Str) {
  go(tab, "/")
  tab.click(name)
  tab.click("Correct the inquiry to {agency}")
  tab.click("It was recorded by mistake")
  tab.click("Back to the page")
}

// Follow-ups.

// Each agency's button.
pub fn offices(tab: BrowserTab) -> List<Text> { tab.texts(css(".offices li")) }

// Presses an agency's button. The first is number 1.
pub fn turn_to(tab: BrowserTab, number: Int) {
  tab.click(css(".offices li:nth-child({number}) button"))
}

// The letter's numbered cases, each with its name and any reference.
pub fn numbered(tab: BrowserTab) -> List<Text> { tab.texts(css(".paper li > b")) }

// Just their names.
pub fn numbered_names(tab: BrowserTab) -> List<Text> {
  numbered(tab).map(title => Text(title.cut_text(" (your reference").0))
}

pub fn held_back(tab: BrowserTab) -> List<Text> { tab.texts(css(".held-back button")) }

pub fn resting(tab: BrowserTab) -> List<Text> { tab.texts(css(".resting button")) }

// What the page says above the letter, about what to do next.
pub fn hint(tab: BrowserTab) -> Text { tab.texts(css(".next-step")).join("") }

pub fn warnings(tab: BrowserTab) -> List<Text> { tab.texts(css(".draft [role=alert]")) }

// The words of the warning not to send a copy.
pub fn warning(name: Str, agency: Str) -> Text {
  "What you last copied or printed names {name}, whose permission no longer covers {agency}. If it hasn't gone, don't send it."
}

// Agencies.

pub const list_box = "List our other waiting inquiries in its letter"

// Opens an agency's form.
pub fn edit_agency(tab: BrowserTab, short_name: Str) {
  go(tab, "/agencies")
  tab.click(role(:tab, short_name))
  tab.click("Edit agency")
}

pub fn toggle_list_box(tab: BrowserTab, short_name: Str) {
  edit_agency(tab, short_name)
  tab.click(list_box)
  tab.click("Save")
}

// Files.

// Returns the file's contents, and ends in Settings.
pub fn download_backup(tab: BrowserTab) -> List<u8> {
  go(tab, "/settings")
  tab.click("Download a backup")
  tab.downloads().last()?.body else panic("it was downloaded")
}

// Chooses a backup to restore, in Settings.
pub fn choose_backup(tab: BrowserTab, contents: [u8]) {
  tab.add_file("backup.json", "application/json", contents)
  tab.type(css("input[accept='.json']"), "backup.json")
}

// The boxes in the question before a restore.
pub fn restore_boxes(tab: BrowserTab) -> List<Text> { tab.texts(css("dialog label")) }

// Restores a backup, in Settings, and ticks no box.
pub fn restore(tab: BrowserTab, contents: [u8]) {
  choose_backup(tab, contents)
  tab.click("Replace")
}

// Chooses a spreadsheet to import, in Settings or on an empty board, and waits to hear of it.
pub fn choose_spreadsheet(tab: BrowserTab, contents: [u8], is_readable: Bool = true) {
  tab.add_file("cases.csv", "text/csv", contents)
  tab.type(css("input[accept='.csv']"), "cases.csv")
  reply = if is_readable { css("dialog") } else { css(".toast[data-kind=error]") }
  expect becomes_true(60s, () => tab.count(reply) > 0)
}

pub fn import_file(tab: BrowserTab, contents: [u8]) {
  choose_spreadsheet(tab, contents)
  tab.click("Import")
}

// What the browser has saved.

// It's none until the first save.
pub fn saved_text(tab: BrowserTab) -> Text? { tab.stored(:unsent, "casework") }

pub fn saved(tab: BrowserTab) -> Office {
  json.try_decode<Office>(saved_text(tab) else "") else panic("it's readable")
}

// Stands for another tab, which saves `books`. Unless that `is_heard`, this tab finds out only at
// its own next save.
pub fn save_in_another_tab(tab: BrowserTab, books: Office, is_heard: Bool = true) {
  tab.store(:unsent, "casework", json.encode(books), is_heard: is_heard)
}

// Puts in the saved board's place what no tab would save today, such as a damaged or an older one.
pub fn set_saved_text(tab: BrowserTab, text: Text?) { tab.store(:unsent, "casework", text) }
