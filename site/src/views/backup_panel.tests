import test_tabs { BrowserTab, becomes_true, css, open_tab }
import ./fixture { column, open_office }

with test_tabs

fn choose_file(tab: BrowserTab, contents: [u8]) {
  tab.add_file("backup.json", "application/json", contents)
  tab.type(css("input[type=file]"), "backup.json")
}

fn open_case(tab: BrowserTab) {
  tab.click("New case")
  tab.type("Constituent", "Nia New")
  tab.type("Matter", "Lost passport")
  tab.click("Open case")
}

test "a backup carries the board to another computer" {
  old_computer = open_office("/settings")
  old_computer.click("Download a backup")
  file = old_computer.downloads()[0]
  expect file.name == "casework-2027-03-01.json"

  tab = open_tab("/settings", browser: "new computer")
  choose_file(tab, file.body)
  expect becomes_true(10s, () => tab.is_visible("The board has 480 cases, and the backup has 14."))
  tab.click("Cancel")
  expect tab.is_disabled("Undo the last change")
  choose_file(tab, file.body)
  tab.click("Replace")
  tab.visit("/")
  expect tab.texts(css(".total")) == ["1", "1", "4", "0", "8"] and tab.count(css(".banner")) == 0
}

test "some other file changes nothing" {
  tab = open_office("/settings")
  choose_file(tab, `{"cases":[]}`)
  expect becomes_true(10s, () => tab.has_text(css(".toasts"), "That file isn't a backup"))
  expect tab.is_disabled("Undo the last change")
}

test "starting one's own board keeps a case that was opened among the samples" {
  tab = open_tab("/")
  open_case(tab)
  tab.click("Start my own board")
  tab.click("Clear it")
  tab.reload()
  expect tab.texts(css(".case h3")) == ["Nia New"] and tab.count(css(".banner")) == 0
}

test "a board that can't be read says so, and can be downloaded as it was" {
  tab = open_office("/")
  tab.store(:unsent, "casework", `{"cases":[{"id"`)
  tab.reload()
  tab.click("Download what was saved")
  expect tab.downloads()[0].text() == `{"cases":[{"id"`
}

test "a browser that's full says that it couldn't save" {
  tab = open_office("/")
  tab.set_storage_full(true)
  open_case(tab)
  expect tab.screen().contains("Your changes couldn't be saved on this device.")
  expect column(tab, "intake") == ["Ivy Intake", "Nia New"]
}
