// Downloading a backup and choosing one. What a restore does to permissions is in restoring.tests.
import test_tabs { becomes_true, css, open_tab }
import ./driver { choose_backup, restore }
import ./fixture { open_office }

with test_tabs

test "a backup carries the board to another computer" {
  old_computer = open_office("/settings")
  old_computer.click("Download a backup")
  file = old_computer.downloads()[0]
  expect file.name == "casework-2027-03-01.json"

  tab = open_tab("/settings", browser: "new computer")
  choose_backup(tab, file.body)
  expect becomes_true(10s, () => tab.is_visible("The board has 480 cases, and the backup has 14."))
  tab.click("Cancel")
  expect tab.is_disabled("Undo the last change")
  restore(tab, file.body)
  tab.visit("/")
  expect tab.texts(css(".total")) == ["1", "1", "4", "0", "8"] and tab.count(css(".banner")) == 0
}

test "some other file changes nothing" {
  tab = open_office("/settings")
  choose_backup(tab, `{"cases":[]}`)
  expect becomes_true(10s, () => tab.has_text(css(".toasts"), "That file isn't a backup"))
  expect tab.is_disabled("Undo the last change")
}
