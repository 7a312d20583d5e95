// What restoring a backup does to the permissions on the board.
import test_tabs { BrowserTab, css }
import ../rules/office { Office }
import ./fixture { add_waiting, choose_file, empty_office, open_office, ssa }

with test_tabs

fn ann_and_bo() -> Office {
  var books = empty_office()
  for name in ["Ann", "Bo"] { add_waiting(edit books, name, ssa, 40) }
  books
}

// The names in an agency's letter, without their references.
fn letter(tab: BrowserTab, agency: Int) -> List<Text> {
  tab.visit("/follow-ups?to={agency}")
  tab.texts(css(".paper li > b")).map(entry => Text(entry.cut(' ').0))
}

test "restoring a backup doesn't bring back a permission that has been withdrawn since" {
  tab = open_office("/settings", books: ann_and_bo())
  tab.click("Download a backup")
  file = tab.downloads()[0]
  tab.visit("/")
  tab.click("Bo")
  tab.click("Withdraw")
  tab.visit("/settings")
  choose_file(tab, file.body)
  tab.click("Replace")
  expect letter(tab, ssa) == ["Ann"]
}
