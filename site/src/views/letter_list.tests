// A letter's list of the other inquiries that are waiting, and the box that asks for it.
import test_tabs { BrowserTab, css, open_tab, role }
import ./fixture { choose_file, choose_spreadsheet, empty_office, list_box, open_office }

with test_tabs

// On March 1 only Ann is due. Cy turns late at SSA on March 2, and Di was chased lately.
const caseload = """
  Name,Matter,Opened,Covers,Signed,Agency,Sent,Reference,Reminded,Answered,Closed
  Ann,Back pay,1/4/2027,SSA,1/4/2027,SSA,1/20/2027,A-1,,,
  Bo,Card,1/4/2027,SSA,1/4/2027,SSA,2/24/2027,,,,
  Cy,Pension,1/4/2027,SSA;VA,1/4/2027,SSA,1/30/2027,C-3,,,
  Cy,Pension,1/4/2027,,,VA,2/10/2027,V-7,,,
  Di,Appeal,1/4/2027,SSA,1/4/2027,SSA,1/10/2027,D-4,2/25/2027,,
  Ed,Refund,1/4/2027,SSA,1/4/2027,SSA,1/12/2027,E-5,,2/1/2027,
  Flo,Visa,1/4/2027,SSA,1/4/2027,SSA,2/1/2027,F-6,,,2/20/2027
  Abe,Records,1/4/2027,SSA,1/4/2027,SSA,2/24/2027,B-8,,,
  """

fn open_caseload() -> BrowserTab {
  tab = open_office("/", books: empty_office())
  choose_spreadsheet(tab, caseload)
  tab.click("Import")
  tab
}

// A link keeps Undo's history, which a visit would forget.
fn go(tab: BrowserTab, address: Str) { tab.click(css("nav [href='{address}']")) }

fn open_form(tab: BrowserTab, short_name: Str) {
  go(tab, "/agencies")
  tab.click(role(:tab, short_name))
  tab.click("Edit agency")
}

fn toggle_box(tab: BrowserTab, short_name: Str) {
  open_form(tab, short_name)
  tab.click(list_box)
  tab.click("Save")
}

// The agencies whose forms open with the box ticked.
fn ticked(tab: BrowserTab) -> List<Text> {
  go(tab, "/agencies")
  var found = List<Text>()
  for short_name in tab.texts(role(:tab)) {
    open_form(tab, short_name)
    if tab.is_checked(list_box) { found.push(short_name) }
    tab.click("Cancel")
  }

  found
}

test "an agency's box is undone, redone, saved and backed up with it" {
  tab = open_caseload()
  expect ticked(tab).is_empty()
  toggle_box(tab, "SSA")
  expect ticked(tab) == ["SSA"]
  tab.click("Undo the last change")
  expect ticked(tab).is_empty()
  tab.click("Redo what was undone")
  expect ticked(tab) == ["SSA"]
  tab.reload()
  expect ticked(tab) == ["SSA"]

  go(tab, "/settings")
  tab.click("Download a backup")
  toggle_box(tab, "SSA")
  expect ticked(tab).is_empty()
  go(tab, "/settings")
  choose_file(tab, tab.downloads()[0].body)
  tab.click("Replace")
  expect ticked(tab) == ["SSA"]
}

test "a new agency's box starts unticked, and a tick outlasts a change of its name" {
  tab = open_office("/agencies", books: empty_office())
  tab.click("Add an agency")
  expect not tab.is_checked(list_box)
  tab.type("Full name", "Medicare")
  tab.type("Short name", "MED")
  tab.click(list_box)
  tab.click("Save")
  open_form(tab, "MED")
  tab.type("Short name", "CMS")
  tab.click("Save")
  expect ticked(tab) == ["CMS"]
}

test "a form that was left open doesn't take away another tab's tick" {
  (first, second) = (open_office("/", books: empty_office()), open_tab("/"))
  open_form(first, "SSA")
  toggle_box(second, "SSA")
  first.click("Save")
  expect first.is_visible("That has just been changed in another tab.")
  expect ticked(second) == ["SSA"]
}
