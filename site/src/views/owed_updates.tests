import test_tabs { BrowserTab, css, wait }
import ./driver { go }
import ./fixture { add_waiting, empty_office, open_office, ssa }

with test_tabs

fn owed(tab: BrowserTab) -> List<Text> { tab.texts(css("tbody button.link")) }

test "silence and news both put a constituent on the list, longest first" {
  tab = open_office("/")
  expect tab.texts(css("a.tally b")) == ["2", "1"]
  tab.click("Record answer for Lee Late")
  tab.type("Answered on", "2027-02-26")
  tab.click("Save answer")
  tab.click("Record answer for Fay Fresh")
  tab.click("Save answer")
  expect tab.texts(css("a.tally b")) == ["1", "3"]

  go(tab, "/updates")
  expect owed(tab) == ["Pat Permitted", "Lee Late", "Fay Fresh"]
  expect tab.texts(css("tbody td:nth-child(3)"))
    == ["Nothing heard from us", "An answer came", "An answer came"]
  expect tab.texts(css("tbody td:nth-child(4)")) == ["35 days ago", "3 days ago", "today"]
}

test "copying a draft doesn't count as telling, and marking it does" {
  tab = open_office("/updates")
  tab.click("Draft update for Pat Permitted")
  expect tab.value("Message").contains("We have not yet sent an inquiry.")
  tab.type("Message", "My own words")
  tab.click("Copy")
  expect tab.copied() == "My own words" and owed(tab) == ["Pat Permitted"]
  tab.click("Mark as told")
  expect tab.is_visible("Everyone is up to date.")
}

test "a draft for a waiting case gives the agency's usual time" {
  tab = open_office("/")
  tab.click("Fay Fresh")
  tab.click("Draft update")
  expect tab.value("Message").contains("About half of their answers come within 18 days.")
}

test "closing a case leaves an update owed, unless the constituent has been told" {
  tab = open_office("/")
  for name in ["Ivy Intake", "Pat Permitted"] {
    tab.click(name)
    tab.click("Close case")
    if name == "Pat Permitted" { tab.click("I've told the constituent") }
    tab.click("Close it")
    tab.click("Back to the page")
  }

  tab.visit("/updates")
  expect owed(tab) == ["Ivy Intake"]
  expect tab.texts(css("tbody td:nth-child(3)")) == ["The case was closed"]
}

test "an update in the caseworker's own words outlasts the night on which its inquiry turns late" {
  var books = empty_office()
  add_waiting(edit books, "Ed", ssa, 30)
  tab = open_office("/updates", books: books)
  tab.click("Draft update for Ed")
  tab.type("Message", "My own words")
  wait(21h)
  expect tab.value("Message") == "My own words"
}
