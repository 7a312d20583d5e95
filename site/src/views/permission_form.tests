import test_tabs { BrowserTab, css }
import ../rules/cases { Details }
import ../rules/office { Office }
import ./driver { saved }
import ./fixture { open_imported, open_office, today }

with test_tabs

const field = "Agencies it covers"

fn offered(tab: BrowserTab) -> List<Text> { tab.texts(css("[role=option]")) }

test "typing IRS and Enter gives the permission to IRS, though VA's name has those letters" {
  tab = open_imported()
  tab.click("Record permission for Di")
  tab.type(field, "veterans")
  expect offered(tab) == ["Department of Veterans Affairs (VA)"]
  tab.type(field, each("IRS", "irs"))
  for _ in 0..2 { tab.press("enter") }
  expect tab.texts(css("[data-stage=permitted] .latest")) == ["May ask IRS"]
}

// Each name is inside a name of each agency before it.
const nested = [("Old Tax Office", "OLD-TAX"), ("Tax Office", "TAX"), ("Office", "AX")]

test "either name of an agency chooses that agency and no other, even if it's typed twice" {
  set_time_limit(120s)
  var books = Office()
  for (name, short_name) in nested { _ = books.add_agency(name, short_name) }
  _ = books.open_case(Details { name: "Di", matter: "Refund", opened: today }, today)
  meant = books.agencies[each(0..nested.size)]
  typed = each(meant.short_name.lower_ascii(), "{meant.name.upper_ascii()} ")

  tab = open_office("/", books: books)
  tab.click("Record permission for Di")
  tab.type(field, typed)
  expect offered(tab).first() == "{meant.name} ({meant.short_name})"
  tab.press("enter")

  // There's nothing left to choose, so this Enter saves the form.
  tab.type(field, typed)
  expect offered(tab).is_empty()
  tab.press("enter")
  expect saved(tab).cases[0].permission?.agencies == [meant.id]
}
