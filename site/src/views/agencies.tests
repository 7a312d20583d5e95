import test_tabs { BrowserTab, css, role }
import ../rules/office { Office }
import ./driver { go, numbered, offices }
import ./fixture { add_waiting, open_office, record, small_office, ssa, stalled_office, today, va }

with test_tabs

fn row(tab: BrowserTab, number: Int) -> List<Text> {
  tab.texts(css("tbody tr:nth-of-type({number}) > *"))
}

test "each agency's figures count its waiting inquiries" {
  tab = open_office("/agencies")
  expect tab.texts(css("dd")) == ["18 days", "24 days"]
  expect tab.texts(css(".flattering"))
    == ["Going by its answers alone, you'd expect half within 16 days."]
  expect row(tab, 1) == ["Social Security Administration", "8", "3", "2", "18 days", "24 days"]
  expect row(tab, 2)
    == ["Department of Veterans Affairs", "0", "1", "0", "Not known yet", "30 days"]

  tab.click(role(:tab, "VA"))
  expect tab.texts(css("dd")) == ["Not known yet", "30 days"]
  expect tab.has_text(css(".basis"), "So far it has sent 0.")
}

test "the chart draws the estimate, the line and a dot for each waiting inquiry" {
  tab = open_office("/agencies")
  expect tab.attribute(css("polyline.estimate"), "points")
    == "0,100 10,100 10,90.0 12,90.0 12,80.0 14,80.0 14,70.0 16,70.0 16,60.0 18,60.0 18,50.0 20,50.0 20,40.0 22,40.0 22,30.0 24,30.0 24,20.0 40,20.0"
  answers_alone = tab.attribute(css("polyline.answers-alone"), "points") else ""
  expect answers_alone.starts_with("0,100 10,100 10,87.5 ")
    and answers_alone.ends_with(" 24,0.0 40,0.0")
  expect tab.attribute(css(".late-zone"), "style") == "left: 60%;"
  expect tab.attribute("Lee Late, waiting 30 days", "style") == "left: 75%; top: 0px;"
  expect tab.count(css(".dot")) == 3 and tab.count(css(".dot.is-late")) == 2
  tab.click("Fay Fresh, waiting 5 days")
  expect tab.texts(css("dialog h2")) == ["Fay Fresh"]
}

test "neither a reminder nor closing a case unanswered makes its agency look faster" {
  var books = small_office()
  record(edit books, "Lee Late", :remind(ssa))
  record(edit books, "Wes Withdrawn", :close(today, ""))
  tab = open_office("/agencies", books: books)
  expect row(tab, 1) == ["Social Security Administration", "8", "2", "1", "18 days", "24 days"]
}

test "an agency is added once, and can be removed while no case names it" {
  tab = open_office("/agencies")
  tab.click("Add an agency")
  tab.type("Full name", "Medicare")
  tab.type("Short name", " ssa")
  tab.click("Save")
  expect tab.is_visible("Another agency already has that name.")
  tab.type("Short name", "CMS")
  tab.click("Save")
  expect row(tab, 3) == ["Medicare", "0", "0", "0", "Not known yet", "30 days"]

  tab.click("Edit agency")
  expect not tab.is_visible("Remove this agency")
  tab.click("Cancel")
  tab.click(role(:tab, "CMS"))
  tab.click("Edit agency")
  tab.click("Remove this agency")
  expect tab.texts(role(:tab)) == ["SSA", "VA"]
}

test "an agency's letters are addressed to its liaison" {
  tab = open_office("/agencies")
  tab.click("Edit agency")
  tab.type("Address letters to", "Ms. Ito")
  tab.click("Save")
  tab.visit("/follow-ups")
  expect tab.is_visible("Dear Ms. Ito,")
}

test "a wait that's just on the line is late in neither the chart nor the table" {
  var books = small_office()
  record(edit books, "Pat Permitted", :ask(va, today - 30, ""))
  tab = open_office("/agencies?show={va}", books: books)
  expect tab.count(css(".dot")) == 2 and tab.count(css(".dot.is-late")) == 0
  expect row(tab, 2)[2..4] == ["2", "0"]
}

test "one slow answer leaves the others who have waited for months late, and in the letter" {
  tab = open_office("/agencies?show={va}", books: stalled_office())
  expect row(tab, 2)[1..] == ["10", "8", "8", "18 days", "30 days"]
  tab.visit("/")
  tab.click("Record answer for Waited 260")
  tab.click("Save answer")
  expect tab.texts(css(".verdict")) == [130, 110, 90, 70, 50, 30, 10].map(it => "{it} days late")
  expect tab.texts(css(".tally b"))[1..4] == ["7", "0", "1"]

  tab.visit("/follow-ups")
  expect offices(tab) == ["SSA Nothing due", "VA 7 cases"]
  tab.visit("/agencies?show={va}")
  expect tab.texts(css("dd")) == ["18 days", "90 days"]
  expect tab.texts(css(".basis"))
    == ["This is your office's limit. Without it, you'd wait 260 days to chase."]
  expect row(tab, 2)[1..] == ["11", "7", "7", "18 days", "90 days"]
}

fn after_slow_answer() -> Office {
  var books = stalled_office()
  record(edit books, "Waited 260", :answer(va, today, ""))
  books
}

test "a wait that's just on the limit isn't late, in its card, the letter, its update or the chart" {
  var books = after_slow_answer()
  for waited in [90, 91] { add_waiting(edit books, "Waited {waited}", va, waited) }
  tab = open_office("/", books: books)
  expect tab.texts(css(".verdict"))[7..] == ["1 day late", "late tomorrow"]

  tab.visit("/follow-ups")
  expect numbered(tab)
    == [220, 200, 180, 160, 140, 120, 100, 91].map(it => "Waited {it} (your reference R-{it})")

  tab.visit("/agencies?show={va}")
  expect tab.count(css(".dot")) == 9 and tab.count(css(".dot.is-late")) == 8
  expect tab.texts(css(".ticks span")).last() == "360"
  expect tab.attribute(css(".late-zone"), "style") == "left: 25%;"

  waited = each(90, 91)
  tab.click("Waited {waited}, waiting {waited} days")
  tab.click("Draft update")
  expect tab.value("Message").contains("That is longer than we would expect.") == (waited == 91)
}

test "the office's limit moves the line in, and never out, and leaves the curve alone" {
  tab = open_office("/agencies?show={va}", books: after_slow_answer())
  curve_at_first = tab.attribute(css("polyline.estimate"), "points")
  (limit, line, late, basis) = each(
    ("10", "10 days", "7", "your office's limit"),
    ("150", "150 days", "4", "your office's limit"),
    ("259", "259 days", "0", "your office's limit"),
    ("260", "260 days", "0", "an estimated 80%"),
    ("365", "260 days", "0", "an estimated 80%"),
  )
  go(tab, "/settings")
  tab.type("Always chase after", limit)
  tab.click("Save rules")
  tab.visit("/agencies?show={va}")
  expect row(tab, 2)[3..] == [late, "18 days", line]
  expect tab.has_text(css(".basis"), basis)
  expect tab.attribute(css("polyline.estimate"), "points") == curve_at_first
}
