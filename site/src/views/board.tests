import test_tabs { css, open_tab, wait }
import ../rules/office { Office }
import ../rules/permission { Permission }
import ./driver { column }
import ./fixture { add_waiting, empty_office, open_office, record, small_office, ssa, today, va }

with test_tabs

test "each card is in its stage's column, with the raised ones on top" {
  tab = open_office("/")
  expect tab.texts(css(".total")) == ["1", "1", "4", "0", "8"]
  expect column(tab, "intake") == ["Ivy Intake"]
  expect column(tab, "permitted") == ["Pat Permitted"]
  expect column(tab, "sent") == ["Una Urgent", "Wes Withdrawn", "Lee Late", "Fay Fresh"]
  expect column(tab, "closed")[..2] == ["Past 24", "Past 22"]
  expect tab.texts(css(".is-late h3")) == ["Wes Withdrawn", "Lee Late"]
  expect tab.texts(css(".is-urgent .flag")) == ["Eviction in 4 days"]
  expect tab.texts(css(".latest"))[..3] == ["Opened 3 days ago", "May ask VA", "Closed Feb 23"]
}

test "a card shows its wait against its own agency's line" {
  tab = open_office("/")
  expect tab.texts(css(".waited"))
    == ["VA · 6 days", "SSA · 40 days", "SSA · 30 days", "SSA · 5 days"]
  expect tab.texts(css(".verdict"))
    == ["late in 25 days", "16 days late", "6 days late", "late in 20 days"]
  expect tab.texts(css(".remark")) == ["No permission to contact SSA"]
  expect tab.attribute(css("[data-stage=sent] li:nth-child(3) .filled"), "style") == "width: 75%;"
}

test "the waits go up at the caseworker's midnight, in a tab that's left open" {
  tab = open_office("/")
  wait(19h)
  expect tab.texts(css(".waited"))[0] == "VA · 6 days"
  wait(2h)
  expect tab.texts(css(".waited"))[0] == "VA · 7 days"
}

test "each figure counts its cases, and narrows the board to them" {
  tab = open_office("/")
  expect tab.texts(css("button.tally b")) == ["6", "2", "1"]
  tab.click(css("[data-focus=late]"))
  expect tab.texts(css(".case h3")) == ["Wes Withdrawn", "Lee Late"]
  tab.click(css("[data-focus=hardship]"))
  expect tab.texts(css(".case h3")) == ["Una Urgent"]
  tab.click(css("[data-focus=hardship]"))
  expect tab.count(css(".case")) == 14
}

test "the board can be searched, and narrowed to one agency" {
  tab = open_office("/")
  tab.type("Search", "LATE léé")
  expect tab.texts(css(".case h3")) == ["Lee Late"]
  tab.type("Search", "r-40")
  expect tab.texts(css(".case h3")) == ["Wes Withdrawn"]
  tab.type("Show one agency", "VA")
  expect tab.has_text(css(".matches"), "0 cases match")
  tab.type("Search", "")
  expect tab.texts(css(".case h3")) == ["Pat Permitted", "Una Urgent"]
  tab.click("Show all cases")
  expect tab.count(css(".case")) == 14
}

test "a first visit shows the sample, with its closed cases a batch at a time" {
  tab = open_tab("/")
  expect column(tab, "closed").size == 25
  tab.click("Show older")
  expect column(tab, "closed").size == 50
}

test "an empty board says what each column is for" {
  tab = open_office("/", books: Office())
  expect tab.count(css(".hint")) == 5
  expect tab.texts(css("button.tally b")) == ["0", "0", "0"]
}

test "a wait that's just on the line isn't shown as late" {
  var books = small_office()
  record(edit books, "Pat Permitted", :ask(va, today - 30, ""))
  tab = open_office("/", books: books)
  expect tab.texts(css(".verdict"))[3] == "late tomorrow"
  expect tab.texts(css(".is-over .waited")) == ["SSA · 40 days", "SSA · 30 days"]
}

test "a card gives its latest reminder, and says when its permission has run out" {
  var books = small_office()
  for days_ago in [5, 2] {
    record(edit books, "Lee Late", :remind(ssa), days_ago: days_ago)
  }

  expired = Permission { agencies: [va], signed: today - 9, last_day: today - 1 }
  record(edit books, "Pat Permitted", :permit(expired))
  tab = open_office("/", books: books)
  expect tab.texts(css(".remark")) == ["No permission to contact SSA", "Reminded 2 days ago"]
  expect tab.texts(css("[data-stage=permitted] .latest")) == ["Permission has run out"]
}

test "an answer that crossed with a reminder keeps its own date on the card" {
  var books = small_office()
  record(edit books, "Lee Late", :remind(ssa))
  record(edit books, "Lee Late", :answer(ssa, today - 5, ""))
  tab = open_office("/", books: books)
  expect tab.texts(css("[data-stage=answered] .latest")) == ["SSA answered Feb 24"]
}

test "an answered card gives the latest answer, whoever was reminded and whenever" {
  var books = small_office()
  record(edit books, "Lee Late", :permit(Permission { agencies: [ssa, va], signed: today - 40 }))
  record(edit books, "Lee Late", :ask(va, today - 20, ""))
  record(edit books, "Lee Late", :remind(each(ssa, va)), days_ago: each(12, 7, 1))
  (earlier, later, name) = each((ssa, va, "VA"), (va, ssa, "SSA"))
  record(edit books, "Lee Late", :answer(later, today - 5, ""))
  record(edit books, "Lee Late", :answer(earlier, today - 9, ""))
  tab = open_office("/", books: books)
  expect tab.texts(css("[data-stage=answered] .latest")) == ["{name} answered Feb 24"]
}

test "a figure of one has its words in the singular" {
  var books = empty_office()
  count = each(0, 1, 2)
  for agency in [ssa, va][..count] { add_waiting(edit books, "Case {agency}", agency, 40) }
  tab = open_office("/", books: books)
  s = if count == 1 { "" } else { "s" }
  expect tab.texts(css(".tally b")) == ["{count}", "{count}", "0", "{count}", "{count}"]
  expect tab.texts(css(".tally span")) == [
    "Open case{s}",
    "Unusually late",
    "Near a hardship date",
    "Letter{s} to send",
    "Update{s} owed",
  ]
}
