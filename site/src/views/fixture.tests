// A small office for the page tests, whose figures can be worked out by hand. A test's clock starts
// on March 1, 2027.
//
// SSA has answered in 10, 12, 14, 16, 18, 20, 22 and 24 days, and three inquiries have been out for
// 40, 30 and 5. Of the ten that are old enough to count, half were answered by day 18, and four in
// five by day 24. VA has answered nothing, so it's held to the office's 30 days.
import json
import test_tabs { BrowserTab, open_blank_tab, open_tab }
import ../rules/cases { Details, Hardship, Step }
import ../rules/days { Day }
import ../rules/office { Office }
import ../rules/permission { Permission }
import ../sample/sample
import ./driver { go, import_file, save_in_another_tab, toggle_list_box }

pub const today = 20_878
pub const ssa = 1
pub const va = 2

pub fn empty_office() -> Office {
  var books = Office()
  _ = books.add_agency("Social Security Administration", "SSA")
  _ = books.add_agency("Department of Veterans Affairs", "VA")
  books
}

pub fn small_office() -> Office {
  var books = empty_office()
  for took in 10..=24 by 2 {
    steps: List<Step> = [permit(ssa), ask(ssa, 60), :answer(ssa, today - 60 + took, "")]
    add(edit books, "Past {took}", 70, steps + [:close(today - 30 + took, ""), :tell])
  }

  add(edit books, "Ivy Intake", 3, [])
  add(edit books, "Pat Permitted", 35, [permit(va)])
  add(edit books, "Fay Fresh", 8, [permit(ssa), ask(ssa, 5)])
  add(edit books, "Lee Late", 50, [permit(ssa), ask(ssa, 30), :tell])
  add(edit books, "Wes Withdrawn", 50, [permit(ssa), ask(ssa, 40), :withdraw_permission, :tell])
  add(edit books, "Una Urgent", 9, [permit(va), ask(va, 6)], hardship: today + 4)
  books
}

// VA has answered ten inquiries in 10 to 19 days, and sits on eight more.
pub fn stalled_office() -> Office {
  var books = empty_office()
  for took in 10..=19 {
    add_waiting(edit books, "Past {took}", va, 60)
    record(edit books, "Past {took}", :answer(va, today - 60 + took, ""))
  }

  for waited in [100, 120, 140, 160, 180, 200, 220, 260] {
    add_waiting(edit books, "Waited {waited}", va, waited)
  }

  books
}

// The 480 samples and Omar's real case, as an earlier version could save them.
pub fn mixed_office() -> Office {
  (marked, unmarked) = (`"last_sample_id":480`, `"last_sample_id":0`)
  var books = decoded(json.encode(sample.office(today)).replace(marked, unmarked))
  add_waiting(edit books, "Omar", ssa, 40)
  decoded(json.encode(books).replace(unmarked, marked))
}

fn decoded(text: Str) -> Office { json.try_decode<Office>(text) else panic("it's readable") }

pub fn add_waiting(edit books: Office, name: Str, agency: Int, waited: Int) {
  given = Permission { agencies: [agency], signed: today - waited }
  add(edit books, name, waited, [:permit(given), ask(agency, waited)])
}

// Takes a step in the named constituent's case, as of some days ago.
pub fn record(edit books: Office, name: Str, step: Step, days_ago: Int = 0) {
  id = books.cases.first_where(case => case.details.name == name)?.id else panic("no such name")
  books.apply(id, step, today - days_ago)
}

fn permit(agency: Int) -> Step {
  :permit(Permission { agencies: [agency], signed: today - 70 })
}

fn ask(agency: Int, days_ago: Int) -> Step { :ask(agency, today - days_ago, "R-{days_ago}") }

fn add(edit books: Office, name: Str, age: Int, steps: [Step], hardship: Day? = none) {
  details = Details {
    name,
    matter: "Missing payment",
    opened: today - age,
    notes: "A private note",
    hardship: hardship.map(day => Hardship { day, reason: "Eviction" }),
  }

  id = books.open_case(details, today)
  for step in steps { books.apply(id, step, today) }
}

// Opens the page in a browser that has already saved this office.
pub fn open_office(address: Str, books: Office = small_office()) -> BrowserTab {
  tab = open_blank_tab()
  tab.set_time_zone("America/New_York")
  tab.visit("/nowhere")
  save_in_another_tab(tab, books)
  tab.visit(address)
  tab
}

// SSA's letter numbers Ann and Bo, and VA's numbers Cy.
pub const four_rows: List<Text> = [
  "Ann,Back pay,1/4/2027,SSA,1/4/2027,SSA,1/20/2027,A-1",
  "Bo,Card,1/4/2027,SSA,1/4/2027,SSA,1/21/2027,B-2",
  "Cy,Pension,1/4/2027,VA,1/4/2027,VA,1/22/2027,C-3",
  "Di,Refund,1/4/2027,,,,,",
]

pub fn spreadsheet_of(rows: [Text]) -> Text {
  "Name,Matter,Opened,Covers,Signed,Agency,Sent,Reference\n" + rows.join("\n")
}

// Imports these rows on a first visit, and turns to the board.
pub fn open_imported(rows: [Text] = four_rows, browser: Str = "office") -> BrowserTab {
  tab = open_tab("/settings", browser: browser)
  import_file(tab, spreadsheet_of(rows))
  tab.visit("/")
  tab
}

// On March 1 only Ann is due. Cy turns late at SSA on March 2, and Di was chased lately.
const list_caseload = """
  Name,Matter,Opened,Covers,Signed,Agency,Sent,Reference,Reminded,Answered,Closed
  Ann,Back pay,1/4/2027,SSA,1/4/2027,SSA,1/20/2027,A-1,,,
  Bo,Card,1/4/2027,SSA,1/4/2027,SSA,2/24/2027,,,,
  Cy,Pension,1/4/2027,SSA;VA,1/4/2027,SSA,1/30/2027,C-3,,,
  Cy,Pension,1/4/2027,,,VA,2/10/2027,V-7,,,
  Di,Appeal,1/4/2027,SSA,1/4/2027,SSA,1/10/2027,D-4,2/25/2027,,
  Ed,Refund,1/4/2027,SSA,1/4/2027,SSA,1/12/2027,E-5,,2/1/2027,
  Flo,Visa,1/4/2027,SSA,1/4/2027,SSA,2/1/2027,F-6,,,2/20/2027
  Abe,Records,1/4/2027,SSA,1/4/2027,SSA,2/24/2027,B-8,,,
  """

pub fn open_caseload() -> BrowserTab {
  tab = open_office("/", books: empty_office())
  import_file(tab, list_caseload)
  tab
}

// The same on Follow-ups, with SSA's box ticked, so that its letter lists Di, Cy, Bo and Abe.
pub fn open_ticked() -> BrowserTab {
  tab = open_caseload()
  toggle_list_box(tab, "SSA")
  go(tab, "/follow-ups")
  tab
}

// A few years of work: `size` cases, of which the last 200 are waiting and one in ten of those is
// late.
pub fn large_office(size: Int) -> Office {
  var books = Office()
  _ = books.add_agency("Social Security Administration", "SSA")
  for number in 0..size - 200 {
    steps: List<Step> = [permit(ssa), ask(ssa, 60), :answer(ssa, today - 59 + number % 50, "Done")]
    add(edit books, "Past {number}", 70, steps + [:close(today, "Resolved"), :tell])
  }

  for number in 0..200 {
    add(edit books, "Open {number}", 70, [
      permit(ssa),
      ask(ssa, if number % 10 == 0 { 65 } else { 0 }),
    ])
  }

  books
}
