// A small office for the tests of the rules. Neither agency has answered enough to have a pace of
// its own, so an inquiry is late after 30 days.
import ./cases { CaseId, Details, Hardship, Step }
import ./days { Day }
import ./letters
import ./office { Agency, Office }
import ./pace { Outlook }
import ./permission { AgencyId, Permission }

pub const today = 8305
pub const pensions = 1
pub const tax = 2

pub fn new_office() -> Office {
  var books = Office()
  _ = books.add_agency("Pensions Office", "PEN")
  _ = books.add_agency("Tax Office", "TAX")
  books
}

// The same, but the tax office's letters list the other inquiries that are waiting on it.
pub fn listing_office() -> Office {
  var books = new_office()
  books.revise_agency(Agency { ..books.agencies[1], lists_others: true })
  books
}

// Opens a case whose permission covers both agencies, and takes these steps.
pub fn add(
  edit books: Office,
  name: Str,
  steps: [Step],
  hardship: Day? = none,
) -> ignorable CaseId {
  details = Details {
    name,
    matter: "{name}'s matter",
    opened: today - 100,
    notes: "A private note",
    hardship: hardship.map(day => Hardship { day, reason: "Eviction" }),
  }

  id = books.open_case(details, today)
  books.apply(id, :permit(Permission { agencies: [pensions, tax], signed: today - 100 }), today)
  for step in steps { books.apply(id, step, today) }
  id
}

pub fn asked(agency: Int, days_ago: Int) -> Step { :ask(agency, today - days_ago, "") }

pub fn copy_letter(edit books: Office, agency: AgencyId = tax) {
  letter = letters.draft(books, agency, Outlook(books, today))
  letters.record_copying(edit books, letter)
}

// Marks the letter on a spare board, and returns who has been reminded there.
pub fn reminded_by_marking(take books: Office, agency: AgencyId = tax) -> List<Text> {
  letters.record_sending(edit books, agency, today)
  reminded = books.cases.filter(
    case => case.inquiries.any(it => it.agency == agency and not it.reminders.is_empty())
  )
  reminded.map(case => case.details.name)
}

// Ada is numbered in the tax office's copy, and Bo and Cy are in its list.
pub fn copied_with_list() -> Office {
  var books = listing_office()
  for (name, waited) in [("Ada", 40), ("Bo", 5), ("Cy", 5)] {
    add(edit books, name, [asked(tax, waited)])
  }

  copy_letter(edit books)
  books
}

// Who would be warned of, if everyone withdrew.
pub fn named_in_copy(take books: Office) -> List<Text> {
  for id in books.cases.map(case => case.id) { books.apply(id, :withdraw_permission, today) }
  letters.uncovered_in_copy(books, tax, today)
}
