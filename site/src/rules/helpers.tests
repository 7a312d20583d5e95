// A small office for the tests of the rules. Neither agency has answered enough to have a pace of
// its own, so an inquiry is late after 30 days.
import ./cases { CaseId, Details, Hardship, Step }
import ./days { Day }
import ./office { Agency, Office }
import ./permission { Permission }

pub const today = 8305
pub const pensions = 1
pub const tax = 2

pub fn new_office() -> Office {
  var books = Office()
  _ = books.add_agency("Pensions Office", "PEN")
  _ = books.add_agency("Tax Office", "TAX")
  books
}

// The same, but the tax office's letters list the other inquiries that are waiting on it.
pub fn listing_office() -> Office {
  var books = new_office()
  books.revise_agency(Agency { ..books.agencies[1], lists_others: true })
  books
}

// Opens a case whose permission covers both agencies, and takes these steps.
pub fn add(
  edit books: Office,
  name: Str,
  steps: [Step],
  hardship: Day? = none,
) -> ignorable CaseId {
  details = Details {
    name,
    matter: "{name}'s matter",
    opened: today - 100,
    notes: "A private note",
    hardship: hardship.map(day => Hardship { day, reason: "Eviction" }),
  }

  id = books.open_case(details, today)
  books.apply(id, :permit(Permission { agencies: [pensions, tax], signed: today - 100 }), today)
  for step in steps { books.apply(id, step, today) }
  id
}

pub fn asked(agency: Int, days_ago: Int) -> Step { :ask(agency, today - days_ago, "") }
