// What importing a spreadsheet would do to a board, and doing it.
import ./caseload
import ./cases { Case, CaseId }
import ./days { Day }
import ./entry { Entry }
import ./office { Office }
import ./permission { AgencyId }
import ./spreadsheet { Spreadsheet }

// A new open case that waits on these `agencies`, which it doesn't cover today.
pub data Uncovered { key case_id: CaseId, name: Text, agencies: List<AgencyId> }

pub data Preview {
  cases: Int,
  waiting: Int,
  answers: Int,
  skipped: List<Case>,
  uncovered: List<Uncovered>,
  clears_sample: Bool,
}

pub fn preview(books: Office, sheet: Spreadsheet, today: Day) -> Preview {
  sifted = books.sift(caseload.read(sheet, books.agencies, today))
  added = sifted.added
  Preview {
    cases: added.size,
    waiting: added.sum(case => case.awaited_agencies().size),
    answers: added.sum(case => case.inquiries.count(it => it.answer is not none)),
    skipped: sifted.skipped,
    uncovered: added.filter_map(case => uncovered(case, today)),
    clears_sample: books.has_samples() and not added.is_empty(),
  }
}

fn uncovered(case: Case, today: Day) -> Uncovered? {
  agencies = case.awaited_agencies().filter(agency => not case.may_contact(agency, today))
  if agencies.is_empty() { return none }
  Uncovered { case_id: case.id, name: case.details.name, agencies }
}

// The rows are read afresh, since the board's cases and agencies may have changed since the
// preview.
pub fn bring_in(edit books: Office, sheet: Spreadsheet, today: Day) {
  spec rows = caseload.entries_of(sheet, old books.agencies, today)
  spec own = office.own_cases(old books)

  // Her own cases stay as they were, and no sample is left beside them.
  claim if fails { identical(books, old books) }
  claim if succeeds { books.cases[..own.size] == own and not books.has_samples() }

  // Each case that's added is new to her, and has just the permission and inquiries of its rows.
  claim every at in own.size..books.cases.size {
    case = books.cases[at]
    if succeeds {
      not office.has_own(old books, case.details.name, case.details.opened)
        and caseload.is_made_of(rows, case.details, case.permission, case.inquiries)
    }
  }

  // Each row that isn't skipped is of one of those, and never of two.
  claim every row in rows {
    if succeeds and not is_skipped(old books, row) {
      any at in own.size..books.cases.size { caseload.is_of(row, books.cases[at].details) }
    }
  }

  claim every later in own.size..books.cases.size {
    every earlier in own.size..later {
      if succeeds {
        caseload.are_apart(books.cases[earlier].details, books.cases[later].details)
      }
    }
  }

  // Importing it again adds nothing, since it reads the same, and all of its rows are then skipped.
  claim books.agencies == old books.agencies
  claim if succeeds { rows.all(row => is_skipped(books, row)) }
  claim if rows.all(row => is_skipped(old books, row)) { fails }

  books.import_cases(caseload.read(sheet, books.agencies, today))
}

spec fn is_skipped(books: Office, row: Entry) -> Bool {
  office.has_own(books, row.text(:name), row.day(:opened))
}
