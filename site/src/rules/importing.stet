// What importing a spreadsheet would do to a board, and doing it.
import ./caseload
import ./cases { Case, CaseId }
import ./days { Day }
import ./office { Office }
import ./permission { AgencyId }
import ./spreadsheet { Spreadsheet }

// A new open case that waits on these `agencies`, which it doesn't cover today.
pub data Uncovered { key case_id: CaseId, name: Text, agencies: List<AgencyId> }

pub data Preview {
  cases: Int,
  waiting: Int,
  answers: Int,
  skipped: List<Case>,
  uncovered: List<Uncovered>,
  clears_sample: Bool,
}

pub fn preview(books: Office, sheet: Spreadsheet, today: Day) -> Preview {
  sifted = books.sift(caseload.read(sheet, books.agencies, today))
  added = sifted.added
  Preview {
    cases: added.size,
    waiting: added.sum(case => awaited(case).size),
    answers: added.sum(case => case.inquiries.count(it => it.answer is not none)),
    skipped: sifted.skipped,
    uncovered: added.filter_map(case => uncovered(case, today)),
    clears_sample: books.has_samples() and not added.is_empty(),
  }
}

// A closed case waits on nobody, even if it was never answered.
fn awaited(case: Case) -> List<AgencyId> {
  case.inquiries.filter(it => case.is_open() and it.answer is none).map(it => it.agency)
}

fn uncovered(case: Case, today: Day) -> Uncovered? {
  agencies = awaited(case).filter(agency => not case.may_contact(agency, today))
  if agencies.is_empty() { return none }
  Uncovered { case_id: case.id, name: case.details.name, agencies }
}

// The rows are read afresh, since the board's cases and agencies may have changed since the
// preview.
pub fn bring_in(edit books: Office, sheet: Spreadsheet, today: Day) {
  books.import_cases(caseload.read(sheet, books.agencies, today))
}
