// The cases that a spreadsheet's rows make.
import ./cases { Case, Closing, Details, Hardship }
import ./days { Day }
import ./entry { Entry, CaseKey }
import ./faults
import ./inquiry { Answer, Inquiry }
import ./office { Agency }
import ./permission { AgencyId, Permission }
import ./spreadsheet { Column, Fault, Spreadsheet }

// The rows of each case, in the order of their first rows.
fn by_case(entries: [Entry]) -> List<List<Entry>> {
  claim every rows in result {
    every row in rows { entries.any(it => identical(it, row)) }
  }

  claim every rows in result {
    rows.size > 0 and identical(rows, entries.filter(row => row.case_key == rows[0].case_key))
  }

  claim every row in entries { result.any(rows => row.case_key == rows[0].case_key) }
  claim every later in 0..result.size {
    every earlier in 0..later { result[earlier][0].case_key != result[later][0].case_key }
  }

  var groups = Map<CaseKey, List<Entry>>()
  for at, row in entries {
    invariant every key: CaseKey {
      identical(groups.get(key) else [], entries[..at].filter(it => it.case_key == key))
    }

    invariant every key, rows in groups { rows.size > 0 and rows[0].case_key == key }

    groups.get_or_insert(row.case_key, []).push(row)
  }

  groups.values()
}

pub data Faulty { faults: List<Fault> }

// Until it's on the board, a case's id is the number of its first row.
pub fn read(sheet: Spreadsheet, listed: [Agency], today: Day) -> List<Case> {
  spec all_rows = entries_of(sheet, listed, today)
  claim if succeeds { office.are_listed(result, listed) }

  // Every row is of just one case, which has the permission and the inquiries of its own rows.
  claim if succeeds {
    every row in all_rows { result.any(case => is_of(row, case.details)) }
  }

  claim if succeeds {
    every later in 0..result.size {
      every earlier in 0..later { are_apart(result[earlier].details, result[later].details) }
    }
  }

  claim if succeeds {
    every case in result {
      is_made_of(all_rows, case.details, case.permission, case.inquiries)
    }
  }

  entries = entries_of(sheet, listed, today)
  groups = by_case(entries)

  // A heading that's missing is one fault, and not one for each row.
  in_rows = groups.flat_map(rows => faults.of_case(rows))
  in_headings = sheet.heading_faults()
  if not in_headings.is_empty() or not in_rows.is_empty() {
    found = in_headings + in_rows.filter(fault => sheet.columns.has(fault.column))
    fail Faulty { faults: found.sorted_by(fault => fault.row) }
  }

  prove every rows in groups {
    every row in rows { entry.is_well_read(row, listed) }
  }

  prove every rows in groups { are_fit(rows, listed) }
  prove every rows in groups { rows[0].case_key.lone_row is none } by { has_full_key(rows, listed) }
  made = groups.map(rows => case_of(rows, listed))
  prove every at, case in made {
    every row in entries {
      is_of(row, case.details) == (row.case_key == groups[at][0].case_key)
    }
  }

  prove every at, case in made {
    identical(entries.filter(row => is_of(row, case.details)), groups[at])
  } by {
    filter_same(
      entries,
      row => is_of(row, case.details),
      row => row.case_key == groups[at][0].case_key,
    )
  }

  made
}

pub fn entries_of(sheet: Spreadsheet, listed: [Agency], today: Day) -> List<Entry> {
  claim result.size == sheet.rows.size
  claim every at, row in result {
    row.row == sheet.rows[at].number and entry.is_well_read(row, listed)
  }

  sheet.rows.map(row => entry.read(row, listed, today))
}

fn case_of(rows: [Entry], listed: [Agency]) -> Case {
  proved require are_fit(rows, listed)
  claim is_of(rows[0], result.details)
  claim is_covered_as_in(rows, result.permission) and are_sent_as_in(rows, result.inquiries)
  claim office.are_listed([result], listed)

  closing = day_in(rows, :closed)
    .map(day => Closing { day, outcome: text_in(rows, :outcome), is_passed_on: true })

  // The constituent knows of each answer up to this day.
  told_until = if closing is none { day_in(rows, :last_update) } else { days.last }
  Case.imported(
    rows[0].row,
    details_in(rows, listed),
    permission_in(rows, listed),
    inquiries_in(rows, listed, told_until),
    filling(rows, :last_update).days(:last_update),
    closing,
  )
}

fn details_in(rows: [Entry], listed: [Agency]) -> Details {
  proved require are_fit(rows, listed)
  claim is_of(rows[0], result)

  Details {
    name: rows[0].text(:name),
    matter: rows[0].text(:matter),
    opened: rows[0].day(:opened) else panic("a case without one has a fault"),
    contact: text_in(rows, :contact),
    notes: text_in(rows, :notes),
    hardship: day_in(rows, :hardship_date)
      .map(day => Hardship { day, reason: text_in(rows, :hardship_reason) }),
  }
}

fn permission_in(rows: [Entry], listed: [Agency]) -> Permission? {
  proved require are_fit(rows, listed)
  claim is_covered_as_in(rows, result)
  claim (result?.agencies else []).all(id => listed.any(it => it.id == id))

  Permission {
    agencies: filling(rows, :covers).agencies(:covers),
    signed: try day_in(rows, :signed),
    last_day: day_in(rows, :last_day),
  }
}

fn inquiries_in(rows: [Entry], listed: [Agency], told_until: Day?) -> List<Inquiry> {
  proved require are_fit(rows, listed)
  claim are_sent_as_in(rows, result)
  claim result.all(inquiry => listed.any(it => it.id == inquiry.agency))
  claim every later in 0..result.size {
    every earlier in 0..later {
      result[earlier].answer is not none or not result[later].is_waiting_on(result[earlier].agency)
    }
  }

  rows
    .filter(row => row.fills(:agency) or row.fills(:sent))
    .map(row => inquiry_in(row, listed, told_until))
}

fn inquiry_in(row: Entry, listed: [Agency], told_until: Day?) -> Inquiry {
  proved require faults.is_complete(row) and entry.is_well_read(row, listed)
  claim is_sent_as_in(row, result) and listed.any(it => it.id == result.agency)

  Inquiry {
    agency: row.agency() else panic("an inquiry without one has a fault"),
    sent: row.day(:sent) else panic("an unreadable date is a fault"),
    reference: row.text(:reference),
    reminders: row.days(:reminded),
    answer: row.day(:answered).map(day => Answer {
      day,
      summary: row.text(:answer),
      is_passed_on: told_until is some(told) and day <= told,
    }),
  }
}

// The first row that fills this column, or else one in which it's blank.
fn filling(rows: [Entry], column: Column) -> read Entry {
  rows[rows.find_where(row => row.fills(column)) else 0]
}

fn text_in(rows: [Entry], column: Column) -> Text { filling(rows, column).text(column) }

fn day_in(rows: [Entry], column: Column) -> Day? { filling(rows, column).day(column) }

// The claims' own words for how a case follows from its rows.

spec fn are_fit(rows: [Entry], listed: [Agency]) -> Bool {
  opaque
  rows.size > 0 and faults.are_sound(rows) and rows.all(row => entry.is_well_read(row, listed))
}

pub spec fn is_of(row: Entry, details: Details) -> Bool {
  office.folded(row.text(:name)) == office.folded(details.name)
    and office.folded(row.text(:matter)) == office.folded(details.matter)
    and row.day(:opened) == details.opened
}

pub spec fn are_apart(first: Details, second: Details) -> Bool {
  office.folded(first.name) != office.folded(second.name)
    or office.folded(first.matter) != office.folded(second.matter)
    or first.opened != second.opened
}

pub spec fn is_made_of(
  all_rows: [Entry],
  details: Details,
  given: Permission?,
  inquiries: [Inquiry],
) -> Bool {
  opaque
  rows = all_rows.filter(row => is_of(row, details))
  rows.size > 0 and is_covered_as_in(rows, given) and are_sent_as_in(rows, inquiries)
}

spec fn is_covered_as_in(rows: [Entry], given: Permission?) -> Bool {
  opaque
  every agency: AgencyId {
    every day: Day {
      (given?.covers(agency, day) else false)
        == (rows.any(row => row.agencies(:covers).has(agency))
          and rows.all(row => (row.day(:signed) else day) <= day <= (row.day(:last_day) else day)))
    }
  }
}

// There's an inquiry for each row that has one, in the same order.
spec fn are_sent_as_in(rows: [Entry], inquiries: [Inquiry]) -> Bool {
  opaque
  asking = rows.filter(row => row.fills(:agency) or row.fills(:sent))
  inquiries.size == asking.size and every at, row in asking { is_sent_as_in(row, inquiries[at]) }
}

spec fn is_sent_as_in(row: Entry, inquiry: Inquiry) -> Bool {
  row.agencies(:agency) == [inquiry.agency]
    and row.days(:sent) == [inquiry.sent]
    and row.days(:reminded) == inquiry.reminders
    and row.day(:answered) == inquiry.answer?.day
    and row.fills(:answered) == (inquiry.answer is not none)
    and not inquiry.is_numbered_in_copy
    and not inquiry.is_listed_in_copy
}

proof fn has_full_key(rows: [Entry], listed: [Agency]) {
  require are_fit(rows, listed)
  claim rows.size > 0 and rows[0].case_key.lone_row is none

  prove faults.is_complete(rows[0]) and entry.is_well_read(rows[0], listed)
}
