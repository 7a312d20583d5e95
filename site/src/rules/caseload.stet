// The cases that a spreadsheet's rows make.
import unicode
import ./cases { Case, Closing, Details, Hardship }
import ./days { Day }
import ./entry { Entry }
import ./faults
import ./inquiry { Answer, Inquiry }
import ./office { Agency }
import ./permission { Permission }
import ./spreadsheet { Column, Fault, Spreadsheet }

// Rows that have the same one are one case. `lone_row` keeps apart a row that doesn't say whose it
// is, so that it isn't blamed for differing from another such row.
data Identity { name: Text, matter: Text, opened: Day?, lone_row: Int? }

fn identity(row: Entry) -> Identity {
  opened = row.day(:opened)
  Identity {
    name: unicode.name_key(row.text(:name)),
    matter: unicode.name_key(row.text(:matter)),
    opened,
    lone_row: if row.fills(:name) and row.fills(:matter) and opened is not none {
      none
    } else {
      row.row
    },
  }
}

fn by_case(entries: [Entry]) -> List<List<Entry>> {
  var groups = Map<Identity, List<Entry>>()
  for row in entries { groups.get_or_insert(identity(row), []).push(row) }
  groups.values()
}

pub data Faulty { faults: List<Fault> }

// Until it's on the board, a case's id is the number of its first row.
pub fn read(sheet: Spreadsheet, listed: [Agency], today: Day) -> List<Case> {
  groups = by_case(sheet.rows.map(row => entry.read(row, listed, today)))

  // A heading that's missing is one fault, and not one for each row.
  in_rows = groups.flat_map(rows => faults.of_case(rows))
  in_headings = sheet.heading_faults()
  if not in_headings.is_empty() or not in_rows.is_empty() {
    found = in_headings + in_rows.filter(fault => sheet.columns.has(fault.column))
    fail Faulty { faults: found.sorted_by(fault => fault.row) }
  }

  groups.map(rows => case_of(rows))
}

fn case_of(rows: [Entry]) -> Case {
  details = Details {
    name: text_in(rows, :name),
    matter: text_in(rows, :matter),
    opened: day_in(rows, :opened) else panic("a case without one has a fault"),
    contact: text_in(rows, :contact),
    notes: text_in(rows, :notes),
    hardship: day_in(rows, :hardship_date)
      .map(day => Hardship { day, reason: text_in(rows, :hardship_reason) }),
  }

  permission = day_in(rows, :signed).map(signed => Permission {
    agencies: filling(rows, :covers).agencies(:covers),
    signed,
    last_day: day_in(rows, :last_day),
  })

  closing = day_in(rows, :closed)
    .map(day => Closing { day, outcome: text_in(rows, :outcome), is_passed_on: true })

  // The constituent knows of each answer up to this day.
  told_until = if closing is none { day_in(rows, :last_update) } else { days.last }
  inquiries = rows.filter(row => row.fills(:sent)).map(row => inquiry_in(row, told_until))
  updates = filling(rows, :last_update).days(:last_update)
  Case.imported(rows[0].row, details, permission, inquiries, updates, closing)
}

fn inquiry_in(row: Entry, told_until: Day?) -> Inquiry {
  Inquiry {
    agency: row.agency() else panic("an inquiry without one has a fault"),
    sent: row.day(:sent) else panic("an unreadable date is a fault"),
    reference: row.text(:reference),
    reminders: row.days(:reminded),
    answer: row.day(:answered).map(day => Answer {
      day,
      summary: row.text(:answer),
      is_passed_on: told_until is some(told) and day <= told,
    }),
  }
}

// The first row that fills this column, or else one in which it's blank.
fn filling(rows: [Entry], column: Column) -> read Entry {
  rows[rows.find_where(row => row.fills(column)) else 0]
}

fn text_in(rows: [Entry], column: Column) -> Text { filling(rows, column).text(column) }

fn day_in(rows: [Entry], column: Column) -> Day? { filling(rows, column).day(column) }
