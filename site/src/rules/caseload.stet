// The cases that a spreadsheet's rows make.
import unicode
import ./days { Day }
import ./entry { Entry }
import ./faults
import ./office { Agency }
import ./spreadsheet { Fault, Spreadsheet }

// Rows that have the same one are one case. `lone_row` keeps apart a row that doesn't say whose it
// is, so that it isn't blamed for differing from another such row.
data Identity { name: Text, matter: Text, opened: Day?, lone_row: Int? }

fn identity(row: Entry) -> Identity {
  opened = row.day(:opened)
  Identity {
    name: unicode.name_key(row.text(:name)),
    matter: unicode.name_key(row.text(:matter)),
    opened,
    lone_row: if row.fills(:name) and row.fills(:matter) and opened is not none {
      none
    } else {
      row.row
    },
  }
}

fn by_case(entries: [Entry]) -> List<List<Entry>> {
  var groups = Map<Identity, List<Entry>>()
  for row in entries { groups.get_or_insert(identity(row), []).push(row) }
  groups.values()
}

pub fn faults_in(sheet: Spreadsheet, listed: [Agency], today: Day) -> List<Fault> {
  groups = by_case(sheet.rows.map(row => entry.read(row, listed, today)))

  // A heading that's missing is one fault, and not one for each row.
  in_rows = groups.flat_map(rows => faults.of_case(rows)).filter(it => sheet.columns.has(it.column))
  (sheet.heading_faults() + in_rows).sorted_by(fault => fault.row)
}
