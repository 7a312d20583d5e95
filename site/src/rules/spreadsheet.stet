// The spreadsheet that a caseload comes in, read as far as the text under each heading.
import csv
import unicode

pub type Subject = case | permission | inquiry
pub type Kind = words | past_date | any_date | past_dates | agency | agencies

pub table Column  | heading: Str      | about: Subject | holds: Kind {
  name            | "Name"            | :case          | :words
  matter          | "Matter"          | :case          | :words
  opened          | "Opened"          | :case          | :past_date
  contact         | "Contact"         | :case          | :words
  notes           | "Notes"           | :case          | :words
  hardship_date   | "Hardship date"   | :case          | :any_date
  hardship_reason | "Hardship reason" | :case          | :words
  last_update     | "Last update"     | :case          | :past_date
  closed          | "Closed"          | :case          | :past_date
  outcome         | "Outcome"         | :case          | :words
  covers          | "Covers"          | :permission    | :agencies
  signed          | "Signed"          | :permission    | :past_date
  last_day        | "Last day"        | :permission    | :any_date
  agency          | "Agency"          | :inquiry       | :agency
  sent            | "Sent"            | :inquiry       | :past_date
  reference       | "Reference"       | :inquiry       | :words
  reminded        | "Reminded"        | :inquiry       | :past_dates
  answered        | "Answered"        | :inquiry       | :past_date
  answer          | "Answer"          | :inquiry       | :words
}

pub fn Column.is_required(self) -> Bool { self is :name | :matter | :opened }

// Rows are numbered as a spreadsheet shows them, so blank ones count, and a cell's lines don't.
pub data Fault { row: Int, column: Column, reason: Text }

// `cells` has just those that are filled, without their outer spaces.
pub data Row { number: Int, cells: Map<Column, Text> }

// `columns` has none for each one that's ignored, and `ignored` names those.
pub data Spreadsheet {
  heading_row: Int,
  columns: List<Column?>,
  ignored: List<Text>,
  rows: List<Row>,
}

// Excel needs the byte-order mark, or it won't take the file for UTF-8.
pub fn blank() -> Text {
  "\u{feff}{Column.all.map(column => column.heading).join(",")}\r\n"
}

pub data NotCsv { reason: Text }

pub fn parse(text: Str) -> Spreadsheet {
  lines = lines_of(text)
  (heading_row, headings) = lines.first() else fail NotCsv { reason: "it's empty" }
  columns = headings.map(
    heading => Column.all.first_where(it => unicode.equals_no_case(it.heading, heading))
  )

  var ignored = List<Text>()
  for at in 0..(lines.map(((_, cells)) => cells.size).max() else 0) {
    if columns.get(at) is some(some(_)) { continue }
    if headings.get(at) is some(heading) and not heading.is_empty() {
      ignored.push(heading)
    } else if lines.any(((_, cells)) => cells.get(at) is some(cell) and not cell.is_empty()) {
      ignored.push("column {letters(at)}, which has no heading")
    }
  }

  rows = lines[1..].map(((number, cells)) => Row { number, cells: filled(cells, columns) })
  Spreadsheet { heading_row, columns, ignored, rows: rows.filter(row => row.cells.size > 0) }
}

// The number and the cells of each row that isn't blank.
fn lines_of(text: Str) -> List<(Int, List<Text>)> {
  repaired = csv.repair(text, ',', csv.Leniency { trim_around_quotes: true })
  var reader = csv.reader(repaired, ','), lines = List<(Int, List<Text>)>()
  loop {
    has_more = reader.next() catch problem {
      fail NotCsv { reason: "on line {problem.line}, {problem.kind.message()}" }
    }

    if not has_more { return lines }
    cells = reader.row.map(cell => unicode.trim(cell).replace("\r\n", "\n"))
    if cells.any(cell => not cell.is_empty()) { lines.push((reader.row_number, cells)) }
  }
}

fn filled(cells: [Text], columns: [Column?]) -> Map<Column, Text> {
  var found = Map<Column, Text>()
  for at, cell in cells {
    if not cell.is_empty() and columns.get(at) is some(some(column)) { found[column] = cell }
  }

  found
}

// A column's name in a spreadsheet: A to Z, and then AA.
fn letters(at: Size) -> Text {
  "{if at < 26 { "" } else { letters(at / 26 - 1) }}{Char(u8(at % 26) + 'A')}"
}

pub fn Spreadsheet.heading_faults(self) -> List<Fault> {
  Column.all.filter_map(column => {
    times = @columns.count(it => it == column)
    reason = if times > 1 {
      "There's more than one column with this heading."
    } else if times == 0 and column.is_required() {
      "This heading is missing."
    } else {
      return none
    }

    Fault { row: @heading_row, column, reason }
  })
}
