// A spreadsheet's row, once its dates and agencies have been read.
import time
import unicode
import ./days { Day }
import ./office { Agency }
import ./permission { AgencyId }
import ./spreadsheet { Column, Kind, Row }

// `days` and `agencies` are those that could be read, in order and once each. So two cells that say
// the same in different ways have the same ones.
pub data Cell {
  text: Text,
  days: List<Day> = [],
  agencies: List<AgencyId> = [],
  problems: List<Text> = [],
}

// `cells` has just those that are filled.
pub data Entry { row: Int, cells: Map<Column, Cell> }

pub fn Entry.fills(self, column: Column) -> Bool { @cells.has(column) }

pub fn Entry.text(self, column: Column) -> Text { @cells.get(column)?.text else "" }

pub fn Entry.days(self, column: Column) -> List<Day> { @cells.get(column)?.days else [] }

pub fn Entry.day(self, column: Column) -> Day? { (try @cells.get(column)).days.first() }

pub fn Entry.agencies(self, column: Column) -> List<AgencyId> {
  @cells.get(column)?.agencies else []
}

pub fn Entry.agency(self) -> AgencyId? { (try @cells.get(:agency)).agencies.first() }

pub fn read(row: Row, listed: [Agency], today: Day) -> Entry {
  var cells = Map<Column, Cell>()
  for column, text in row.cells {
    if read_cell(text, column.holds, listed, today) is some(cell) { cells[column] = cell }
  }

  Entry { row: row.number, cells }
}

// A list that has nothing between its semicolons is blank.
fn read_cell(text: Str, kind: Kind, listed: [Agency], today: Day) -> Cell? {
  var cell = Cell { text }
  if kind == :words { return cell }
  parts: List<Text> = if kind is :past_dates | :agencies {
    text.split(';').list().map(part => Text(unicode.trim(part))).filter(it => not it.is_empty())
  } else {
    [text]
  }

  if parts.is_empty() { return none }
  for part in parts {
    if kind is :agency | :agencies {
      cell.add_agency(part, listed)
    } else {
      cell.add_date(part, if kind == :any_date { days.last } else { today })
    }
  }

  cell.days.sort()
  cell.agencies.sort()
  cell
}

// One agency's short name can be another's full name, and a guess could cover the wrong one.
fn Cell.add_agency(edit self, name: Str, listed: [Agency]) {
  match listed.filter(agency => agency.goes_by(name)) {
    [] => @problems.push("The board doesn't list “{name}”. You can add it under Agencies.")
    [agency] => if not @agencies.has(agency.id) { @agencies.push(agency.id) }
    else => @problems.push("More than one agency goes by “{name}”. Use its other name.")
  }
}

fn Cell.add_date(edit self, written: Str, latest: Day) {
  day = read_date(written)?.day_number()
    else return @problems.push("“{written}” isn't a date, such as 2027-03-01 or 3/1/2027.")

  if day > latest { @problems.push("{days.in_full(day)} is after today.") }
  if not @days.has(day) { @days.push(day) }
}

// A year needs all four digits, or "3/1/27" would be a wait of two thousand years.
fn read_date(written: Str) -> time.Date? {
  [month, day, year] = written.split('/').list() else return time.Date.parse(written)
  if month.size > 2 or day.size > 2 or year.size != 4 { return none }
  time.Date.of(try year.parse_digits(10), try month.parse_digits(10), try day.parse_digits(10))
}
