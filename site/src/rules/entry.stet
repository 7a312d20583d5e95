// A spreadsheet's row, once its dates and agencies have been read.
import time
import unicode
import ./days { Day }
import ./office { Agency }
import ./permission { AgencyId }
import ./spreadsheet { Column, Kind, Row }

// `days` and `agencies` are those that could be read, in order and once each. So two cells that say
// the same in different ways have the same ones.
pub data Cell {
  text: Text,
  days: List<Day> = [],
  agencies: List<AgencyId> = [],
  problems: List<Text> = [],
}

// Rows that have the same one are one case. `lone_row` keeps apart a row that doesn't say whose it
// is, so that it isn't blamed for differing from another such row. matching.stet compares the keys.
pub data CaseKey { name: Text, matter: Text, opened: Day?, lone_row: Int? }

// `cells` has just those that are filled.
pub data Entry { row: Int, case_key: CaseKey, cells: Map<Column, Cell> }

pub fn Entry.fills(self, column: Column) -> Bool { @cells.has(column) }

pub fn Entry.text(self, column: Column) -> Text { @cells.get(column)?.text else "" }

pub fn Entry.days(self, column: Column) -> List<Day> { @cells.get(column)?.days else [] }

pub fn Entry.day(self, column: Column) -> Day? { (try @cells.get(column)).days.first() }

pub fn Entry.agencies(self, column: Column) -> List<AgencyId> {
  @cells.get(column)?.agencies else []
}

pub fn Entry.agency(self) -> AgencyId? { (try @cells.get(:agency)).agencies.first() }

pub fn read(row: Row, listed: [Agency], today: Day) -> Entry {
  claim result.row == row.number and is_well_read(result, listed)

  // In any column, a date that the forms wouldn't take is a problem.
  claim every _, cell in result.cells { has_no_early_date(cell) }

  var cells = Map<Column, Cell>()
  for column, text in row.cells {
    invariant every done, cell in cells {
      suits(cell, done.holds, listed) and has_no_early_date(cell)
    }

    if read_cell(text, column.holds, listed, today) is some(cell) { cells[column] = cell }
  }

  opened = cells.get(:opened)?.days.first() else none
  is_known = cells.has(:name) and cells.has(:matter) and opened is not none
  case_key = CaseKey {
    name: unicode.name_key(cells.get(:name)?.text else ""),
    matter: unicode.name_key(cells.get(:matter)?.text else ""),
    opened,
    lone_row: if is_known { none } else { row.number },
  }

  Entry { row: row.number, case_key, cells }
}

// A list that has nothing between its semicolons is blank.
fn read_cell(text: Str, kind: Kind, listed: [Agency], today: Day) -> Cell? {
  claim if result is some(cell) { suits(cell, kind, listed) and has_no_early_date(cell) }

  var cell = Cell { text }
  if kind == :words { return cell }
  parts: List<Text> = if kind is :past_dates | :agencies {
    text.split(';').list().map(part => Text(unicode.trim(part))).filter(it => not it.is_empty())
  } else {
    [text]
  }

  if parts.is_empty() { return none }
  for at, part in parts {
    invariant has_no_early_date(cell)
    invariant if at > 0 and cell.problems.is_empty() {
      if kind is :agency | :agencies { cell.agencies.size > 0 } else { cell.days.size > 0 }
    }

    if kind is :agency | :agencies {
      cell.add_agency(part, listed)
    } else {
      cell.add_date(part, if kind == :any_date { days.last } else { today })
    }
  }

  cell.days.sort()
  cell.agencies.sort()
  cell
}

// One agency's short name can be another's full name, and a guess could cover the wrong one.
fn Cell.add_agency(edit self, name: Str, listed: [Agency]) {
  match listed.filter(agency => agency.goes_by(name)) {
    [] => @problems.push("The board doesn't list “{name}”. You can add it under Agencies.")
    [agency] => if not @agencies.has(agency.id) { @agencies.push(agency.id) }
    else => @problems.push("More than one agency goes by “{name}”. Use its other name.")
  }
}

fn Cell.add_date(edit self, written: Str, latest: Day) {
  day = read_date(written)?.day_number() else {
    advice = if lacks_full_year(written) { " The year needs four digits." } else { "" }
    return @problems.push("“{written}” isn't a date, such as 2027-03-01 or 3/1/2027.{advice}")
  }

  if day < days.first { @problems.push("{days.in_full(day)} is before 1990.") }
  if day > latest { @problems.push("{days.in_full(day)} is after today.") }
  if not @days.has(day) { @days.push(day) }
}

// A year needs all four digits, or "3/1/27" would be a wait of two thousand years.
fn read_date(written: Str) -> time.Date? {
  [month, day, year] = written.split('/').list() else return time.Date.parse(written)
  if month.size > 2 or day.size > 2 or year.size != 4 { return none }
  time.Date.of(try year.parse_digits(10), try month.parse_digits(10), try day.parse_digits(10))
}

// It has a date's three numbers, but none of them has four digits.
fn lacks_full_year(written: Str) -> Bool {
  parts = written.split(if written.has('/') { '/' } else { '-' }).list()
  parts.size == 3 and parts.all(part => part.size != 4 and part.parse_digits(10) is not none)
}

// The claims' own words for a row that has been read.

pub spec fn is_well_read(entry: Entry, listed: [Agency]) -> Bool {
  whose = entry.case_key
  whose.name == office.folded(entry.text(:name))
    and whose.matter == office.folded(entry.text(:matter))
    and whose.opened == entry.day(:opened)
    and (whose.lone_row is none)
      == (entry.fills(:name) and entry.fills(:matter) and whose.opened is not none)
    and every column, cell in entry.cells { suits(cell, column.holds, listed) }
}

// The cell names only listed agencies, and has what its column holds unless it has a problem.
spec fn suits(cell: Cell, kind: Kind, listed: [Agency]) -> Bool {
  cell.agencies.all(id => listed.any(it => it.id == id))
    and (not cell.problems.is_empty() or match kind {
      :past_date | :any_date => cell.days.size == 1
      :agency => cell.agencies.size == 1
      else => true
    })
}

spec fn has_no_early_date(cell: Cell) -> Bool {
  not cell.problems.is_empty() or cell.days.all(day => day >= days.first)
}
