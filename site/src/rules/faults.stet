// What can be wrong with the rows of one case in a spreadsheet.
import ./days
import ./entry { Cell, Entry }
import ./spreadsheet { Column, Fault }

// The cells that have to be filled if this one is.
table needs(column: Column) -> List<Column> {
  :hardship_reason     => [:hardship_date]
  :outcome             => [:closed]
  :covers or :last_day => [:signed]
  :signed              => [:covers]
  :sent                => [:agency]
  :agency or :reference or :reminded or :answered => [:sent]
  :answer              => [:sent, :answered]
  _                    => []
}

// The dates that this one can't be before.
table follows(column: Column) -> List<Column> {
  :last_day              => [:signed]
  :reminded or :answered => [:sent]
  :closed                => [:opened, :sent, :reminded, :answered]
  _                      => []
}

pub fn of_case(rows: [Entry]) -> List<Fault> {
  var found = List<Fault>()
  for at, entry in rows {
    for column in Column.all {
      for reason in reasons(rows, at, column) {
        found.push(Fault { row: entry.row, column, reason })
      }
    }
  }

  found
}

fn reasons(rows: [Entry], at: Size, column: Column) -> List<Text> {
  cell = rows[at].cells.get(column) else {
    return if column.is_required() { ["This can't be blank."] } else { [] }
  }

  // An inquiry's cells go with those of its own row. The others go with any of the case's, and are
  // checked against them once, where they're first filled.
  earlier = rows[..at]
  cell.problems
    + if column.about == :inquiry {
      misfits(cell, column, rows[at..at + 1]) + repeats(rows[at], column, earlier)
    } else if earlier.any(it => it.fills(column)) {
      differences(cell, column, earlier)
    } else {
      misfits(cell, column, rows)
    }
}

fn misfits(cell: Cell, column: Column, rows: [Entry]) -> List<Text> {
  var found: List<Text> = needs(column)
    .filter(needed => not rows.any(it => it.fills(needed)))
    .map(needed => "This is filled in, but {needed.heading} isn't.")

  bounds = follows(column)
    .flat_map(other => rows.flat_map(it => it.days(other).map(day => (day, other, it.row))))
  if cell.days.min() is some(day)
      and bounds.max_by(bound => bound.0) is some((latest, other, row))
      and day < latest {
    found.push(
      "{days.in_full(day)} is before {other.heading}, which is {days.in_full(latest)} in row {row}."
    )
  }

  found
}

// A cell that has a problem of its own isn't compared, since there's no telling what it should say.
fn differences(cell: Cell, column: Column, earlier: [Entry]) -> List<Text> {
  first =
    earlier.first_where(it => it.cells.get(column)?.problems.is_empty() else false) else return []
  is_same = match column.holds {
    // These are what make the rows one case, and their capitals may differ.
    _ if column.is_required() => true
    :words => cell.text == first.text(column)
    else => cell.days == first.days(column) and cell.agencies == first.agencies(column)
  }

  if is_same or not cell.problems.is_empty() { return [] }
  ["Row {first.row} is the same case, and has “{first.text(column)}”."]
}

fn repeats(entry: Entry, column: Column, earlier: [Entry]) -> List<Text> {
  if column != :agency { return [] }
  agency = entry.agency() else return []
  if entry.day(:sent) is some(sent)
      and earlier.first_where(it => it.agency() == agency and it.day(:sent) == sent) is some(twin) {
    return ["Row {twin.row} is the same case, with the same Agency and Sent."]
  }

  if not is_unanswered(entry) { return [] }
  other = earlier.first_where(it => it.agency() == agency and is_unanswered(it)) else return []
  ["Row {other.row} is the same case, and already has an unanswered inquiry to this agency."]
}

fn is_unanswered(entry: Entry) -> Bool { entry.fills(:sent) and not entry.fills(:answered) }
