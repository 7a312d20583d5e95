// What can be wrong with the rows of one case in a spreadsheet.
import ./days
import ./entry { Cell, Entry }
import ./spreadsheet { Column, Fault }

// The cells that have to be filled if this one is.
table needs(column: Column) -> List<Column> {
  :hardship_reason     => [:hardship_date]
  :outcome             => [:closed]
  :covers or :last_day => [:signed]
  :signed              => [:covers]
  :sent                => [:agency]
  :agency or :reference or :reminded or :answered => [:sent]
  :answer              => [:sent, :answered]
  _                    => []
}

// The dates that this one can't be before.
table follows(column: Column) -> List<Column> {
  :last_day              => [:signed]
  :reminded or :answered => [:sent]
  :closed                => [:opened, :sent, :reminded, :answered]
  _                      => []
}

pub fn of_case(rows: [Entry]) -> List<Fault> {
  claim if result.is_empty() { are_sound(rows) }

  var found = List<Fault>()
  for at in 0..rows.size { found.append(in_row(rows, at)) }

  proof if found.is_empty() { sound_cells_agree(rows) }
  found
}

fn in_row(rows: [Entry], at: Size) -> List<Fault> {
  proved require at < rows.size
  claim if result.is_empty() {
    every column: Column { is_sound(rows, at, column) }
  }

  var found = List<Fault>()
  for nth, column in Column.all {
    invariant if found.is_empty() { Column.all[..nth].all(done => is_sound(rows, at, done)) }

    found.append(reasons(rows, at, column)
      .map(reason => Fault { row: rows[at].row, column, reason }))
  }

  found
}

fn reasons(rows: [Entry], at: Size, column: Column) -> List<Text> {
  proved require at < rows.size
  claim if result.is_empty() { is_sound(rows, at, column) }

  cell = rows[at].cells.get(column) else {
    return if column.is_required() { ["This can't be blank."] } else { [] }
  }

  // An inquiry's cells go with those of its own row. The others go with any of the case's, and are
  // checked against them once, where they're first filled.
  earlier = rows[..at]
  cell.problems
    + if column.about == :inquiry {
      misfits(cell, column, rows[at..at + 1]) + repeats(rows[at], column, earlier)
    } else if earlier.any(it => it.fills(column)) {
      differences(cell, column, earlier)
    } else {
      misfits(cell, column, rows)
    }
}

fn misfits(cell: Cell, column: Column, rows: [Entry]) -> List<Text> {
  claim if result.is_empty() {
    every needed in needs(column) { rows.any(it => it.fills(needed)) }
  }

  var found: List<Text> = needs(column)
    .filter(needed => not rows.any(it => it.fills(needed)))
    .map(needed => "This is filled in, but {needed.heading} isn't.")

  bounds = follows(column)
    .flat_map(other => rows.flat_map(it => it.days(other).map(day => (day, other, it.row))))
  if cell.days.min() is some(day)
      and bounds.max_by(bound => bound.0) is some((latest, other, row))
      and day < latest {
    found.push(
      "{days.in_full(day)} is before {other.heading}, which is {days.in_full(latest)} in row {row}."
    )
  }

  found
}

// A cell that has a problem of its own isn't compared, since there's no telling what it should say.
fn differences(cell: Cell, column: Column, earlier: [Entry]) -> List<Text> {
  first =
    earlier.first_where(it => it.cells.get(column)?.problems.is_empty() else false) else return []
  is_same = match column.holds {
    // These are what make the rows one case, and their capitals may differ.
    _ if column.is_required() => true
    :words => cell.text == first.text(column)
    else => cell.days == first.days(column) and cell.agencies == first.agencies(column)
  }

  if is_same or not cell.problems.is_empty() { return [] }
  ["Row {first.row} is the same case, and has “{first.text(column)}”."]
}

fn repeats(entry: Entry, column: Column, earlier: [Entry]) -> List<Text> {
  if column != :agency { return [] }
  agency = entry.agency() else return []
  if entry.day(:sent) is some(sent)
      and earlier.first_where(it => it.agency() == agency and it.day(:sent) == sent) is some(twin) {
    return ["Row {twin.row} is the same case, with the same Agency and Sent."]
  }

  if not is_unanswered(entry) { return [] }
  other = earlier.first_where(it => it.agency() == agency and is_unanswered(it)) else return []
  ["Row {other.row} is the same case, and already has an unanswered inquiry to this agency."]
}

fn is_unanswered(entry: Entry) -> Bool { entry.fills(:sent) and not entry.fills(:answered) }

// The claims' own words for what rows with no fault can be relied on for.

pub spec fn are_sound(rows: [Entry]) -> Bool {
  rows.all(row => is_complete(row))
    and rows.any(row => row.fills(:covers)) == rows.any(row => row.fills(:signed))
    and agree(rows, :covers)
    and agree(rows, :signed)
    and agree(rows, :last_day)
    and every later in 0..rows.size {
      every earlier in 0..later { not both_wait(rows[earlier], rows[later]) }
    }
}

pub spec fn is_complete(row: Entry) -> Bool {
  row.fills(:name)
    and row.fills(:matter)
    and row.fills(:opened)
    and row.fills(:agency) == row.fills(:sent)
    and every _, cell in row.cells { cell.problems.is_empty() }
}

spec fn agree(rows: [Entry], column: Column) -> Bool {
  every row in rows {
    if row.fills(column) {
      rows.first_where(it => it.fills(column)) is some(first)
        and row.days(column) == first.days(column)
        and row.agencies(column) == first.agencies(column)
    }
  }
}

pub spec fn both_wait(first: Entry, second: Entry) -> Bool {
  first.agency() is not none
    and first.agency() == second.agency()
    and not first.fills(:answered)
    and not second.fills(:answered)
}

proof fn sound_cells_agree(rows: [Entry]) {
  require every at in 0..rows.size {
    every column: Column { is_sound(rows, at, column) }
  }

  claim are_sound(rows)

  prove every at in 0..rows.size { is_complete(rows[at]) }
}

spec fn is_sound(rows: [Entry], at: Int, column: Column) -> Bool {
  opaque
  (row, earlier) = (rows[at], rows[..at])
  cell = row.cells.get(column) else return column is not (:name | :matter | :opened)
  cell.problems.is_empty() and match column {
    :sent => row.fills(:agency)
    :agency => row.fills(:sent)
      and (row.fills(:answered) or row.agency() is none or every other in earlier {
        other.agency() != row.agency() or not other.fills(:sent) or other.fills(:answered)
      })
    :covers | :signed | :last_day => match earlier.first_where(it => it.fills(column)) {
      none => rows.any(it => it.fills(if column == :signed { :covers } else { :signed }))
      some(first) => first.cells.get(column) is some(given)
        and (not given.problems.is_empty()
          or (cell.days, cell.agencies) == (given.days, given.agencies))
    }
    else => true
  }
}
