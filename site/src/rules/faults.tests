import ./caseload
import ./helpers { new_office }
import ./spreadsheet

const march_1 = 20_878

fn listed(lines: [Text]) -> List<Fault> {
  sheet = spreadsheet.parse(lines.join("\n"))
  _ = caseload.read(sheet, new_office().agencies, march_1) catch faulty { return faulty.faults }
  []
}

// The faults of one case that was opened on January 5, given the rest of each of its rows.
fn of_al(headings: Str, rows: [Text]) -> List<Fault> {
  listed(["Name,Matter,Opened,{headings}"] + rows.map(row => "Al,Visa,2027-01-05,{row}"))
}

fn places(found: [Fault]) -> List<Text> { found.map(it => "{it.row} {it.column.heading}") }

fn words(found: [Fault]) -> List<Text> {
  found.map(it => "{it.row} {it.column.heading}: {it.reason}")
}

test "each required cell has to be filled, but a missing heading is said just once" {
  expect words(listed(["Name,Matter,Opened", ",Visa,1/5/2027", "Al, ,1/5/2027", "Al,Visa"])) == [
    "2 Name: This can't be blank.",
    "3 Matter: This can't be blank.",
    "4 Opened: This can't be blank.",
  ]
  expect places(listed(["Name,Opened", "Al,1/5/2027", "Bo,soon"])) == ["1 Matter", "3 Opened"]
}

test "rows that don't say whose they are aren't taken for one case" {
  expect places(listed(["Name,Matter,Opened,Notes", ",Visa,1/5/2027,A", ",Visa,1/5/2027,B"]))
    == ["2 Name", "3 Name"]
}

test "a cell that needs another is a fault without it" {
  (headings, row, column, needed) = each(
    ("Covers", "PEN", "Covers", "Signed"),
    ("Signed", "1/5/2027", "Signed", "Covers"),
    ("Covers,Signed", ";,1/5/2027", "Signed", "Covers"),
    ("Last day", "1/5/2028", "Last day", "Signed"),
    ("Hardship reason", "Eviction", "Hardship reason", "Hardship date"),
    ("Outcome", "Paid", "Outcome", "Closed"),
    ("Agency", "PEN", "Agency", "Sent"),
    ("Sent", "1/6/2027", "Sent", "Agency"),
    ("Reference", "A-1", "Reference", "Sent"),
    ("Reminded", "1/6/2027", "Reminded", "Sent"),
    ("Answered", "1/6/2027", "Answered", "Sent"),
    ("Agency,Sent,Answer", "PEN,1/6/2027,Paid", "Answer", "Answered"),
  )
  expect words(of_al(headings, [row])) == ["2 {column}: This is filled in, but {needed} isn't."]
}

test "a case's cells can be on any of its rows, but an inquiry's have to be on its own" {
  headings = "Covers,Signed,Last day,Hardship reason,Hardship date,Outcome,Closed"
  expect of_al(headings, [",,1/9/2027,Rent,,Paid,", "PEN,,,,1/9/2028", ",1/5/2027,,,,,2/1/2027"])
    .is_empty()
  expect places(of_al("Agency,Sent", ["PEN,", ",1/6/2027"])) == ["2 Agency", "3 Sent"]
}

test "a date can be on the day of the one that it follows, and no earlier" {
  (headings, rows, place) = each(
    ("Covers,Signed,Last day", "PEN,1/9/2027,|,,DAY", "3 Last day"),
    ("Agency,Sent,Reminded", "PEN,1/9/2027,2/1/2027;DAY", "2 Reminded"),
    ("Agency,Sent,Answered", "PEN,1/9/2027,DAY", "2 Answered"),
    ("Closed,Agency,Sent", "DAY|DAY,PEN,1/9/2027", "2 Closed"),
    ("Closed,Agency,Sent,Answered", ",PEN,1/6/2027,1/9/2027|DAY", "3 Closed"),
    (
      "Closed,Agency,Sent,Answered,Reminded",
      "DAY,PEN,1/6/2027,1/7/2027,1/9/2027;1/6/2027",
      "2 Closed",
    ),
  )
  for day in [8, 9] {
    found =
      of_al(headings, rows.replace("DAY", "1/{day}/2027").split('|').list().map(it => Text(it)))
    expect places(found) == if day == 8 { [place] } else { [] }
  }

  expect of_al("Closed", ["1/5/2027"]).is_empty()
  expect words(of_al("Closed", ["1/4/2027"]))
    == ["2 Closed: January 4, 2027 is before Opened, which is January 5, 2027 in row 2."]
}

test "dates that no rule puts in order can be in any" {
  headings = "Covers,Signed,Last update,Agency,Sent,Answered,Reminded"
  expect of_al(headings, ["PEN,1/1/2027,1/1/2026,TAX,12/1/2026,12/2/2026,12/9/2026"]).is_empty()
}

test "the later row is at fault if it fills a case's cell differently" {
  expect words(of_al("Notes", ["", "Call", "", "call", "Call"]))
    == ["5 Notes: Row 3 is the same case, and has “Call”."]
  expect places(of_al("Covers,Signed", ["PEN,1/5/2027", "PEN;TAX,1/6/2027"]))
    == ["3 Covers", "3 Signed"]
  expect of_al("Covers,Signed", ["PEN;TAX,1/5/2027", "Tax Office; pen,2027-01-05"]).is_empty()
}

test "the later row is at fault if it repeats an inquiry, or leaves a second one unanswered" {
  headings = "Agency,Sent,Answered,Closed"
  expect words(of_al(headings, ["PEN,1/6/2027,1/7/2027", "Pensions Office,2027-01-06"]))
    == ["3 Agency: Row 2 is the same case, with the same Agency and Sent."]
  expect words(of_al(headings, ["PEN,1/9/2027", "TAX,1/9/2027", "PEN,1/6/2027,,2/1/2027"]))
    == ["4 Agency: Row 2 is the same case, and already has an unanswered inquiry to this agency."]
  expect of_al(headings, ["PEN,1/6/2027", "PEN,1/7/2027,1/8/2027"]).is_empty()
}

test "a cell that can't be read is one fault, and causes no others" {
  expect places(of_al("Agency,Sent,Answered,Answer", ["PEN,1/6/2027,soon,Paid", "PEN,1/7/2027"]))
    == ["2 Answered"]
  expect places(of_al("Covers,Signed", ["FEMA,soon", "PEN,1/5/2027", "DOD,"]))
    == ["2 Covers", "2 Signed", "4 Covers"]
}
