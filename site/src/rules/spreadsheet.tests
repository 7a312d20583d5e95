fn numbers(text: Str) -> List<Int> { parse(text).rows.map(row => row.number) }

fn faults(text: Str) -> List<Text> {
  parse(text).heading_faults().map(it => "{it.row} {it.column.heading}: {it.reason}")
}

test "headings come in any order and any capitals, and outer spaces are dropped" {
  file = "\u{feff}opened, NAME ,Matter,District,Notes\r\n"
    + "2/26/2027, \"Núñez, José\" ,\u{a0}Passport ,4,\"Said \"\"urgent\"\".\r\nCall after 5.\"\r\n"
  read = parse(file)
  expect read.ignored == ["District"] and read.heading_faults().is_empty()
  expect read.rows.size == 1 and read.rows[0].cells.keys() == [:opened, :name, :matter, :notes]
  expect read.rows[0].cells.values()
    == ["2/26/2027", "Núñez, José", "Passport", "Said \"urgent\".\nCall after 5."]
}

test "a row's number counts blank rows, but not the lines within a cell" {
  end = each("\n", "\r\n", "\r")
  rows: List<Text> = ["Name,Notes,District", "Al,\"One\nTwo\",", "", " ,,", ",,4", "Bo", "Cy,,"]
  expect numbers(rows.join(end)) == [2, 6, 7]
  expect numbers(end + rows.join(end) + end) == [3, 7, 8]
}

test "a column with no heading is named by its letter, unless it's empty" {
  expect parse("Name,,,Matter\nAl,x,,Visa,,y").ignored
    == ["column B, which has no heading", "column F, which has no heading"]
  expect [0, 25, 26, 51, 52, 702].map(at => letters(at)) == ["A", "Z", "AA", "AZ", "BA", "AAA"]
}

test "a required heading that's missing is a fault, and so is a known one twice" {
  expect faults("Name,Sent,District,district, sent") == [
    "1 Matter: This heading is missing.",
    "1 Opened: This heading is missing.",
    "1 Sent: There's more than one column with this heading.",
  ]
}

test "the blank spreadsheet has the 19 headings, and no rows" {
  expect blank()
    == "\u{feff}Name,Matter,Opened,Contact,Notes,Hardship date,Hardship reason,Last update,Closed,"
      + "Outcome,Covers,Signed,Last day,Agency,Sent,Reference,Reminded,Answered,Answer\r\n"
  expect faults(blank()).is_empty() and numbers(blank()).is_empty()
  expect parse(blank()).ignored.is_empty()
}

test "a file that isn't CSV is refused, and doesn't lose its last rows to an open quote" {
  expect parse(`{"when_to_chase":{"cases":[]}}`) fails NotCsv { .. }
  expect parse(" \n,,\n") fails NotCsv { reason: "it's empty" }
  expect parse("Name\n\"Al\nBo\n") fails NotCsv { reason: "on line 2, a quote isn't closed" }
}
