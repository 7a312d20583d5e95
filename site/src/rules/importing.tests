import json
import ./helpers { add, asked, new_office, pensions, tax, today }
import ./office { NothingToAdd }

// The helpers' cases are opened on June 19, 1992, and today is September 27.
fn sheet_of(rows: [Text]) -> Spreadsheet {
  spreadsheet.parse(
    "Name,Matter,Opened,Agency,Sent,Answered,Closed,Covers,Signed,Last day\n" + rows.join("\n")
  )
}

fn names(listed: [Case]) -> List<Text> { listed.map(case => case.details.name) }

test "a case is skipped for its name and opening, whatever its matter or capitals" {
  var books = new_office()
  add(edit books, "Éva", [asked(tax, 40), :withdraw_permission])
  mine = copy books.cases[0]
  sheet = sheet_of([
    "ÉVA,Other,6/19/1992,TAX,7/1/1992,7/2/1992,,TAX,7/1/1992",
    "Éva,Redated,6/20/1992",
    "Eva,Unaccented,6/19/1992",
  ])
  expect names(preview(books, sheet, today).skipped) == ["ÉVA"]
  expect preview(books, sheet, today).answers == 0
  bring_in(edit books, sheet, today)
  expect books.cases[0] == mine
  expect books.cases[1..].map(it => it.details.matter) == ["Redated", "Unaccented"]
}

test "two matters that one person brought on one day both come in, and only once" {
  var books = new_office()
  sheet = sheet_of(["Al,Visa,6/19/1992", "Al,Refund,6/19/1992"])
  bring_in(edit books, sheet, today)
  expect bring_in(edit books, sheet, today) fails NothingToAdd {}
  expect names(books.cases) == ["Al", "Al"]
}

test "the samples cause no skips, and go only if something is added" {
  var books = new_office()
  for name in ["Al", "Bo"] { add(edit books, name, []) }
  books.mark_all_as_samples()
  expect not preview(books, sheet_of([]), today).clears_sample
  expect bring_in(edit books, sheet_of([]), today) fails NothingToAdd {}
  expect names(books.cases) == ["Al", "Bo"]

  sheet = sheet_of(["Al,Visa,6/19/1992"])
  expect preview(books, sheet, today).clears_sample
  bring_in(edit books, sheet, today)
  expect names(books.cases) == ["Al"] and not books.has_samples()
}

test "an imported case isn't a sample, even on a board whose ids were edited by hand" {
  edited = json.encode(new_office()).replace(`"last_sample_id":0`, `"last_sample_id":9`)
  var books = json.decode<Office>(edited)
  bring_in(edit books, sheet_of(["Al,Visa,6/19/1992"]), today)
  expect books.cases.size == 1 and not books.has_samples()
}

test "a fault in a case that would be skipped stops the import too" {
  var books = new_office()
  add(edit books, "Al", [])
  sheet = sheet_of(["Bo,Visa,6/19/1992", "Al,Visa,6/19/1992,FEMA,7/1/1992"])
  expect bring_in(edit books, sheet, today) fails caseload.Faulty { .. }
  expect names(books.cases) == ["Al"]
}

test "the preview names an open case for just the agencies that it waits on and doesn't cover" {
  shown = preview(
    new_office(),
    sheet_of([
      "Closed,Visa,6/19/1992,TAX,7/1/1992,,8/1/1992",
      "Answered,Visa,6/19/1992,TAX,7/1/1992,7/2/1992",
      "Last day,Visa,6/19/1992,TAX,7/1/1992,,,TAX,9/27/1992,9/27/1992",
      "Run out,Visa,6/19/1992,TAX,7/1/1992,,,TAX;PEN,7/1/1992,9/26/1992",
      "Run out,Visa,6/19/1992,PEN,7/1/1992",
      "Half,Visa,6/19/1992,TAX,7/1/1992,,,TAX,7/1/1992",
      "Half,Visa,6/19/1992,PEN,7/1/1992",
    ]),
    today,
  )
  expect (shown.cases, shown.waiting, shown.answers) == (5, 5, 1)
  expect shown.uncovered.map(it => (it.name, it.agencies))
    == [("Run out", [tax, pensions]), ("Half", [pensions])]
}
