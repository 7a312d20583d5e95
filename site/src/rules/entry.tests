import ./helpers { new_office, pensions, tax }

const march_1 = 20_878

fn cell(text: Str, kind: Kind) -> Cell {
  read_cell(text, kind, new_office().agencies, march_1) else panic("it's filled")
}

test "a date is read in either form, with the month first" {
  written = each("2027-02-03", "2/3/2027", "02/03/2027")
  expect cell(written, :past_date) == Cell { text: written, days: [march_1 - 26] }
}

test "any date reads back from both forms" (day: Day) {
  date = time.Date.from_day_number(day)
  expect read_date("{date}") == date
  expect read_date("{date.month}/{date.day}/{date.year.zero_pad(4)}") == date
}

test "nothing else passes for a date" {
  written = each(
    "pending",
    "2/30/2027",
    "2/29/2027",
    "13/1/2027",
    "0/1/2027",
    "2027/03/01",
    "3/1",
    "3/1/2027/1",
    "+3/1/2027",
    "3//2027",
    "3-1-2027",
    "2027-02-30",
    "46447",
    "1/1/2027;1/2/2027",
  )
  expect cell(written, :any_date).days.is_empty()
  expect cell(written, :any_date).problems
    == ["“{written}” isn't a date, such as 2027-03-01 or 3/1/2027."]
}

test "a short year isn't guessed at, and the reason says that it needs four digits" {
  written = each("3/1/27", "5/24/26", "05/04/06", "3/1/7", "3/1/027", "26-05-24")
  kind = each(Kind.past_date, :any_date, :past_dates)
  expect cell(written, kind).days.is_empty()
  expect cell(written, kind).problems
    == ["“{written}” isn't a date, such as 2027-03-01 or 3/1/2027. The year needs four digits."]
}

test "a date may be today, and only a hardship date or a last day may be later" {
  expect cell("3/1/2027", :past_date).problems.is_empty()
  expect cell("3/1/2027;3/2/2027", :past_dates).problems == ["March 2, 2027 is after today."]
  later = Column.all.filter(column => cell("12/31/9999", column.holds).problems.is_empty())
  expect later.filter(column => column.holds != :words) == [:hardship_date, :last_day]
}

test "a list has each item once, however it's written" {
  expect cell("tax office; pen ;TAX;", :agencies).agencies == [pensions, tax]
  expect cell("3/1/2027; 2027-02-28;;2027-03-01", :past_dates).days == [march_1 - 1, march_1]
  expect read_cell("; ;", :agencies, [], march_1) is none
}

test "each agency that isn't listed is a problem, and an inquiry goes to just one" {
  expect cell("FEMA; TAX; Tax Off", :agencies).problems == [
    "The board doesn't list “FEMA”. You can add it under Agencies.",
    "The board doesn't list “Tax Off”. You can add it under Agencies.",
  ]
  expect cell("PEN; TAX", :agency).agencies.is_empty()
}

test "a name that two agencies go by isn't guessed at" {
  var books = new_office()
  _ = books.add_agency("Tax", "Tax")
  expect read_cell("tax", :agency, books.agencies, march_1)
    == Cell { text: "tax", problems: ["More than one agency goes by “tax”. Use its other name."] }
}
