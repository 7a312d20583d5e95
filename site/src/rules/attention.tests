import ./helpers { add, asked, new_office, pensions, tax, today }
import ./office { Office }

fn raised(books: Office) -> List<Text> {
  outlook = Outlook(books, today)
  books.cases.filter(case => is_raised(case, outlook)).map(case => case.details.name)
}

test "a card is raised on the day after its agency's line, and a reminder doesn't lower it" {
  var books = new_office()
  add(edit books, "On the line", [asked(tax, 30)])
  add(edit books, "Over", [asked(tax, 31)])
  add(edit books, "Reminded", [asked(tax, 31), :remind(tax)])
  add(edit books, "Answered late", [asked(tax, 90), :answer(tax, today, "")])
  add(edit books, "Closed", [asked(tax, 90), :close(today, "")])
  add(edit books, "One of two", [asked(tax, 1), asked(pensions, 40)])
  expect raised(books) == ["Over", "Reminded", "One of two"]
}

test "the same wait is late at a quick agency and not at a slow one" {
  var books = new_office()
  for _ in 0..5 {
    add(edit books, "Past", [asked(pensions, 95), :answer(pensions, today - 90, "")])
    add(edit books, "Past", [asked(tax, 95), :answer(tax, today - 35, "")])
  }

  add(edit books, "Quick", [asked(pensions, 6)])
  add(edit books, "Slow", [asked(tax, 59)])
  expect raised(books) == ["Quick"]
}

test "a hardship date raises a card from 14 days ahead until the case is closed" {
  var books = new_office()
  add(edit books, "Far off", [], hardship: today + 15)
  add(edit books, "Near", [], hardship: today + 14)
  add(edit books, "Gone by", [], hardship: today - 50)
  add(edit books, "Closed", [:close(today, "")], hardship: today)
  expect raised(books) == ["Near", "Gone by"]
}

test "hardships come first, then the latest, then those about to be late" {
  var books = new_office()
  add(edit books, "Fresh", [asked(tax, 2)])
  add(edit books, "Late", [asked(tax, 35)])
  add(edit books, "Next week", [asked(tax, 1)], hardship: today + 7)
  add(edit books, "Nearly late", [asked(tax, 29)])
  add(edit books, "Very late", [asked(pensions, 3), asked(tax, 80)])
  add(edit books, "Tomorrow", [asked(tax, 1)], hardship: today + 1)
  order = by_urgency(books.cases, Outlook(books, today)).map(case => case.details.name)
  expect order == ["Tomorrow", "Next week", "Very late", "Late", "Nearly late", "Fresh"]
}
