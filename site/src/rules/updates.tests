import ./helpers { add, asked, new_office, pensions, tax, today }

fn owed_on(books: Office, day: Day) -> Owed? { owed(books.cases[0], Outlook(books, day)) }

test "an open case is owed an update after 30 days of silence" {
  var books = new_office()
  add(edit books, "Ada", [])
  expect owed_on(books, today - 71) is none
  expect owed_on(books, today - 70) == Owed { reason: :silence, since: today - 100 }
  books.apply(1, :tell, today)
  expect owed_on(books, today + 29) is none
  expect owed_on(books, today + 30) == Owed { reason: :silence, since: today }
}

test "an answer is owed even if the constituent was called earlier that day" {
  var books = new_office()
  add(edit books, "Ada", [asked(tax, 9), :tell, :answer(tax, today - 2, "")])
  expect owed_on(books, today) == Owed { reason: :answered, since: today - 2 }
  books.apply(1, :tell, today)
  expect owed_on(books, today) is none
}

test "a closed case is owed one last update, and then no more" {
  var books = new_office()
  add(edit books, "Ada", [:tell, :close(today, "")])
  expect owed_on(books, today) == Owed { reason: :closed, since: today }
  books.apply(1, :tell, today)
  expect owed_on(books, today + 500) is none
}

test "the message says how each inquiry stands, and leaves out the office's notes" {
  var books = new_office()
  add(edit books, "Ada", [
    asked(tax, 9),
    :answer(tax, today, "A refund is on its way"),
    asked(pensions, 31),
    :remind(pensions),
  ])
  expect message(books.cases[0], books, Outlook(books, today)).split_text("\n\n").list() == [
    "Dear Ada,",
    "I am writing with an update on your case: Ada's matter.",
    "We wrote to Tax Office on September 18, 1992. They answered on September 27, 1992. A refund is on its way.",
    "We wrote to Pensions Office on August 27, 1992. We are still waiting for their answer. That is longer than we would expect. We reminded them on September 27, 1992.",
    "Sincerely,\nConstituent Services",
  ]
}

test "the message for a case that was closed unanswered doesn't say that we're still waiting" {
  var books = new_office()
  add(edit books, "Ada", [asked(tax, 40), :close(today, "Moved away")])
  paragraphs = message(books.cases[0], books, Outlook(books, today)).split_text("\n\n").list()
  expect paragraphs[2..4] == [
    "We wrote to Tax Office on August 18, 1992. We did not receive an answer.",
    "We closed your case on September 27, 1992. Moved away.",
  ]
}
