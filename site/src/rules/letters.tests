import ./helpers { add, asked, new_office, pensions, tax, today }
import ./permission { Permission }

fn names(books: Office, agency: AgencyId, day: Day = today) -> List<Text> {
  draft(books, agency, Outlook(books, day)).items.map(item => item.name)
}

test "a letter has its own agency's late and urgent cases, hardships first and then the oldest" {
  var books = new_office()
  add(edit books, "Late", [asked(tax, 31)])
  add(edit books, "On time", [asked(tax, 30)])
  add(edit books, "Later", [asked(tax, 60)], hardship: today + 15)
  add(edit books, "Urgent", [asked(tax, 0)], hardship: today + 14)
  add(edit books, "Late elsewhere", [asked(pensions, 60), asked(tax, 5)])
  add(edit books, "Answered", [asked(tax, 60), :answer(tax, today, "")], hardship: today)
  add(edit books, "Closed", [asked(tax, 60), :close(today, "")])
  expect names(books, tax) == ["Urgent", "Later", "Late"]
  expect names(books, pensions) == ["Late elsewhere"]
}

test "a permission that was withdrawn, was narrowed or has run out keeps a case out" {
  var books = new_office()
  only_pensions = Permission { agencies: [pensions], signed: 900 }
  until_today = Permission { agencies: [tax], signed: 900, last_day: today }
  add(edit books, "Withdrawn", [asked(tax, 40), :withdraw_permission], hardship: today)
  add(edit books, "Narrowed", [asked(tax, 40), asked(pensions, 40), :permit(only_pensions)])
  add(edit books, "Ending", [asked(tax, 40), :permit(until_today)])
  expect names(books, tax) == ["Ending"]
  expect names(books, tax, day: today + 1).is_empty()
  expect names(books, pensions) == ["Narrowed"]

  held = left_out(books, tax, Outlook(books, today))
  expect held.map(it => it.name) == ["Withdrawn", "Narrowed"]
  expect held.all(it => it.standing == :not_covered)
}

test "a chased case rests, and comes back with all the days that it has waited" {
  var books = new_office()
  add(edit books, "Late", [asked(tax, 40)])
  add(edit books, "Urgent", [asked(tax, 2)], hardship: today + 10)
  letter = draft(books, tax, Outlook(books, today))
  record_copying(edit books, letter)
  record_sending(edit books, tax, today)

  expect names(books, tax, day: today + 2).is_empty()
  expect names(books, tax, day: today + 3) == ["Urgent"]
  expect names(books, tax, day: today + 13) == ["Urgent"]
  again = draft(books, tax, Outlook(books, today + 14))
  expect again.items.map(item => Int(item.days_waited)) == [16, 54]
}
