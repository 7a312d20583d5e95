import ./cases { Details, Step }
import ./helpers {
  add, asked, copied_with_list, copy_letter, listing_office, named_in_copy, new_office, pensions,
  reminded_by_marking, tax, today,
}
import ./office
import ./permission { Permission }

fn names(books: Office, agency: AgencyId, day: Day = today) -> List<Text> {
  draft(books, agency, Outlook(books, day)).items.map(item => item.name)
}

test "a letter has its own agency's late and urgent cases, hardships first and then the oldest" {
  var books = new_office()
  add(edit books, "Late", [asked(tax, 31)])
  add(edit books, "On time", [asked(tax, 30)])
  add(edit books, "Later", [asked(tax, 60)], hardship: today + 15)
  add(edit books, "Urgent", [asked(tax, 0)], hardship: today + 14)
  add(edit books, "Late elsewhere", [asked(pensions, 60), asked(tax, 5)])
  add(edit books, "Answered", [asked(tax, 60), :answer(tax, today, "")], hardship: today)
  add(edit books, "Closed", [asked(tax, 60), :close(today, "")])
  expect names(books, tax) == ["Urgent", "Later", "Late"]
  expect names(books, pensions) == ["Late elsewhere"]
}

test "a permission that was withdrawn, was narrowed or has run out keeps a case out" {
  var books = new_office()
  only_pensions = Permission { agencies: [pensions], signed: today - 100 }
  until_today = Permission { agencies: [tax], signed: today - 100, last_day: today }
  add(edit books, "Withdrawn", [asked(tax, 40), :withdraw_permission], hardship: today)
  add(edit books, "Narrowed", [asked(tax, 40), asked(pensions, 40), :permit(only_pensions)])
  add(edit books, "Ending", [asked(tax, 40), :permit(until_today)])
  expect names(books, tax) == ["Ending"]
  expect names(books, tax, day: today + 1).is_empty()
  expect names(books, pensions) == ["Narrowed"]

  held = left_out(books, tax, Outlook(books, today))
  expect held.map(it => it.name) == ["Withdrawn", "Narrowed"]
  expect held.all(it => it.standing == :not_covered)
}

test "a chased case rests, and comes back with all the days that it has waited" {
  var books = new_office()
  add(edit books, "Late", [asked(tax, 40)])
  add(edit books, "Urgent", [asked(tax, 2)], hardship: today + 10)
  letter = draft(books, tax, Outlook(books, today))
  record_copying(edit books, letter)
  record_sending(edit books, tax, today)

  expect names(books, tax, day: today + 2).is_empty()
  expect names(books, tax, day: today + 3) == ["Urgent"]
  expect names(books, tax, day: today + 13) == ["Urgent"]
  again = draft(books, tax, Outlook(books, today + 14))
  expect again.items.map(item => Int(item.days_waited)) == [16, 54]
}

fn others(books: Office, agency: AgencyId = tax, day: Day = today) -> List<Text> {
  draft(books, agency, Outlook(books, day)).others.map(other => other.name)
}

test "a list has the agency's other waiting inquiries, oldest first and then as they came" {
  var books = listing_office()
  add(edit books, "Zed", [asked(tax, 5)])
  add(edit books, "Late", [asked(tax, 31)])
  add(edit books, "Urgent", [asked(tax, 1)], hardship: today)
  add(edit books, "Abe", [asked(tax, 5), asked(pensions, 60)])
  add(edit books, "Chased", [asked(tax, 60), :remind(tax)])
  add(edit books, "Elsewhere", [asked(pensions, 5)])
  add(edit books, "Answered", [asked(tax, 5), :answer(tax, today, "")])
  add(edit books, "Closed", [asked(tax, 5), :close(today, "")])
  add(edit books, "Asked again", [asked(tax, 70), :answer(tax, today - 60, ""), asked(tax, 2)])
  expect names(books, tax) == ["Urgent", "Late"]
  expect others(books) == ["Chased", "Zed", "Abe", "Asked again"]
  expect names(books, pensions) == ["Abe"] and others(books, agency: pensions).is_empty()
}

test "a list names nobody whose permission doesn't cover the agency today, late or not" {
  var books = listing_office()
  steps: List<Step> = each([asked(tax, 5)], [asked(tax, 40), :remind(tax)])
  only_pensions = Permission { agencies: [pensions], signed: today - 100 }
  until_today = Permission { agencies: [tax], signed: today - 100, last_day: today }
  add(edit books, "Withdrawn", steps + [:withdraw_permission])
  add(edit books, "Narrowed", steps + [:permit(only_pensions)])
  add(edit books, "Ending", steps + [:permit(until_today)])
  expect others(books) == ["Ending"]
  expect others(books, day: today + 1).is_empty()
}

test "a copy follows its inquiry through corrections, and doesn't pass to the next one" {
  var books = new_office()
  renamed = add(edit books, "Renmaed", [asked(tax, 40)])
  unanswered = add(edit books, "Not answered after all", [asked(tax, 40)])
  again = add(edit books, "Asked again", [asked(tax, 40)])
  removed = add(edit books, "Entered again", [asked(tax, 40)])
  copy_letter(edit books)

  books.apply(renamed, :revise(Details { ..books.cases[0].details, name: "Renamed" }), today)
  books.correct(renamed, 0, :set_reference("T-1"))
  for id in [unanswered, again] { books.apply(id, :answer(tax, today, ""), today) }
  books.correct(unanswered, 0, :take_back_answer)
  books.correct(removed, 0, :remove)
  for id in [again, removed] { books.apply(id, asked(tax, 40), today) }
  expect names(books, tax).size == 4
  expect count_copied(books, draft(books, tax, Outlook(books, today))) == 2
  expect reminded_by_marking(books) == ["Renamed", "Not answered after all"]
}

test "a case that's in two agencies' letters is marked for each by itself" {
  var books = new_office()
  add(edit books, "Ada", [asked(tax, 40), asked(pensions, 40)])
  copy_letter(edit books)
  expect reminded_by_marking(books, agency: pensions) fails :not_copied(1)
  copy_letter(edit books, agency: pensions)
  record_sending(edit books, tax, today)
  expect names(books, tax).is_empty() and names(books, pensions) == ["Ada"]
  expect reminded_by_marking(books, agency: pensions) == ["Ada"]
}

test "one who was only in the copy's list isn't reminded, even if they're numbered by then" {
  var books = copied_with_list()
  books.policy.limit_days = 1
  expect names(books, tax) == ["Ada", "Bo", "Cy"]
  expect count_copied(books, draft(books, tax, Outlook(books, today))) == 1
  expect reminded_by_marking(books) == ["Ada"]
  copy_letter(edit books)
  expect reminded_by_marking(books) == ["Ada", "Bo", "Cy"]
}

test "one who was numbered in the copy isn't reminded if they're only in the list by then" {
  var books = copied_with_list()
  books.policy.fallback_days = 60
  expect others(books) == ["Ada", "Bo", "Cy"] and reminded_by_marking(books).is_empty()
}

test "a copy names those in its list until it's marked or replaced, whatever the box says since" {
  var books = copied_with_list()
  add(edit books, "Added since", [asked(tax, 5)])
  books.revise_agency(new_office().agencies[1])
  expect named_in_copy(books) == ["Ada", "Bo", "Cy"]

  var marked = copy books
  record_sending(edit marked, tax, today)
  expect named_in_copy(marked).is_empty()
  copy_letter(edit books)
  expect named_in_copy(books) == ["Ada"]
}

test "a copy whose numbered case has been deleted can still be marked, which reminds nobody" {
  var books = copied_with_list()
  books.delete_case(1)
  expect named_in_copy(books) == ["Bo", "Cy"]
  record_sending(edit books, tax, today)
  expect named_in_copy(books).is_empty()
  expect books.cases.all(case => case.inquiries[0].reminders.is_empty())
}
