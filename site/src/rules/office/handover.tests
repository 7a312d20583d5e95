// What becomes of a letter's copy in an Undo, a Redo or a restore.
import ../helpers {
  add, asked, copied_with_list, copy_letter, named_in_copy, new_office, reminded_by_marking, tax,
  today,
}
import ../letters

test "going back past a copy keeps it, but not for another case that takes the same id" {
  var books = new_office()
  add(edit books, "Ada", [asked(tax, 40)])
  snapshot = copy books
  undone = add(edit books, "Undone", [asked(tax, 40)])
  copy_letter(edit books)
  books.go_back_to(snapshot, :by_id)
  expect add(edit books, "Bo", [asked(tax, 40)]) == undone
  expect reminded_by_marking(books) == ["Ada"]
}

test "a restored board's own copy is dropped, and the latest one fits only the same inquiries" {
  var books = new_office(), backup = new_office()
  for name in ["Ada", "Bo", "Cy"] { add(edit books, name, [asked(tax, 40)]) }
  for (name, waited) in [("Ada", 40), ("Someone else", 40), ("Cy", 50), ("Di", 40)] {
    add(edit backup, name, [asked(tax, waited)])
  }

  copy_letter(edit backup)
  var never_copied = copy books
  never_copied.restore(backup, [], today)
  expect reminded_by_marking(never_copied) fails :not_copied(2)

  copy_letter(edit books)
  books.restore(backup, [], today)
  expect reminded_by_marking(books) == ["Ada"]
}

test "going back or restoring keeps the latest copy's list, and keeps it a list" {
  var earlier = new_office()
  for (name, waited) in [("Ada", 40), ("Bo", 5), ("Someone else", 5)] {
    add(edit earlier, name, [asked(tax, waited)])
  }

  earlier.policy.limit_days = 1
  var books = copied_with_list()
  if each(true, false) {
    books.go_back_to(earlier, :by_name)
  } else {
    books.restore(earlier, [], today)
  }

  expect named_in_copy(books) == ["Ada", "Bo"]
  expect reminded_by_marking(books) == ["Ada"]
}

test "a copy outlasts a restore though both of its agency's names have been changed" {
  var books = copied_with_list()
  books.revise_agency(Agency { id: tax, name: "Revenue", short_name: "REV" })
  books.restore(copied_with_list(), [], today)
  expect letters.uncovered_in_copy(books, tax, today) == ["Ada", "Bo", "Cy"]
}

fn twins(references: [Text]) -> Office {
  var books = new_office()
  for reference in references { add(edit books, "Ada", [:ask(tax, today - 40, reference)]) }
  books
}

test "among cases that are alike, a restore warns of all, and reminds none that wasn't copied" {
  var books = twins(["T-1", "T-2"])
  books.apply(2, :withdraw_permission, today)
  copy_letter(edit books)
  is_swapped = each(false, true)
  books.restore(twins(if is_swapped { ["T-2", "T-1"] } else { ["T-1", "T-2"] }), [1, 2], today)
  expect named_in_copy(books) == ["Ada", "Ada"]
  letters.record_sending(edit books, tax, today)
  expect books.cases.map(case => case.inquiries[0].reminders.has(today)) == [not is_swapped, false]
}

test "a restore doesn't pass an answered inquiry's place in a copy to the next, sent the same day" {
  var books = new_office()
  id = add(edit books, "Ada", [asked(tax, 40)])
  copy_letter(edit books)
  for step in [:answer(tax, today, ""), asked(tax, 40)] { books.apply(id, step, today) }
  books.restore(copy books, [], today)
  expect named_in_copy(books) == ["Ada"] and reminded_by_marking(books).is_empty()
}
