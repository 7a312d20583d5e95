import ../rules/attention
import ../rules/cases { Stage }
import ../rules/letters
import ../rules/pace { Outlook }
import ../rules/updates
import ../views/fixture { mixed_office }

const today = 20_000

test "the sample has about two hundred open cases, and shows each thing that the page does" {
  books = office(today)
  outlook = Outlook(books, today)
  expect 180 <= books.cases.count(case => case.is_open()) <= 220
  expect Set.of(books.cases.map(case => case.details.name)).size == books.cases.size
  expect Stage.all.all(stage => books.cases.any(case => case.stage() == stage))
  expect books.cases.any(case => attention.is_late(case, outlook))
  expect books.cases.any(case => attention.hardship_in(case, outlook) is not none)
  expect books.cases.any(case => updates.owed(case, outlook) is not none)

  left_out = books.agencies.flat_map(agency => letters.left_out(books, agency.id, outlook))
  expect left_out.any(it => it.standing == :not_covered)
  expect left_out.any(it => it.standing is :resting(_))
}

test "clearing the sample keeps the agencies, and any real case" {
  var books = mixed_office()
  books.clear_samples()
  expect books.cases.map(case => case.details.name) == ["Omar"]
  expect books.agencies.size == 6 and not books.has_samples()
}

test "no case is opened until the last sample has gone" {
  var books = office(today)
  details = Details { name: "Ada", matter: "A real one", opened: today }
  for id in 1..480 { books.delete_case(id) }
  expect books.open_case(details, today) fails :among_samples
  books.delete_case(480)
  _ = books.open_case(details, today)
  expect books.cases.size == 1 and not books.has_samples()
}
