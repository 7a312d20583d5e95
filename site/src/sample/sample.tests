import ../rules/attention
import ../rules/cases { Stage }
import ../rules/letters
import ../rules/pace { Outlook }
import ../rules/updates

const today = 20_000

test "the sample has about two hundred open cases, and shows each thing that the page does" {
  books = office(today)
  outlook = Outlook(books, today)
  expect 180 <= books.cases.count(case => case.is_open()) <= 220
  expect Set.of(books.cases.map(case => case.details.name)).size == books.cases.size
  expect Stage.all.all(stage => books.cases.any(case => case.stage() == stage))
  expect books.cases.any(case => attention.is_late(case, outlook))
  expect books.cases.any(case => attention.hardship_in(case, outlook) is not none)
  expect books.cases.any(case => updates.owed(case, outlook) is not none)

  left_out = books.agencies.flat_map(agency => letters.left_out(books, agency.id, outlook))
  expect left_out.any(it => it.standing == :not_covered)
  expect left_out.any(it => it.standing is :resting(_))
}

test "clearing the sample keeps the agencies, and the cases that were added since" {
  var books = office(today)
  _ = books.open_case(Details { name: "Ada", matter: "A real one", opened: today }, today)
  books.clear_samples()
  expect books.cases.map(case => case.details.name) == ["Ada"]
  expect books.agencies.size == 6 and not books.has_samples()
}
