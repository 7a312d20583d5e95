import ./cases { Details }
import ./permission { Permission }

fn waits_of(answered: [DayCount], waiting: [DayCount]) -> List<Wait> {
  answered.map(days => Wait { days, is_answered: true })
    + waiting.map(days => Wait { days, is_answered: false })
}

fn pace_of(answered: [DayCount], waiting: [DayCount]) -> (Int?, Int, Basis) {
  learned = learn(waits_of(answered, waiting), 30)
  (learned.usual.map(day => Int(day)), learned.late_after, learned.basis)
}

test "four answers aren't enough to go on, and five are" {
  expect pace_of([], []) == (none, 30, :too_few_answers)
  expect pace_of([2, 4, 6, 8], [50, 50]) == (none, 30, :too_few_answers)
  expect pace_of([2, 4, 6, 8, 10], []) == (some(6), 8, :learned)
}

test "a waiting inquiry moves the line out" {
  expect pace_of([2, 4, 6, 8, 10], [50]) == (some(6), 10, :learned)
}

test "an agency that sits on many inquiries is held to its slowest answer or the office's rule" {
  expect pace_of([2, 4, 6, 8, 40], [90, 90]) == (some(8), 40, :too_many_waiting)
  expect pace_of([2, 4, 6, 8, 10], [90, 90, 90, 90, 90, 90]) == (none, 30, :too_many_waiting)
}

test "the limit shortens a line however it was reached, and says so only when it does" {
  (answered, waiting, line, basis): (List<DayCount>, List<DayCount>, Period, Basis) = each(
    ([], [], 30, :too_few_answers),
    ([2, 4, 6, 8, 10], [], 8, :learned),
    ([2, 4, 6, 8, 40], [90, 90], 40, :too_many_waiting),
  )
  learned = learn(waits_of(answered, waiting), 30)
  expect (learned.late_after, learned.basis) == (line, basis)
  expect learned.limited_to(line) == learned
  expect learned.limited_to(line - 1)
    == Pace { ..learned, late_after: line - 1, basis: :limited(line) }
}

test "an agency's waits come from all its own inquiries, and from no other agency's" {
  var books = Office()
  pensions = books.add_agency("Pensions", "PEN")
  tax = books.add_agency("Tax", "TAX")
  for sent in [10, 20, 30] {
    id = books.open_case(Details { name: "Ada", matter: "", opened: 0 }, 100)
    books.apply(id, :permit(Permission { agencies: [pensions, tax], signed: 0 }), 100)
    books.apply(id, :ask(pensions, sent, ""), 100)
  }

  books.apply(1, :answer(pensions, 15, ""), 100)
  books.apply(1, :ask(tax, 99, ""), 100)
  books.apply(2, :close(60, ""), 100)
  books.apply(3, :remind(pensions), 100)
  waits = books.waits_at(pensions, 100).map(wait => (Int(wait.days), wait.is_answered))
  expect waits == [(5, true), (40, false), (70, false)]
}
