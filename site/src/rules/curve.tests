fn waits_of(answered: [DayCount], waiting: [DayCount]) -> List<Wait> {
  answered.map(days => Wait { days, is_answered: true })
    + waiting.map(days => Wait { days, is_answered: false })
}

// This is the treated group of Freireich's 1963 trial, whose curve is in most textbooks.
test "the curve matches the published one for a well-known data set" {
  drops = estimate(
    waits_of([6, 6, 6, 7, 10, 13, 16, 22, 23], [6, 9, 10, 11, 17, 19, 20, 25, 32, 32, 34, 35])
  )
  thousandths = drops.map(drop => (drop.day, (drop.unanswered + 500_000) / 1_000_000))
  expect thousandths == [(6, 857), (7, 807), (10, 753), (13, 690), (16, 627), (22, 538), (23, 448)]
  expect day_reaching(drops, 50) == 23
  expect day_reaching(drops, 80) is none
}

test "inquiries that are still out make an agency look slower" {
  expect day_reaching(estimate(waits_of([10, 20, 30], [])), 50) == 20
  expect day_reaching(estimate(waits_of([10, 20, 30], [40, 40])), 50) == 30
  expect day_reaching(estimate(waits_of([10, 20, 30], [40, 40, 40, 40])), 50) is none
}

test "inquiries that have only just gone out change nothing" {
  expect estimate(waits_of([10, 20, 30], [0, 1, 9])) == estimate(waits_of([10, 20, 30], []))
}

test "with no answers there's no curve" {
  expect estimate([]).is_empty() and estimate(waits_of([], [5, 500])).is_empty()
}

test "an exact half or four fifths is reached on its own day" {
  size = each(1..=40)
  drops = estimate(waits_of(List.filled_by(size * 10, at => at + 1), []))
  expect day_reaching(drops, 50) == size * 5
  expect day_reaching(drops, 80) == size * 8
}

// Efron's way to the same curve: each unanswered inquiry hands its weight on, in equal parts, to
// those that waited longer.
test "the curve matches one made by handing weights on" (drawn: List<(u8, Bool)>) {
  waits = drawn
    .map(((days, is_answered)) => Wait { days: days % 20, is_answered })
    .sorted_by(wait => (wait.days, not wait.is_answered))
  var weight = 1.0 / F64(max(1, waits.size)), left = 1.0, expected = Map<Int, F64>()
  for at, wait in waits {
    if wait.is_answered {
      left -= weight
      expected[wait.days] = left
    } else {
      weight += weight / F64(max(1, waits.size - at - 1))
    }
  }

  drops = estimate(waits.reversed())
  expect drops.map(drop => Int(drop.day)) == expected.keys()
  for drop in drops {
    expect (F64(drop.unanswered) / F64(whole) - (expected.get(drop.day) else 9.0)).abs() < 0.000001
  }
}
