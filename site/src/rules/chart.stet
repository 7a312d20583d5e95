// Where things go in the chart of an agency's reply times. Across is in days, and down is the
// percentage of inquiries that are still unanswered.
import ./curve { Drop }

pub data Axis { span: Int, step: Int } where 0 < step <= span

// The axis stops at about three times the line, so that one very old inquiry can't squash the
// curve.
pub fn axis(longest_wait: Int, late_after: Int) -> Axis {
  wanted = max(7, max(late_after * 5 / 4, min(longest_wait, late_after * 3)))
  step =
    [1, 2, 5, 10, 20, 30, 60].first_where(it => it * 8 >= wanted) else wanted.ceil_div(800) * 100
  Axis { span: wanted.ceil_div(step) * step, step }
}

pub fn Axis.ticks(self) -> List<Int> { List.filled_by(@span / @step + 1, at => at * @step) }

// How far across the chart a day is. One that's past the end is put at the end.
pub fn Axis.percent(self, day: Int) -> F64 { F64(min(day, @span) * 100) / F64(@span) }

// The corners of the curve, as an SVG's `points`. Nothing is known past `last_day`, so it ends
// there.
pub fn corners(drops: [Drop], last_day: Int) -> Text {
  var points = "0,100", height = "100"
  for drop in drops {
    if drop.day > last_day { break }
    points.add(" {drop.day},{height}")
    height = (F64(drop.unanswered) * 100.0 / F64(curve.whole)).to_fixed(1)
    points.add(" {drop.day},{height}")
  }

  "{points} {last_day},{height}"
}

// The row for each day's dot, so that dots which would overlap are stacked. `days` is in order.
pub fn Axis.stack(self, days: [Int]) -> List<Int> {
  dot_width = 2.2
  var row_ends = List<F64>(), rows = List<Int>()
  for day in days {
    across = @percent(day)
    row = row_ends.find_where(end => across - end >= dot_width) else row_ends.size
    if row == row_ends.size { row_ends.push(across) } else { row_ends[row] = across }
    rows.push(row)
  }

  rows
}

test "the axis has room for the line, and ends on a tick" (longest_wait: u16, late_after: u16) {
  drawn = axis(longest_wait, late_after)
  expect drawn.span > late_after and drawn.ticks().last() == drawn.span and drawn.ticks().size <= 9
}

expect axis(40, 24) == Axis { span: 40, step: 5 } and axis(900, 24) == Axis { span: 80, step: 10 }
expect Axis { span: 100, step: 20 }.stack([5, 5, 6, 9, 100, 300]) == [0, 1, 2, 0, 0, 1]
