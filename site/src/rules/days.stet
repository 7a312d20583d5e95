// Casework is counted in whole calendar days, so the rules keep each date as a day's number.
import time

pub type Day = time.DayNumber
pub type DayCount = Int where it >= 0

// January 1, 1990. No form or import takes an earlier date, which catches a year that's written as
// "27", and would be a wait of two thousand years.
pub const first: Day = 7305

// December 31, 9999, which is as far as dates go.
pub const last: Day = 2_932_896

// It's 0 if `until` is the earlier one, as it can be on a device whose clock has been put back.
pub fn elapsed(since: Day, until: Day) -> DayCount {
  claim result == max(0, until - since)

  if until < since { 0 } else { until - since }
}

// The latest of these days that has come. A later one is from a clock that ran ahead.
pub fn latest_by(listed: [Day], today: Day) -> Day? {
  claim if result is some(latest) { listed.has(latest) and latest <= today }
  claim every day in listed {
    if day <= today { result is some(latest) and day <= latest }
  }

  listed.filter(day => day <= today).max()
}

// As in "March 4, 2026". Letters are in English, whatever language the browser is set to.
pub fn in_full(day: Day) -> Text {
  date = time.Date.from_day_number(day)
  "{time.month_names[date.month - 1]} {date.day}, {date.year}"
}

pub fn count(days: Int) -> Text { days.with_noun("day", "days") }

expect in_full(0) == "January 1, 1970" and in_full(20_818) == "December 31, 2026"
expect in_full(first) == "January 1, 1990"
