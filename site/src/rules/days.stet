// Casework is counted in whole calendar days, so the rules keep each date as a day's number.
import time

pub type Day = time.DayNumber
pub type DayCount = Int where it >= 0

// It's 0 if `until` is the earlier one, as it can be on a device whose clock has been put back.
pub fn elapsed(since: Day, until: Day) -> DayCount {
  claim result == max(0, until - since)

  if until < since { 0 } else { until - since }
}
