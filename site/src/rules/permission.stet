// What a constituent has allowed the office to discuss, and with whom.
import ./days { Day }

pub type AgencyId = Int

// `last_day` is none for a permission that doesn't run out.
pub data Permission { agencies: List<AgencyId>, signed: Day, last_day: Day? = none }

pub fn Permission.has_run_out(self, day: Day) -> Bool { @last_day is some(last) and last < day }

pub fn Permission.covers(self, agency: AgencyId, day: Day) -> Bool {
  claim result == (@agencies.has(agency) and @signed <= day <= (@last_day else day))

  @agencies.has(agency) and @signed <= day and not @has_run_out(day)
}

// The agencies that are on both, from the later signing to the earlier last day.
fn Permission.overlap(self, other: Permission) -> Permission? {
  claim (result is none) == not @agencies.any(agency => other.agencies.has(agency))
  claim if result is some(both) {
    both.agencies == @agencies.filter(agency => other.agencies.has(agency))
      and both.signed == max(@signed, other.signed)
      and every day: Day {
        both.has_run_out(day) == (@has_run_out(day) or other.has_run_out(day))
      }
  }

  agencies = @agencies.filter(agency => other.agencies.has(agency))
  if agencies.is_empty() { return none }
  last_day = match (@last_day, other.last_day) {
    (some(first), some(second)) => some(min(first, second))
    (some(_), none) => @last_day
    (none, _) => other.last_day
  }

  Permission { agencies, signed: max(@signed, other.signed), last_day }
}

// Nothing is allowed if either has no permission on file.
pub fn common(first: Permission?, second: Permission?) -> Permission? {
  claim every agency: AgencyId {
    every day: Day {
      (result?.covers(agency, day) else false)
        == ((first?.covers(agency, day) else false) and (second?.covers(agency, day) else false))
    }
  }

  (try first).overlap(try second)
}

// The agencies that this covers, today or on a later day, when `other` doesn't.
pub fn Permission.beyond(self, other: Permission?, today: Day) -> List<AgencyId> {
  claim every agency: AgencyId {
    result.has(agency) == any day: Day {
      day >= today and @covers(agency, day) and not (other?.covers(agency, day) else false)
    }
  }

  // A permission has no gaps, so one that covers both ends covers the days between.
  (first, last) = (max(today, @signed), @last_day else days.last)
  if last < first { return [] }
  @agencies.filter(
    agency => not (other is some(it) and it.covers(agency, first) and it.covers(agency, last))
  )
}

test "a permission covers the agencies that it names, from its first day to its last" {
  permission = Permission { agencies: [1, 3], signed: 10, last_day: 20 }
  expect permission.covers(1, 10) and permission.covers(3, 20)
  expect not permission.covers(2, 15)
  expect not permission.covers(1, 9) and not permission.covers(1, 21)
  expect Permission { ..permission, last_day: none }.covers(1, 100_000)
}
