// What a constituent has allowed the office to discuss, and with whom.
import ./days { Day }

pub type AgencyId = Int

// `last_day` is none for a permission that doesn't run out.
pub data Permission { agencies: List<AgencyId>, signed: Day, last_day: Day? = none }

pub fn Permission.has_run_out(self, day: Day) -> Bool { @last_day is some(last) and last < day }

pub fn Permission.covers(self, agency: AgencyId, day: Day) -> Bool {
  claim result == (@agencies.has(agency) and @signed <= day <= (@last_day else day))

  @agencies.has(agency) and @signed <= day and not @has_run_out(day)
}

test "a permission covers the agencies that it names, from its first day to its last" {
  permission = Permission { agencies: [1, 3], signed: 10, last_day: 20 }
  expect permission.covers(1, 10) and permission.covers(3, 20)
  expect not permission.covers(2, 15)
  expect not permission.covers(1, 9) and not permission.covers(1, 21)
  expect Permission { ..permission, last_day: none }.covers(1, 100_000)
}
