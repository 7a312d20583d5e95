// Restoring a backup, which mustn't widen a permission unasked.
part of office

// A case for which a backup would let the office write to these `agencies`, when the board doesn't.
// `allowed` is what both permissions allow. Both give the backup's ids for the agencies.
pub data Widening {
  key case_id: CaseId,
  name: Text,
  agencies: List<AgencyId>,
  allowed: Permission?,
}

pub fn Office.widenings(self, backup: Office, today: Day) -> List<Widening> {
  claim every case in backup.cases {
    result.any(row => row.case_id == case.id) == is_widened(self, backup, case, today)
  }

  claim every row in result {
    any case in backup.cases {
      row.case_id == case.id and row.name == case.details.name and every agency: AgencyId {
        row.agencies.has(agency) == gains(self, backup, case, agency, today)
      }
    }
  }

  proof ids_rise(backup.cases)
  matches = Handover { board: self, other: backup, basis: :by_name }.matches()
  var rows = List<Widening>()
  for at, case in backup.cases {
    if @widening(backup, case, matches[at], today) is some(row) { rows.push(row) }
  }

  rows
}

fn Office.widening(self, backup: Office, case: Case, same: Match, today: Day) -> Widening? {
  proved require matching.is_match(same, @cases, backup.cases, case, :by_name)
  claim (result is not none) == is_widened(self, backup, case, today)
  claim if result is some(row) { row.case_id == case.id and row.name == case.details.name }
  claim if result is some(row) {
    every agency: AgencyId {
      row.agencies.has(agency) == gains(self, backup, case, agency, today)
    }
  }

  claim if result is some(row) {
    every agency: AgencyId {
      every day: Day {
        if case.may_contact(agency, day) {
          (row.allowed?.covers(agency, day) else false)
            == board_allows(self, backup, case, agency, day)
        }
      }
    }
  }

  offered = try case.permission
  var allowed: Permission? = offered
  for at, mine in same.cases {
    invariant every agency: AgencyId {
      every day: Day {
        (allowed?.covers(agency, day) else false)
          == (offered.covers(agency, day)
            and same.cases[..at].all(it => allows(self, it, backup, agency, day)))
      }
    }

    allowed = permission.common(allowed, @permission_for(backup, mine, offered.agencies))
  }

  prove every agency in offered.agencies {
    every day: Day {
      (allowed?.covers(agency, day) else false)
        == (offered.covers(agency, day) and board_allows(self, backup, case, agency, day))
    }
  }

  agencies = offered.beyond(allowed, today)
  if agencies.is_empty() { return none }
  prove offered.agencies.has(agencies[0]) and gains(self, backup, case, agencies[0], today)
  Widening { case_id: case.id, name: case.details.name, agencies, allowed }
}

// What `mine` allows, of these agencies of the backup's.
fn Office.permission_for(self, backup: Office, mine: Case, theirs: [AgencyId]) -> Permission? {
  claim every agency: AgencyId {
    every day: Day {
      (result?.covers(agency, day) else false)
        == (theirs.has(agency) and allows(self, mine, backup, agency, day))
    }
  }

  given = try mine.permission
  agencies =
    theirs.filter(their_id => given.agencies.any(id => @is_same_agency(id, backup, their_id)))
  Permission { ..given, agencies }
}

// The copies that a backup tells of may have been marked or replaced since. `ticked` are the cases
// for which the caseworker has chosen the backup's permission.
pub fn Office.restore(edit self, backup: Office, ticked: [CaseId], today: Day) {
  spec going = Handover { board: old self, other: backup, basis: :by_name }

  // Without her tick, she can't write to any agency about a case on the board, today or later,
  // unless she could before.
  claim every at, case in backup.cases {
    if not ticked.has(case.id) {
      every agency: AgencyId {
        every day: Day {
          if day >= today and @cases[at].may_contact(agency, day) {
            board_allows(old self, backup, case, agency, day)
          }
        }
      }
    }
  }

  // The board is just as it is in the backup, apart from its copies and some permissions.
  claim identical(self, Office { ..backup, cases: @cases, times_copied: @times_copied })
  claim @cases.size == backup.cases.size
  claim every at, case in backup.cases {
    cases.differs_only_in_copies_and_permission(case, @cases[at])
  }

  // A case that's listed and not ticked keeps just what both allow. Any other has the backup's.
  claim every at, case in backup.cases {
    if is_widened(old self, backup, case, today) and not ticked.has(case.id) {
      keeps_what_both_allow(old self, backup, case, @cases[at].permission)
    } else {
      @cases[at].permission == case.permission
    }
  }

  claim if lists_every_agency(backup) { lists_every_agency(self) }

  // The backup's copies are dropped, and the latest stands for those whom it named.
  claim every at, case in backup.cases {
    every agency in backup.agencies { inherits_copy(going, case, @cases[at], agency.id) }
  }

  claim every agency in backup.agencies { inherits_count(going, @times_copied, agency.id) }

  handover = Handover { board: self, other: backup, basis: :by_name }
  matches = handover.matches()
  var restored = handover.pass_copies(matches, backup.agencies.map(agency => agency.id))
  for at, edit case in restored.cases {
    invariant every done in 0..at {
      (was, now) = (backup.cases[done], restored.cases[done])
      if is_widened(self, backup, was, today) and not ticked.has(was.id) {
        keeps_what_both_allow(self, backup, was, now.permission)
      } else {
        now.permission == was.permission
      }
    }

    invariant every done in 0..at {
      (restored.cases[done].permission?.agencies else []).all(
        id => (backup.cases[done].permission?.agencies else []).has(id)
      )
    }

    if not ticked.has(case.id)
        and @widening(backup, backup.cases[at], matches[at], today) is some(widening) {
      case.limit_permission(widening.allowed)
    }
  }

  self = restored
}

// The claims' own words for what a board and a backup allow.

// Each case on the board that's the same as this one of the backup's lets the office write, on that
// day, to that agency of the backup's.
spec fn board_allows(
  board: Office,
  backup: Office,
  case: Case,
  agency: AgencyId,
  day: Day,
) -> Bool {
  opaque
  every mine in board.cases {
    if matching.is_same_case(board.cases, mine, backup.cases, case, :by_name) {
      allows(board, mine, backup, agency, day)
    }
  }
}

spec fn allows(board: Office, mine: Case, backup: Office, agency: AgencyId, day: Day) -> Bool {
  opaque
  any id in mine.permission?.agencies else [] {
    board.is_same_agency(id, backup, agency) and mine.may_contact(id, day)
  }
}

// The backup's permission covers the agency, today or on a later day, when the board's doesn't.
spec fn gains(board: Office, backup: Office, case: Case, agency: AgencyId, today: Day) -> Bool {
  any day: Day {
    day >= today
      and case.may_contact(agency, day)
      and not board_allows(board, backup, case, agency, day)
  }
}

spec fn is_widened(board: Office, backup: Office, case: Case, today: Day) -> Bool {
  opaque
  any agency in case.permission?.agencies else [] { gains(board, backup, case, agency, today) }
}

spec fn keeps_what_both_allow(
  board: Office,
  backup: Office,
  case: Case,
  kept: Permission?,
) -> Bool {
  opaque
  every agency: AgencyId {
    every day: Day {
      (kept?.covers(agency, day) else false)
        == (case.may_contact(agency, day) and board_allows(board, backup, case, agency, day))
    }
  }
}
