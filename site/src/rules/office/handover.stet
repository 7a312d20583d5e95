// Passing the copies on when another board takes this one's place, by Undo, Redo or a restore.
part of office

// For Undo and Redo. They can't take back a copy that's on paper, so one that has been made since
// `snapshot` stands. `is_restore` says whether the change that's undone or redone was a restore.
pub fn Office.go_back_to(edit self, snapshot: Office, is_restore: Bool) {
  // The board is just as it was in the snapshot, apart from its copies.
  claim differs_only_in_copies(snapshot, self)
  claim if lists_every_agency(snapshot) { lists_every_agency(self) }

  // A copy that has been made since stands. Any other goes back, so it can be marked again.
  claim every at, case in snapshot.cases {
    every agency in snapshot.agencies {
      if is_copied_since(old self, snapshot, agency.id, is_restore) {
        inherits_copy(old self, snapshot, case, @cases[at], agency.id, is_restore)
      } else {
        keeps_copy(case, @cases[at], agency.id)
      }
    }
  }

  claim every agency in snapshot.agencies {
    inherits_count(old self, snapshot, @times_copied, agency.id, is_restore)
  }

  copied_since = snapshot.agencies
    .map(agency => agency.id)
    .filter(
      id => @count_of_copies(snapshot, id, is_restore) is some(count)
        and count != snapshot.times_copied.get(id)
    )
  matches = @matches(snapshot, is_restore)
  self = @hand_over_copies(snapshot, matches, copied_since, is_restore)
}

fn Office.matches(self, other: Office, is_restore: Bool) -> List<Match> {
  claim result.size == other.cases.size
  claim every at, case in other.cases { is_match(result[at], self, other, case, is_restore) }

  proof ids_rise(@cases)
  if is_restore {
    matching.across_restore(@cases, other.cases)
  } else {
    matching.by_id(@cases, other.cases)
  }
}

// Returns `other`, with this board's copies in place of its own for the agencies that are `kept`.
fn Office.hand_over_copies(
  self,
  other: Office,
  matches: [Match],
  kept: [AgencyId],
  is_restore: Bool,
) -> Office {
  proved require matches.size == other.cases.size
  proved require every at, case in other.cases {
    is_match(matches[at], self, other, case, is_restore)
  }

  claim differs_only_in_copies(other, result)
  claim every at, case in other.cases {
    every agency: AgencyId {
      if kept.has(agency) {
        inherits_copy(self, other, case, result.cases[at], agency, is_restore)
      } else {
        keeps_copy(case, result.cases[at], agency)
      }
    }
  }

  claim every id in kept {
    inherits_count(self, other, result.times_copied, id, is_restore)
  }

  var sources = Map<AgencyId, AgencyId>(), times_copied = other.times_copied
  for at, id in kept {
    invariant every done: AgencyId {
      sources.get(done)
        == if kept[..at].has(done) { @source_of_copy(other, done, is_restore) } else { none }
    }

    invariant every done: AgencyId {
      if kept[..at].has(done) {
        inherits_count(self, other, times_copied, done, is_restore)
      } else {
        times_copied.get(done) == other.times_copied.get(done)
      }
    }

    if @source_of_copy(other, id, is_restore) is some(source) { sources[id] = source }
    if @count_of_copies(other, id, is_restore) is some(count) { times_copied[id] = count }
  }

  heirs = List.filled_by(
    other.cases.size,
    at => with_copies_of(matches[at], other.cases[at], kept, sources),
  )
  prove every at, case in other.cases {
    every agency in kept {
      inherits_copy(self, other, case, heirs[at], agency, is_restore)
    }
  } by {
    match_passes_copies(matches[at], self, other, case, heirs[at], is_restore)
  }

  Office { ..other, cases: heirs, times_copied }
}

fn with_copies_of(
  same: Match,
  case: Case,
  kept: [AgencyId],
  sources: Map<AgencyId, AgencyId>,
) -> Case {
  claim cases.differs_only_in_copies(case, result)
  claim every agency: AgencyId {
    if not kept.has(agency) { keeps_copy(case, result, agency) }
  }

  claim every agency in kept { takes_copy(same, case, result, agency, sources.get(agency)) }

  case.with_copies(
    kept,
    agency => same.cases.any(mine => is_named(mine, sources.get(agency))),
    (inquiry, place) => same.cases.any(
      mine => has_copied(mine, sources.get(inquiry.agency), place, case, inquiry, same.has_twins)
    ),
  )
}

fn is_named(mine: Case, source: AgencyId?) -> Bool {
  source is some(id) and mine.is_named_in_copy(id)
}

// Whether `mine` has the same inquiry as this one of `theirs`, in that place in `source`'s copy.
fn has_copied(
  mine: Case,
  source: AgencyId?,
  place: Place,
  theirs: Case,
  inquiry: Inquiry,
  has_twins: Bool,
) -> Bool {
  mine.inquiries.any(
    it => it.agency == source
      and it.is_copied_as(place)
      and matching.is_same_inquiry(mine, it, theirs, inquiry, has_twins)
  )
}

// The agency here whose copy passes to this one of `other`'s. One that has had both of its names
// changed goes by its id, since a warning too many is safer than one too few.
fn Office.source_of_copy(self, other: Office, their_id: AgencyId, is_restore: Bool) -> AgencyId? {
  if not is_restore or @is_same_agency(their_id, other, their_id) { return their_id }
  if @agencies.first_where(it => @is_same_agency(it.id, other, their_id)) is some(mine) {
    return mine.id
  }

  if other.agencies.any(it => @is_same_agency(their_id, other, it.id)) { none } else { their_id }
}

fn Office.count_of_copies(self, other: Office, their_id: AgencyId, is_restore: Bool) -> Int? {
  @times_copied.get(try @source_of_copy(other, their_id, is_restore))
}

// The claims' own words for how a copy is passed on.

pub spec fn is_copied_since(
  books: Office,
  snapshot: Office,
  agency: AgencyId,
  is_restore: Bool,
) -> Bool {
  books.count_of_copies(snapshot, agency, is_restore) is some(count)
    and count != snapshot.times_copied.get(agency)
}

spec fn is_same_case(
  board: Office,
  mine: Case,
  other: Office,
  theirs: Case,
  is_restore: Bool,
) -> Bool {
  if is_restore {
    matching.is_same_case(board.cases, mine, other.cases, theirs)
  } else {
    mine.id == theirs.id
  }
}

spec fn is_match(
  found: Match,
  board: Office,
  other: Office,
  theirs: Case,
  is_restore: Bool,
) -> Bool {
  if is_restore {
    matching.is_match(found, board.cases, other.cases, theirs)
  } else {
    not found.has_twins and identical(found.cases, board.cases.filter(mine => mine.id == theirs.id))
  }
}

// `case`, of the `other` board, has become `now`. The agency's copy names it just if the board's
// named the same case, whatever their inquiries, and has each inquiry where the board's had it.
spec fn inherits_copy(
  board: Office,
  other: Office,
  case: Case,
  now: Case,
  agency: AgencyId,
  is_restore: Bool,
) -> Bool {
  opaque
  source = board.source_of_copy(other, agency, is_restore)
  has_twins = is_restore and matching.is_twin(case, board.cases, other.cases)
  now.is_named_in_copy(agency) == board.cases.any(
    mine => is_same_case(board, mine, other, case, is_restore) and is_named(mine, source)
  )
    and now.inquiries.size == case.inquiries.size
    and every nth, inquiry in case.inquiries {
      every place: Place {
        if inquiry.agency == agency {
          now.inquiries[nth].is_copied_as(place) == board.cases.any(
            mine => is_same_case(board, mine, other, case, is_restore)
              and has_copied(mine, source, place, case, inquiry, has_twins)
          )
        }
      }
    }
}

// The same, in terms of the case's match.
spec fn takes_copy(
  same: Match,
  case: Case,
  now: Case,
  agency: AgencyId,
  source: AgencyId?,
) -> Bool {
  opaque
  now.is_named_in_copy(agency) == same.cases.any(mine => is_named(mine, source))
    and now.inquiries.size == case.inquiries.size
    and every nth, inquiry in case.inquiries {
      every place: Place {
        if inquiry.agency == agency {
          now.inquiries[nth].is_copied_as(place) == same.cases.any(
            mine => has_copied(mine, source, place, case, inquiry, same.has_twins)
          )
        }
      }
    }
}

proof fn match_passes_copies(
  same: Match,
  board: Office,
  other: Office,
  case: Case,
  now: Case,
  is_restore: Bool,
) {
  require is_match(same, board, other, case, is_restore)
  claim every agency: AgencyId {
    if takes_copy(same, case, now, agency, board.source_of_copy(other, agency, is_restore)) {
      inherits_copy(board, other, case, now, agency, is_restore)
    }
  }

  prove same.has_twins == (is_restore and matching.is_twin(case, board.cases, other.cases))
  prove every mine in same.cases {
    is_same_case(board, mine, other, case, is_restore)
      and board.cases.any(it => identical(it, mine))
  }

  prove every mine in board.cases {
    if is_same_case(board, mine, other, case, is_restore) {
      same.cases.any(it => identical(it, mine))
    }
  }
}

spec fn inherits_count(
  board: Office,
  other: Office,
  counts: Map<AgencyId, Int>,
  agency: AgencyId,
  is_restore: Bool,
) -> Bool {
  counts.get(agency)
    == (board.count_of_copies(other, agency, is_restore) else other.times_copied.get(agency))
}
