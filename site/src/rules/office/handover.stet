// Passing the copies on when another board takes this one's place, by Undo, Redo or a restore.
part of office

// `other` is about to take the place of `board`.
pub data Handover { board: read Office, other: read Office, basis: Basis }

// For Undo and Redo. They can't take back a copy that's on paper, so one that has been made since
// `snapshot` stands.
pub fn Office.go_back_to(edit self, snapshot: Office, basis: Basis) {
  spec going = Handover { board: old self, other: snapshot, basis }

  // The board is just as it was in the snapshot, apart from its copies.
  claim differs_only_in_copies(snapshot, self)
  claim if lists_every_agency(snapshot) { lists_every_agency(self) }

  // A copy that has been made since stands. Any other goes back, so it can be marked again.
  claim every at, case in snapshot.cases {
    every agency in snapshot.agencies {
      if is_copied_since(going, agency.id) {
        inherits_copy(going, case, @cases[at], agency.id)
      } else {
        keeps_copy(case, @cases[at], agency.id)
      }
    }
  }

  claim every agency in snapshot.agencies { inherits_count(going, @times_copied, agency.id) }

  handover = Handover { board: self, other: snapshot, basis }
  copied_since = snapshot.agencies
    .map(agency => agency.id)
    .filter(
      id => handover.count_of_copies(id) is some(count) and count != snapshot.times_copied.get(id)
    )
  self = handover.pass_copies(handover.matches(), copied_since)
}

// A match for each of the other board's cases.
fn Handover.matches(self) -> List<Match> {
  claim are_matches(self, result)

  proof ids_rise(@board.cases)
  matching.find(@board.cases, @other.cases, @basis)
}

// Returns the other board, with this one's copies in place of its own for the agencies that are
// `kept`.
fn Handover.pass_copies(self, matches: [Match], kept: [AgencyId]) -> Office {
  proved require are_matches(self, matches)
  claim differs_only_in_copies(@other, result)
  claim every at, case in @other.cases {
    every agency: AgencyId {
      if kept.has(agency) {
        inherits_copy(self, case, result.cases[at], agency)
      } else {
        keeps_copy(case, result.cases[at], agency)
      }
    }
  }

  claim every id in kept { inherits_count(self, result.times_copied, id) }

  var sources = Map<AgencyId, AgencyId>(), times_copied = @other.times_copied
  for at, id in kept {
    invariant every done: AgencyId {
      sources.get(done) == if kept[..at].has(done) { @source_of_copy(done) } else { none }
    }

    invariant every done: AgencyId {
      if kept[..at].has(done) {
        inherits_count(self, times_copied, done)
      } else {
        times_copied.get(done) == @other.times_copied.get(done)
      }
    }

    if @source_of_copy(id) is some(source) { sources[id] = source }
    if @count_of_copies(id) is some(count) { times_copied[id] = count }
  }

  heirs = List.filled_by(
    @other.cases.size,
    at => with_copies_of(matches[at], @other.cases[at], kept, sources),
  )
  prove every at, case in @other.cases {
    every agency in kept { inherits_copy(self, case, heirs[at], agency) }
  } by {
    match_passes_copies(self, matches[at], case, heirs[at])
  }

  Office { ..@other, cases: heirs, times_copied }
}

fn with_copies_of(
  same: Match,
  case: Case,
  kept: [AgencyId],
  sources: Map<AgencyId, AgencyId>,
) -> Case {
  claim cases.differs_only_in_copies(case, result)
  claim every agency: AgencyId {
    if not kept.has(agency) { keeps_copy(case, result, agency) }
  }

  claim every agency in kept { takes_copy(same, case, result, agency, sources.get(agency)) }

  var heir = case
  for at, agency in kept {
    invariant cases.differs_only_in_copies(case, heir)
    invariant every done: AgencyId {
      if kept[..at].has(done) {
        takes_copy(same, case, heir, done, sources.get(done))
      } else {
        keeps_copy(case, heir, done)
      }
    }

    source = sources.get(agency)
    heir.set_copy(
      agency,
      (inquiry, place) => same.cases.any(
        mine => has_copied(mine, source, place, case, inquiry, same.has_twins)
      ),
      is_also_named: same.cases.any(mine => is_named(mine, source)),
    )
  }

  heir
}

fn is_named(mine: Case, source: AgencyId?) -> Bool {
  source is some(id) and mine.is_named_in_copy(id)
}

// Whether `mine` has the same inquiry as this one of `theirs`, in that place in `source`'s copy.
fn has_copied(
  mine: Case,
  source: AgencyId?,
  place: Place,
  theirs: Case,
  inquiry: Inquiry,
  has_twins: Bool,
) -> Bool {
  mine.inquiries.any(
    it => it.agency == source
      and it.is_copied_as(place)
      and matching.is_same_inquiry(mine, it, theirs, inquiry, has_twins)
  )
}

// The board's agency whose copy passes to this one of the other's. One that has had both of its
// names changed goes by its id, since a warning too many is safer than one too few.
fn Handover.source_of_copy(self, their_id: AgencyId) -> AgencyId? {
  (board, other) = (@board, @other)
  if @basis == :by_id or board.is_same_agency(their_id, other, their_id) { return their_id }
  if board.agencies.first_where(it => board.is_same_agency(it.id, other, their_id)) is some(mine) {
    return mine.id
  }

  is_another = other.agencies.any(it => board.is_same_agency(their_id, other, it.id))
  if is_another { none } else { their_id }
}

fn Handover.count_of_copies(self, their_id: AgencyId) -> Int? {
  @board.times_copied.get(try @source_of_copy(their_id))
}

// The claims' own words for how a copy is passed on.

pub spec fn is_copied_since(handover: Handover, agency: AgencyId) -> Bool {
  handover.count_of_copies(agency) is some(count)
    and count != handover.other.times_copied.get(agency)
}

spec fn are_matches(handover: Handover, matches: [Match]) -> Bool {
  (board, other) = (handover.board.cases, handover.other.cases)
  matches.size == other.size and every at, case in other {
    matching.is_match(matches[at], board, other, case, handover.basis)
  }
}

// `case`, of the other board, has become `now`. The agency's copy names it just if the board's
// named the same case, whatever their inquiries, and has each inquiry where the board's had it.
spec fn inherits_copy(handover: Handover, case: Case, now: Case, agency: AgencyId) -> Bool {
  opaque
  (board, other, basis) = (handover.board.cases, handover.other.cases, handover.basis)
  source = handover.source_of_copy(agency)
  has_twins = matching.is_twin(case, board, other, basis)
  now.is_named_in_copy(agency) == board.any(
    mine => matching.is_same_case(board, mine, other, case, basis) and is_named(mine, source)
  )
    and now.inquiries.size == case.inquiries.size
    and every nth, inquiry in case.inquiries {
      every place: Place {
        if inquiry.agency == agency {
          now.inquiries[nth].is_copied_as(place) == board.any(
            mine => matching.is_same_case(board, mine, other, case, basis)
              and has_copied(mine, source, place, case, inquiry, has_twins)
          )
        }
      }
    }
}

// The same, in terms of the case's match.
spec fn takes_copy(
  same: Match,
  case: Case,
  now: Case,
  agency: AgencyId,
  source: AgencyId?,
) -> Bool {
  opaque
  now.is_named_in_copy(agency) == same.cases.any(mine => is_named(mine, source))
    and now.inquiries.size == case.inquiries.size
    and every nth, inquiry in case.inquiries {
      every place: Place {
        if inquiry.agency == agency {
          now.inquiries[nth].is_copied_as(place) == same.cases.any(
            mine => has_copied(mine, source, place, case, inquiry, same.has_twins)
          )
        }
      }
    }
}

proof fn match_passes_copies(handover: Handover, same: Match, case: Case, now: Case) {
  spec board = handover.board.cases
  spec other = handover.other.cases

  require matching.is_match(same, board, other, case, handover.basis)

  claim every agency: AgencyId {
    if takes_copy(same, case, now, agency, handover.source_of_copy(agency)) {
      inherits_copy(handover, case, now, agency)
    }
  }

  prove same.has_twins == matching.is_twin(case, board, other, handover.basis)

  prove every mine in board {
    if matching.is_same_case(board, mine, other, case, handover.basis) {
      same.cases.any(it => identical(it, mine))
    }
  }
}

spec fn inherits_count(handover: Handover, counts: Map<AgencyId, Int>, agency: AgencyId) -> Bool {
  counts.get(agency)
    == (handover.count_of_copies(agency) else handover.other.times_copied.get(agency))
}
