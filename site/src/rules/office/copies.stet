// Making a letter's copy, marking it and discarding it.
part of office

// Whether this agency's letter has been copied or printed since it was last marked or discarded.
pub fn Office.has_copy(self, agency: AgencyId) -> Bool {
  claim result == any case in @cases {
    case.also_named_in.has(agency) or any inquiry in case.inquiries {
      inquiry.agency == agency and (inquiry.is_numbered_in_copy or inquiry.is_listed_in_copy)
    }
  }

  @cases.any(case => case.is_named_in_copy(agency))
}

// The unanswered inquiries in the copies that are yet to be marked.
pub fn Office.in_copies(self) -> List<Mention> {
  claim every mention: Mention { result.has(mention) == is_in_a_copy(self, mention) }

  @cases.flat_map(case => case.copied_as(:numbered) + case.copied_as(:listed))
}

pub fn Office.set_copy(edit self, agency: AgencyId, named: [Mention]) {
  claim differs_only_in_copies(old self, self)
  claim every other: AgencyId {
    @times_copied.get(other)
      == if other == agency {
        ((old @times_copied).get(agency) else 0) + 1
      } else {
        (old @times_copied).get(other)
      }
  }

  for edit case in @cases { case.set_copies([agency], named) }
  @times_copied.get_or_insert(agency, 0) += 1
}

// Records a reminder for each inquiry that's numbered in the agency's copy, and whose case is still
// due.
pub fn Office.mark_copy(edit self, agency: AgencyId, today: Day, is_due: pure fn(Case) -> Bool) {
  if not @has_copy(agency) { fail cases.Refusal.not_copied(agency) }
  for edit case in @cases { case.mark_copy(agency, is_due(case), today) }
}

pub fn Office.discard_copy(edit self, agency: AgencyId) {
  claim succeeds == old @has_copy(agency)
  claim if succeeds { not @has_copy(agency) } else { identical(self, old self) }

  // It records no reminder, or anything else, and no other agency's copy is touched.
  claim differs_only_in_copies(old self, self)
  claim every at, was in old @cases {
    every other: AgencyId {
      if other != agency { keeps_copy(was, @cases[at], other) }
    }
  }

  if not @has_copy(agency) { fail cases.Refusal.changed_elsewhere }
  for edit case in @cases { case.set_copies([agency], []) }
}

// The claims' own words for what's in a copy.

// Nothing differs but what's in a copy, and the counts of copies.
pub spec fn differs_only_in_copies(was: Office, now: Office) -> Bool {
  identical(now, Office { ..was, cases: now.cases, times_copied: now.times_copied })
    and now.cases.size == was.cases.size
    and every at, case in was.cases { cases.differs_only_in_copies(case, now.cases[at]) }
}

// A waiting inquiry with this agency, case, name and date has this place in a copy that's yet to be
// marked.
pub spec fn is_in_a_copy(books: Office, mention: Mention) -> Bool {
  any case in books.cases {
    any inquiry in case.inquiries {
      inquiry.is_copied_as(mention.place)
        and inquiry.answer is none
        and case.mention(inquiry, mention.place) == mention
    }
  }
}

spec fn keeps_copy(was: Case, now: Case, agency: AgencyId) -> Bool {
  opaque
  now.is_named_in_copy(agency) == was.is_named_in_copy(agency)
    and now.inquiries.size == was.inquiries.size
    and every nth, inquiry in was.inquiries {
      every place: Place {
        if inquiry.agency == agency {
          now.inquiries[nth].is_copied_as(place) == inquiry.is_copied_as(place)
        }
      }
    }
}
