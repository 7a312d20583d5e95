// Making a letter's copy, marking it and discarding it.
//
// A copy is an agency's letter as it was when Copy or Print was last pressed, until that's marked
// as sent or discarded. Its words aren't kept. Each case keeps its own part in it, so that the copy
// follows the case through a renaming or a correction:
//
// - An inquiry has a `Place` in its agency's copy, or none. That's kept in its two fields
//   `is_numbered_in_copy` and `is_listed_in_copy`, so a later inquiry can't pass for it. Marking
//   reminds only those that are numbered.
// - `Case.also_named_in` has the agencies whose copies name the case whatever its inquiries, as
//   after the one that was copied has been removed or undone. The warning not to send a copy goes
//   by this and by both places, which `Case.is_named_in_copy` puts together.
// - `Office.times_copied` doesn't say who's in a copy. It lets Undo tell whether there has been a
//   newer one (handover.stet).
//
// A `Mention` is never saved. It's how a letter that has been drawn points to an inquiry and its
// place. `Case.set_copy` writes a case's part, for a new copy and for one that's handed over.
part of office

// Whether this agency's letter has been copied or printed since it was last marked or discarded.
pub fn Office.has_copy(self, agency: AgencyId) -> Bool {
  claim result == any case in @cases {
    case.also_named_in.has(agency) or any inquiry in case.inquiries {
      inquiry.agency == agency and (inquiry.is_numbered_in_copy or inquiry.is_listed_in_copy)
    }
  }

  @cases.any(case => case.is_named_in_copy(agency))
}

// The unanswered inquiries that are numbered in the copies that are yet to be marked.
pub fn Office.numbered_in_copies(self) -> List<Mention> {
  claim every mention: Mention { result.has(mention) == is_numbered_in_a_copy(self, mention) }

  @cases.flat_map(case => case.numbered_in_copies())
}

pub fn Office.set_copy(edit self, agency: AgencyId, named: [Mention]) {
  claim differs_only_in_copies(old self, self)
  claim every other: AgencyId {
    @times_copied.get(other)
      == if other == agency {
        ((old @times_copied).get(agency) else 0) + 1
      } else {
        (old @times_copied).get(other)
      }
  }

  for edit case in @cases {
    (case_id, name) = (case.id, case.details.name)
    case.set_copy(
      agency,
      (inquiry, place) => inquiry.answer is none
        and named.has(Mention { agency, case_id, name, sent: inquiry.sent, place }),
    )
  }

  @times_copied.get_or_insert(agency, 0) += 1
}

// Records a reminder for each inquiry that's numbered in the agency's copy, and whose case is still
// due.
pub fn Office.mark_copy(edit self, agency: AgencyId, today: Day, is_due: pure fn(Case) -> Bool) {
  if not @has_copy(agency) { fail cases.Refusal.not_copied(agency) }
  for edit case in @cases { case.mark_copy(agency, is_due(case), today) }
}

pub fn Office.discard_copy(edit self, agency: AgencyId) {
  claim succeeds == old @has_copy(agency)
  claim if succeeds { not @has_copy(agency) } else { identical(self, old self) }

  // It records no reminder, or anything else, and no other agency's copy is touched.
  claim differs_only_in_copies(old self, self)
  claim every at, was in old @cases {
    every other: AgencyId {
      if other != agency { keeps_copy(was, @cases[at], other) }
    }
  }

  if not @has_copy(agency) { fail cases.Refusal.no_copy_to_discard }
  for at, edit case in @cases {
    invariant every done in 0..at { not @cases[done].is_named_in_copy(agency) }

    case.leave_copy(agency)
  }
}

// The claims' own words for what's in a copy.

// Nothing differs but what's in a copy, and the counts of copies.
pub spec fn differs_only_in_copies(was: Office, now: Office) -> Bool {
  identical(now, Office { ..was, cases: now.cases, times_copied: now.times_copied })
    and now.cases.size == was.cases.size
    and every at, case in was.cases { cases.differs_only_in_copies(case, now.cases[at]) }
}

// A waiting inquiry with this agency, case, name and date is numbered in a copy that's yet to be
// marked.
pub spec fn is_numbered_in_a_copy(books: Office, mention: Mention) -> Bool {
  any case in books.cases {
    any inquiry in case.inquiries {
      inquiry.is_numbered_in_copy
        and inquiry.answer is none
        and case.mention(inquiry, :numbered) == mention
    }
  }
}

spec fn keeps_copy(was: Case, now: Case, agency: AgencyId) -> Bool {
  opaque
  now.is_named_in_copy(agency) == was.is_named_in_copy(agency)
    and now.inquiries.size == was.inquiries.size
    and every nth, inquiry in was.inquiries {
      every place: Place {
        if inquiry.agency == agency {
          now.inquiries[nth].is_copied_as(place) == inquiry.is_copied_as(place)
        }
      }
    }
}
