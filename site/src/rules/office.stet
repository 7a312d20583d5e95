// All that the page keeps: the cases, the agencies, and the office's own rules of thumb. This file
// has the board's own changes, and each of its parts in office/ has one other job.
import json { Json }
import unicode
import ./cases { Case, CaseId, Correction, Details, Mention, Step }
import ./days { Day }
import ./inquiry { Inquiry, Place, Wait }
import ./matching { Basis, Match }
import ./permission { AgencyId, Permission }

part office/copies, office/handover, office/imports, office/restoring

// `liaison` is whom its letters are addressed to.
pub data Agency {
  key id: AgencyId,
  name: Text,
  short_name: Text,
  liaison: Text = "",
  // Its letter goes on to list the other inquiries that are waiting on it.
  lists_others: Bool = false,
}

pub fn Agency.goes_by(self, name: Str) -> Bool {
  is_same_name(@name, name) or is_same_name(@short_name, name)
}

pub type Period = Int where 1 <= it <= 365, "Enter a number of days from 1 to 365."

pub data Policy {
  // An inquiry is late after this long, if the agency's own answers can't say when it is.
  fallback_days: Period = 30,
  // An inquiry is late after this long, whatever the agency's own answers say.
  limit_days: Period = 90,
  // A hardship date raises its card from this many days ahead.
  hardship_days: Period = 14,
  // An inquiry is left out of the letters for this long after a reminder.
  rest_days: Period = 14,
  // A constituent is owed an update after hearing nothing for this long.
  update_days: Period = 30,
}

// Who signs the letters.
pub data Sender { name: Text = "", office: Text = "" }

pub type Office {
  pub readonly agencies: List<Agency> = [],
  pub readonly cases: List<Case> = [],
  pub policy: Policy = Policy {},
  pub sender: Sender = Sender {},
  next_agency_id: AgencyId = 1,
  next_case_id: CaseId = 1,
  // The cases up to this id are made up, to show how the page works.
  last_sample_id: CaseId = 0,
  // How often each agency's letter has been copied or printed, so Undo can tell if it has been
  // since.
  times_copied: Map<AgencyId, Int> = Map(),
}
  // No two records share an id, so a permission or a reminder can't land on the wrong record.
  claim every agency in @agencies { agency.id < @next_agency_id }
  claim every case in @cases { case.id < @next_case_id }
  // allow(slow-guard): An office deals with a few dozen agencies at most.
  claim every later in 0..@agencies.size {
    every earlier in 0..later { @agencies[earlier].id != @agencies[later].id }
  }
  claim every at in 1..@cases.size { @cases[at - 1].id < @cases[at].id }

  // Only these methods can change a wait or a permission, whatever others are added later.
  claim every pub method except [
    open_case,
    import_cases,
    apply,
    correct,
    delete_case,
    clear_samples,
    go_back_to,
    restore,
  ] {
    @cases.size == old @cases.size
      and every at, was in old @cases { cases.is_only_chased(was, @cases[at]) }
  }

  // An inquiry to an agency that isn't listed would never be in any letter, so none is left so.
  claim every pub method except [go_back_to, restore] {
    if are_listed(old @cases, old @agencies) { are_listed(@cases, @agencies) }
  }

  // No real case comes to pass for a sample, which "Start my own board" would then delete.
  claim every pub method except [mark_all_as_samples, go_back_to, restore] {
    @last_sample_id == old @last_sample_id and @next_case_id >= old @next_case_id
  }

  // No real person joins the samples, by a new case or by taking over a sample's card. An import
  // clears the samples instead.
  claim every pub method except [import_cases, go_back_to, restore] {
    if (old @cases).any(case => case.id <= old @last_sample_id) {
      every now in @cases {
        any was in old @cases {
          was.id == now.id
            and (was.id > old @last_sample_id or was.details.name == now.details.name)
        }
      }
    }
  }

  // Nobody who's on the board leaves a copy or joins one, except by these methods, whatever becomes
  // of their inquiries.
  claim every pub method except [
    import_cases,
    set_copy,
    mark_copy,
    discard_copy,
    go_back_to,
    restore,
  ] {
    every was in old @cases {
      every now in @cases {
        if now.id == was.id { cases.is_in_same_copies(was, now) }
      }
    }
  }

  // Undo can rely on the counts, since nothing but a new copy changes one. When another board takes
  // this one's place, each count goes with its agency.
  claim every pub method except [set_copy, go_back_to, restore] {
    identical(@times_copied, old @times_copied)
  }

pub Office is Json

pub fn Office.new() -> Office { Office {} }

pub fn Office.agency(self, id: AgencyId) -> read Agency? {
  @agencies.first_where(it => it.id == id)
}

pub fn Office.case(self, id: CaseId) -> read Case? { @cases.first_where(it => it.id == id) }

// A form can be open for hours. Meanwhile another tab may change its record, or give its id to
// someone else, by Undo or a restore.
pub fn Office.check_case(self, seen: Case) {
  claim succeeds == any case in @cases { cases.is_only_chased(seen, case) }

  if not @cases.any(case => case.id == seen.id and case.is_as_seen(seen)) {
    fail cases.Refusal.changed_elsewhere
  }
}

pub fn Office.check_agency(self, seen: Agency) {
  claim succeeds == @agencies.has(seen)

  if not @agencies.has(seen) { fail cases.Refusal.changed_elsewhere }
}

pub fn Office.add_agency(
  edit self,
  name: Str,
  short_name: Str,
  liaison: Str = "",
  lists_others: Bool = false,
) -> AgencyId {
  claim identical(self, Office { ..old self, agencies: @agencies, next_agency_id: @next_agency_id })
  claim @agencies
    == old @agencies + [Agency { id: result, name, short_name, liaison, lists_others }]

  @agencies.push(Agency { id: @next_agency_id, name, short_name, liaison, lists_others })
  @next_agency_id += 1
  @next_agency_id - 1
}

pub fn Office.revise_agency(edit self, revised: Agency) {
  claim succeeds == (old @agencies).any(it => it.id == revised.id)
  claim identical(self, Office { ..old self, agencies: @agencies })
  claim @agencies.size == old @agencies.size
  claim every at, was in old @agencies {
    @agencies[at] == if was.id == revised.id { revised } else { was }
  }

  at = @agencies.find_where(it => it.id == revised.id) else fail cases.Refusal.changed_elsewhere
  @agencies[at] = revised
}

// Two records for one office would split its reply times, and send it two letters.
pub fn Office.has_namesake(self, name: Str, short_name: Str, except: AgencyId?) -> Bool {
  @agencies.any(
    other => other.id != except
      and (is_same_name(other.name, name) or is_same_name(other.short_name, short_name))
  )
}

// Two boards can give one id to different agencies, as after an Undo or on another computer. So an
// agency is known by its names, either of which may have been corrected since the backup.
fn Office.is_same_agency(self, id: AgencyId, backup: Office, their_id: AgencyId) -> Bool {
  mine = @agency(id) else return false
  theirs = backup.agency(their_id) else return false
  is_same_name(mine.name, theirs.name) or is_same_name(mine.short_name, theirs.short_name)
}

pub fn is_same_name(first: Str, second: Str) -> Bool {
  unicode.name_key(first) == unicode.name_key(second)
}

// Removing an agency whose copy names someone would take its warning away.
pub fn Office.uses_agency(self, id: AgencyId) -> Bool {
  @cases.any(case => case.involves(id)) or @has_copy(id)
}

pub fn Office.remove_agency(edit self, id: AgencyId) {
  claim succeeds == not old @uses_agency(id)
  claim identical(self, Office { ..old self, agencies: @agencies })
  claim @agencies
    == if succeeds { (old @agencies).filter(it => it.id != id) } else { old @agencies }

  if @uses_agency(id) { fail cases.Refusal.agency_in_use }
  @agencies.retain(agency => agency.id != id)
}

pub fn Office.open_case(edit self, details: Details, today: Day) -> CaseId {
  claim succeeds == (details.opened <= today and not old @has_samples())
  claim if succeeds { result == old @next_case_id }
  claim if fails { identical(self, old self) }
  claim if succeeds {
    identical(self, Office { ..old self, cases: @cases, next_case_id: @next_case_id })
      and @cases == old @cases + [Case(result, details)]
  }

  if @has_samples() { fail cases.Refusal.among_samples }
  if details.opened > today { fail cases.Refusal.in_the_future }
  @cases.push(Case(@next_case_id, details))
  @next_case_id += 1
  @next_case_id - 1
}

pub fn Office.apply(edit self, id: CaseId, step: Step, today: Day) {
  spec names_listed_agencies = if step is :permit(given) {
    given.agencies.all(named => (old @agencies).any(agency => agency.id == named))
  } else {
    true
  }

  spec renames_sample = step is :revise(details)
    and id <= old @last_sample_id
    and (old @cases).any(case => case.id == id and case.details.name != details.name)

  claim succeeds
    == (names_listed_agencies
      and not renames_sample
      and (old @cases).any(case => case.id == id and cases.may_take(case, step, today)))

  // The step is taken in that case, and nothing else changes.
  claim if fails { identical(self, old self) }
  claim differs_only_within_cases(old self, self)
  claim every at, was in old @cases {
    if succeeds and was.id == id {
      cases.has_taken(was, @cases[at], step, today)
    } else {
      identical(@cases[at], was)
    }
  }

  // Once a constituent has withdrawn, no record of theirs lets the office contact any agency.
  claim if step is :withdraw_permission {
    every case in @cases {
      if case.id == id { case.permission is none }
    }
  }

  proof ids_rise(@cases)

  // An agency can be removed while a form that offers it is open.
  if step is :permit(given) and given.agencies.any(it => @agency(it) is none) {
    fail cases.Refusal.changed_elsewhere
  }

  at = @position_of(id)
  if id <= @last_sample_id
      and step is :revise(details)
      and details.name != @cases[at].details.name {
    fail cases.Refusal.renames_sample
  }

  @cases[at].apply(step, today)
}

pub fn Office.correct(edit self, id: CaseId, nth: Size, correction: Correction) {
  claim succeeds
    == (old @cases).any(case => case.id == id and cases.may_correct(case, nth, correction))
  claim if fails { identical(self, old self) }
  claim differs_only_within_cases(old self, self)
  claim every at, was in old @cases {
    if succeeds and was.id == id {
      cases.is_corrected(was, @cases[at], nth, correction)
    } else {
      identical(@cases[at], was)
    }
  }

  proof ids_rise(@cases)
  at = @position_of(id)
  @cases[at].correct(nth, correction)
}

pub fn Office.delete_case(edit self, id: CaseId) {
  claim identical(self, Office { ..old self, cases: @cases })
  claim @cases == (old @cases).filter(case => case.id != id)

  proof ids_rise(@cases)
  @cases.retain(case => case.id != id)
}

fn Office.position_of(self, id: CaseId) -> Size {
  @cases.find_where(case => case.id == id) else fail cases.Refusal.changed_elsewhere
}

pub fn Office.mark_all_as_samples(edit self) { @last_sample_id = @next_case_id - 1 }

pub fn Office.has_samples(self) -> Bool { @cases.any(case => case.id <= @last_sample_id) }

// A board that was saved by an earlier version can have real cases beside the samples. They stay.
pub fn Office.clear_samples(edit self) {
  claim identical(self, Office { ..old self, cases: @cases })
  claim @cases == (old @cases).filter(case => case.id > @last_sample_id)
  claim not @has_samples()

  proof ids_rise(@cases)
  last = @last_sample_id
  @cases.retain(case => case.id > last)
}

// A wait for each inquiry that was ever sent to this agency, answered or not, open or closed.
pub fn Office.waits_at(self, agency: AgencyId, today: Day) -> List<Wait> {
  claim result == @cases.flat_map(case => cases.waits_of(case, agency, today))
  claim result.size == @cases.sum(case => case.inquiries.count(it => it.agency == agency))
  claim result.count(wait => wait.is_answered)
    == @cases.sum(case => case.inquiries.count(it => it.agency == agency and it.answer is not none))

  // An answered inquiry is there with the days that its answer took.
  claim every case in @cases {
    every inquiry in case.inquiries {
      if inquiry.agency == agency and inquiry.answer is some(answer) {
        result.any(wait => wait.is_answered and wait.days == max(0, answer.day - inquiry.sent))
      }
    }
  }

  // An unanswered inquiry is there with all the days that it has waited, and not as an answer.
  claim every case in @cases {
    every inquiry in case.inquiries {
      if inquiry.agency == agency and inquiry.answer is none {
        result.any(
          wait => not wait.is_answered
            and wait.days == max(0, (case.closing?.day else today) - inquiry.sent)
        )
      }
    }
  }

  var waits = List<Wait>()
  for case in @cases { waits.append(case.waits_at(agency, today)) }
  waits
}

// The type compares only neighbors, since each load tests its claims.
pub proof fn ids_rise(all: [Case]) {
  require every at in 1..all.size { all[at - 1].id < all[at].id }
  claim every later in 0..all.size {
    every earlier in 0..later { all[earlier].id < all[later].id }
  }

  if all.size > 0 { ids_rise(all[..all.size - 1]) }
}

// The claims' own words for the state of the office, and for how it may change.

pub spec fn lists_every_agency(books: Office) -> Bool { are_listed(books.cases, books.agencies) }

pub spec fn are_listed(all: [Case], listed: [Agency]) -> Bool {
  every case in all {
    (case.permission?.agencies else []).all(named => listed.any(it => it.id == named))
      and case.inquiries.all(inquiry => listed.any(it => it.id == inquiry.agency))
  }
}

// Nothing has changed outside the cases, and there are as many of those as there were.
pub spec fn differs_only_within_cases(was: Office, now: Office) -> Bool {
  identical(now, Office { ..was, cases: now.cases }) and now.cases.size == was.cases.size
}
