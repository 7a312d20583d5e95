// All that the page keeps: the cases, the agencies, and the office's own rules of thumb.
import json { Json }
import unicode
import ./cases { Case, CaseId, Correction, Details, Mention, Step }
import ./days { Day }
import ./inquiry { Inquiry, Place, Wait }
import ./matching { Match }
import ./permission { AgencyId, Permission }

// `liaison` is whom its letters are addressed to.
pub data Agency {
  key id: AgencyId,
  name: Text,
  short_name: Text,
  liaison: Text = "",
  // Its letter goes on to list the other inquiries that are waiting on it.
  lists_others: Bool = false,
}

pub fn Agency.goes_by(self, name: Str) -> Bool {
  is_same_name(@name, name) or is_same_name(@short_name, name)
}

pub type Period = Int where 1 <= it <= 365, "Enter a number of days from 1 to 365."

pub data Policy {
  // An inquiry is late after this long, if the agency's own answers can't say when it is.
  fallback_days: Period = 30,
  // An inquiry is late after this long, whatever the agency's own answers say.
  limit_days: Period = 90,
  // A hardship date raises its card from this many days ahead.
  hardship_days: Period = 14,
  // An inquiry is left out of the letters for this long after a reminder.
  rest_days: Period = 14,
  // A constituent is owed an update after hearing nothing for this long.
  update_days: Period = 30,
}

// Who signs the letters.
pub data Sender { name: Text = "", office: Text = "" }

pub type Office {
  pub readonly agencies: List<Agency> = [],
  pub readonly cases: List<Case> = [],
  pub policy: Policy = Policy {},
  pub sender: Sender = Sender {},
  next_agency_id: AgencyId = 1,
  next_case_id: CaseId = 1,
  // The cases up to this id are made up, to show how the page works.
  last_sample_id: CaseId = 0,
  // How often each agency's letter has been copied or printed, so Undo can tell if it has been
  // since.
  times_copied: Map<AgencyId, Int> = Map(),
}
  // No two records share an id, so a permission or a reminder can't land on the wrong record.
  claim every agency in @agencies { agency.id < @next_agency_id }
  claim every case in @cases { case.id < @next_case_id }
  // allow(slow-guard): An office deals with a few dozen agencies at most.
  claim every later in 0..@agencies.size {
    every earlier in 0..later { @agencies[earlier].id != @agencies[later].id }
  }
  claim every at in 1..@cases.size { @cases[at - 1].id < @cases[at].id }

  // Only these methods can change a wait or a permission, whatever others are added later.
  claim every pub method except [
    open_case,
    import_cases,
    apply,
    correct,
    delete_case,
    clear_samples,
    go_back_to,
    restore,
  ] {
    @cases.size == old @cases.size
      and every at, was in old @cases { cases.is_only_chased(was, @cases[at]) }
  }

  // An inquiry to an agency that isn't listed would never be in any letter, so none is left so.
  claim every pub method except [go_back_to, restore] {
    if are_listed(old @cases, old @agencies) { are_listed(@cases, @agencies) }
  }

  // No real case comes to pass for a sample, which "Start my own board" would then delete.
  claim every pub method except [mark_all_as_samples, go_back_to, restore] {
    @last_sample_id == old @last_sample_id and @next_case_id >= old @next_case_id
  }

  // No real person joins the samples, by a new case or by taking over a sample's card. An import
  // clears the samples instead.
  claim every pub method except [import_cases, go_back_to, restore] {
    if (old @cases).any(case => case.id <= old @last_sample_id) {
      every now in @cases {
        any was in old @cases {
          was.id == now.id
            and (was.id > old @last_sample_id or was.details.name == now.details.name)
        }
      }
    }
  }

  // Nobody who's on the board leaves a copy or joins one, except by these methods, whatever becomes
  // of their inquiries.
  claim every pub method except [
    import_cases,
    set_copy,
    mark_copy,
    discard_copy,
    go_back_to,
    restore,
  ] {
    every was in old @cases {
      every now in @cases {
        if now.id == was.id { cases.is_in_same_copies(was, now) }
      }
    }
  }

  // Undo can rely on the counts, since nothing but a new copy changes one. When another board takes
  // this one's place, each count goes with its agency.
  claim every pub method except [set_copy, go_back_to, restore] {
    identical(@times_copied, old @times_copied)
  }

pub Office is Json

pub fn Office.new() -> Office { Office {} }

pub fn Office.agency(self, id: AgencyId) -> read Agency? {
  @agencies.first_where(it => it.id == id)
}

pub fn Office.case(self, id: CaseId) -> read Case? { @cases.first_where(it => it.id == id) }

// A form can be open for hours. Meanwhile another tab may change its record, or give its id to
// someone else, by Undo or a restore.
pub fn Office.check_case(self, seen: Case) {
  claim succeeds == any case in @cases { cases.is_only_chased(seen, case) }

  if not @cases.any(case => case.id == seen.id and case.is_as_seen(seen)) {
    fail cases.Refusal.changed_elsewhere
  }
}

pub fn Office.check_agency(self, seen: Agency) {
  claim succeeds == @agencies.has(seen)

  if not @agencies.has(seen) { fail cases.Refusal.changed_elsewhere }
}

pub fn Office.add_agency(
  edit self,
  name: Str,
  short_name: Str,
  liaison: Str = "",
  lists_others: Bool = false,
) -> AgencyId {
  claim identical(self, Office { ..old self, agencies: @agencies, next_agency_id: @next_agency_id })
  claim @agencies
    == old @agencies + [Agency { id: result, name, short_name, liaison, lists_others }]

  @agencies.push(Agency { id: @next_agency_id, name, short_name, liaison, lists_others })
  @next_agency_id += 1
  @next_agency_id - 1
}

pub fn Office.revise_agency(edit self, revised: Agency) {
  claim succeeds == (old @agencies).any(it => it.id == revised.id)
  claim identical(self, Office { ..old self, agencies: @agencies })
  claim @agencies.size == old @agencies.size
  claim every at, was in old @agencies {
    @agencies[at] == if was.id == revised.id { revised } else { was }
  }

  at = @agencies.find_where(it => it.id == revised.id) else fail cases.Refusal.changed_elsewhere
  @agencies[at] = revised
}

// Two records for one office would split its reply times, and send it two letters.
pub fn Office.has_namesake(self, name: Str, short_name: Str, except: AgencyId?) -> Bool {
  @agencies.any(
    other => other.id != except
      and (is_same_name(other.name, name) or is_same_name(other.short_name, short_name))
  )
}

// Two boards can give one id to different agencies, as after an Undo or on another computer. So an
// agency is known by its names, either of which may have been corrected since the backup.
fn Office.is_same_agency(self, id: AgencyId, backup: Office, their_id: AgencyId) -> Bool {
  mine = @agency(id) else return false
  theirs = backup.agency(their_id) else return false
  is_same_name(mine.name, theirs.name) or is_same_name(mine.short_name, theirs.short_name)
}

pub fn is_same_name(first: Str, second: Str) -> Bool {
  unicode.name_key(first) == unicode.name_key(second)
}

// Removing an agency whose copy names someone would take its warning away.
pub fn Office.uses_agency(self, id: AgencyId) -> Bool {
  @cases.any(case => case.involves(id)) or @has_copy(id)
}

pub fn Office.remove_agency(edit self, id: AgencyId) {
  claim succeeds == not old @uses_agency(id)
  claim identical(self, Office { ..old self, agencies: @agencies })
  claim @agencies
    == if succeeds { (old @agencies).filter(it => it.id != id) } else { old @agencies }

  if @uses_agency(id) { fail cases.Refusal.changed_elsewhere }
  @agencies.retain(agency => agency.id != id)
}

pub fn Office.open_case(edit self, details: Details, today: Day) -> CaseId {
  claim succeeds == (details.opened <= today and not old @has_samples())
  claim if succeeds { result == old @next_case_id }
  claim if fails { identical(self, old self) }
  claim if succeeds {
    identical(self, Office { ..old self, cases: @cases, next_case_id: @next_case_id })
      and @cases == old @cases + [Case(result, details)]
  }

  if @has_samples() { fail cases.Refusal.among_samples }
  if details.opened > today { fail cases.Refusal.in_the_future }
  @cases.push(Case(@next_case_id, details))
  @next_case_id += 1
  @next_case_id - 1
}

pub data Sifted { added: List<Case>, skipped: List<Case> }

// A case is skipped if one of the caseworker's own has its name and was opened on the same day.
pub fn Office.sift(self, offered: [Case]) -> Sifted {
  claim result.added
    == offered.filter(case => not has_own(self, case.details.name, case.details.opened))
  claim result.skipped
    == offered.filter(case => has_own(self, case.details.name, case.details.opened))

  var taken = Set<Mark>()
  for at, mine in @cases {
    invariant every mark: Mark {
      taken.has(mark) == @cases[..at].any(
        it => it.id > @last_sample_id
          and folded(it.details.name) == mark.name
          and it.details.opened == mark.opened
      )
    }

    if mine.id > @last_sample_id { taken.add(mark_of(mine.details)) }
  }

  Sifted {
    added: offered.filter(case => not taken.has(mark_of(case.details))),
    skipped: offered.filter(case => taken.has(mark_of(case.details))),
  }
}

data Mark { name: Text, opened: Day }

fn mark_of(details: Details) -> Mark {
  claim result.name == folded(details.name) and result.opened == details.opened

  Mark { name: unicode.name_key(details.name), opened: details.opened }
}

pub data NothingToAdd {}

pub fn Office.import_cases(edit self, offered: [Case]) {
  proved require are_listed(offered, @agencies)

  spec own = own_cases(old self)
  spec new = offered.filter(case => not has_own(old self, case.details.name, case.details.opened))
  claim succeeds == not new.is_empty()
  claim if fails { identical(self, old self) }
  claim identical(self, Office { ..old self, cases: @cases, next_case_id: @next_case_id })

  // Her own cases stay as they were, the new ones follow them, and no sample is left.
  claim if succeeds {
    @cases.size == own.size + new.size and @cases[..own.size] == own
  }

  claim every at, case in new {
    @cases[own.size + at] == case.with_id(@cases[own.size + at].id)
  }

  claim if succeeds { not @has_samples() }

  // Offering the same cases again would add nothing.
  claim every case in offered { has_own(self, case.details.name, case.details.opened) }

  added = @sift(offered).added
  if added.is_empty() { fail NothingToAdd {} }
  @clear_samples()

  // Only a board that was edited by hand can have a sample's id still to give out.
  @next_case_id = max(@next_case_id, @last_sample_id + 1)
  for case in added {
    @cases.push(case.with_id(@next_case_id))
    @next_case_id += 1
  }
}

pub fn Office.apply(edit self, id: CaseId, step: Step, today: Day) {
  spec names_listed_agencies = if step is :permit(given) {
    given.agencies.all(named => (old @agencies).any(agency => agency.id == named))
  } else {
    true
  }

  spec renames_sample = step is :revise(details)
    and id <= old @last_sample_id
    and (old @cases).any(case => case.id == id and case.details.name != details.name)

  claim succeeds
    == (names_listed_agencies
      and not renames_sample
      and (old @cases).any(case => case.id == id and cases.may_take(case, step, today)))

  // The step is taken in that case, and nothing else changes.
  claim if fails { identical(self, old self) }
  claim differs_only_within_cases(old self, self)
  claim every at, was in old @cases {
    if succeeds and was.id == id {
      cases.has_taken(was, @cases[at], step, today)
    } else {
      identical(@cases[at], was)
    }
  }

  // Once a constituent has withdrawn, no record of theirs lets the office contact any agency.
  claim if step is :withdraw_permission {
    every case in @cases {
      if case.id == id { case.permission is none }
    }
  }

  proof ids_rise(@cases)

  // An agency can be removed while a form that offers it is open.
  if step is :permit(given) and given.agencies.any(it => @agency(it) is none) {
    fail cases.Refusal.changed_elsewhere
  }

  at = @position_of(id)
  if id <= @last_sample_id
      and step is :revise(details)
      and details.name != @cases[at].details.name {
    fail cases.Refusal.renames_sample
  }

  @cases[at].apply(step, today)
}

pub fn Office.correct(edit self, id: CaseId, nth: Size, correction: Correction) {
  claim succeeds
    == (old @cases).any(case => case.id == id and cases.may_correct(case, nth, correction))
  claim if fails { identical(self, old self) }
  claim differs_only_within_cases(old self, self)
  claim every at, was in old @cases {
    if succeeds and was.id == id {
      cases.is_corrected(was, @cases[at], nth, correction)
    } else {
      identical(@cases[at], was)
    }
  }

  proof ids_rise(@cases)
  at = @position_of(id)
  @cases[at].correct(nth, correction)
}

pub fn Office.delete_case(edit self, id: CaseId) {
  claim identical(self, Office { ..old self, cases: @cases })
  claim @cases == (old @cases).filter(case => case.id != id)

  proof ids_rise(@cases)
  @cases.retain(case => case.id != id)
}

fn Office.position_of(self, id: CaseId) -> Size {
  @cases.find_where(case => case.id == id) else fail cases.Refusal.changed_elsewhere
}

// Whether this agency's letter has been copied or printed since it was last marked or discarded.
pub fn Office.has_copy(self, agency: AgencyId) -> Bool {
  claim result == any case in @cases {
    case.also_named_in.has(agency) or any inquiry in case.inquiries {
      inquiry.agency == agency and (inquiry.is_in_copy or inquiry.is_in_copy_list)
    }
  }

  @cases.any(case => case.is_named_in_copy(agency))
}

// The unanswered inquiries in the copies that are yet to be marked.
pub fn Office.in_copies(self) -> List<Mention> {
  claim every mention: Mention { result.has(mention) == is_in_a_copy(self, mention) }

  @cases.flat_map(case => case.copied_as(:numbered) + case.copied_as(:listed))
}

pub fn Office.set_copy(edit self, agency: AgencyId, named: [Mention]) {
  claim differs_only_in_copies(old self, self)
  claim every other: AgencyId {
    @times_copied.get(other)
      == if other == agency {
        ((old @times_copied).get(agency) else 0) + 1
      } else {
        (old @times_copied).get(other)
      }
  }

  for edit case in @cases { case.set_copies([agency], named) }
  @times_copied.get_or_insert(agency, 0) += 1
}

// Records a reminder for each inquiry that's numbered in the agency's copy, and whose case is still
// due.
pub fn Office.mark_copy(edit self, agency: AgencyId, today: Day, is_due: pure fn(Case) -> Bool) {
  if not @has_copy(agency) { fail cases.Refusal.not_copied(agency) }
  for edit case in @cases { case.mark_copy(agency, is_due(case), today) }
}

pub fn Office.discard_copy(edit self, agency: AgencyId) {
  claim succeeds == old @has_copy(agency)
  claim if succeeds { not @has_copy(agency) } else { identical(self, old self) }

  // It records no reminder, or anything else, and no other agency's copy is touched.
  claim differs_only_in_copies(old self, self)
  claim every at, was in old @cases {
    every other: AgencyId {
      if other != agency { keeps_copy(was, @cases[at], other) }
    }
  }

  if not @has_copy(agency) { fail cases.Refusal.changed_elsewhere }
  for edit case in @cases { case.set_copies([agency], []) }
}

// For Undo and Redo. They can't take back a copy that's on paper, so one that has been made since
// `snapshot` stands. `is_restore` says whether the change that's undone or redone was a restore.
pub fn Office.go_back_to(edit self, snapshot: Office, is_restore: Bool) {
  // The board is just as it was in the snapshot, apart from its copies.
  claim differs_only_in_copies(snapshot, self)
  claim if lists_every_agency(snapshot) { lists_every_agency(self) }

  // A copy that has been made since stands. Any other goes back, so it can be marked again.
  claim every at, case in snapshot.cases {
    every agency in snapshot.agencies {
      if is_copied_since(old self, snapshot, agency.id, is_restore) {
        inherits_copy(old self, snapshot, case, @cases[at], agency.id, is_restore)
      } else {
        keeps_copy(case, @cases[at], agency.id)
      }
    }
  }

  claim every agency in snapshot.agencies {
    inherits_count(old self, snapshot, @times_copied, agency.id, is_restore)
  }

  copied_since = snapshot.agencies
    .map(agency => agency.id)
    .filter(
      id => @count_of_copies(snapshot, id, is_restore) is some(count)
        and count != snapshot.times_copied.get(id)
    )
  matches = @matches(snapshot, is_restore)
  self = @hand_over_copies(snapshot, matches, copied_since, is_restore)
}

// A case for which a backup would let the office write to these `agencies`, when the board doesn't.
// `allowed` is what both permissions allow. Both give the backup's ids for the agencies.
pub data Widening {
  key case_id: CaseId,
  name: Text,
  agencies: List<AgencyId>,
  allowed: Permission?,
}

pub fn Office.widenings(self, backup: Office, today: Day) -> List<Widening> {
  claim every case in backup.cases {
    result.any(row => row.case_id == case.id) == is_widened(self, backup, case, today)
  }

  claim every row in result {
    any case in backup.cases {
      row.case_id == case.id and row.name == case.details.name and every agency: AgencyId {
        row.agencies.has(agency) == gains(self, backup, case, agency, today)
      }
    }
  }

  proof ids_rise(backup.cases)
  matches = @matches(backup, true)
  var rows = List<Widening>()
  for at, case in backup.cases {
    if @widening(backup, case, matches[at], today) is some(row) { rows.push(row) }
  }

  rows
}

fn Office.widening(self, backup: Office, case: Case, same: Match, today: Day) -> Widening? {
  proved require is_match(same, self, backup, case, true)
  claim (result is not none) == is_widened(self, backup, case, today)
  claim if result is some(row) { row.case_id == case.id and row.name == case.details.name }
  claim if result is some(row) {
    every agency: AgencyId {
      row.agencies.has(agency) == gains(self, backup, case, agency, today)
    }
  }

  claim if result is some(row) {
    every agency: AgencyId {
      every day: Day {
        if case.may_contact(agency, day) {
          (row.allowed?.covers(agency, day) else false)
            == board_allows(self, backup, case, agency, day)
        }
      }
    }
  }

  offered = try case.permission
  var allowed: Permission? = offered
  for at, mine in same.cases {
    invariant every agency: AgencyId {
      every day: Day {
        (allowed?.covers(agency, day) else false)
          == (offered.covers(agency, day)
            and same.cases[..at].all(it => allows(self, it, backup, agency, day)))
      }
    }

    allowed = permission.common(allowed, @permission_for(backup, mine, offered.agencies))
  }

  prove every agency in offered.agencies {
    every day: Day {
      (allowed?.covers(agency, day) else false)
        == (offered.covers(agency, day) and board_allows(self, backup, case, agency, day))
    }
  }

  agencies = offered.beyond(allowed, today)
  if agencies.is_empty() { return none }
  prove offered.agencies.has(agencies[0]) and gains(self, backup, case, agencies[0], today)
  Widening { case_id: case.id, name: case.details.name, agencies, allowed }
}

// What `mine` allows, of these agencies of the backup's.
fn Office.permission_for(self, backup: Office, mine: Case, theirs: [AgencyId]) -> Permission? {
  claim every agency: AgencyId {
    every day: Day {
      (result?.covers(agency, day) else false)
        == (theirs.has(agency) and allows(self, mine, backup, agency, day))
    }
  }

  given = try mine.permission
  agencies =
    theirs.filter(their_id => given.agencies.any(id => @is_same_agency(id, backup, their_id)))
  Permission { ..given, agencies }
}

// The copies that a backup tells of may have been marked or replaced since. `ticked` are the cases
// for which the caseworker has chosen the backup's permission.
pub fn Office.restore(edit self, backup: Office, ticked: [CaseId], today: Day) {
  // Without her tick, she can't write to any agency about a case on the board, today or later,
  // unless she could before.
  claim every at, case in backup.cases {
    if not ticked.has(case.id) {
      every agency: AgencyId {
        every day: Day {
          if day >= today and @cases[at].may_contact(agency, day) {
            board_allows(old self, backup, case, agency, day)
          }
        }
      }
    }
  }

  // The board is just as it is in the backup, apart from its copies and some permissions.
  claim identical(self, Office { ..backup, cases: @cases, times_copied: @times_copied })
  claim @cases.size == backup.cases.size
  claim every at, case in backup.cases {
    cases.differs_only_in_copies_and_permission(case, @cases[at])
  }

  // A case that's listed and not ticked keeps just what both allow. Any other has the backup's.
  claim every at, case in backup.cases {
    if is_widened(old self, backup, case, today) and not ticked.has(case.id) {
      keeps_what_both_allow(old self, backup, case, @cases[at].permission)
    } else {
      @cases[at].permission == case.permission
    }
  }

  claim if lists_every_agency(backup) { lists_every_agency(self) }

  // The backup's copies are dropped, and the latest stands for those whom it named.
  claim every at, case in backup.cases {
    every agency in backup.agencies {
      inherits_copy(old self, backup, case, @cases[at], agency.id, true)
    }
  }

  claim every agency in backup.agencies {
    inherits_count(old self, backup, @times_copied, agency.id, true)
  }

  matches = @matches(backup, true)
  var restored = @hand_over_copies(backup, matches, backup.agencies.map(agency => agency.id), true)
  for at, edit case in restored.cases {
    invariant every done in 0..at {
      (was, now) = (backup.cases[done], restored.cases[done])
      if is_widened(self, backup, was, today) and not ticked.has(was.id) {
        keeps_what_both_allow(self, backup, was, now.permission)
      } else {
        now.permission == was.permission
      }
    }

    invariant every done in 0..at {
      (restored.cases[done].permission?.agencies else []).all(
        id => (backup.cases[done].permission?.agencies else []).has(id)
      )
    }

    if not ticked.has(case.id)
        and @widening(backup, backup.cases[at], matches[at], today) is some(widening) {
      case.limit_permission(widening.allowed)
    }
  }

  self = restored
}

fn Office.matches(self, other: Office, is_restore: Bool) -> List<Match> {
  claim result.size == other.cases.size
  claim every at, case in other.cases { is_match(result[at], self, other, case, is_restore) }

  proof ids_rise(@cases)
  if is_restore {
    matching.across_restore(@cases, other.cases)
  } else {
    matching.by_id(@cases, other.cases)
  }
}

// Returns `other`, with this board's copies in place of its own for the agencies that are `kept`.
fn Office.hand_over_copies(
  self,
  other: Office,
  matches: [Match],
  kept: [AgencyId],
  is_restore: Bool,
) -> Office {
  proved require matches.size == other.cases.size
  proved require every at, case in other.cases {
    is_match(matches[at], self, other, case, is_restore)
  }

  claim differs_only_in_copies(other, result)
  claim every at, case in other.cases {
    every agency: AgencyId {
      if kept.has(agency) {
        inherits_copy(self, other, case, result.cases[at], agency, is_restore)
      } else {
        keeps_copy(case, result.cases[at], agency)
      }
    }
  }

  claim every id in kept {
    inherits_count(self, other, result.times_copied, id, is_restore)
  }

  var sources = Map<AgencyId, AgencyId>(), times_copied = other.times_copied
  for at, id in kept {
    invariant every done: AgencyId {
      sources.get(done)
        == if kept[..at].has(done) { @source_of_copy(other, done, is_restore) } else { none }
    }

    invariant every done: AgencyId {
      if kept[..at].has(done) {
        inherits_count(self, other, times_copied, done, is_restore)
      } else {
        times_copied.get(done) == other.times_copied.get(done)
      }
    }

    if @source_of_copy(other, id, is_restore) is some(source) { sources[id] = source }
    if @count_of_copies(other, id, is_restore) is some(count) { times_copied[id] = count }
  }

  heirs = List.filled_by(
    other.cases.size,
    at => with_copies_of(matches[at], other.cases[at], kept, sources),
  )
  prove every at, case in other.cases {
    every agency in kept {
      inherits_copy(self, other, case, heirs[at], agency, is_restore)
    }
  } by {
    match_passes_copies(matches[at], self, other, case, heirs[at], is_restore)
  }

  Office { ..other, cases: heirs, times_copied }
}

fn with_copies_of(
  same: Match,
  case: Case,
  kept: [AgencyId],
  sources: Map<AgencyId, AgencyId>,
) -> Case {
  claim cases.differs_only_in_copies(case, result)
  claim every agency: AgencyId {
    if not kept.has(agency) { keeps_copy(case, result, agency) }
  }

  claim every agency in kept { takes_copy(same, case, result, agency, sources.get(agency)) }

  case.with_copies(
    kept,
    agency => same.cases.any(mine => is_named(mine, sources.get(agency))),
    (inquiry, place) => same.cases.any(
      mine => has_copied(mine, sources.get(inquiry.agency), place, case, inquiry, same.has_twins)
    ),
  )
}

fn is_named(mine: Case, source: AgencyId?) -> Bool {
  source is some(id) and mine.is_named_in_copy(id)
}

// Whether `mine` has the same inquiry as this one of `theirs`, in that place in `source`'s copy.
fn has_copied(
  mine: Case,
  source: AgencyId?,
  place: Place,
  theirs: Case,
  inquiry: Inquiry,
  has_twins: Bool,
) -> Bool {
  mine.inquiries.any(
    it => it.agency == source
      and it.is_copied_as(place)
      and matching.is_same_inquiry(mine, it, theirs, inquiry, has_twins)
  )
}

// The agency here whose copy passes to this one of `other`'s. One that has had both of its names
// changed goes by its id, since a warning too many is safer than one too few.
fn Office.source_of_copy(self, other: Office, their_id: AgencyId, is_restore: Bool) -> AgencyId? {
  if not is_restore or @is_same_agency(their_id, other, their_id) { return their_id }
  if @agencies.first_where(it => @is_same_agency(it.id, other, their_id)) is some(mine) {
    return mine.id
  }

  if other.agencies.any(it => @is_same_agency(their_id, other, it.id)) { none } else { their_id }
}

fn Office.count_of_copies(self, other: Office, their_id: AgencyId, is_restore: Bool) -> Int? {
  @times_copied.get(try @source_of_copy(other, their_id, is_restore))
}

pub fn Office.mark_all_as_samples(edit self) { @last_sample_id = @next_case_id - 1 }

pub fn Office.has_samples(self) -> Bool { @cases.any(case => case.id <= @last_sample_id) }

// A board that was saved by an earlier version can have real cases beside the samples. They stay.
pub fn Office.clear_samples(edit self) {
  claim identical(self, Office { ..old self, cases: @cases })
  claim @cases == (old @cases).filter(case => case.id > @last_sample_id)
  claim not @has_samples()

  proof ids_rise(@cases)
  last = @last_sample_id
  @cases.retain(case => case.id > last)
}

// A wait for each inquiry that was ever sent to this agency, answered or not, open or closed.
pub fn Office.waits_at(self, agency: AgencyId, today: Day) -> List<Wait> {
  claim result == @cases.flat_map(case => cases.waits_of(case, agency, today))
  claim result.size == @cases.sum(case => case.inquiries.count(it => it.agency == agency))
  claim result.count(wait => wait.is_answered)
    == @cases.sum(case => case.inquiries.count(it => it.agency == agency and it.answer is not none))

  // An answered inquiry is there with the days that its answer took.
  claim every case in @cases {
    every inquiry in case.inquiries {
      if inquiry.agency == agency and inquiry.answer is some(answer) {
        result.any(wait => wait.is_answered and wait.days == max(0, answer.day - inquiry.sent))
      }
    }
  }

  // An unanswered inquiry is there with all the days that it has waited, and not as an answer.
  claim every case in @cases {
    every inquiry in case.inquiries {
      if inquiry.agency == agency and inquiry.answer is none {
        result.any(
          wait => not wait.is_answered
            and wait.days == max(0, (case.closing?.day else today) - inquiry.sent)
        )
      }
    }
  }

  var waits = List<Wait>()
  for case in @cases { waits.append(case.waits_at(agency, today)) }
  waits
}

// The type compares only neighbors, since each load tests its claims.
pub proof fn ids_rise(all: [Case]) {
  require every at in 1..all.size { all[at - 1].id < all[at].id }
  claim every later in 0..all.size {
    every earlier in 0..later { all[earlier].id < all[later].id }
  }

  if all.size > 0 { ids_rise(all[..all.size - 1]) }
}

// The claims' own words for the state of the office, and for how it may change.

pub spec fn lists_every_agency(books: Office) -> Bool { are_listed(books.cases, books.agencies) }

pub spec fn are_listed(all: [Case], listed: [Agency]) -> Bool {
  every case in all {
    (case.permission?.agencies else []).all(named => listed.any(it => it.id == named))
      and case.inquiries.all(inquiry => listed.any(it => it.id == inquiry.agency))
  }
}

// Nothing has changed outside the cases, and there are as many of those as there were.
pub spec fn differs_only_within_cases(was: Office, now: Office) -> Bool {
  identical(now, Office { ..was, cases: now.cases }) and now.cases.size == was.cases.size
}

// Nothing differs but what's in a copy, and the counts of copies.
pub spec fn differs_only_in_copies(was: Office, now: Office) -> Bool {
  identical(now, Office { ..was, cases: now.cases, times_copied: now.times_copied })
    and now.cases.size == was.cases.size
    and every at, case in was.cases { cases.differs_only_in_copies(case, now.cases[at]) }
}

// A waiting inquiry with this agency, case, name and date has this place in a copy that's yet to be
// marked.
pub spec fn is_in_a_copy(books: Office, mention: Mention) -> Bool {
  any case in books.cases {
    any inquiry in case.inquiries {
      inquiry.is_copied_as(mention.place)
        and inquiry.answer is none
        and case.mention(inquiry, mention.place) == mention
    }
  }
}

pub spec fn is_copied_since(
  books: Office,
  snapshot: Office,
  agency: AgencyId,
  is_restore: Bool,
) -> Bool {
  books.count_of_copies(snapshot, agency, is_restore) is some(count)
    and count != snapshot.times_copied.get(agency)
}

spec fn is_same_case(
  board: Office,
  mine: Case,
  other: Office,
  theirs: Case,
  is_restore: Bool,
) -> Bool {
  if is_restore {
    matching.is_same_case(board.cases, mine, other.cases, theirs)
  } else {
    mine.id == theirs.id
  }
}

spec fn is_match(
  found: Match,
  board: Office,
  other: Office,
  theirs: Case,
  is_restore: Bool,
) -> Bool {
  if is_restore {
    matching.is_match(found, board.cases, other.cases, theirs)
  } else {
    not found.has_twins and identical(found.cases, board.cases.filter(mine => mine.id == theirs.id))
  }
}

// `case`, of the `other` board, has become `now`. The agency's copy names it just if the board's
// named the same case, whatever their inquiries, and has each inquiry where the board's had it.
spec fn inherits_copy(
  board: Office,
  other: Office,
  case: Case,
  now: Case,
  agency: AgencyId,
  is_restore: Bool,
) -> Bool {
  opaque
  source = board.source_of_copy(other, agency, is_restore)
  has_twins = is_restore and matching.is_twin(case, board.cases, other.cases)
  now.is_named_in_copy(agency) == board.cases.any(
    mine => is_same_case(board, mine, other, case, is_restore) and is_named(mine, source)
  )
    and now.inquiries.size == case.inquiries.size
    and every nth, inquiry in case.inquiries {
      every place: Place {
        if inquiry.agency == agency {
          now.inquiries[nth].is_copied_as(place) == board.cases.any(
            mine => is_same_case(board, mine, other, case, is_restore)
              and has_copied(mine, source, place, case, inquiry, has_twins)
          )
        }
      }
    }
}

// The same, in terms of the case's match.
spec fn takes_copy(
  same: Match,
  case: Case,
  now: Case,
  agency: AgencyId,
  source: AgencyId?,
) -> Bool {
  opaque
  now.is_named_in_copy(agency) == same.cases.any(mine => is_named(mine, source))
    and now.inquiries.size == case.inquiries.size
    and every nth, inquiry in case.inquiries {
      every place: Place {
        if inquiry.agency == agency {
          now.inquiries[nth].is_copied_as(place) == same.cases.any(
            mine => has_copied(mine, source, place, case, inquiry, same.has_twins)
          )
        }
      }
    }
}

proof fn match_passes_copies(
  same: Match,
  board: Office,
  other: Office,
  case: Case,
  now: Case,
  is_restore: Bool,
) {
  require is_match(same, board, other, case, is_restore)
  claim every agency: AgencyId {
    if takes_copy(same, case, now, agency, board.source_of_copy(other, agency, is_restore)) {
      inherits_copy(board, other, case, now, agency, is_restore)
    }
  }

  prove same.has_twins == (is_restore and matching.is_twin(case, board.cases, other.cases))
  prove every mine in same.cases {
    is_same_case(board, mine, other, case, is_restore)
      and board.cases.any(it => identical(it, mine))
  }

  prove every mine in board.cases {
    if is_same_case(board, mine, other, case, is_restore) {
      same.cases.any(it => identical(it, mine))
    }
  }
}

spec fn inherits_count(
  board: Office,
  other: Office,
  counts: Map<AgencyId, Int>,
  agency: AgencyId,
  is_restore: Bool,
) -> Bool {
  counts.get(agency)
    == (board.count_of_copies(other, agency, is_restore) else other.times_copied.get(agency))
}

spec fn keeps_copy(was: Case, now: Case, agency: AgencyId) -> Bool {
  opaque
  now.is_named_in_copy(agency) == was.is_named_in_copy(agency)
    and now.inquiries.size == was.inquiries.size
    and every nth, inquiry in was.inquiries {
      every place: Place {
        if inquiry.agency == agency {
          now.inquiries[nth].is_copied_as(place) == inquiry.is_copied_as(place)
        }
      }
    }
}

pub spec fn own_cases(books: Office) -> [Case] {
  books.cases.filter(case => case.id > books.last_sample_id)
}

// One of the caseworker's own cases has this name, in any capitals, and was opened on this day.
pub spec fn has_own(books: Office, name: Str, opened: Day?) -> Bool {
  any mine in books.cases {
    mine.id > books.last_sample_id
      and folded(mine.details.name) == folded(name)
      and mine.details.opened == opened
  }
}

// The name without its capitals.
pub spec fn folded(name: Str) -> [u8] {
  opaque
  unicode.name_key(name)
}

// Each case on the board that's the same as this one of the backup's lets the office write, on that
// day, to that agency of the backup's.
spec fn board_allows(
  board: Office,
  backup: Office,
  case: Case,
  agency: AgencyId,
  day: Day,
) -> Bool {
  opaque
  every mine in board.cases {
    if matching.is_same_case(board.cases, mine, backup.cases, case) {
      allows(board, mine, backup, agency, day)
    }
  }
}

spec fn allows(board: Office, mine: Case, backup: Office, agency: AgencyId, day: Day) -> Bool {
  opaque
  any id in mine.permission?.agencies else [] {
    board.is_same_agency(id, backup, agency) and mine.may_contact(id, day)
  }
}

// The backup's permission covers the agency, today or on a later day, when the board's doesn't.
spec fn gains(board: Office, backup: Office, case: Case, agency: AgencyId, today: Day) -> Bool {
  any day: Day {
    day >= today
      and case.may_contact(agency, day)
      and not board_allows(board, backup, case, agency, day)
  }
}

spec fn is_widened(board: Office, backup: Office, case: Case, today: Day) -> Bool {
  opaque
  any agency in case.permission?.agencies else [] { gains(board, backup, case, agency, today) }
}

spec fn keeps_what_both_allow(
  board: Office,
  backup: Office,
  case: Case,
  kept: Permission?,
) -> Bool {
  opaque
  every agency: AgencyId {
    every day: Day {
      (kept?.covers(agency, day) else false)
        == (case.may_contact(agency, day) and board_allows(board, backup, case, agency, day))
    }
  }
}
