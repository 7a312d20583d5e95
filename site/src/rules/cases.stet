// A constituent's case, and the steps that move it along. Its stage is never stored: it follows
// from what has happened, so a card can't sit in a column that its record doesn't support.
import json { Json }
import ./days { Day }
import ./inquiry { Answer, Inquiry, Place, Wait }
import ./permission { AgencyId, Permission }

pub type CaseId = Int

pub table Stage | label: Str {
  intake        | "Intake"
  permitted     | "Permission received"
  sent          | "Inquiry sent"
  answered      | "Answered"
  closed        | "Closed"
}

// The day on which the wait starts to do real harm, such as that of an eviction.
pub data Hardship { day: Day, reason: Text = "" }

// What the caseworker may rewrite at any time. `notes` are for the office alone.
pub data Details {
  name: Text,
  matter: Text,
  opened: Day,
  contact: Text = "",
  notes: Text = "",
  hardship: Hardship? = none,
}

// `is_passed_on` says whether the constituent has been told.
pub data Closing { day: Day, outcome: Text = "", is_passed_on: Bool = false }

// `updates` are the days on which the office told the constituent how things stand.
pub type Case {
  pub readonly id: CaseId,
  pub readonly details: Details,
  pub readonly permission: Permission? = none,
  pub readonly inquiries: List<Inquiry> = [],
  pub readonly updates: List<Day> = [],
  pub readonly closing: Closing? = none,
  // These agencies' unmarked copies name the case, even if it no longer has the inquiry that they
  // name it for (office/copies.stet).
  pub readonly also_named_in: List<AgencyId> = [],
}
  // A case waits on an agency just once at a time, so asking again can't start a fresh count.
  // allow(slow-guard): A case has only a handful of inquiries.
  claim every later in 0..@inquiries.size {
    every earlier in 0..later {
      @inquiries[earlier].answer is not none
        or not @inquiries[later].is_waiting_on(@inquiries[earlier].agency)
    }
  }

  // Only a correction can lose an inquiry, or change where or when it was sent. These two claims
  // also cover any method that's added later.
  claim every method except [correct] { keeps_inquiries(old self, self) }

  // Only a step or a correction can change a wait or the permission, though a restore can limit it.
  claim every pub method except [apply, correct, limit_permission] {
    is_only_chased(old self, self)
  }

  // Nothing puts a closing before the opening. An older board's may be so already, and stay as it
  // is.
  claim every pub method {
    if @closing is some(closing) and closing.day < @details.opened {
      closing.day == (old @closing)?.day and @details.opened == old @details.opened
    }
  }

  // No step or correction changes which copies name the case.
  claim every pub method except [set_copy, leave_copy, mark_copy] {
    is_in_same_copies(old self, self)
  }

// Empty lists are left out, so that a board that only just fits doesn't grow at its next save.
pub Case is Json { omits_defaults = true }

pub fn Case.new(id: CaseId, details: Details) -> Case {
  claim result.id == id and result.details == details
  claim result.stage() == :intake and result.updates.is_empty()

  Case { id, details }
}

// A case with the past that a spreadsheet gives it. No step could record all of that, since an old
// inquiry may have gone without a permission that's still on file.
pub fn Case.imported(
  id: CaseId,
  details: Details,
  permission: Permission?,
  inquiries: List<Inquiry>,
  updates: List<Day>,
  closing: Closing?,
) -> Case {
  proved require every later in 0..inquiries.size {
    every earlier in 0..later {
      inquiries[earlier].answer is not none
        or not inquiries[later].is_waiting_on(inquiries[earlier].agency)
    }
  }

  Case { id, details, permission, inquiries, updates, closing }
}

pub fn Case.with_id(self, id: CaseId) -> Case { Case { ..self, id } }

pub fn Case.is_open(self) -> Bool { @closing is none }

pub fn Case.stage(self) -> Stage {
  claim (result == :closed) == (@closing is not none)
  claim (result == :sent) == (@closing is none and @inquiries.any(it => it.answer is none))
  claim (result == :intake) == (@closing is none and @inquiries.is_empty() and @permission is none)

  // No case looks answered while an agency still owes it an answer.
  claim (result == :answered)
    == (@is_open() and not @inquiries.is_empty() and @inquiries.all(it => it.answer is not none))

  if not @is_open() { return :closed }
  if @inquiries.any(inquiry => inquiry.answer is none) { return :sent }
  if not @inquiries.is_empty() { return :answered }
  if @permission is none { :intake } else { :permitted }
}

pub fn Case.may_contact(self, agency: AgencyId, day: Day) -> Bool {
  claim result
    == (@permission is some(it)
      and it.agencies.has(agency)
      and it.signed <= day <= (it.last_day else day))

  @permission is some(given) and given.covers(agency, day)
}

pub fn Case.involves(self, agency: AgencyId) -> Bool {
  (@permission is some(given) and given.agencies.has(agency))
    or @inquiries.any(inquiry => inquiry.agency == agency)
}

pub fn Case.waiting_on(self, agency: AgencyId) -> read Inquiry? {
  if not @is_open() { return none }
  @inquiries.first_where(inquiry => inquiry.is_waiting_on(agency))
}

// A closed case waits on nobody, even if it was never answered.
pub fn Case.awaited_agencies(self) -> List<AgencyId> {
  @inquiries.filter(it => @is_open() and it.answer is none).map(it => it.agency)
}

// Once a case is closed nobody watches for its answer, so its count stops there.
pub fn Case.wait_of(self, inquiry: Inquiry, today: Day) -> Wait {
  claim result.is_answered == (inquiry.answer is not none)
  claim result.days == max(0, (inquiry.answer?.day else @closing?.day else today) - inquiry.sent)

  inquiry.wait(@closing?.day else today)
}

pub fn Case.waits_at(self, agency: AgencyId, today: Day) -> List<Wait> {
  claim result == waits_of(self, agency, today)
  claim result.size == @inquiries.count(it => it.agency == agency)
  claim result.count(wait => wait.is_answered)
    == @inquiries.count(it => it.agency == agency and it.answer is not none)
  claim every inquiry in @inquiries {
    if inquiry.agency == agency { result.has(@wait_of(inquiry, today)) }
  }

  var waits = List<Wait>()
  for inquiry in @inquiries {
    if inquiry.agency == agency { waits.push(@wait_of(inquiry, today)) }
  }

  waits
}

// Reminders and copies don't count, since a letter changes those for many cases at once.
pub fn Case.is_as_seen(self, seen: Case) -> Bool {
  claim result == is_only_chased(seen, self)

  if Case { ..self, inquiries: seen.inquiries, also_named_in: seen.also_named_in } != seen {
    return false
  }

  if @inquiries.size != seen.inquiries.size { return false }
  for at, was in seen.inquiries {
    now = @inquiries[at]
    if now != Inquiry { ..was.with_copy_of(now), reminders: now.reminders } { return false }
  }

  true
}

pub type Step =
  | revise(Details)
  | permit(Permission)
  | withdraw_permission
  | ask(agency: AgencyId, day: Day, reference: Text)
  | remind(AgencyId)
  | answer(agency: AgencyId, day: Day, summary: Text)
  | tell
  | close(day: Day, outcome: Text)
  | reopen

pub type Refusal =
  | in_the_future
  | not_before(Day)
  | opens_after_closing(Day)
  | names_no_agency
  | not_covered(AgencyId)
  | already_waiting(AgencyId)
  | not_waiting(AgencyId)
  | not_copied(AgencyId)
  | no_copy_to_discard
  | agency_in_use
  | is_closed
  | among_samples
  | renames_sample
  | changed_elsewhere

pub fn Case.apply(edit self, step: Step, today: Day) {
  claim succeeds == may_take(old self, step, today)
  claim if succeeds { has_taken(old self, self, step, today) } else { identical(self, old self) }

  // Withdrawing always works, and leaves no agency that may be contacted on any day.
  claim if step is :withdraw_permission {
    every agency: AgencyId {
      every day: Day { not @may_contact(agency, day) }
    }
  }

  // No other step gives a permission, widens it or loses it.
  claim if step is not (:permit(_) | :withdraw_permission) { @permission == old @permission }

  // Only an answer makes an inquiry answered. Closing its case doesn't.
  claim if step is not :answer(_, _, _) {
    every at, was in old @inquiries { (@inquiries[at].answer is none) == (was.answer is none) }
  }

  // A reminder changes no wait, as it's counted on any day.
  claim if step is :remind(_) {
    every at, was in old @inquiries {
      every day: Day {
        @wait_of(@inquiries[at], day) == (old self).wait_of(was, day)
      }
    }
  }

  // No step adds an inquiry to a letter that has already been copied.
  claim every at, inquiry in @inquiries {
    every place: Place {
      inquiry.is_copied_as(place)
        == (at < old @inquiries.size and (old @inquiries)[at].is_copied_as(place))
    }
  }

  // No agency is asked or reminded without permission.
  claim if succeeds and step is :ask(agency, day, _) { old @may_contact(agency, day) }
  claim if succeeds and step is :remind(agency) { old @may_contact(agency, today) }

  match step {
    :revise(details) => @revise(details, today)
    :permit(given) => @permit(given, today)
    :withdraw_permission => @permission = none
    :ask(agency, day, reference) => @ask(Inquiry { agency, sent: day, reference }, today)
    :remind(agency) => @remind(agency, today)
    :answer(agency, day, summary) => @answer(agency, Answer { day, summary }, today)
    :tell => @tell(today)
    :close(day, outcome) => @close(Closing { day, outcome }, today)
    :reopen => @closing = none
  }
}

fn Case.revise(edit self, details: Details, today: Day) {
  if details.opened > today { fail Refusal.in_the_future }
  if @closing is some(closing)
      and closing.day < details.opened
      and details.opened != @details.opened {
    fail Refusal.opens_after_closing(closing.day)
  }

  @details = details
}

fn Case.permit(edit self, given: Permission, today: Day) {
  if given.agencies.is_empty() { fail Refusal.names_no_agency }
  if given.signed > today { fail Refusal.in_the_future }
  if given.has_run_out(given.signed) { fail Refusal.not_before(given.signed) }
  @permission = given
}

fn Case.ask(edit self, inquiry: Inquiry, today: Day) {
  claim succeeds
    == old (@is_open()
      and inquiry.sent <= today
      and @may_contact(inquiry.agency, inquiry.sent)
      and not @inquiries.any(other => other.is_waiting_on(inquiry.agency)))
  claim @inquiries == if succeeds { old @inquiries + [inquiry] } else { old @inquiries }

  agency = inquiry.agency
  if not @is_open() { fail Refusal.is_closed }
  if inquiry.sent > today { fail Refusal.in_the_future }
  if not @may_contact(agency, inquiry.sent) { fail Refusal.not_covered(agency) }
  if @inquiries.any(other => other.is_waiting_on(agency)) { fail Refusal.already_waiting(agency) }
  @inquiries.push(inquiry)
}

fn Case.remind(edit self, agency: AgencyId, today: Day) {
  claim succeeds
    == old (@is_open()
      and @may_contact(agency, today)
      and @inquiries.any(inquiry => inquiry.is_waiting_on(agency)))

  at = @position_waiting_on(agency)
  if not @may_contact(agency, today) { fail Refusal.not_covered(agency) }
  if not @inquiries[at].reminders.has(today) { @inquiries[at].reminders.push(today) }
}

fn Case.answer(edit self, agency: AgencyId, answer: Answer, today: Day) {
  at = @position_waiting_on(agency)
  if answer.day > today { fail Refusal.in_the_future }
  if answer.day < @inquiries[at].sent { fail Refusal.not_before(@inquiries[at].sent) }
  @inquiries[at].answer = answer
}

fn Case.tell(edit self, today: Day) {
  if not @updates.has(today) { @updates.push(today) }
  if edit @closing is some(closing) { closing.is_passed_on = true }
  for edit inquiry in @inquiries {
    if edit inquiry.answer is some(answer) { answer.is_passed_on = true }
  }
}

fn Case.close(edit self, closing: Closing, today: Day) {
  if not @is_open() { fail Refusal.is_closed }
  if closing.day > today { fail Refusal.in_the_future }
  latest = @inquiries.map(inquiry => inquiry.last_activity(today)).max() else @details.opened
  earliest = max(latest, @details.opened)
  if closing.day < earliest { fail Refusal.not_before(earliest) }
  @closing = closing
}

// Keeps only what `limit` allows too.
pub fn Case.limit_permission(edit self, limit: Permission?) {
  claim identical(self, Case { ..old self, permission: @permission })
  claim every agency: AgencyId {
    every day: Day {
      @may_contact(agency, day)
        == (old @may_contact(agency, day) and limit is some(it) and it.covers(agency, day))
    }
  }

  @permission = permission.common(@permission, limit)
}

// A waiting inquiry, as a letter names it. The case's id isn't enough, since another tab may have
// given it to someone else between the drawing of the letter and its copying.
pub data Mention { agency: AgencyId, case_id: CaseId, name: Text, sent: Day, place: Place }

pub fn Case.mention(self, inquiry: Inquiry, place: Place) -> Mention {
  claim result.agency == inquiry.agency and result.sent == inquiry.sent
  claim result.case_id == @id and result.name == @details.name and result.place == place

  Mention { agency: inquiry.agency, case_id: @id, name: @details.name, sent: inquiry.sent, place }
}

// Its unanswered inquiries that are numbered in a copy.
pub fn Case.numbered_in_copies(self) -> List<Mention> {
  claim every mention: Mention {
    result.has(mention) == any inquiry in @inquiries {
      inquiry.is_numbered_in_copy
        and inquiry.answer is none
        and @mention(inquiry, :numbered) == mention
    }
  }

  @inquiries
    .filter(it => it.is_numbered_in_copy and it.answer is none)
    .map(it => @mention(it, :numbered))
}

pub fn Case.is_named_in_copy(self, agency: AgencyId) -> Bool {
  @also_named_in.has(agency) or @inquiries.any(it => it.agency == agency and it.is_named_in_copy())
}

// Writes the case's part in this agency's copy afresh. `is_copied_as` gives each inquiry's place,
// and with `is_also_named` the copy names the case even if none has a place.
pub fn Case.set_copy(
  edit self,
  agency: AgencyId,
  is_copied_as: pure fn(Inquiry, Place) -> Bool,
  is_also_named: Bool = false,
) {
  claim identical(self, Case { ..old self, inquiries: @inquiries, also_named_in: @also_named_in })
  claim every id: AgencyId {
    @also_named_in.has(id)
      == if id == agency { is_also_named } else { (old @also_named_in).has(id) }
  }

  claim @inquiries.size == old @inquiries.size
  claim every at, was in old @inquiries {
    is_numbered_in_copy = is_copied_as(was, :numbered)
    is_listed_in_copy = is_copied_as(was, :listed)
    @inquiries[at]
      == if was.agency == agency {
        Inquiry { ..was, is_numbered_in_copy, is_listed_in_copy }
      } else {
        was
      }
  }

  @also_named_in.retain(id => id != agency)
  if is_also_named { @also_named_in.push(agency) }
  for edit inquiry in @inquiries {
    if inquiry.agency == agency {
      (inquiry.is_numbered_in_copy, inquiry.is_listed_in_copy) =
        (is_copied_as(inquiry, :numbered), is_copied_as(inquiry, :listed))
    }
  }
}

pub fn Case.leave_copy(edit self, agency: AgencyId) {
  claim not @is_named_in_copy(agency)

  @set_copy(agency, (_, _) => false)
}

// `is_due` says whether this case is still numbered in the agency's letter.
pub fn Case.mark_copy(edit self, agency: AgencyId, is_due: Bool, today: Day) {
  claim if not is_due or old (@closing is none and @may_contact(agency, today)) { succeeds }
  claim is_only_chased(old self, self)
  claim every at, was in old @inquiries {
    is_sent = succeeds and is_due and was.is_waiting_on(agency) and was.is_numbered_in_copy
    @inquiries[at].reminders
      == if is_sent and not was.reminders.has(today) {
        was.reminders + [today]
      } else {
        was.reminders
      }
  }

  // This agency's copy is used up, and no other's is touched.
  claim every at, was in old @inquiries {
    every place: Place {
      if succeeds {
        @inquiries[at].is_copied_as(place) == (was.is_copied_as(place) and was.agency != agency)
      }
    }
  }

  claim every id: AgencyId {
    if succeeds {
      @is_named_in_copy(id) == ((old self).is_named_in_copy(id) and id != agency)
    }
  }

  if is_due and @inquiries.any(it => it.is_waiting_on(agency) and it.is_numbered_in_copy) {
    @remind(agency, today)
  }

  @leave_copy(agency)
}

// Ways to mend an inquiry that was recorded wrongly. They aren't steps, since they rewrite the
// past.
pub type Correction = set_reference(Text) | take_back_answer | remove

// `at` is the inquiry's position, which holds for as long as the case is as it was seen.
pub fn Case.correct(edit self, at: Size, correction: Correction) {
  claim succeeds == may_correct(old self, at, correction)
  claim if succeeds {
    is_corrected(old self, self, at, correction)
  } else {
    identical(self, old self)
  }

  claim @permission == old @permission

  agency = @inquiries.get(at)?.agency else fail Refusal.changed_elsewhere
  match correction {
    :set_reference(reference) => @inquiries[at].reference = reference
    :take_back_answer => {
      if @inquiries.any(it => it.is_waiting_on(agency)) { fail Refusal.already_waiting(agency) }

      @inquiries[at].answer = none
    }
    :remove => {
      removed = @inquiries.remove(at)
      if removed.is_named_in_copy() { @also_named_in.push(removed.agency) }
    }
  }
}

fn Case.position_waiting_on(self, agency: AgencyId) -> Size {
  if not @is_open() { fail Refusal.is_closed }
  @inquiries.find_where(it => it.is_waiting_on(agency)) else fail Refusal.not_waiting(agency)
}

// The claims' own words for a case's waits, and for how it may change.

// A wait runs from the first sending to the answer, or else to the closing, or else to today.
pub spec fn waits_of(case: Case, agency: AgencyId, today: Day) -> List<Wait> {
  case.inquiries.filter(it => it.agency == agency).map(it => {
    until = it.answer?.day else case.closing?.day else today
    Wait { days: max(0, until - it.sent), is_answered: it.answer is not none }
  })
}

pub spec fn may_take(case: Case, step: Step, today: Day) -> Bool {
  is_open = case.closing is none
  match step {
    :revise(details) => details.opened <= today
      and (details.opened == case.details.opened
        or details.opened <= (case.closing?.day else today))
    :permit(given) =>
      given.agencies.size > 0 and given.signed <= min(today, given.last_day else today)
    :ask(agency, day, _) => is_open
      and day <= today
      and case.may_contact(agency, day)
      and not case.inquiries.any(it => it.agency == agency and it.answer is none)
    :remind(agency) => is_open
      and case.may_contact(agency, today)
      and case.inquiries.any(it => it.agency == agency and it.answer is none)
    :answer(agency, day, _) => is_open
      and day <= today
      and case.inquiries.any(it => it.agency == agency and it.answer is none and it.sent <= day)
    :close(day, _) => is_open
      and case.details.opened <= day <= today
      and every inquiry in case.inquiries {
        (inquiry.answer?.day else inquiry.sent) <= day
          and (days.latest_by(inquiry.reminders, today) else inquiry.sent) <= day
      }
    :withdraw_permission | :tell | :reopen => true
  }
}

// The step has been recorded in full, and nothing else has changed.
pub spec fn has_taken(was: Case, now: Case, step: Step, today: Day) -> Bool {
  match step {
    :revise(details) => now == Case { ..was, details }
    :permit(given) => now == Case { ..was, permission: given }
    :withdraw_permission => now == Case { ..was, permission: none }
    :close(day, outcome) => now == Case { ..was, closing: Closing { day, outcome } }
    :reopen => now == Case { ..was, closing: none }
    :ask(agency, sent, reference) => now == Case { ..was, inquiries: now.inquiries }
      and now.inquiries == was.inquiries + [Inquiry { agency, sent, reference }]
    :remind(agency) => differs_only_within_inquiries(was, now)
      and every at, before in was.inquiries {
        after = now.inquiries[at]
        after == Inquiry { ..before, reminders: after.reminders }
          and after.reminders
            == if before.agency == agency and before.answer is none {
              with_day(before.reminders, today)
            } else {
              before.reminders
            }
      }
    :answer(agency, day, summary) => differs_only_within_inquiries(was, now)
      and every at, before in was.inquiries {
        now.inquiries[at]
          == if before.agency == agency and before.answer is none {
            Inquiry { ..before, answer: Answer { day, summary } }
          } else {
            before
          }
      }
    :tell => has_been_told(was, now, today)
  }
}

spec fn has_been_told(was: Case, now: Case, today: Day) -> Bool {
  closing = was.closing.map(it => Closing { ..it, is_passed_on: true })
  now == Case { ..was, closing, updates: now.updates, inquiries: now.inquiries }
    and now.updates == with_day(was.updates, today)
    and now.inquiries.size == was.inquiries.size
    and every at, before in was.inquiries {
      answer = before.answer.map(it => Answer { ..it, is_passed_on: true })
      now.inquiries[at] == Inquiry { ..before, answer }
    }
}

pub spec fn may_correct(case: Case, at: Size, correction: Correction) -> Bool {
  seen = case.inquiries.get(at) else return false
  is_waiting = case.inquiries.any(it => it.agency == seen.agency and it.answer is none)
  not (correction is :take_back_answer and is_waiting)
}

// The inquiry that was seen has been mended or removed, and nothing else has changed.
pub spec fn is_corrected(was: Case, now: Case, at: Size, correction: Correction) -> Bool {
  seen = was.inquiries.get(at) else return false
  in_its_place: [Inquiry] = match correction {
    :set_reference(reference) => [Inquiry { ..seen, reference }]
    :take_back_answer => [Inquiry { ..seen, answer: none }]
    :remove => []
  }

  identical(now, Case { ..was, inquiries: now.inquiries, also_named_in: now.also_named_in })
    and is_in_same_copies(was, now)
    and now.inquiries == was.inquiries[..at] + in_its_place + was.inquiries[at + 1..]
}

spec fn with_day(listed: [Day], day: Day) -> [Day] {
  if listed.has(day) { listed } else { listed + [day] }
}

spec fn differs_only_within_inquiries(was: Case, now: Case) -> Bool {
  identical(now, Case { ..was, inquiries: now.inquiries })
    and now.inquiries.size == was.inquiries.size
}

spec fn keeps_inquiries(was: Case, now: Case) -> Bool {
  now.id == was.id
    and now.inquiries.size >= was.inquiries.size
    and every at, before in was.inquiries {
      now.inquiries[at].agency == before.agency and now.inquiries[at].sent == before.sent
    }
}

// Nothing has changed but the inquiries' reminders, and what's in a copy.
pub spec fn is_only_chased(was: Case, now: Case) -> Bool {
  differs_only_within_inquiries(Case { ..was, also_named_in: now.also_named_in }, now)
    and every at, before in was.inquiries {
      after = now.inquiries[at]
      after == Inquiry {
        ..before,
        reminders: after.reminders,
        is_numbered_in_copy: after.is_numbered_in_copy,
        is_listed_in_copy: after.is_listed_in_copy,
      }
    }
}

pub spec fn is_in_same_copies(was: Case, now: Case) -> Bool {
  every agency: AgencyId { now.is_named_in_copy(agency) == was.is_named_in_copy(agency) }
}

pub spec fn differs_only_in_copies(was: Case, now: Case) -> Bool {
  differs_only_within_inquiries(Case { ..was, also_named_in: now.also_named_in }, now)
    and every at, before in was.inquiries {
      after = now.inquiries[at]
      after == Inquiry {
        ..before,
        is_numbered_in_copy: after.is_numbered_in_copy,
        is_listed_in_copy: after.is_listed_in_copy,
      }
    }
}

pub spec fn differs_only_in_copies_and_permission(was: Case, now: Case) -> Bool {
  differs_only_in_copies(Case { ..was, permission: now.permission }, now)
}
