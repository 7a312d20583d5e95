// Which inquiries go in each agency's follow-up.
import ./attention
import ./cases { Case, CaseId, Hardship, Mention }
import ./days { Day, DayCount }
import ./inquiry { Inquiry, Place }
import ./office { Handover, Office }
import ./pace { Outlook }
import ./permission { AgencyId }

// With a hardship date near, an agency is reminded this often, whatever the office's usual rest.
pub const urgent_rest_days = 3

pub type Standing =
  | on_time
  | not_covered
  | resting(until: Int)  // It was chased lately, and is due again on this day.
  | due

// Where a waiting inquiry stands with its agency's letter.
pub fn standing(case: Case, inquiry: Inquiry, outlook: Outlook) -> Standing {
  claim if case.closing is none and inquiry.answer is none {
    (result == :on_time) == not is_pressed(case, inquiry, inquiry.agency, outlook)
  }

  claim if result is :resting(until) {
    until > outlook.today
      and days.latest_by(inquiry.reminders, outlook.today) == until - rest_of(case, outlook)
  }

  // Nobody is put off for longer than the office's rest, whatever dates their record has.
  claim if result is :resting(until) { until - outlook.today <= outlook.policy.rest_days }

  is_urgent = attention.hardship_in(case, outlook) is not none
  if not is_urgent and attention.days_over(inquiry, outlook) <= 0 { return :on_time }
  if not case.may_contact(inquiry.agency, outlook.today) { return :not_covered }

  reminded = inquiry.last_reminder(outlook.today) else return :due
  usual_rest = outlook.policy.rest_days
  until = reminded + if is_urgent { min(usual_rest, urgent_rest_days) } else { usual_rest }
  if outlook.today < until { :resting(until) } else { :due }
}

// All that a letter may say of a case. It has no notes, no contact details, and nothing about
// inquiries to other agencies.
pub data Item {
  key case_id: CaseId,
  name: Text,
  matter: Text,
  reference: Text,
  sent: Day,
  days_waited: DayCount,
  reminders: List<Day>,
  hardship: Hardship?,
}

// All that a letter's list may say of an inquiry that it isn't chasing.
pub data Other { case_id: CaseId, name: Text, reference: Text, sent: Day }

// Other files can read a letter, but only `draft` can make one. `items` are its numbered cases, and
// `others` are the list after its signature.
pub type Letter {
  pub readonly agency: AgencyId,
  pub readonly items: List<Item>,
  pub readonly others: List<Other>,
}

pub fn draft(books: Office, agency: AgencyId, outlook: Outlook) -> Letter {
  claim result.agency == agency

  // A case is in an agency's letter only if the constituent's permission covers that agency today.
  claim every item in result.items {
    any case in books.cases {
      is_allowed(case, agency, outlook.today) and is_about(item, case, agency, outlook.today)
    }
  }

  // It numbers only open cases that are due, so no agency is chased early or about a finished case.
  claim every item in result.items {
    every case in books.cases {
      if case.id == item.case_id {
        needs_chasing(case, agency, outlook) and says_why(item, case, outlook)
      }
    }
  }

  // No case that needs chasing is missed, and none is numbered twice.
  claim every case in books.cases {
    if is_allowed(case, agency, outlook.today) and needs_chasing(case, agency, outlook) {
      result.items.any(item => item.case_id == case.id)
    }
  }

  claim every later in 0..result.items.size {
    every earlier in 0..later { result.items[earlier].case_id != result.items[later].case_id }
  }

  // Nobody who may be named goes unchased past the office's limit, wherever the agency's line is.
  claim every case in books.cases {
    if is_allowed(case, agency, outlook.today) and is_neglected(case, agency, outlook) {
      result.items.any(item => item.case_id == case.id)
    }
  }

  // Hardships come first, the soonest leading, and then the oldest inquiries.
  claim every at in 1..result.items.size {
    (above, below) = (result.items[at - 1], result.items[at])
    match (above.hardship, below.hardship) {
      (some(first), some(second)) => first.day <= second.day
      (some(_), none) => true
      (none, some(_)) => false
      (none, none) => above.sent <= below.sent
    }
  }

  // The list names nobody without permission, and only open cases that are waiting on this agency.
  claim every other in result.others {
    any case in books.cases {
      is_allowed(case, agency, outlook.today) and is_listing_of(other, case, agency)
    }
  }

  // No inquiry is both numbered and in the list.
  claim every other in result.others {
    every item in result.items { item.case_id != other.case_id }
  }

  // With the box ticked, the agency hears of all that's waiting on it and may be named.
  claim every case in books.cases {
    if is_ticked(books, agency)
        and is_allowed(case, agency, outlook.today)
        and is_waiting(case, agency) {
      result.items.any(item => item.case_id == case.id)
        or result.others.any(other => other.case_id == case.id)
    }
  }

  claim if not is_ticked(books, agency) { result.others.is_empty() }
  claim is_in_order(result.others)

  proof office.ids_rise(books.cases)
  var items = List<Item>()
  for at, case in books.cases {
    invariant every item in items { books.cases[..at].any(done => done.id == item.case_id) }

    if item_for(case, agency, outlook) is some(item) { items.push(item) }
  }

  items.sort_by(item => (item.hardship is none, item.hardship?.day else item.sent))
  lists_others = books.agency(agency)?.lists_others else false
  others = if lists_others { others_waiting(books, agency, outlook) } else { [] }
  Letter { agency, items, others }
}

fn others_waiting(books: Office, agency: AgencyId, outlook: Outlook) -> List<Other> {
  claim every other in result {
    any case in books.cases {
      belongs_in_list(case, agency, outlook) and is_listing_of(other, case, agency)
    }
  }

  claim every case in books.cases {
    result.any(other => other.case_id == case.id) == belongs_in_list(case, agency, outlook)
  }

  claim is_in_order(result)

  proof office.ids_rise(books.cases)
  var others = books.cases.filter_map(case => other_for(case, agency, outlook))

  // Ids are given out in the order in which the cases come onto the board.
  others.sort_by(other => (other.sent, other.case_id))
  others
}

fn other_for(case: Case, agency: AgencyId, outlook: Outlook) -> Other? {
  claim (result is not none) == belongs_in_list(case, agency, outlook)
  claim if result is some(other) { is_listing_of(other, case, agency) }

  inquiry = try case.waiting_on(agency)

  // `standing` doesn't look at the permission of an inquiry that's on time.
  if not case.may_contact(agency, outlook.today) { return none }
  if standing(case, inquiry, outlook) == :due { return none }
  Other {
    case_id: case.id,
    name: case.details.name,
    reference: inquiry.reference,
    sent: inquiry.sent,
  }
}

fn item_for(case: Case, agency: AgencyId, outlook: Outlook) -> Item? {
  claim if result is some(item) {
    is_allowed(case, agency, outlook.today) and is_about(item, case, agency, outlook.today)
  }

  claim if result is some(item) { says_why(item, case, outlook) }
  claim (result is not none)
    == (is_allowed(case, agency, outlook.today) and needs_chasing(case, agency, outlook))

  inquiry = try case.waiting_on(agency)
  if standing(case, inquiry, outlook) != :due { return none }
  Item {
    case_id: case.id,
    name: case.details.name,
    matter: case.details.matter,
    reference: inquiry.reference,
    sent: inquiry.sent,
    days_waited: attention.days_waited(inquiry, outlook),
    reminders: inquiry.reminders.filter(day => day <= outlook.today),
    hardship: if attention.hardship_in(case, outlook) is none {
      none
    } else {
      case.details.hardship
    },
  }
}

// An inquiry that's late or urgent, and yet isn't in its agency's letter.
pub data LeftOut { key case_id: CaseId, name: Text, days_waited: DayCount, standing: Standing }

pub fn left_out(books: Office, agency: AgencyId, outlook: Outlook) -> List<LeftOut> {
  // Nobody who's late or urgent drops out of sight: whoever isn't due in the letter is listed here.
  claim every case in books.cases {
    is_in_letter = is_allowed(case, agency, outlook.today) and needs_chasing(case, agency, outlook)
    result.any(row => row.case_id == case.id)
      == (not is_in_letter
        and any inquiry in case.inquiries { is_pressed(case, inquiry, agency, outlook) })
  }

  claim every row in result {
    any case in books.cases {
      row.case_id == case.id
        and row.name == case.details.name
        and case.inquiries.any(
          it => it.is_waiting_on(agency) and row.days_waited == max(0, outlook.today - it.sent)
        )
        and if is_allowed(case, agency, outlook.today) {
          row.standing is :resting(_)
        } else {
          row.standing == :not_covered
        }
    }
  }

  proof office.ids_rise(books.cases)
  books.cases.filter_map(case => {
    inquiry = try case.waiting_on(agency)
    why = standing(case, inquiry, outlook)
    if why is :on_time | :due { return none }
    days_waited = attention.days_waited(inquiry, outlook)
    LeftOut { case_id: case.id, name: case.details.name, days_waited, standing: why }
  })
}

fn Letter.mentions(self) -> List<Mention> {
  claim every mention: Mention {
    result.has(mention)
      == (mention.agency == @agency and match mention.place {
        :numbered => @items.any(
          it => it.case_id == mention.case_id
            and it.name == mention.name
            and it.sent == mention.sent
        )
        :listed => @others.any(
          it => it.case_id == mention.case_id
            and it.name == mention.name
            and it.sent == mention.sent
        )
      })
  }

  @numbered() + @listed()
}

fn Letter.numbered(self) -> List<Mention> {
  @items.map(it => Mention {
    agency: @agency,
    case_id: it.case_id,
    name: it.name,
    sent: it.sent,
    place: :numbered,
  })
}

fn Letter.listed(self) -> List<Mention> {
  @others.map(it => Mention {
    agency: @agency,
    case_id: it.case_id,
    name: it.name,
    sent: it.sent,
    place: :listed,
  })
}

pub fn record_copying(edit books: Office, letter: Letter) {
  // The agency's copy numbers exactly the inquiries that this letter does and that are still out,
  // whatever an earlier one had. No other agency's copy changes.
  claim every at, was in old books.cases {
    every nth, before in was.inquiries {
      is_named = letter.items.any(
        item => item.case_id == was.id
          and item.name == was.details.name
          and item.sent == before.sent
      )
      books.cases[at].inquiries[nth].is_numbered_in_copy
        == if before.agency == letter.agency {
          before.answer is none and is_named
        } else {
          before.is_numbered_in_copy
        }
    }
  }

  // Likewise, its list has exactly the inquiries in this letter's that are still out.
  claim every at, was in old books.cases {
    every nth, before in was.inquiries {
      is_listed = letter.others.any(
        other => other.case_id == was.id
          and other.name == was.details.name
          and other.sent == before.sent
      )
      books.cases[at].inquiries[nth].is_listed_in_copy
        == if before.agency == letter.agency {
          before.answer is none and is_listed
        } else {
          before.is_listed_in_copy
        }
    }
  }

  // It names nobody else, whoever an earlier one did.
  claim every at, was in old books.cases {
    every agency: AgencyId {
      books.cases[at].also_named_in.has(agency)
        == (was.also_named_in.has(agency) and agency != letter.agency)
    }
  }

  // Copying records no reminder, or anything else, but Undo can tell that it has happened.
  claim office.differs_only_in_copies(old books, books)
  claim every agency: AgencyId {
    undoing = Handover { board: books, other: old books, basis: :by_id }
    office.is_copied_since(undoing, agency) == (agency == letter.agency)
  }

  books.set_copy(letter.agency, letter.mentions())
}

// How many of this letter's numbered cases were also numbered in its last copy.
pub fn count_copied(books: Office, letter: Letter) -> Int {
  claim result == letter.items.count(it => {
    named = Mention {
      agency: letter.agency,
      case_id: it.case_id,
      name: it.name,
      sent: it.sent,
      place: :numbered,
    }

    office.is_numbered_in_a_copy(books, named)
  })

  copied = books.numbered_in_copies()
  letter.numbered().count(it => copied.has(it))
}

// Who's named in the agency's unmarked copy, though their permission no longer covers it.
pub fn uncovered_in_copy(books: Office, agency: AgencyId, today: Day) -> List<Text> {
  claim every name: Text {
    result.has(name) == any case in books.cases {
      case.details.name == name
        and not is_allowed(case, agency, today)
        and (case.also_named_in.has(agency)
          or case.inquiries.any(
            it => it.agency == agency and (it.is_numbered_in_copy or it.is_listed_in_copy)
          ))
    }
  }

  books.cases
    .filter(case => case.is_named_in_copy(agency) and not case.may_contact(agency, today))
    .map(case => case.details.name)
}

pub fn record_sending(edit books: Office, agency: AgencyId, today: Day) {
  // Marking changes only reminders and copies, so no date, answer, permission or closing.
  claim office.differs_only_within_cases(old books, books)
  claim every at, was in old books.cases { cases.is_only_chased(was, books.cases[at]) }

  // Nobody's wait is reset, as it's counted on any day.
  claim every at, was in old books.cases {
    now = books.cases[at]
    every nth, before in was.inquiries {
      every day: Day {
        now.wait_of(now.inquiries[nth], day) == was.wait_of(before, day)
      }
    }
  }

  // No reminder is recorded for an inquiry that wasn't numbered in this agency's copy, or has been
  // answered.
  claim every at, was in old books.cases {
    is_reminded_only_if_copied(was, books.cases[at], agency)
  }

  // One that was gets today's reminder just if the letter would still number it.
  claim every at, was in old books.cases {
    is_due =
      is_allowed(was, agency, today) and needs_chasing(was, agency, Outlook(old books, today))
    every nth, before in was.inquiries {
      if succeeds and before.is_waiting_on(agency) and before.is_numbered_in_copy {
        books.cases[at].inquiries[nth].reminders
          == if is_due { before.reminders + [today] } else { before.reminders }
      }
    }
  }

  // This agency's copy is used up, and no other's is touched.
  claim every at, was in old books.cases {
    every nth, before in was.inquiries {
      every place: Place {
        books.cases[at].inquiries[nth].is_copied_as(place)
          == (before.is_copied_as(place) and before.agency != agency)
      }
    }
  }

  claim every at, was in old books.cases {
    every id: AgencyId {
      books.cases[at].is_named_in_copy(id) == (was.is_named_in_copy(id) and id != agency)
    }
  }

  // A copy can always be marked, and just once.
  claim succeeds == old books.has_copy(agency)
  claim if succeeds { not books.has_copy(agency) } else { identical(books, old books) }

  outlook = Outlook(books, today)

  // A case that's due hasn't been reminded today, so marking it does add a reminder.
  prove every case in books.cases {
    every inquiry in case.inquiries {
      if inquiry.is_waiting_on(agency) and needs_chasing(case, agency, outlook) {
        not inquiry.reminders.has(today)
      }
    }
  }

  books.mark_copy(agency, today, case => item_for(case, agency, outlook) is not none)
}

// The claims' own words for the rules. They read the records directly, so that a slip in a helper
// can't change both a rule and its claim.

spec fn is_allowed(case: Case, agency: AgencyId, today: Day) -> Bool {
  given = case.permission else return false
  given.agencies.has(agency) and given.signed <= today and today <= (given.last_day else today)
}

// The item names this constituent, and counts the days from when their inquiry was first sent.
spec fn is_about(item: Item, case: Case, agency: AgencyId, today: Day) -> Bool {
  opaque
  item.case_id == case.id
    and item.name == case.details.name
    and item.matter == case.details.matter
    and (item.hardship is none or item.hardship == case.details.hardship)
    and any inquiry in case.inquiries {
      inquiry.agency == agency
        and inquiry.answer is none
        and item.reference == inquiry.reference
        and item.sent == inquiry.sent
        and item.reminders == inquiry.reminders.filter(day => day <= today)
        and item.days_waited == max(0, today - inquiry.sent)
    }
}

// An agency hears of a hardship when it's near, and not before.
spec fn says_why(item: Item, case: Case, outlook: Outlook) -> Bool {
  opaque
  item.hardship == if is_pressing(case, outlook) { case.details.hardship } else { none }
}

spec fn is_pressing(case: Case, outlook: Outlook) -> Bool {
  case.details.hardship is some(it) and it.day <= outlook.today + outlook.policy.hardship_days
}

// The inquiry is still out, and is late or near a hardship date.
spec fn is_pressed(case: Case, inquiry: Inquiry, agency: AgencyId, outlook: Outlook) -> Bool {
  case.closing is none
    and inquiry.agency == agency
    and inquiry.answer is none
    and (is_pressing(case, outlook) or outlook.today - inquiry.sent > outlook.late_after(agency))
}

spec fn rest_of(case: Case, outlook: Outlook) -> Int {
  is_urgent = case.closing is none and is_pressing(case, outlook)
  if is_urgent { min(outlook.policy.rest_days, 3) } else { outlook.policy.rest_days }
}

spec fn needs_chasing(case: Case, agency: AgencyId, outlook: Outlook) -> Bool {
  rest = rest_of(case, outlook)
  any inquiry in case.inquiries {
    is_pressed(case, inquiry, agency, outlook)
      and inquiry.reminders.all(day => outlook.today - day >= rest or day > outlook.today)
  }
}

spec fn is_ticked(books: Office, agency: AgencyId) -> Bool {
  books.agencies.any(it => it.id == agency and it.lists_others)
}

spec fn is_waiting(case: Case, agency: AgencyId) -> Bool {
  case.closing is none and case.inquiries.any(it => it.agency == agency and it.answer is none)
}

spec fn belongs_in_list(case: Case, agency: AgencyId, outlook: Outlook) -> Bool {
  is_allowed(case, agency, outlook.today)
    and is_waiting(case, agency)
    and not needs_chasing(case, agency, outlook)
}

// The line names this open case, with the reference and date of its unanswered inquiry to the
// agency.
spec fn is_listing_of(other: Other, case: Case, agency: AgencyId) -> Bool {
  other.case_id == case.id
    and other.name == case.details.name
    and case.closing is none
    and any inquiry in case.inquiries {
      inquiry.agency == agency
        and inquiry.answer is none
        and other.reference == inquiry.reference
        and other.sent == inquiry.sent
    }
}

// No case is there twice. The oldest inquiry is first, and then the case that came first.
spec fn is_in_order(others: [Other]) -> Bool {
  every later in 0..others.size {
    every earlier in 0..later {
      (above, below) = (others[earlier], others[later])
      above.case_id != below.case_id
        and (above.sent < below.sent
          or (above.sent == below.sent and above.case_id < below.case_id))
    }
  }
}

spec fn is_neglected(case: Case, agency: AgencyId, outlook: Outlook) -> Bool {
  case.closing is none and any inquiry in case.inquiries {
    inquiry.agency == agency
      and inquiry.answer is none
      and outlook.today - inquiry.sent > outlook.policy.limit_days
      and not inquiry.reminders.any(day => 0 <= outlook.today - day < outlook.policy.rest_days)
  }
}

spec fn is_reminded_only_if_copied(was: Case, now: Case, agency: AgencyId) -> Bool {
  now.inquiries.size == was.inquiries.size and every at, before in was.inquiries {
    now.inquiries[at].reminders == before.reminders
      or (before.agency == agency and before.is_numbered_in_copy and before.answer is none)
  }
}
