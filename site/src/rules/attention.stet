// Which cards are raised, and the order in which they come.
import ./cases { Case }
import ./days { DayCount }
import ./inquiry { Inquiry }
import ./pace { Outlook }

pub fn days_waited(inquiry: Inquiry, outlook: Outlook) -> DayCount {
  inquiry.wait(outlook.today).days
}

// It's 1 on the first day that an inquiry is unusually late, and 0 or less before that.
pub fn days_over(inquiry: Inquiry, outlook: Outlook) -> Int {
  claim if inquiry.answer is none {
    result == max(0, outlook.today - inquiry.sent) - outlook.late_after(inquiry.agency)
  }

  days_waited(inquiry, outlook) - outlook.late_after(inquiry.agency)
}

pub fn is_late(case: Case, outlook: Outlook) -> Bool {
  spec is_overdue = any inquiry in case.inquiries {
    inquiry.answer is none and outlook.today - inquiry.sent > outlook.late_after(inquiry.agency)
  }

  claim result == (case.closing is none and is_overdue)

  case.is_open() and case.inquiries.any(it => it.answer is none and days_over(it, outlook) > 0)
}

// The days left until an open case's hardship date, if that's near. A date that has gone by gives a
// negative number, since the case is then no less urgent.
pub fn hardship_in(case: Case, outlook: Outlook) -> Int? {
  spec is_near = case.details.hardship is some(hardship)
    and hardship.day <= outlook.today + outlook.policy.hardship_days
  claim (result is not none) == (case.closing is none and is_near)
  claim if result is some(days_left) { case.details.hardship?.day == outlook.today + days_left }

  if not case.is_open() { return none }
  days_left = (try case.details.hardship).day - outlook.today
  if days_left <= outlook.policy.hardship_days { days_left } else { none }
}

pub fn is_raised(case: Case, outlook: Outlook) -> Bool {
  spec is_overdue = any inquiry in case.inquiries {
    inquiry.answer is none and outlook.today - inquiry.sent > outlook.late_after(inquiry.agency)
  }

  spec is_pressing = case.details.hardship is some(hardship)
    and hardship.day <= outlook.today + outlook.policy.hardship_days
  claim result == (case.closing is none and (is_overdue or is_pressing))

  // Nobody waits past the office's limit unnoticed, whatever the agency has answered to others.
  claim every inquiry in case.inquiries {
    if case.closing is none
        and inquiry.answer is none
        and outlook.today - inquiry.sent > outlook.policy.limit_days {
      result
    }
  }

  is_late(case, outlook) or hardship_in(case, outlook) is not none
}

// Hardships come first, the soonest leading. Then come the inquiries that are furthest over their
// agency's line or nearest to it, the oldest of the other cases, and the latest to be closed.
fn rank(case: Case, outlook: Outlook) -> (Int, Int) {
  claim (result.0 <= 1) == is_raised(case, outlook)

  if case.closing is some(closing) { return (4, -closing.day) }
  if hardship_in(case, outlook) is some(days_left) { return (0, days_left) }
  waiting = case.inquiries.filter(inquiry => inquiry.answer is none)
  worst = waiting.map(it => days_over(it, outlook)).max() else return (3, case.details.opened)
  (if is_late(case, outlook) { 1 } else { 2 }, -worst)
}

pub fn by_urgency(all: [Case], outlook: Outlook) -> List<Case> {
  claim is_permutation(result, all)

  // No raised card is ever below one that isn't.
  claim every later in 0..result.size {
    every earlier in 0..later {
      if is_raised(result[later], outlook) { is_raised(result[earlier], outlook) }
    }
  }

  all.sorted_by(case => rank(case, outlook))
}
