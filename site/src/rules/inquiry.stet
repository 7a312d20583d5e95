// One question to one agency, and how long it has waited.
import json { Json }
import ./days { Day, DayCount }
import ./permission { AgencyId }

// `is_passed_on` says whether the constituent has been told.
pub data Answer { day: Day, summary: Text = "", is_passed_on: Bool = false }

// `reference` is the agency's own number for the matter.
pub data Inquiry {
  agency: AgencyId,
  sent: Day,
  reference: Text = "",
  reminders: List<Day> = [],
  answer: Answer? = none,
  // Its place in its agency's unmarked copy, if it has one (office/copies.stet).
  is_numbered_in_copy: Bool = false,
  is_listed_in_copy: Bool = false,
}

// Boards and backups have always saved them under these names.
Inquiry is Json {
  is_numbered_in_copy as "is_in_copy"
  is_listed_in_copy as "is_in_copy_list"
}

// Where a letter names an inquiry: among its numbered cases, or in the list after its signature.
pub type Place = numbered | listed

// An answered wait took exactly this many days. Any other takes at least this many.
pub data Wait { days: DayCount, is_answered: Bool }

pub fn Inquiry.is_waiting_on(self, agency: AgencyId) -> Bool {
  @agency == agency and @answer is none
}

pub fn Inquiry.is_copied_as(self, place: Place) -> Bool {
  claim result
    == ((place == :numbered and @is_numbered_in_copy) or (place == :listed and @is_listed_in_copy))

  if place == :numbered { @is_numbered_in_copy } else { @is_listed_in_copy }
}

pub fn Inquiry.is_named_in_copy(self) -> Bool { @is_numbered_in_copy or @is_listed_in_copy }

pub fn Inquiry.with_copy_of(self, other: Inquiry) -> Inquiry {
  Inquiry {
    ..self,
    is_numbered_in_copy: other.is_numbered_in_copy,
    is_listed_in_copy: other.is_listed_in_copy,
  }
}

pub fn Inquiry.last_reminder(self, today: Day) -> Day? { days.latest_by(@reminders, today) }

pub fn Inquiry.last_activity(self, today: Day) -> Day {
  max(@last_reminder(today) else @sent, @answer?.day else @sent)
}

// `watched_until` is the last day on which an answer would have been recorded.
pub fn Inquiry.wait(self, watched_until: Day) -> Wait {
  claim result.is_answered == (@answer is not none)
  claim if @answer is some(answer) { result.days == max(0, answer.day - @sent) }
  claim if @answer is none { result.days == max(0, watched_until - @sent) }

  match @answer {
    some(answer) => Wait { days: days.elapsed(@sent, answer.day), is_answered: true }
    none => Wait { days: days.elapsed(@sent, watched_until), is_answered: false }
  }
}

test "a wait runs from the day of sending to the answer, whatever reminders went" {
  inquiry = Inquiry { agency: 1, sent: 100, reminders: [120, 139] }
  expect inquiry.wait(140) == Wait { days: 40, is_answered: false }
  expect inquiry.wait(99) == Wait { days: 0, is_answered: false }

  answered = Inquiry { ..inquiry, answer: Answer { day: 145 } }
  expect answered.wait(300) == Wait { days: 45, is_answered: true }
}
