// Which constituents are owed an update, and a first draft of it.
import ./attention
import ./cases { Case, Step }
import ./days { Day }
import ./inquiry { Inquiry }
import ./office { Office }
import ./pace { Outlook }
import ./wording

pub table Reason | label: Str {
  answered       | "An answer came"
  closed         | "The case was closed"
  silence        | "Nothing heard from us"
}

// `since` is the day of the news, or else the last day on which they heard from the office.
pub data Owed { reason: Reason, since: Day }

// News is marked as passed on, and not compared by date, so an answer that comes an hour after a
// phone call is still owed.
pub fn owed(case: Case, outlook: Outlook) -> Owed? {
  spec has_news = case.inquiries.any(it => it.answer is some(answer) and not answer.is_passed_on)
    or (case.closing is some(closing) and not closing.is_passed_on)
  spec period = outlook.policy.update_days
  spec is_neglected = case.closing is none
    and outlook.today - case.details.opened >= period
    and case.updates.all(day => outlook.today - day >= period or day > outlook.today)
  claim (result is not none) == (has_news or is_neglected)

  // Only an update that has really gone, and lately, keeps an old open case off the list.
  claim if result is none
      and case.closing is none
      and outlook.today - case.details.opened >= period {
    case.updates.any(day => 0 <= outlook.today - day < period)
  }

  // The reason and the day that are given are true, and news comes ahead of silence.
  claim if result is some(due) {
    match due.reason {
      :answered => case.inquiries.any(
        it => it.answer is some(answer) and not answer.is_passed_on and answer.day == due.since
      )
      :closed =>
        case.closing is some(closing) and not closing.is_passed_on and closing.day == due.since
      :silence => not has_news
        and (due.since == case.details.opened or case.updates.has(due.since))
        and due.since >= case.details.opened
        and case.updates.all(day => day <= due.since or day > outlook.today)
    }
  }

  for inquiry in case.inquiries {
    if inquiry.answer is some(answer) and not answer.is_passed_on {
      return Owed { reason: :answered, since: answer.day }
    }
  }

  if case.closing is some(closing) {
    return if closing.is_passed_on { none } else { Owed { reason: :closed, since: closing.day } }
  }

  opened = case.details.opened
  since = max(opened, days.latest_by(case.updates, outlook.today) else opened)
  if outlook.today - since < outlook.policy.update_days { return none }
  Owed { reason: :silence, since }
}

pub fn message(case: Case, books: Office, outlook: Outlook) -> Text {
  var paragraphs: List<Text> = [
    "Dear {case.details.name},",
    "I am writing with an update on your case: {sentence(case.details.matter)}",
  ]
  if case.stage() == :intake {
    paragraphs.push("We need your signed permission before we can contact an agency for you.")
  } else if case.stage() == :permitted {
    paragraphs.push("We have not yet sent an inquiry. We will let you know when we do.")
  }

  for inquiry in case.inquiries {
    agency = books.agency(inquiry.agency)?.name else "the agency"
    paragraphs.push(
      "We wrote to {agency} on {days.in_full(inquiry.sent)}. {progress(case, inquiry, outlook)}"
    )
  }

  if case.closing is some(closing) {
    paragraphs.push(
      "We closed your case on {days.in_full(closing.day)}. {sentence(closing.outcome)}".trim()
    )
  }

  paragraphs.push(wording.signature(books.sender).join("\n"))
  paragraphs.join("\n\n")
}

fn progress(case: Case, inquiry: Inquiry, outlook: Outlook) -> Text {
  if inquiry.answer is some(answer) {
    return "They answered on {days.in_full(answer.day)}. {sentence(answer.summary)}".trim()
  }

  if not case.is_open() { return "We did not receive an answer." }
  var text = "We are still waiting for their answer."
  if attention.days_over(inquiry, outlook) > 0 {
    text.add(" That is longer than we would expect.")
  } else if outlook.pace(inquiry.agency)?.usual is some(usual) {
    text.add(" About half of their answers come within {days.count(usual)}.")
  }

  if inquiry.last_reminder(outlook.today) is some(day) {
    text.add(" We reminded them on {days.in_full(day)}.")
  }

  text
}

fn sentence(words: Str) -> Text {
  is_finished = words.is_empty() or [".", "!", "?"].any(mark => words.ends_with(mark))
  if is_finished { words } else { "{words}." }
}

// Nobody's news goes untold, whatever they were told before it came. Telling them settles all of
// it.
pub proof fn news_is_owed_until_told(was: Case, now: Case, step: Step, outlook: Outlook) {
  require cases.may_take(was, step, outlook.today)
  require cases.has_taken(was, now, step, outlook.today)
  claim if step is :answer(_, _, _) | :close(_, _) { owed(now, outlook) is not none }
  claim if step is :tell { owed(now, outlook) is none }
}
