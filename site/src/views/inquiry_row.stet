// One inquiry on a case's sheet.
import ../calendar
import ../desk
import ../prompts
import ../rules/cases { Case }
import ../rules/days
import ../rules/inquiry { Inquiry }
import ./wait_meter { WaitMeter }

pub view InquiryRow(case: Case, inquiry: Inquiry) {
  live waited = days.count(case.wait_of(inquiry, calendar.today).days)

  <div class="inquiry">
    <div class="title">
      <b>{desk.full_name(inquiry.agency)}</b>
    </div>
    <p class="muted">
      "Sent {calendar.short(inquiry.sent)}"
      if not inquiry.reference.is_empty() { " · {inquiry.reference}" }
    </p>
    if inquiry.answer is some(answer) {
      <p class="result">"Answered in {@waited}. {answer.summary}"</p>
    } else if not case.is_open() {
      <p class="result">"Still unanswered after {@waited}, when the case was closed."</p>
    } else {
      <Waiting case={case} inquiry={inquiry}/>
    }
  </div>
}

view Waiting(case: Case, inquiry: Inquiry) {
  live agency = desk.short_name(inquiry.agency)
  live may_remind =
    case.may_contact(inquiry.agency, calendar.today) and not inquiry.reminders.has(calendar.today)

  <WaitMeter case={case} inquiry={inquiry}/>
  <div class="row">
    <button class="small" on.click={prompts.show(:about(case.id, :answer))}>"Record answer"</button>
    <button
      class="small"
      disabled={not @may_remind}
      on.click={prompts.take_step(
        case,
        :remind(inquiry.agency),
        "Recorded a reminder to {@agency}.",
      )}
    >
      "I reminded {@agency} today"
    </button>
  </div>
}
