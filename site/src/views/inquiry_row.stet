// One inquiry on a case's sheet.
import icons { Icon }
import widgets/menus { Menu, MenuItem }
import ../calendar
import ../desk
import ../prompts
import ../rules/cases { Case }
import ../rules/days
import ../rules/inquiry { Inquiry }
import ./wait_meter { WaitMeter }

pub view InquiryRow(case: Case, inquiry: Inquiry) {
  live waited = days.count(case.wait_of(inquiry, calendar.today).days)

  <div class="inquiry">
    <div class="title">
      <b>{desk.full_name(inquiry.agency)}</b>
      <Corrections case={case} inquiry={inquiry}/>
    </div>
    <p class="muted">
      "Sent {calendar.short(inquiry.sent)}"
      if not inquiry.reference.is_empty() { " · {inquiry.reference}" }
    </p>
    if inquiry.answer is some(answer) {
      <p class="result">"Answered in {@waited}. {answer.summary}"</p>
    } else if not case.is_open() {
      <p class="result">"Still unanswered after {@waited}, when the case was closed."</p>
    } else {
      <Waiting case={case} inquiry={inquiry}/>
    }
  </div>
}

view Corrections(case: Case, inquiry: Inquiry) {
  fn take_back_answer() {
    news = if case.is_open() {
      "The inquiry is waiting again."
    } else {
      "Took back the answer. To chase it, reopen the case."
    }

    prompts.correct(case, inquiry, :take_back_answer, news)
  }

  <Menu
    class="ghost icon small"
    aria-label="Correct the inquiry to {desk.short_name(inquiry.agency)}"
  >
    view label() { <Icon name={icons.ellipsis}/> }
    <MenuItem on.click={prompts.show(:reference(case, inquiry))}>"Edit the reference"</MenuItem>
    if inquiry.answer is not none {
      <MenuItem on.click={take_back_answer()}>"It wasn't answered"</MenuItem>
    }
    <MenuItem on.click={prompts.correct(case, inquiry, :remove, "Removed the inquiry.")}>
      "It was recorded by mistake"
    </MenuItem>
  </Menu>
}

view Waiting(case: Case, inquiry: Inquiry) {
  live agency = desk.short_name(inquiry.agency)
  live may_remind =
    case.may_contact(inquiry.agency, calendar.today) and not inquiry.reminders.has(calendar.today)

  <WaitMeter case={case} inquiry={inquiry}/>
  <div class="row">
    <button class="small" on.click={prompts.show(:about(case, :answer))}>"Record answer"</button>
    <button
      class="small"
      disabled={not @may_remind}
      on.click={prompts.submit(
        case,
        [:remind(inquiry.agency)],
        "Recorded a reminder to {@agency}.",
      )}
    >
      "I reminded {@agency} today"
    </button>
  </div>
}
