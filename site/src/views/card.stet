// A case's card on the board.
import icons { Icon }
import ../calendar
import ../desk
import ../prompts
import ../rules/attention
import ../rules/cases { Case }
import ./wait_meter { WaitMeter }

pub view Card(case: Case) {
  live hardship_in = attention.hardship_in(case, desk.outlook)

  <article
    class="case"
    class.is-late={attention.is_late(case, desk.outlook)}
    class.is-urgent={@hardship_in is not none}
  >
    <h3>
      <button class="plain name" on.click={prompts.open_sheet(case.id)}>{case.details.name}</button>
    </h3>
    if prompts.next_form(case.stage()) is some(form) {
      <button
        class="ghost icon small advance"
        aria-label="{form.label} for {case.details.name}"
        data-tip={form.label}
        on.click={prompts.show(:about(case, form))}
      >
        <Icon name={icons.arrow_right}/>
      </button>
    }
    <p class="matter">{case.details.matter}</p>
    if @hardship_in is some(days_left) {
      <p class="flag"><Icon name={icons.alarm_clock}/>{hardship_words(case, days_left)}</p>
    }
    if case.stage() == :sent {
      for inquiry in case.inquiries if inquiry.answer is none key inquiry.agency {
        <WaitMeter case={case} inquiry={inquiry}/>
      }
    } else {
      <p class="latest">{latest_event(case)}</p>
    }
  </article>
}

fn hardship_words(case: Case, days_left: Int) -> Text {
  reason = case.details.hardship?.reason else ""
  "{if reason.is_blank() { "Hardship date" } else { reason }} {calendar.relative(days_left)}"
}

fn latest_event(case: Case) -> Text {
  if case.closing is some(closing) { return "Closed {calendar.short(closing.day)}" }
  answers = case.inquiries.filter_map(it => (it.agency, (try it.answer).day))
  if answers.max_by(((_, day)) => day) is some((agency, day)) {
    return "{desk.short_name(agency)} answered {calendar.short(day)}"
  }

  given =
    case.permission else return "Opened {calendar.relative(case.details.opened - calendar.today)}"
  if given.has_run_out(calendar.today) { return "Permission has run out" }
  "May ask {given.agencies.map(desk.short_name).join(", ")}"
}
