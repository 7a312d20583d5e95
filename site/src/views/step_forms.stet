// The forms that record an inquiry, record its answer, and close a case.
import locale
import time
import ../calendar
import ../desk
import ../prompts
import ../rules/cases { Case, Step }
import ../rules/inquiry { Inquiry }
import ../rules/permission { AgencyId }
import ./form_parts { FormDialog, PastDateField, SideBySide }

pub view InquiryForm(case: Case) {
  live choices = (case.permission?.agencies else []).filter(it => case.waiting_on(it) is none)
  var agency = sole(@choices)
  var sent: time.Date? = calendar.date(calendar.today)
  var reference = ""

  fn save() {
    asked = @agency else return prompts.refuse("Choose an agency that the permission covers.")
    step = Step.ask(asked, (@sent else return).day_number(), @reference.trim())
    prompts.submit(case, [step], "{case.details.name} is now waiting on {desk.short_name(asked)}.")
  }

  <FormDialog
    title="Record an inquiry"
    subtitle={subtitle(case)}
    accept="Save inquiry"
    on.accept={save()}
  >
    if @choices.is_empty() {
      <p class="alert warning">
        "The permission covers no other agency. To ask one, record a permission that covers it."
      </p>
    } else {
      <AgencyField choices={@choices} agency={edit @agency}/>
    }
    <SideBySide>
      <PastDateField label="Sent on" date={edit @sent}/>
      <label>"Agency's reference" <input autocomplete="off" value={edit @reference}/></label>
    </SideBySide>
  </FormDialog>
}

pub view AnswerForm(case: Case) {
  var choices = case.awaited_agencies()
  var agency = sole(@choices)
  var answered: time.Date? = calendar.date(calendar.today)
  var summary = ""

  fn save() {
    asked = @agency else return prompts.refuse("Choose the agency that answered.")
    step = Step.answer(asked, (@answered else return).day_number(), @summary.trim())
    prompts.submit(
      case,
      [step],
      "Recorded {desk.short_name(asked)}'s answer for {case.details.name}.",
    )
  }

  <FormDialog
    title="Record an answer"
    subtitle={subtitle(case)}
    accept="Save answer"
    on.accept={save()}
  >
    <AgencyField choices={@choices} agency={edit @agency}/>
    <PastDateField label="Answered on" date={edit @answered}/>
    <label>
      "What they said"
      <textarea aria-label="What they said" value={edit @summary}></textarea>
      <small>"This goes in the draft of the constituent's update."</small>
    </label>
  </FormDialog>
}

pub view ClosingForm(case: Case) {
  var closed: time.Date? = calendar.date(calendar.today)
  var outcome = ""
  var is_told = false

  fn save() {
    var steps: List<Step> = [:close((@closed else return).day_number(), @outcome.trim())]
    if @is_told { steps.push(:tell) }
    prompts.submit(case, steps, "Closed {case.details.name}'s case.")
  }

  <FormDialog title="Close the case" subtitle={subtitle(case)} accept="Close it" on.accept={save()}>
    if case.stage() == :sent {
      <p class="alert warning">
        "There's no answer yet from {locale.list(case.awaited_agencies().map(desk.short_name))}. "
        "The wait will count as at least this long, and not as an answer."
      </p>
    }
    <SideBySide>
      <PastDateField label="Closed on" date={edit @closed}/>
      <label>"Outcome" <input autocomplete="off" value={edit @outcome}/></label>
    </SideBySide>
    <label><input type="checkbox" checked={edit @is_told}/>"I've told the constituent"</label>
  </FormDialog>
}

// An agency often gives its reference some days after the inquiry has gone.
pub view ReferenceForm(case: Case, inquiry: Inquiry) {
  var reference = inquiry.reference

  <FormDialog
    title="Edit the reference"
    subtitle={subtitle(case)}
    accept="Save"
    on.accept={prompts.correct(
      case,
      inquiry,
      :set_reference(@reference.trim()),
      "Saved the reference.",
    )}
  >
    <label>"Agency's reference" <input autocomplete="off" value={edit @reference}/></label>
  </FormDialog>
}

view AgencyField(choices: [AgencyId], edit agency: AgencyId?) {
  <label>
    "Agency"
    <select value={edit @agency}>
      if sole(choices) is none or sole(choices) != @agency { <option value="">"Choose…"</option> }
      for id in choices { <option value="{id}">{desk.full_name(id)}</option> }
    </select>
  </label>
}

// Where there's a choice, none is made for the caseworker.
fn sole(choices: [AgencyId]) -> AgencyId? {
  if choices.size == 1 { choices[0] } else { none }
}

fn subtitle(case: Case) -> Text { "{case.details.name} · {case.details.matter}" }
