// All that's known of one case, and all that can be done to it.
import icons { Icon }
import locale
import widgets/dialog
import ../calendar
import ../desk
import ../prompts { Form }
import ../rules/attention
import ../rules/cases { Case }
import ../rules/history
import ./inquiry_row { InquiryRow }

pub view CaseSheet(case: Case) {
  <dialog.Sheet
    side={:right}
    class="case-sheet"
    aria-label={case.details.name}
    on.close={prompts.close_sheet()}
  >
    <header>
      <div>
        <span class="badge">{case.stage().label}</span>
        <h2>{case.details.name}</h2>
        <p>{case.details.matter}</p>
      </div>
      <button class="ghost icon" aria-label="Back to the page" on.click={prompts.close_sheet()}>
        <Icon name={icons.x}/>
      </button>
    </header>
    <About case={case}/>
    <PermissionPart case={case}/>
    <Part title="Inquiries">
      view buttons() {
        if case.is_open() and case.permission is not none {
          <FormButton case={case} form={:inquiry}/>
        }
      }
      if case.inquiries.is_empty() { <p class="muted">"None has been sent."</p> }
      for at, inquiry in case.inquiries key at { <InquiryRow case={case} inquiry={inquiry}/> }
    </Part>
    <Part title="History">
      view buttons() { <FormButton case={case} form={:update}/> }
      <ol class="history">
        for at, milestone in history.of(case, desk.books) key at {
          <li>
            <span class="muted">"{calendar.short(milestone.day)} "</span>
            <span>{milestone.text}</span>
          </li>
        }
      </ol>
    </Part>
    <footer>
      if case.is_open() {
        <FormButton case={case} form={:closing}/>
      } else {
        <button class="small" on.click={prompts.submit(case, [:reopen], "Reopened the case.")}>
          "Reopen case"
        </button>
      }
      <button class="ghost small danger" on.click={ask_to_delete(case)}>"Delete case"</button>
    </footer>
  </dialog.Sheet>
}

action ask_to_delete(case: Case) {
  skip if running

  var detail = "Its reply times will no longer count. To keep them, close the case instead."

  // Once the case has gone, Follow-ups can't tell that a copy names it.
  if desk.books.agencies.any(agency => case.is_named_in_copy(agency.id)) {
    detail.add(" It's in a letter that you copied or printed. If that hasn't gone, don't send it.")
  }

  if await dialog.confirm(
    "Delete {case.details.name}'s case?",
    detail: detail,
    accept: "Delete",
    is_destructive: true,
  ) {
    prompts.delete(case)
  }
}

view About(case: Case) {
  <Part title="Details">
    view buttons() { <FormButton case={case} form={:details}/> }
    if case.details.hardship is some(hardship) {
      <p class="alert" class.danger={attention.hardship_in(case, desk.outlook) is not none}>
        "Hardship date {calendar.short(hardship.day)}, {calendar.relative(hardship.day - calendar.today)}. {hardship.reason}"
      </p>
    }
    if case.details.contact.is_blank() {
      <p class="muted">"No phone or email is on file."</p>
    } else {
      <p>{case.details.contact}</p>
    }
    if not case.details.notes.is_blank() { <p class="notes">{case.details.notes}</p> }
    if case.closing is some(closing) and not closing.outcome.is_empty() {
      <p>"Outcome: {closing.outcome}"</p>
    }
  </Part>
}

view PermissionPart(case: Case) {
  <Part title="Permission">
    view buttons() {
      if case.permission is not none {
        <button
          class="ghost small"
          on.click={prompts.submit(
            case,
            [:withdraw_permission],
            "Withdrew {case.details.name}'s permission.",
          )}
        >
          "Withdraw"
        </button>
      }
      <FormButton case={case} form={:permission}/>
    }
    <p class="permission">{permission_words(case)}</p>
  </Part>
}

fn permission_words(case: Case) -> Text {
  given = case.permission else return "None is on file, so no agency may be contacted."
  agencies = locale.list(given.agencies.map(desk.short_name))
  last_day = calendar.short(given.last_day else return "Covers {agencies}, with no end date.")
  if given.has_run_out(calendar.today) {
    return "Covered {agencies} until {last_day}, and has run out."
  }

  "Covers {agencies} through {last_day}."
}

view Part(title: Str, buttons: view(), children: view()) {
  <section>
    <div class="part-title"><h3>{title}</h3> buttons()</div>
    children()
  </section>
}

view FormButton(case: Case, form: Form) {
  <button class="small" on.click={prompts.show(:about(case, form))}>{form.label}</button>
}
