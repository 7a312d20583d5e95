// Which case and which form are open, and what happens when a form is sent.
import widgets/toasts
import ./calendar
import ./desk
import ./rules/cases { Case, CaseId, Details, Refusal, Stage, Step }
import ./rules/office { NoSuchCase }

pub table Form | label: Str {
  details      | "Edit details"
  permission   | "Record permission"
  inquiry      | "Record inquiry"
  answer       | "Record answer"
  closing      | "Close case"
}

pub type Prompt = new_case | about(CaseId, Form)

// The form that takes a case on from this stage.
pub table next_form(stage: Stage) -> Form? {
  :intake    => :permission
  :permitted => :inquiry
  :sent      => :answer
  :answered  => :closing
  :closed    => none
}

pub var shown: Prompt? = none

// Why the form that's open was refused.
pub var problem: Text? = none

// The case whose sheet is open. A form can be open on top of it.
pub var opened: CaseId? = none
pub live opened_case = @opened.map(id => desk.books.case(id)) else none

task close_sheet_of_deleted_case {
  run while @opened is not none and @opened_case is none

  @opened = none
}

pub fn open_sheet(id: CaseId) { @opened = id }

pub fn close_sheet() { @opened = none }

pub fn show(prompt: Prompt) { (@shown, @problem) = (prompt, none) }

pub fn dismiss() { (@shown, @problem) = (none, none) }

pub fn refuse(why: Str) { @problem = why }

pub fn open_case(details: Details) {
  desk.change(
    "Opened a case for {details.name}.",
    (books, today) => _ = books.open_case(details, today),
  ) catch refusal {
    return refuse(explain(refusal))
  }

  dismiss()
}

pub fn submit(case: Case, steps: [Step], news: Str) {
  if attempt(case, steps, news) is some(why) { refuse(why) } else { dismiss() }
}

// For a step that has no form.
pub fn take_step(case: Case, step: Step, news: Str) {
  if attempt(case, [step], news) is some(why) { toasts.show(why, kind: :error) }
}

// Returns the reason if the step is refused.
fn attempt(case: Case, steps: [Step], news: Str) -> Text? {
  desk.change(
    news,
    (books, today) => for step in steps { books.apply(case.id, step, today) },
  ) catch e {
    return match e {
      Refusal(refusal) => explain(refusal)
      NoSuchCase(_) => "This case has been deleted."
    }
  }

  none
}

fn explain(refusal: Refusal) -> Text {
  match refusal {
    :in_the_future => "That date is in the future."
    :not_before(day) => "That date can't be before {calendar.short(day)}."
    :names_no_agency => "Choose at least one agency."
    :not_covered(agency) => "The permission doesn't cover {desk.short_name(agency)} on that date."
    :already_waiting(agency) => "This case is already waiting on {desk.short_name(agency)}."
    :not_waiting(agency) => "This case is no longer waiting on {desk.short_name(agency)}."
    :is_closed => "This case is closed."
  }
}
