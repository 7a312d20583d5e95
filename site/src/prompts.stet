// Which case and which form are open, and what happens when a form is sent.
import widgets/dialog
import widgets/toasts
import ./calendar
import ./desk
import ./rules/cases { Case, CaseId, Correction, Details, Refusal, Stage, Step }
import ./rules/days { Day }
import ./rules/inquiry { Inquiry }
import ./rules/letters
import ./rules/office { Agency, Office }
import ./rules/pace { Outlook }
import ./rules/permission { AgencyId }

pub table Form | label: Str {
  details      | "Edit details"
  permission   | "Record permission"
  inquiry      | "Record inquiry"
  answer       | "Record answer"
  closing      | "Close case"
  update       | "Draft update"
}

// A form holds its record as it was when the form was opened.
pub type Prompt = new_case | about(Case, Form) | reference(Case, Inquiry) | agency(Agency?)

// The form that takes a case on from this stage.
pub table next_form(stage: Stage) -> Form? {
  :intake    => :permission
  :permitted => :inquiry
  :sent      => :answer
  :answered  => :closing
  :closed    => none
}

pub var shown: Prompt? = none

// Why the form that's open was refused.
pub var problem: Text? = none

// The caseworker hears of this at once, before she types any more or sends a stale update.
task warn_of_changed_case {
  run while @shown is some(:about(seen, _))
    and not (desk.books.case(seen.id)?.is_as_seen(seen) else false)

  refuse(explain(:changed_elsewhere))
}

// The case whose sheet is open. A form can be open on top of it.
pub var opened: CaseId? = none
pub live opened_case = @opened.map(id => desk.books.case(id)) else none

task close_sheet_of_deleted_case {
  run while @opened is not none and @opened_case is none

  @opened = none
}

pub fn open_sheet(id: CaseId) { @opened = id }

pub fn close_sheet() { @opened = none }

pub fn show(prompt: Prompt) {
  // A form fills in today's date as it opens.
  _ = calendar.refresh()
  (@shown, @problem) = (prompt, none)
}

pub fn dismiss() { (@shown, @problem) = (none, none) }

pub fn refuse(why: Str) { @problem = why }

pub action start_own_board() {
  skip if running

  _ = await offer_to_clear_samples()
}

pub action start_new_case() {
  skip if running

  why = "A real case can't be opened beside the sample, whose invented people would be in its letters, and whose reply times would say when it's late. "
  if not desk.books.has_samples() or await offer_to_clear_samples(why: why) { show(:new_case) }
}

// Returns whether the sample was cleared.
fn offer_to_clear_samples(why: Str = "") -> Bool {
  detail = "{why}The sample cases and their reply times go. The agencies stay, and so does any case that you've opened."
  if not await dialog.confirm("Clear the sample?", detail: detail, accept: "Clear it") {
    return false
  }

  desk.change("Cleared the sample.", (books, _) => books.clear_samples())
  true
}

pub fn open_case(details: Details) {
  attempt(
    "Opened a case for {details.name}.",
    (books, today) => _ = books.open_case(details, today),
  )
}

pub fn submit(case: Case, steps: [Step], news: Str) {
  attempt(news, (books, today) => take_steps(edit books, case, steps, today))
}

fn take_steps(edit books: Office, seen: Case, steps: [Step], today: Day) {
  claim before Office.apply(_, _, _, _) { Office.check_case returned _ }

  books.check_case(seen)
  for step in steps { books.apply(seen.id, step, today) }
}

pub fn correct(case: Case, seen: Inquiry, correction: Correction, news: Str) {
  nth = case.inquiries.find(seen) else panic("an inquiry is shown with its own case")
  attempt(news, (books, _) => {
    books.check_case(case)
    books.correct(case.id, nth, correction)
  })
}

pub fn delete(case: Case) {
  attempt("Deleted {case.details.name}'s case.", (books, _) => {
    books.check_case(case)
    books.delete_case(case.id)
  })
}

pub fn mark_as_sent(agency: AgencyId) {
  // The day may have turned since the letter was drawn.
  letter = letters.draft(desk.books, agency, Outlook(desk.books, calendar.refresh()))
  sent = letters.count_copied(desk.books, letter)
  rest = if sent == letter.items.size {
    ""
  } else {
    ", leaving {letter.items.size - sent} still to be sent"
  }

  news = "Recorded {sent.with_noun("reminder", "reminders")} to {desk.short_name(agency)}{rest}."
  attempt(news, (books, today) => letters.record_sending(edit books, agency, today))
}

pub fn discard_copy(agency: AgencyId) {
  news = "Discarded the copy of the letter to {desk.short_name(agency)}."
  attempt(news, (books, _) => books.discard_copy(agency))
}

// A card's column follows from its record, so a drop opens the form that would put it there.
pub fn move(id: CaseId, to: Stage) {
  case = copy (desk.books.case(id) else return)
  match drop_for(case.stage(), to) {
    :ask(form) => show(:about(case, form))
    :reopen => submit(case, [:reopen], "Reopened {case.details.name}'s case.")
    :refuse(why) => toasts.show(why)
  }
}

type Drop = ask(Form) | reopen | refuse(Text)

table drop_for(from: Stage, to: Stage) -> Drop {
  :closed                 | :closed            => :refuse("Closed cases are in order of date.")
  :closed                 | _                  => :reopen
  _                       | :closed            => :ask(:closing)
  :intake                 | :permitted         => :ask(:permission)
  :permitted or :answered | :sent              => :ask(:inquiry)
  :sent                   | :answered          => :ask(:answer)
  :intake                 | :sent or :answered => :refuse("Record the constituent's permission first.")
  :permitted              | :answered          => :refuse("Record the inquiry first.")
  _                       | _                  => :refuse("Cards keep to their stage, most urgent first. To correct a case, open it.")
}

// Makes a change, and closes the form. A refusal is shown in the form instead, or in a toast if
// there's no form.
pub fn attempt(news: Str, make_change: pure fn(edit Office, Day) fails Refusal) {
  desk.change(news, make_change) catch refusal {
    why = explain(refusal)
    if @shown is none { toasts.show(why, kind: :error) } else { refuse(why) }
    return
  }

  dismiss()
}

fn explain(refusal: Refusal) -> Text {
  match refusal {
    :in_the_future => "That date is in the future."
    :not_before(day) => "That date can't be before {calendar.short(day)}."
    :opens_after_closing(day) =>
      "The case was closed on {calendar.short(day)}, so it can't have been opened after that."
    :names_no_agency => "Choose at least one agency."
    :not_covered(agency) => "The permission doesn't cover {desk.short_name(agency)} on that date."
    :already_waiting(agency) => "This case is already waiting on {desk.short_name(agency)}."
    :not_waiting(agency) => "This case is no longer waiting on {desk.short_name(agency)}."
    :not_copied(agency) =>
      "Nothing was recorded. Copy or print the letter to {desk.short_name(agency)} first."
    :is_closed => "This case is closed."
    :among_samples =>
      "The sample is back on the board, and has to be cleared before a case is opened."
    :renames_sample => `A sample case's name can't be changed. For a real person, press "Start my own board" instead.`
    // The buttons that discard a copy and remove an agency are drawn only while they'd work, so it
    // takes another tab to have either refused.
    :changed_elsewhere | :no_copy_to_discard | :agency_in_use =>
      "That has just been changed in another tab."
  }
}
