// The form that opens a case, or rewrites its details.
import time
import unicode
import ../calendar
import ../prompts
import ../rules/cases { Case, Details, Hardship }
import ./form_parts { DateField, FormDialog, PastDateField, SideBySide }

pub view DetailsForm(case: read Case?) {
  var draft = case?.details else Details { name: "", matter: "", opened: calendar.today }
  var opened: time.Date? = calendar.date(@draft.opened)
  var hardship_date: time.Date? = @draft.hardship.map(it => calendar.date(it.day))
  var hardship_reason = @draft.hardship?.reason else ""

  fn save() {
    (name, matter) = (Text(unicode.trim(@draft.name)), Text(unicode.trim(@draft.matter)))
    reason = Text(unicode.trim(@hardship_reason))
    if name.is_empty() { return prompts.refuse("Enter the constituent's name.") }
    if matter.is_empty() { return prompts.refuse("Say what the case is about.") }
    if @hardship_date is none and not reason.is_empty() {
      return prompts.refuse("Give the hardship a date, or clear its reason.")
    }

    details = Details {
      ..@draft,
      name,
      matter,
      opened: (@opened else return).day_number(),
      hardship: @hardship_date.map(date => Hardship { day: date.day_number(), reason }),
    }

    match case {
      some(existing) => prompts.submit(existing, [:revise(details)], "Saved {name}'s details.")
      none => prompts.open_case(details)
    }
  }

  <FormDialog
    title={if case is none { "Open a case" } else { "Edit details" }}
    accept={if case is none { "Open case" } else { "Save" }}
    on.accept={save()}
  >
    <label>"Constituent" <input autocomplete="off" value={edit @draft.name}/></label>
    <label>
      "Matter"
      <input aria-label="Matter" autocomplete="off" value={edit @draft.matter}/>
      <small>"One line. Letters quote it."</small>
    </label>
    <SideBySide>
      <label>"Phone or email" <input autocomplete="off" value={edit @draft.contact}/></label>
      <PastDateField label="Opened on" date={edit @opened}/>
    </SideBySide>
    <SideBySide>
      <DateField label="Hardship date, if any" date={edit @hardship_date}/>
      <label>
        "What happens then"
        <input
          aria-label="What happens then"
          placeholder="Eviction hearing"
          autocomplete="off"
          value={edit @hardship_reason}
        />
        <small>"Letters quote this too."</small>
      </label>
    </SideBySide>
    <label>
      "Notes"
      <textarea aria-label="Notes" value={edit @draft.notes}></textarea>
      <small>"For the office only. They're never put in a letter."</small>
    </label>
  </FormDialog>
}
