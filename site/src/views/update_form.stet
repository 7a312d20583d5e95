// A draft of what to tell a constituent, and the button that records that they've been told.
import icons { Icon }
import ../clipboard
import ../desk
import ../prompts
import ../rules/cases { Case }
import ../rules/updates
import ./form_parts { FormDialog }

pub view UpdateForm(case: Case) {
  var message = updates.message(case, desk.books, desk.outlook)

  <FormDialog
    title="Update {case.details.name}"
    subtitle={case.details.contact}
    accept="Mark as told"
    on.accept={prompts.submit(case, [:tell], "{case.details.name} is up to date.")}
  >
    <textarea aria-label="Message" style.max-height="50dvh" value={edit @message}></textarea>
    <div class="row">
      <button type="button" on.click={clipboard.copy_text(@message)}>
        <Icon name={icons.clipboard}/>"Copy"
      </button>
      <small class="muted">"Send it, or read it over the phone."</small>
    </div>
  </FormDialog>
}
