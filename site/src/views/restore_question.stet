// The question before a restore. It has boxes to tick, so it can't be a `dialog.confirm`.
import locale
import widgets/dialog
import ../calendar
import ../desk
import ../rules/cases { CaseId }
import ../rules/office { Office }
import ./question { Question }

var asked = Question<Office, List<CaseId>>()

// Gives the cases that were ticked, or none for a no.
pub fn ask(backup: Office) -> List<CaseId>? {
  @asked.open(backup)
  await question.wait_for_reply(() => @asked.subject is none)
  @asked.close()
}

pub view RestoreQuestion() {
  if @asked.subject is some(backup) { <Dialog backup={backup}/> }
}

view Dialog(backup: Office) {
  var ticked = List<CaseId>()

  // Another tab can withdraw a permission while the question is open.
  live listed = desk.books.widenings(backup, calendar.today)

  <dialog.AlertDialog
    class="confirm"
    aria-labelledby="restore-title"
    aria-describedby="restore-detail"
    on.close={@asked.reply(none)}
  >
    <h2 id="restore-title">"Replace the board with this backup?"</h2>
    <p id="restore-detail">
      "The board has {desk.books.cases.size.with_noun("case", "cases")}, and the backup has {backup.cases.size}."
    </p>
    if not @listed.is_empty() {
      <p id="restore-boxes">
        "The backup would let you write to these agencies when the board doesn't. "
        "Tick a case to use the backup's permission. Otherwise it keeps only what both allow."
      </p>
      <div class="widenings" role="group" aria-labelledby="restore-boxes">
        for row in @listed {
          agencies = row.agencies.map(id => Text(backup.agency(id)?.short_name else "?"))
          <label>
            <input
              type="checkbox"
              checked={@ticked.has(row.case_id)}
              on.change={
                if checked {
                  @ticked.push(row.case_id)
                } else {
                  @ticked.retain(id => id != row.case_id)
                }
              }
            />
            <span><b>{row.name}</b>": {locale.list(agencies)}"</span>
          </label>
        }
      </div>
    }
    <footer>
      <button autofocus on.click={@asked.reply(none)}>"Cancel"</button>
      <button class="danger" on.click={@asked.reply(@ticked)}>"Replace"</button>
    </footer>
  </dialog.AlertDialog>
}
