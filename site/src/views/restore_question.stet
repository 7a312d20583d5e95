// The question before a restore. It has boxes to tick, so it can't be a `dialog.confirm`.
import locale
import router
import widgets/dialog
import ../calendar
import ../desk
import ../rules/cases { CaseId }
import ../rules/office { Office }

var offered: Office? = none
var answer: List<CaseId>? = none

// Gives the cases that were ticked, or none for a no. Going Back or Forward is a no.
pub fn ask(backup: Office) -> List<CaseId>? {
  _ = calendar.refresh()
  asked_at = copy router.url
  (@offered, @answer) = (backup, none)
  await until @offered is none or router.url != asked_at
  @offered = none
  @answer
}

fn reply(ticked: List<CaseId>?) { (@offered, @answer) = (none, ticked) }

pub view RestoreQuestion() {
  if @offered is some(backup) { <Question backup={backup}/> }
}

view Question(backup: Office) {
  var ticked = List<CaseId>()

  // Another tab can withdraw a permission while the question is open.
  live listed = desk.books.widenings(backup, calendar.today)

  <dialog.AlertDialog
    class="confirm"
    aria-labelledby="restore-title"
    aria-describedby="restore-detail"
    on.close={reply(none)}
  >
    <h2 id="restore-title">"Replace the board with this backup?"</h2>
    <p id="restore-detail">
      "The board has {desk.books.cases.size.with_noun("case", "cases")}, and the backup has {backup.cases.size}."
    </p>
    if not @listed.is_empty() {
      <p id="restore-boxes">
        "The backup would let you write to these agencies when the board doesn't. "
        "Tick a case to use the backup's permission. Otherwise it keeps only what both allow."
      </p>
      <div class="widenings" role="group" aria-labelledby="restore-boxes">
        for row in @listed {
          agencies = row.agencies.map(id => Text(backup.agency(id)?.short_name else "?"))
          <label>
            <input
              type="checkbox"
              checked={@ticked.has(row.case_id)}
              on.change={
                if checked {
                  @ticked.push(row.case_id)
                } else {
                  @ticked.retain(id => id != row.case_id)
                }
              }
            />
            <span><b>{row.name}</b>": {locale.list(agencies)}"</span>
          </label>
        }
      </div>
    }
    <footer>
      <button autofocus on.click={reply(none)}>"Cancel"</button>
      <button class="danger" on.click={reply(@ticked)}>"Replace"</button>
    </footer>
  </dialog.AlertDialog>
}
