// Downloading a backup, and restoring one.
import browser
import icons { Icon }
import uploads { FileButton }
import widgets/dialog
import widgets/toasts
import ../calendar
import ../desk
import ../rules/backup
import ../rules/office { Office }

// A backup that has been read, and is waiting for a yes.
var offered: Office? = none

pub view BackupPanel() {
  <div class="panel">
    <h2>"Backup"</h2>
    <p>
      "Your cases are kept in this browser alone, and are lost if its data is cleared. "
      "A backup isn't encrypted, so keep it where you keep other casework."
    </p>
    <div class="row">
      <button on.click={download()}><Icon name={icons.download}/>"Download a backup"</button>
      <FileButton
        accept=".json"
        multiple={false}
        on.files={for file in value { read_backup(file) }}
      >
        <Icon name={icons.upload}/>"Restore a backup"
      </FileButton>
      <UnreadableBoard key={desk.is_damaged}/>
    </div>
  </div>
}

view UnreadableBoard() {
  var is_kept = desk.unreadable_text() is not none

  if @is_kept {
    <button on.click={download_unreadable()}>"Download the unreadable board"</button>
  }
}

pub fn download_unreadable() {
  Files.download(File([desk.unreadable_text() else return], "casework-damaged.txt"))
}

fn download() {
  date = calendar.date(calendar.refresh())
  Files.download(File([backup.encode(desk.books)], "casework-{date}.json"))
}

action read_backup(file: File) {
  skip if running

  @offered = backup.decode(await Files.read_text(file) else "")
  if @offered is none {
    toasts.show("That file isn't a backup of this board. Nothing was changed.", kind: :error)
  }
}

// The button replaces its field after each choice, which would cancel a question that it had asked.
task ask_to_restore {
  run while @offered is not none

  restored = copy (@offered else return)
  (now, then) = (desk.books.cases.size, restored.cases.size)
  detail = "The board has {now.with_noun("case", "cases")}, and the backup has {then}."
  if await dialog.confirm(
    "Replace the board with this backup?",
    detail: detail,
    accept: "Replace",
    is_destructive: true,
  ) {
    desk.change("Restored the backup.", (books, today) => books.restore(restored, [], today))
  }

  @offered = none
}
