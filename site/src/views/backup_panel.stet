// Downloading a backup, and restoring one.
import browser
import icons { Icon }
import uploads { FileButton }
import widgets/toasts
import ../calendar
import ../desk
import ../rules/backup
import ./restore_question

pub view BackupPanel() {
  <div class="panel">
    <h2>"Backup"</h2>
    <p>
      "Your cases are kept in this browser alone, and are lost if its data is cleared. "
      "A backup isn't encrypted, so keep it where you keep other casework."
    </p>
    <div class="row">
      <button on.click={download()}><Icon name={icons.download}/>"Download a backup"</button>
      <FileButton
        accept=".json"
        multiple={false}
        on.files={for file in value { restore_from(file) }}
      >
        <Icon name={icons.upload}/>"Restore a backup"
      </FileButton>
      <UnreadableBoard key={desk.is_damaged}/>
    </div>
  </div>
}

view UnreadableBoard() {
  var is_kept = desk.unreadable_text() is not none

  if @is_kept {
    <button on.click={download_unreadable()}>"Download the unreadable board"</button>
  }
}

pub fn download_unreadable() {
  Files.download(File([desk.unreadable_text() else return], "casework-damaged.txt"))
}

fn download() {
  date = calendar.date(calendar.refresh())
  Files.download(File([backup.encode(desk.books)], "casework-{date}.json"))
}

action restore_from(file: File) {
  skip if running

  restored = backup.decode(await Files.read_text(file) else "") else {
    toasts.show("That file isn't a backup of this board. Nothing was changed.", kind: :error)
    return
  }

  ticked = await restore_question.ask(restored) else return
  desk.restore(restored, ticked)
}
